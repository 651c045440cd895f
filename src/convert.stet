// Converts a stream a record at a time. A bad record is reported on standard error and skipped.
// Each converted record is passed to `write`, and each skipped one to `set_aside`, as it was read.
import io
import ./iso2709
import ./layout { fits, is_stored_in }
import ./messages
import ./notation
import ./record { Record, is_control, record_terminator }
import ./repair

// A well-formed record that goes to text and back has the same leader, and the same fields in
// order.
pub proof fn comes_back_from_text(record: Record, bytes: [u8]) {
  require is_stored_in(record, bytes)

  spec text = notation.format(iso2709.decode(bytes).record)
  claim is_stored_in(record, iso2709.encode(notation.parse(text.bytes.line_list())))

  iso2709.well_formed_fits(record, bytes)
  notation.parsing_undoes_formatting(record)
}

// A repaired record is counted as converted too.
pub data Tally { converted: Size = 0, repaired: Size = 0, skipped: Size = 0 }

pub fn Tally.total(self) -> Int { @converted + @skipped }

// `place` is a line or a byte of the input, in the record that's about to be counted. Unlike
// `io.print_error`, this fails if the report is lost.
fn Tally.report(self, place: Str, message: Str) {
  if Stderr.write("marc: record {@total() + 1}, {place}: {message}\n") is :failed(reason) {
    fail io.Error { path: "standard error", reason }
  }
}

pub spec fn no_report_is_lost() -> Bool {
  every Stderr.write returned outcome { outcome is :done }
}

fn Tally.keep(edit self, converted: [u8], write: fn([u8]) fails io.Error) {
  write(converted)
  @converted += 1
}

fn Tally.skip(edit self, original: [u8], set_aside: fn([u8]) fails io.Error) {
  set_aside(original)
  @skipped += 1
}

// What ISO 2709 records are read for. They're found and numbered in the same way for both.
pub type Goal = text | repair

// Records are found by their terminators, since a damaged record's length can't be trusted.
pub fn from_marc(
  edit input: io.Reader,
  goal: Goal,
  write: fn([u8]) fails io.Error,
  set_aside: fn([u8]) fails io.Error,
) -> Tally {
  // It reads to the end, and unpacks each chunk that it reads, once.
  claim if succeeds { last io.Reader.read_until returned none }
  claim if succeeds {
    unpack_chunk.calls.size == io.Reader.read_until.calls.size - 1
  }

  claim before unpack_chunk(_, bytes, _, _, _, _) {
    last io.Reader.read_until returned some(chunk) and (bytes == chunk or bytes == chunk + [0x1d])
  }

  claim if succeeds {
    result.converted == Tally.keep.calls.size
      and result.skipped == Tally.skip.calls.size
      and result.converted + result.skipped == unpack_record.calls.size
  }

  claim if succeeds { no_report_is_lost() }
  claim before unpack_record(_, _, _, passed, _, _) { passed == goal }

  var tally = Tally {}
  loop {
    offset = input.position()
    var bytes = input.read_until(record_terminator) else return tally
    if input.position() - offset > bytes.size { bytes.push(record_terminator) }
    unpack_chunk(edit tally, bytes, offset, goal, write, set_aside)
  }
}

// A chunk runs up to a terminator, so it's one record unless some have lost theirs.
fn unpack_chunk(
  edit tally: Tally,
  bytes: [u8],
  offset: Int,
  goal: Goal,
  write: fn([u8]) fails io.Error,
  set_aside: fn([u8]) fails io.Error,
) {
  // Every byte after the padding goes to a record, and only to one.
  claim before unpack_record(_, rest, start, _, _, _) {
    start == offset + bytes.size - rest.size
      and bytes.ends_with(rest)
      and every unpack_record(_, _, earlier, _, _, _) returned size { earlier + size <= start }
  }

  claim if succeeds {
    every at in offset + iso2709.padding_size(bytes)..offset + bytes.size {
      any unpack_record(_, _, start, _, _, _) returned size { start <= at < start + size }
    }
  }

  claim if succeeds {
    tally.converted == old tally.converted + Tally.keep.calls.size
      and tally.skipped == old tally.skipped + Tally.skip.calls.size
      and tally.converted + tally.skipped
        == old tally.converted + old tally.skipped + unpack_record.calls.size
  }

  claim if succeeds { no_report_is_lost() }

  var at = iso2709.padding_size(bytes)
  while at < bytes.size {
    invariant tally.converted == old tally.converted + Tally.keep.calls.size
      and tally.skipped == old tally.skipped + Tally.skip.calls.size
      and Tally.keep.calls.size + Tally.skip.calls.size == unpack_record.calls.size

    at += unpack_record(edit tally, bytes[at..], offset + at, goal, write, set_aside)
  }
}

// Converts, repairs or skips the first record in `bytes`, and returns how many of them it takes up.
fn unpack_record(
  edit tally: Tally,
  bytes: [u8],
  offset: Int,
  goal: Goal,
  write: fn([u8]) fails io.Error,
  set_aside: fn([u8]) fails io.Error,
) -> Size {
  claim if succeeds {
    result <= bytes.size
      and if iso2709.decode(bytes[..result]) returns decoded {
        (match goal {
          :text => Tally.keep(converted: notation.format(decoded.record).bytes) returned _
          :repair => Tally.keep(converted: bytes[..result]) returned _ and Stderr.write never called
        })
          and Tally.keep.calls.size == 1
          and tally.converted == old tally.converted + 1
          and tally.repaired == old tally.repaired
          and tally.skipped == old tally.skipped
      } else if goal is :repair and repair.rebuild(bytes[..result]) returns repaired {
        Stderr.write returned :done
          and Tally.keep(converted: repaired.bytes) returned _
          and Tally.keep.calls.size == 1
          and tally.converted == old tally.converted + 1
          and tally.repaired == old tally.repaired + 1
          and tally.skipped == old tally.skipped
      } else {
        Stderr.write returned :done
          and Tally.keep never called
          and tally.converted == old tally.converted
          and tally.repaired == old tally.repaired
          and tally.skipped == old tally.skipped + 1
      }
  }

  // It goes to the output or the rejects, never both, and a reject has the bytes that it came with.
  claim if succeeds {
    Tally.keep.calls.size + Tally.skip.calls.size == 1
      and (Tally.keep called or Tally.skip(original: bytes[..result]) returned _)
  }

  // A record that's accepted never has another one in the bytes after its fields.
  claim if succeeds and iso2709.decode(bytes[..result]) returns decoded {
    every at in 0..result {
      not iso2709.has_record_after_fields(bytes[..result], decoded.record.fields.size, at)
    }
  }

  // A good record is taken whole, or up to the first record that begins after its fields. A bad one
  // never takes in a good one that follows it.
  claim if succeeds {
    if iso2709.decode(bytes) returns decoded {
      count = decoded.record.fields.size
      (result == bytes.size or iso2709.has_record_after_fields(bytes, count, result))
        and every at in 0..result { not iso2709.has_record_after_fields(bytes, count, at) }
    } else {
      every at in 1..result { iso2709.decode(bytes[at..]) fails }
    }
  }

  var size: Size = bytes.size
  decoded = decode_first(bytes, edit size) catch damaged {
    match goal {
      :text => {
        tally.report("byte {offset}", "skipped: {messages.damage(damaged)}")
        tally.skip(bytes[..size], set_aside)
      }
      :repair => repair_record(edit tally, bytes[..size], offset, damaged, write, set_aside)
    }

    return size
  }

  match goal {
    :text => {
      if decoded.unused_bytes > 0 {
        tally.report("byte {offset}", "warning: {messages.unused(decoded.unused_bytes)}")
      }

      tally.keep(notation.format(decoded.record), write)
    }
    :repair => tally.keep(bytes[..size], write)
  }

  size
}

// `damaged` is what the reader found wrong with `bytes`.
fn repair_record(
  edit tally: Tally,
  bytes: [u8],
  offset: Int,
  damaged: iso2709.Damaged,
  write: fn([u8]) fails io.Error,
  set_aside: fn([u8]) fails io.Error,
) {
  repaired = repair.rebuild(bytes) catch obstacle {
    tally.report(
      "byte {offset}",
      "skipped: {messages.damage(damaged)}; not repaired: {messages.obstacle(obstacle)}",
    )
    tally.skip(bytes, set_aside)
    return
  }

  tally.report("byte {offset}", messages.repaired(repaired))
  tally.keep(repaired.bytes, write)
  tally.repaired += 1
}

// A record that has lost its terminator runs into the next one, which may be fine. If so, this
// lowers `size` to where that one begins.
fn decode_first(bytes: [u8], edit size: Size) -> iso2709.Decoded {
  // Many records may have run together, so all the rest is only tried if it could be one record.
  if not iso2709.has_stated_length(bytes) {
    size = iso2709.find_next_leader(bytes, 1) else bytes.size
    return iso2709.decode(bytes[..size])
  }

  decoded = iso2709.decode(bytes) catch damaged {
    size = iso2709.find_next_leader(bytes, 1) else fail damaged
    return iso2709.decode(bytes[..size])
  }

  // A length that takes in the next record makes that one look like unused bytes.
  size = iso2709.find_next_leader(bytes, decoded.fields_end) else return decoded
  iso2709.decode(bytes[..size])
}

spec fn lines_read() -> [[u8]] {
  io.Reader.read_until.calls.flat_map(call => if call.result is some(some(line)) {
    [line]
  } else {
    []
  })
}

spec fn is_packed(line: Int) -> Bool {
  any pack_record(_, packed, first, _, _, _) returned _ { first <= line < first + packed.size }
}

pub fn to_marc(
  edit input: io.Reader,
  write: fn([u8]) fails io.Error,
  set_aside: fn([u8]) fails io.Error,
) -> Tally {
  // It reads to the end, and every line that isn't blank goes to a record.
  claim if succeeds { last io.Reader.read_until returned none }
  claim if succeeds {
    every at, line in lines_read() { notation.is_blank(line) or is_packed(at + 1) }
  }

  // A record gets its lines as they were read, with their number, and no line goes to two.
  claim before pack_record(_, packed, first, _, _, _) {
    1 <= first
      and first - 1 + packed.size <= lines_read().size
      and packed == lines_read()[first - 1..first - 1 + packed.size]
      and every pack_record(_, earlier, start, _, _, _) returned _ { start + earlier.size <= first }
  }

  // It runs to the next line that begins a record, or to the end of the input.
  claim before pack_record(_, packed, first, is_ended, _, _) {
    (every at in 1..packed.size { not notation.begins_record(packed[at], packed[at - 1]) })
      and if lines_read().get(first - 1 + packed.size) is some(next) {
        notation.begins_record(next, packed[packed.size - 1]) and is_ended
      } else {
        last io.Reader.read_until returned none
      }
  }

  claim if succeeds {
    result.converted == Tally.keep.calls.size
      and result.skipped == Tally.skip.calls.size
      and result.converted + result.skipped == pack_record.calls.size
  }

  claim if succeeds { no_report_is_lost() }

  var tally = Tally {}, lines = List<List<u8>>(), first_line: Size = 1
  var has_line_feed = true
  while read_line(edit input, edit has_line_feed) is some(line) {
    invariant first_line >= 1 and first_line - 1 + lines.size == lines_read().size
    invariant lines == lines_read()[first_line - 1..]
    invariant every at in 1..lines.size { not notation.begins_record(lines[at], lines[at - 1]) }
    invariant every at in 0..first_line - 1 {
      notation.is_blank(lines_read()[at]) or is_packed(at + 1)
    }

    invariant every pack_record(_, earlier, start, _, _, _) returned _ {
      start + earlier.size <= first_line
    }

    invariant tally.converted == Tally.keep.calls.size
      and tally.skipped == Tally.skip.calls.size
      and tally.converted + tally.skipped == pack_record.calls.size

    if lines.last() is some(above) and notation.begins_record(line, above) {
      pack_record(edit tally, lines, first_line, true, write, set_aside)
      first_line = Size.of(first_line + lines.size) else panic("no input has 2^56 lines")
      lines.clear()
    }

    if lines.is_empty() and notation.is_blank(line) { first_line += 1 } else { lines.push(line) }
  }

  if not lines.is_empty() {
    pack_record(edit tally, lines, first_line, has_line_feed, write, set_aside)
  }

  tally
}

// Unlike the reader's own `read_line`, this drops only the LF, and keeps a CR or a byte-order mark.
// Only the input's last line can have no LF.
fn read_line(edit input: io.Reader, edit has_line_feed: Bool) -> List<u8>? {
  offset = input.position()
  line = try input.read_until('\n')
  has_line_feed = input.position() - offset > line.size
  line
}

// `is_ended` is true if the last of the lines had an LF, as all the others did.
fn pack_record(
  edit tally: Tally,
  lines: [List<u8>],
  first_line: Size,
  is_ended: Bool,
  write: fn([u8]) fails io.Error,
  set_aside: fn([u8]) fails io.Error,
) {
  require lines.size > 0
  claim if succeeds {
    tally.converted == old tally.converted + Tally.keep.calls.size
      and tally.skipped == old tally.skipped + Tally.skip.calls.size
      and tally.converted + tally.skipped == old tally.converted + old tally.skipped + 1
  }

  // It's written if it parses and fits. Otherwise it's reported, and none of it is written.
  claim if succeeds {
    if notation.parse(lines) returns record and fits(record) {
      (any Tally.keep(_, written, _) returned _ { is_stored_in(record, written) })
        and Tally.keep.calls.size == 1
        and tally.converted == old tally.converted + 1
        and tally.skipped == old tally.skipped
    } else {
      Stderr.write returned :done
        and Tally.keep never called
        and tally.converted == old tally.converted
        and tally.skipped == old tally.skipped + 1
    }
  }

  // It goes to the output or the rejects, never both, and a reject has the bytes that it came with.
  claim if succeeds { Tally.keep.calls.size + Tally.skip.calls.size == 1 }
  claim before Tally.skip(_, original, _) {
    original == lines.join([0x0a]) + if is_ended { [0x0a] } else { [] }
  }

  parsed = notation.parse(lines) catch unreadable {
    for mistake in unreadable.mistakes {
      tally.report(
        "line {first_line + mistake.line}",
        "skipped: {messages.mistake(mistake.problem)}",
      )
    }

    tally.skip(as_read(lines, is_ended), set_aside)
    return
  }

  bytes = iso2709.encode(parsed) catch excess {
    line = if excess is :field(index, _) { first_line + 1 + index } else { first_line }
    tally.report("line {line}", "skipped: {messages.too_long(parsed, excess)}")
    tally.skip(as_read(lines, is_ended), set_aside)
    return
  }

  // The ends of lines are ignored, but in a control field each position has a meaning.
  for index, field in parsed.fields {
    has_line_feed = is_ended or index + 2 < lines.size
    if is_control(field.tag) and ends_with_space(lines[index + 1], has_line_feed) {
      tally.report("line {first_line + 1 + index}", "warning: {messages.trimmed(field.tag)}")
    }
  }

  tally.keep(bytes, write)
}

fn as_read(lines: [List<u8>], is_ended: Bool) -> List<u8> {
  var bytes = lines.join([u8('\n')])
  if is_ended { bytes.push('\n') }
  bytes
}

fn ends_with_space(line: [u8], has_line_feed: Bool) -> Bool {
  line.ends_with(" ") or (has_line_feed and line.ends_with(" \r"))
}
