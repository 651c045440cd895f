// Reads text a record at a time, and packs each one as ISO 2709.
import io
import ./counting { Tally, no_report_is_lost }
import ./iso2709
import ./layout { fits, is_stored_in }
import ./messages
import ./notation
import ./record { Record, is_control }

// A well-formed record that goes to text and back has the same leader, and the same fields in
// order.
pub proof fn comes_back_from_text(record: Record, bytes: [u8]) {
  require is_stored_in(record, bytes)

  spec text = notation.format(iso2709.decode(bytes).record)
  claim is_stored_in(record, iso2709.encode(notation.parse(text.bytes.line_list())))

  iso2709.well_formed_fits(record, bytes)
  notation.parsing_undoes_formatting(record)
}

spec fn lines_read() -> [[u8]] {
  io.Reader.read_until.calls.flat_map(call => if call.result is some(some(line)) {
    [line]
  } else {
    []
  })
}

spec fn is_packed(line: Int) -> Bool {
  any pack_record(_, packed, first, _, _, _) returned _ { first <= line < first + packed.size }
}

pub fn convert(
  edit input: io.Reader,
  write: fn([u8]) fails io.Error,
  set_aside: fn([u8]) fails io.Error,
) -> Tally {
  // It reads to the end, and every line that isn't blank goes to a record.
  claim if succeeds { last io.Reader.read_until returned none }
  claim if succeeds {
    every at, line in lines_read() { notation.is_blank(line) or is_packed(at + 1) }
  }

  // A record gets its lines as they were read, with their number, and no line goes to two.
  claim before pack_record(_, packed, first, _, _, _) {
    1 <= first
      and first - 1 + packed.size <= lines_read().size
      and packed == lines_read()[first - 1..first - 1 + packed.size]
      and every pack_record(_, earlier, start, _, _, _) returned _ { start + earlier.size <= first }
  }

  // It runs to the next line that begins a record, or to the end of the input.
  claim before pack_record(_, packed, first, is_ended, _, _) {
    (every at in 1..packed.size { not notation.begins_record(packed[at], packed[at - 1]) })
      and if lines_read().get(first - 1 + packed.size) is some(next) {
        notation.begins_record(next, packed[packed.size - 1]) and is_ended
      } else {
        last io.Reader.read_until returned none
      }
  }

  claim if succeeds {
    result.converted == Tally.keep.calls.size
      and result.skipped == Tally.skip.calls.size
      and result.converted + result.skipped == pack_record.calls.size
  }

  claim if succeeds { no_report_is_lost() }

  var tally = Tally {}, lines = List<List<u8>>(), first_line: Size = 1
  var has_line_feed = true
  while read_line(edit input, edit has_line_feed) is some(line) {
    invariant first_line >= 1 and first_line - 1 + lines.size == lines_read().size
    invariant lines == lines_read()[first_line - 1..]
    invariant every at in 1..lines.size { not notation.begins_record(lines[at], lines[at - 1]) }
    invariant every at in 0..first_line - 1 {
      notation.is_blank(lines_read()[at]) or is_packed(at + 1)
    }

    invariant every pack_record(_, earlier, start, _, _, _) returned _ {
      start + earlier.size <= first_line
    }

    invariant tally.converted == Tally.keep.calls.size
      and tally.skipped == Tally.skip.calls.size
      and tally.converted + tally.skipped == pack_record.calls.size

    if lines.last() is some(above) and notation.begins_record(line, above) {
      pack_record(edit tally, lines, first_line, true, write, set_aside)
      first_line = Size.of(first_line + lines.size) else panic("no input has 2^56 lines")
      lines.clear()
    }

    if lines.is_empty() and notation.is_blank(line) { first_line += 1 } else { lines.push(line) }
  }

  if not lines.is_empty() {
    pack_record(edit tally, lines, first_line, has_line_feed, write, set_aside)
  }

  tally
}

// Unlike the reader's own `read_line`, this drops only the LF, and keeps a CR or a byte-order mark.
// Only the input's last line can have no LF.
fn read_line(edit input: io.Reader, edit has_line_feed: Bool) -> List<u8>? {
  offset = input.position()
  line = try input.read_until('\n')
  has_line_feed = input.position() - offset > line.size
  line
}

// `is_ended` is true if the last of the lines had an LF, as all the others did.
fn pack_record(
  edit tally: Tally,
  lines: [List<u8>],
  first_line: Size,
  is_ended: Bool,
  write: fn([u8]) fails io.Error,
  set_aside: fn([u8]) fails io.Error,
) {
  require lines.size > 0
  claim if succeeds {
    tally.converted == old tally.converted + Tally.keep.calls.size
      and tally.skipped == old tally.skipped + Tally.skip.calls.size
      and tally.converted + tally.skipped == old tally.converted + old tally.skipped + 1
  }

  // It's written if it parses and fits. Otherwise it's reported, and none of it is written.
  claim if succeeds {
    if notation.parse(lines) returns record and fits(record) {
      (any Tally.keep(_, written, _) returned _ { is_stored_in(record, written) })
        and Tally.keep.calls.size == 1
        and tally.converted == old tally.converted + 1
        and tally.skipped == old tally.skipped
    } else {
      Stderr.write returned :done
        and Tally.keep never called
        and tally.converted == old tally.converted
        and tally.skipped == old tally.skipped + 1
    }
  }

  // It goes to the output or the rejects, never both, and a reject has the bytes that it came with.
  claim if succeeds { Tally.keep.calls.size + Tally.skip.calls.size == 1 }

  claim before Tally.skip(_, original, _) {
    original == lines.join([0x0a]) + if is_ended { [0x0a] } else { [] }
  }

  parsed = notation.parse(lines) catch unreadable {
    for mistake in unreadable.mistakes {
      tally.report("line {first_line + mistake.line}: skipped: {messages.mistake(mistake.problem)}")
    }

    tally.skip(as_read(lines, is_ended), set_aside)
    return
  }

  bytes = iso2709.encode(parsed) catch excess {
    line = if excess is :field(index, _) { first_line + 1 + index } else { first_line }
    tally.report("line {line}: skipped: {messages.too_long(parsed, excess)}")
    tally.skip(as_read(lines, is_ended), set_aside)
    return
  }

  // The ends of lines are ignored, but in a control field each position has a meaning.
  for index, field in parsed.fields {
    has_line_feed = is_ended or index + 2 < lines.size
    if is_control(field.tag) and ends_with_space(lines[index + 1], has_line_feed) {
      tally.report("line {first_line + 1 + index}: warning: {messages.trimmed(field.tag)}")
    }
  }

  tally.keep(bytes, write)
}

fn as_read(lines: [List<u8>], is_ended: Bool) -> List<u8> {
  var bytes = lines.join([u8('\n')])
  if is_ended { bytes.push('\n') }
  bytes
}

fn ends_with_space(line: [u8], has_line_feed: Bool) -> Bool {
  line.ends_with(" ") or (has_line_feed and line.ends_with(" \r"))
}
