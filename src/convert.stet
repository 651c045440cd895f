// Converts a stream a record at a time. A bad record is reported on standard error and skipped.
import io
import ./iso2709
import ./layout { is_stored_in }
import ./messages
import ./notation
import ./record { Record, record_terminator }

// A well-formed record that goes to text and back has the same leader, and the same fields in
// order.
pub proof fn comes_back_from_text(record: Record, bytes: [u8]) {
  require is_stored_in(record, bytes)

  spec text = notation.format(iso2709.decode(bytes).record)
  claim is_stored_in(record, iso2709.encode(notation.parse(text.bytes.line_list())))

  iso2709.well_formed_fits(record, bytes)
  notation.parsing_undoes_formatting(record)
}

pub data Tally { converted: Int = 0, skipped: Int = 0 }

pub fn Tally.total(self) -> Int { @converted + @skipped }

// `place` is a line or a byte of the input, in the record that's about to be counted.
fn Tally.report(self, place: Str, message: Str) {
  io.print_error("marc: record {@total() + 1}, {place}: {message}")
}

// Records are found by their terminators, since a damaged record's length can't be trusted.
pub fn to_text(edit input: io.Reader, write: fn([u8]) fails io.Error) -> Tally {
  var tally = Tally {}
  loop {
    offset = input.position()
    var bytes = input.read_until(record_terminator) else return tally
    if input.position() - offset > bytes.size { bytes.push(record_terminator) }

    var at = iso2709.padding_size(bytes)
    while at < bytes.size {
      at += unpack_record(edit tally, bytes[at..], offset + at, write)
    }
  }
}

// Converts or skips the first record in `bytes`, and returns how many of them it takes up.
fn unpack_record(
  edit tally: Tally,
  bytes: [u8],
  offset: Int,
  write: fn([u8]) fails io.Error,
) -> Size {
  decoded = iso2709.decode(bytes) catch damaged {
    // A record that has lost its terminator runs into the next one, which may be fine.
    if iso2709.find_next_leader(bytes) is some(end) {
      return unpack_record(edit tally, bytes[..end], offset, write)
    }

    tally.report("byte {offset}", "skipped: {messages.damage(damaged)}")
    tally.skipped += 1
    return bytes.size
  }

  if decoded.unused_bytes > 0 {
    tally.report("byte {offset}", "warning: {messages.unused(decoded.unused_bytes)}")
  }

  write(notation.format(decoded.record))
  tally.converted += 1
  bytes.size
}

pub fn to_marc(edit input: io.Reader, write: fn([u8]) fails io.Error) -> Tally {
  var tally = Tally {}, lines = List<List<u8>>(), first_line = 1
  while input.read_line() is some(line) {
    if notation.begins_record(line) and not lines.is_empty() {
      pack_record(edit tally, lines, first_line, write)
      first_line += lines.size
      lines.clear()
    }

    if lines.is_empty() and notation.is_blank(line) { first_line += 1 } else { lines.push(line) }
  }

  if not lines.is_empty() { pack_record(edit tally, lines, first_line, write) }
  tally
}

fn pack_record(
  edit tally: Tally,
  lines: [List<u8>],
  first_line: Int,
  write: fn([u8]) fails io.Error,
) {
  parsed = notation.parse(lines) catch unreadable {
    for mistake in unreadable.mistakes {
      tally.report(
        "line {first_line + mistake.line}",
        "skipped: {messages.mistake(mistake.problem)}",
      )
    }

    tally.skipped += 1
    return
  }

  bytes = iso2709.encode(parsed) catch excess {
    line = if excess is :field(index, _) { first_line + 1 + index } else { first_line }
    tally.report("line {line}", "skipped: {messages.too_long(parsed, excess)}")
    tally.skipped += 1
    return
  }

  write(bytes)
  tally.converted += 1
}
