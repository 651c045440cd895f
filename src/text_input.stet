// Reads text a record at a time, and packs each one as ISO 2709.
import io
import ./counting { Outcome, Report, Tally, no_report_is_lost }
import ./iso2709
import ./layout { fits, is_stored_in }
import ./messages
import ./notation
import ./record { Record }

// A well-formed record that goes to text and back has the same leader, and the same fields in
// order.
pub proof fn comes_back_from_text(record: Record, bytes: [u8]) {
  require is_stored_in(record, bytes)

  spec text = notation.format(iso2709.decode(bytes).record)
  claim is_stored_in(record, iso2709.encode(notation.parse(text.bytes.line_list())))

  iso2709.well_formed_fits(record, bytes)
  notation.parsing_undoes_formatting(record)
}

// The lines of one record, without their LFs. `first_line` is a line number in the input, and only
// the input's last line can have had no LF.
data Passage { lines: List<List<u8>> = [], first_line: Size = 1, last_has_line_feed: Bool = true }

fn Passage.has_line_feed(self, line: Int) -> Bool { line < @lines.size - 1 or @last_has_line_feed }

fn Passage.as_read(self) -> List<u8> {
  var bytes = @lines.join([u8('\n')])
  if @last_has_line_feed { bytes.push('\n') }
  bytes
}

// `line` is an index into the passage's lines.
fn Passage.report_at(self, line: Size, take message: Text) -> Report {
  Report { unit: :line, at: @first_line + line, message }
}

spec fn Passage.next_line(self) -> Int { @first_line + @lines.size }

spec fn lines_read() -> [[u8]] {
  io.Reader.read_until.calls.flat_map(call => if call.result is some(some(line)) {
    [line]
  } else {
    []
  })
}

spec fn is_packed(line: Int) -> Bool {
  any pack_record(passage) returned _ { passage.first_line <= line < passage.next_line() }
}

pub fn convert(
  edit input: io.Reader,
  write: fn([u8]) fails io.Error,
  set_aside: fn([u8]) fails io.Error,
) -> Tally {
  // It reads to the end, and every line that isn't blank goes to a record.
  claim if succeeds { last io.Reader.read_until returned none }
  claim if succeeds {
    every at, line in lines_read() { notation.is_blank(line) or is_packed(at + 1) }
  }

  // A record gets its lines as they were read, with their number, and no line goes to two.
  claim before pack_record(packed) {
    1 <= packed.first_line
      and packed.next_line() - 1 <= lines_read().size
      and packed.lines == lines_read()[packed.first_line - 1..packed.next_line() - 1]
      and every pack_record(earlier) returned _ { earlier.next_line() <= packed.first_line }
  }

  // It runs to the next line that begins a record, or to the end of the input.
  claim before pack_record(packed) {
    lines = packed.lines
    (every at in 1..lines.size { not notation.begins_record(lines[at], lines[at - 1]) })
      and if lines_read().get(packed.next_line() - 1) is some(next) {
        notation.begins_record(next, lines[lines.size - 1]) and packed.last_has_line_feed
      } else {
        last io.Reader.read_until returned none
      }
  }

  // Each record's outcome is settled, once.
  claim before Tally.settle(_, outcome) {
    last pack_record returned outcome and Tally.settle.calls.size == pack_record.calls.size - 1
  }

  claim if succeeds { result.has_counted(Tally {}, pack_record.calls.size) }
  claim if succeeds { no_report_is_lost() }

  var tally = Tally {}, passage = Passage {}, has_line_feed = true
  while read_line(edit input, edit has_line_feed) is some(line) {
    invariant passage.first_line >= 1 and passage.next_line() - 1 == lines_read().size
    invariant passage.lines == lines_read()[passage.first_line - 1..] and passage.last_has_line_feed
    invariant every at in 1..passage.lines.size {
      not notation.begins_record(passage.lines[at], passage.lines[at - 1])
    }

    invariant every at in 0..passage.first_line - 1 {
      notation.is_blank(lines_read()[at]) or is_packed(at + 1)
    }

    invariant every pack_record(earlier) returned _ { earlier.next_line() <= passage.first_line }
    invariant tally.has_counted(Tally {}, pack_record.calls.size)

    if passage.lines.last() is some(above) and notation.begins_record(line, above) {
      tally.settle(pack_record(passage), write, set_aside)
      passage.first_line =
        Size.of(passage.first_line + passage.lines.size) else panic("no input has 2^56 lines")
      passage.lines.clear()
    }

    if passage.lines.is_empty() and notation.is_blank(line) {
      passage.first_line += 1
    } else {
      passage.lines.push(line)
    }
  }

  if not passage.lines.is_empty() {
    passage.last_has_line_feed = has_line_feed
    tally.settle(pack_record(passage), write, set_aside)
  }

  tally
}

// Unlike the reader's own `read_line`, this drops only the LF, and keeps a CR or a byte-order mark.
fn read_line(edit input: io.Reader, edit has_line_feed: Bool) -> List<u8>? {
  offset = input.position()
  line = try input.read_until('\n')
  has_line_feed = input.position() - offset > line.size
  line
}

fn pack_record(passage: Passage) -> Outcome {
  require passage.lines.size > 0

  // It's written if it parses and fits. Otherwise it's reported, and rejected with the bytes that
  // it came with.
  claim if notation.parse(passage.lines) returns record and fits(record) {
    result.fate is :converted and is_stored_in(record, result.bytes())
  } else {
    ending: [u8] = if passage.last_has_line_feed { [0x0a] } else { [] }
    result.fate is :skipped
      and result.bytes() == passage.lines.join([0x0a]) + ending
      and not result.reports.is_empty()
  }

  record = notation.parse(passage.lines) catch unreadable {
    return skipped(passage, unreadable.mistakes.map(mistake => {
      passage.report_at(mistake.line, messages.mistake(mistake.problem))
    }))
  }

  bytes = iso2709.encode(record) catch excess {
    line = if excess is :field(index, _) { notation.line_of_field(index) } else { 0 }
    return skipped(passage, [passage.report_at(line, messages.too_long(record, excess))])
  }

  var reports = List<Report>()
  for index, field in record.fields {
    line = notation.line_of_field(index)
    if notation.loses_last_spaces(field.tag, passage.lines[line], passage.has_line_feed(line)) {
      reports.push(passage.report_at(line, messages.trimmed(field.tag)))
    }
  }

  Outcome { fate: :converted, content: :built(bytes), reports }
}

fn skipped(passage: Passage, take reports: List<Report>) -> Outcome {
  Outcome { fate: :skipped, content: :built(passage.as_read()), reports }
}
