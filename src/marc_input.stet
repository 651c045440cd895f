// Reads ISO 2709 a record at a time, and turns each one into text, or repairs it.
import io
import ./boundaries { Found, first_record }
import ./counting { Outcome, Report, Tally, no_report_is_lost }
import ./iso2709
import ./messages
import ./notation
import ./record { record_terminator }
import ./repair

// What ISO 2709 records are read for. They're found and numbered in the same way for both.
pub type Goal = text | repair

// Records are found by their terminators, since a damaged record's length can't be trusted.
pub fn convert(
  edit input: io.Reader,
  goal: Goal,
  write: fn([u8]) fails io.Error,
  set_aside: fn([u8]) fails io.Error,
) -> Tally {
  // It reads to the end, and unpacks each chunk that it reads, once.
  claim if succeeds { last io.Reader.read_until returned none }
  claim if succeeds {
    unpack_chunk.calls.size == io.Reader.read_until.calls.size - 1
  }

  claim before unpack_chunk(bytes: bytes) {
    last io.Reader.read_until returned some(chunk) and (bytes == chunk or bytes == chunk + [0x1d])
  }

  claim if succeeds { result.has_counted(Tally {}, unpack_record.calls.size) }
  claim if succeeds { no_report_is_lost() }
  claim before unpack_record(goal: passed) { passed == goal }

  var tally = Tally {}
  loop {
    offset = input.position()
    var bytes = input.read_until(record_terminator) else return tally
    if input.position() - offset > bytes.size { bytes.push(record_terminator) }
    unpack_chunk(bytes, offset, goal, edit tally, write, set_aside)
  }
}

// A chunk runs up to a terminator, so it's one record unless some have lost theirs.
fn unpack_chunk(
  bytes: [u8],
  offset: Int,
  goal: Goal,
  edit tally: Tally,
  write: fn([u8]) fails io.Error,
  set_aside: fn([u8]) fails io.Error,
) {
  // Every byte after the padding goes to a record, and only to one.
  claim before unpack_record(found, start) {
    last first_record(rest) returned first
      and found == first
      and start == offset + bytes.size - rest.size
      and bytes.ends_with(rest)
      and every unpack_record(earlier, from) returned _ { from + earlier.bytes.size <= start }
  }

  claim if succeeds {
    every at in offset + iso2709.padding_size(bytes)..offset + bytes.size {
      any unpack_record(found, start) returned _ { start <= at < start + found.bytes.size }
    }
  }

  // Each record's outcome is settled, once.
  claim before Tally.settle(_, outcome) {
    last unpack_record returned outcome and Tally.settle.calls.size == unpack_record.calls.size - 1
  }

  claim if succeeds { tally.has_counted(old tally, unpack_record.calls.size) }
  claim if succeeds { no_report_is_lost() }

  var at = iso2709.padding_size(bytes)
  while at < bytes.size {
    invariant tally.has_counted(old tally, unpack_record.calls.size)

    found = first_record(bytes[at..])
    tally.settle(unpack_record(found, offset + at, goal), write, set_aside)
    at += found.bytes.size
  }
}

// `offset` is the record's position in the input.
fn unpack_record(found: Found, offset: Int, goal: Goal) -> Outcome {
  // A reject has the bytes that it came with, and so does a good record that `repair` passes on.
  claim if iso2709.decode(found.bytes) returns decoded {
    result.fate is :converted and match goal {
      :text => result.bytes() == notation.format(decoded.record).bytes
      :repair => result.bytes() == found.bytes and result.reports.is_empty()
    }
  } else if goal is :repair and repair.rebuild(found.bytes) returns repaired {
    result.fate is :repaired and result.bytes() == repaired.bytes and not result.reports.is_empty()
  } else {
    result.fate is :skipped and result.bytes() == found.bytes and not result.reports.is_empty()
  }

  match (found.state, goal) {
    (:sound(decoded), :text) => as_text(decoded, offset)
    (:sound(_), :repair) => Outcome { fate: :converted, content: :borrowed(found.bytes) }
    (:damaged(damaged), :text) => skipped(found.bytes, offset, messages.damage(damaged))
    (:damaged(damaged), :repair) => repair_record(found.bytes, offset, damaged)
  }
}

fn as_text(decoded: iso2709.Decoded, offset: Int) -> Outcome {
  var reports = List<Report>()
  if decoded.unused_bytes > 0 {
    reports.push(report_at(offset, messages.unused(decoded.unused_bytes)))
  }

  text = notation.format(decoded.record)
  Outcome { fate: :converted, content: :built(text.into_bytes()), reports }
}

// `damaged` is what the reader found wrong with `bytes`.
fn repair_record(bytes: [u8], offset: Int, damaged: iso2709.Damaged) -> Outcome {
  repaired = repair.rebuild(bytes) catch obstacle {
    reason = "{messages.damage(damaged)}; not repaired: {messages.obstacle(obstacle)}"
    return skipped(bytes, offset, reason)
  }

  report = report_at(offset, messages.repaired(repaired))
  Outcome { fate: :repaired, content: :built(repaired.bytes), reports: [report] }
}

fn skipped(bytes: [u8], offset: Int, take reason: Text) -> Outcome {
  Outcome { fate: :skipped, content: :borrowed(bytes), reports: [report_at(offset, reason)] }
}

fn report_at(offset: Int, take message: Text) -> Report {
  Report { unit: :byte, at: offset, message }
}
