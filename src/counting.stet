// Reports, writes and counts each record of a run, whichever format it was read from.
import io

// What's to be done with one record. `content` goes to the rejects if it's skipped, and otherwise
// to the output.
pub data Outcome { fate: Fate, content: Content, reports: List<Report> = [] }

// Each of a record's reports begins with this prefix. A repair's message says what it is itself.
pub table Fate | prefix: Str {
  converted    | "warning: "
  repaired     | ""
  skipped      | "skipped: "
}

// `at` is the number of a line or a byte in the input.
pub data Report { unit: Unit, at: Int, message: Text }

pub type Unit = line | byte

// Bytes that are passed on as they were read aren't copied, since they may be the whole input.
pub type Content = borrowed([u8]) | built(List<u8>)

pub fn Outcome.bytes(self) -> [u8] {
  match @content {
    :borrowed(bytes) => bytes
    :built(bytes) => bytes[..]
  }
}

// A repaired record is counted as converted too.
pub data Tally { converted: Size = 0, repaired: Size = 0, skipped: Size = 0 }

pub fn Tally.total(self) -> Int { @converted + @skipped }

// `write` adds to the output, and `set_aside` to the rejects.
pub fn Tally.settle(
  edit self,
  outcome: Outcome,
  write: fn([u8]) fails io.Error,
  set_aside: fn([u8]) fails io.Error,
) {
  // It goes to the output or the rejects, never both.
  claim if succeeds {
    Tally.keep.calls.size + Tally.skip.calls.size == 1
      and if outcome.fate is :skipped {
        Tally.skip(original: outcome.bytes()) returned _
      } else {
        Tally.keep(converted: outcome.bytes()) returned _
      }
  }

  claim if succeeds {
    @converted == old @converted + Tally.keep.calls.size
      and @skipped == old @skipped + Tally.skip.calls.size
      and @repaired == old @repaired + if outcome.fate is :repaired { 1 } else { 0 }
  }

  claim if succeeds {
    Stderr.write.calls.size == outcome.reports.size and no_report_is_lost()
  }

  for report in outcome.reports { @report(report, outcome.fate) }
  match outcome.fate {
    :converted | :repaired => @keep(outcome.bytes(), write)
    :skipped => @skip(outcome.bytes(), set_aside)
  }

  if outcome.fate is :repaired { @repaired += 1 }
}

// This is about the record that's next to be counted. Unlike `io.print_error`, it fails if the
// report is lost.
fn Tally.report(self, report: Report, fate: Fate) {
  number = @total() + 1
  line = "marc: record {number}, {report.unit.name} {report.at}: {fate.prefix}{report.message}\n"
  if Stderr.write(line) is :failed(reason) { fail io.Error { path: "standard error", reason } }
}

pub spec fn no_report_is_lost() -> Bool {
  every Stderr.write returned outcome { outcome is :done }
}

// True if this many records have been settled, and each was added to `before` as kept or skipped.
pub spec fn Tally.has_counted(self, before: Tally, records: Int) -> Bool {
  @converted == before.converted + Tally.keep.calls.size
    and @skipped == before.skipped + Tally.skip.calls.size
    and Tally.keep.calls.size + Tally.skip.calls.size == records
    and Tally.settle.calls.size == records
}

fn Tally.keep(edit self, converted: [u8], write: fn([u8]) fails io.Error) {
  write(converted)
  @converted += 1
}

fn Tally.skip(edit self, original: [u8], set_aside: fn([u8]) fails io.Error) {
  set_aside(original)
  @skipped += 1
}
