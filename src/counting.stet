// Reports, writes and counts each record of a run, whichever format it was read from.
import io

// What's to be done with one record. Each report gives a line or a byte of the input, and then what
// was found there.
pub data Outcome { fate: Fate, reports: List<Text> = [] }

// A record that's `copied` goes to the output as it was read.
pub type Fate = converted(List<u8>) | repaired(List<u8>) | copied | skipped

// A record that's repaired or copied is counted as converted too.
pub data Tally { converted: Size = 0, repaired: Size = 0, skipped: Size = 0 }

pub fn Tally.total(self) -> Int { @converted + @skipped }

// `original` is the record as it was read. `write` adds to the output, and `set_aside` to the
// rejects.
pub fn Tally.settle(
  edit self,
  original: [u8],
  outcome: Outcome,
  write: fn([u8]) fails io.Error,
  set_aside: fn([u8]) fails io.Error,
) {
  // It goes to the output or the rejects, never both, and a reject has the bytes that it came with.
  claim if succeeds {
    Tally.keep.calls.size + Tally.skip.calls.size == 1 and match outcome.fate {
      :converted(bytes) | :repaired(bytes) => Tally.keep(converted: bytes) returned _
      :copied => Tally.keep(converted: original) returned _
      :skipped => Tally.skip(original: original) returned _
    }
  }

  claim if succeeds {
    @converted == old @converted + Tally.keep.calls.size
      and @skipped == old @skipped + Tally.skip.calls.size
      and @repaired == old @repaired + if outcome.fate is :repaired(_) { 1 } else { 0 }
  }

  claim if succeeds {
    Stderr.write.calls.size == outcome.reports.size and no_report_is_lost()
  }

  for report in outcome.reports { @report(report) }
  match outcome.fate {
    :converted(bytes) => @keep(bytes, write)
    :repaired(bytes) => {
      @keep(bytes, write)
      @repaired += 1
    }
    :copied => @keep(original, write)
    :skipped => @skip(original, set_aside)
  }
}

// This is about the record that's next to be counted. Unlike `io.print_error`, it fails if the
// report is lost.
pub fn Tally.report(self, report: Str) {
  if Stderr.write("marc: record {@total() + 1}, {report}\n") is :failed(reason) {
    fail io.Error { path: "standard error", reason }
  }
}

pub spec fn no_report_is_lost() -> Bool {
  every Stderr.write returned outcome { outcome is :done }
}

// True if `tally` is `before` with each record that has been kept or skipped since then.
pub spec fn Tally.has_counted(self, before: Tally, records: Int) -> Bool {
  @converted == before.converted + Tally.keep.calls.size
    and @skipped == before.skipped + Tally.skip.calls.size
    and Tally.keep.calls.size + Tally.skip.calls.size == records
    and Tally.settle.calls.size == records
}

pub fn Tally.keep(edit self, converted: [u8], write: fn([u8]) fails io.Error) {
  write(converted)
  @converted += 1
}

pub fn Tally.skip(edit self, original: [u8], set_aside: fn([u8]) fails io.Error) {
  set_aside(original)
  @skipped += 1
}
