// Reports, writes and counts each record of a run, whichever format it was read from.
import io

// A repaired record is counted as converted too.
pub data Tally { converted: Size = 0, repaired: Size = 0, skipped: Size = 0 }

pub fn Tally.total(self) -> Int { @converted + @skipped }

// `place` is a line or a byte of the input, in the record that's about to be counted. Unlike
// `io.print_error`, this fails if the report is lost.
pub fn Tally.report(self, place: Str, message: Str) {
  if Stderr.write("marc: record {@total() + 1}, {place}: {message}\n") is :failed(reason) {
    fail io.Error { path: "standard error", reason }
  }
}

pub spec fn no_report_is_lost() -> Bool {
  every Stderr.write returned outcome { outcome is :done }
}

pub fn Tally.keep(edit self, converted: [u8], write: fn([u8]) fails io.Error) {
  write(converted)
  @converted += 1
}

pub fn Tally.skip(edit self, original: [u8], set_aside: fn([u8]) fails io.Error) {
  set_aside(original)
  @skipped += 1
}
