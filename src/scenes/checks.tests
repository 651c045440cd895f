// Checks on a command's result, which the tests of several topics share.
import server/scenarios { CommandResult, read_file_bytes, run_command, write_file }
import ../main { with_tool }
import ../samples { packed }

pub const no_records = CommandResult {
  exit_code: 1,
  stderr: "marc: the input has no records, so nothing was written\n",
}

// Returns "record 2, byte 94" for each record that has a report.
pub fn places_in(stderr: Str) -> List<Text> {
  stderr.lines().filter_map(line => if line.starts_with("marc: record ") {
    some(copy line[6..].cut(':').0)
  } else {
    none
  })
}

// Checks the exit code and standard error, which has a line for each place and then a summary.
pub fn expect_reports(result: CommandResult, places: [Text], converted: Int, skipped: Int) {
  if converted + skipped == 0 {
    expect result == no_records
    return
  }

  expect result.exit_code == if skipped == 0 { 0 } else { 1 }
  var expected = places.map(place => "marc: {place}")
  if skipped > 0 {
    expected.push(
      if converted == 0 {
        "marc: no record converted, so nothing was written"
      } else {
        "marc: skipped {skipped} of {converted + skipped} records"
      }
    )
  }

  expect result.stderr.lines().map(line => copy line.cut_text(": skipped: ").0) == expected
}

// Runs a command again with --rejects, and checks that only the last message can differ from
// `plain`, the result without it.
pub fn expect_rejects(command: Str, input: [u8], plain: CommandResult, rejects: [u8]) {
  output = read_file_bytes("out")
  write_file("out", "old")
  write_file("bad", "old")
  stderr = plain.stderr.replace("converted, so nothing was", "converted, so only the rejects were")
  expect run_command("{command} -o out --rejects bad", input: input)
    == CommandResult { ..plain, stderr }
  expect read_file_bytes("out") == output
  expect read_file_bytes("bad") == copy if plain == no_records { "old".bytes } else { rejects }
}

// Repairs a file that's spelled as for `packed`, and checks everything that comes out.
pub fn expect_repair(input: Str, exit_code: u8, output: Str, reports: [Str]) {
  stdout = packed(output).into_text() else panic("the output is UTF-8")
  stderr = reports.map(report => "marc: {report}\n").join("")
  with_tool(() => {
    expect run_command("repair", input: packed(input))
      == CommandResult { exit_code, stdout, stderr }
  })
}
