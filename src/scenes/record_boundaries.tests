// Where an ISO 2709 record begins and ends, when it's padded, cut short or run into the next, or
// quotes a leader.
import server/scenarios { CommandResult, read_file_bytes, run_command }
import ../iso2709
import ../main { with_tool }
import ../notation
import ../samples { FieldPlan, Filler, damaged, emma, field, nana, nana_text, novel_text }
import ../samples { overwritten, packed, packed_novel, planned_record, record_of, walden }
import ../samples { walden_text }
import ./checks { expect_repair, expect_reports, places_in }

test "padding around records is ignored" with scenarios {
  input = concat(["\u{feff}", packed_novel(), "\r\n", packed_novel(), "\n  \u{0}\u{0}\u{1a}"])
  with_tool(() => {
    expect run_command("to-text", input: input) == CommandResult { stdout: novel_text.repeat(2) }
  })
}

test "files that each begin with a byte-order mark can be joined" with scenarios {
  file = concat(["\u{feff}", packed_novel(), "\r\n"])
  with_tool(() => {
    expect run_command("to-text", input: file + file)
      == CommandResult { stdout: novel_text.repeat(2) }
  })
}

test "a blank length is taken for padding, so its record isn't repaired" with scenarios {
  expect_repair(emma.replace("00062", "     ") + emma, 1, emma, [
    "record 1, byte 5: skipped: it doesn't begin with a leader; not repaired: it has no directory of one or more entries, each a tag and nine digits",
    "skipped 1 of 2 records",
  ])
}

test "wherever a record is cut short, its neighbors convert" with scenarios {
  with_tool(
    () => for size in 1..packed_novel().size {
      input = concat([packed_novel(), packed_novel()[..size], packed_novel()])
      result = run_command("to-text", input: input)
      expect result.exit_code == 1 and result.stdout == novel_text.repeat(2)
      expect result.stderr.starts_with("marc: record 2, byte 94: skipped: ")
      expect result.stderr.ends_with("marc: skipped 1 of 3 records\n")
    }
  )
}

test "a line ending after a record that's cut short doesn't hide the field at fault"
    with scenarios {
  input = concat([packed_novel()[..91], "\r\n", packed_novel()])
  with_tool(() => {
    expect run_command("to-text", input: input).stderr
      .contains("but it has 91; fields run past the record's end: 100 (start 23, length 9)")
  })
}

// The novel's data begins at byte 61.
type DataOffset = Int where 61 <= it < 94

test "padding after a record that's cut short doesn't change its report" (
  size: DataOffset,
  fillers: List<Filler>,
  is_last: Bool,
) with scenarios {
  cut = packed_novel()[..size]
  padding = fillers.map(filler => filler.text).join("")
  next = if is_last { List<u8>() } else { packed_novel() }
  with_tool(() => {
    expect run_command("to-text", input: concat([cut, padding, next]))
      == run_command("to-text", input: concat([cut, next]))
  })
}

test "records that run together are each reported" with scenarios {
  input = concat([packed_novel()[..90], packed_novel()[..93], packed_novel(), packed_novel()[..10]])
  stderr = """
    marc: record 1, byte 0: skipped: it has no record terminator; the leader gives its length as 94 bytes, but it has 90; fields run past the record's end: 100 (start 23, length 9)
    marc: record 2, byte 90: skipped: it has no record terminator; the leader gives its length as 94 bytes, but it has 93
    marc: record 4, byte 277: skipped: it doesn't begin with a leader
    marc: skipped 3 of 4 records

    """
  with_tool(() => {
    expect run_command("to-text", input: input)
      == CommandResult { exit_code: 1, stdout: novel_text, stderr }
  })
}

test "a record that runs into one with a damaged leader is skipped with it" with scenarios {
  expect_repair(emma.replace("~", "") + walden.replace("i 4500", "i 45e0") + emma, 1, emma, [
    "record 1, byte 0: skipped: the leader gives its length as 62 bytes, but it has 125; not repaired: its directory lists 2 fields, but it has 5",
    "skipped 1 of 2 records",
  ])
}

const swallowing_emma = "00123nam a2200049 i 4500001000300000245000900003^b1^10|aEmma^"

const roomy_walden = "00066nam a2200049 i 4500001000300000245001100003^b3^10|aWalden^xx~"

test "a record whose length takes in the next is skipped, and the next converts" with scenarios {
  stderr = """
    marc: record 1, byte 0: skipped: it has no record terminator; the leader gives its length as 123 bytes, but it has 61
    marc: record 3, byte 123: warning: left out 2 bytes that no field covers
    marc: skipped 1 of 3 records

    """
  with_tool(() => {
    input = packed(swallowing_emma + nana + roomy_walden)
    expect run_command("to-text --rejects bad", input: input)
      == CommandResult { exit_code: 1, stdout: nana_text + walden_text, stderr }
    expect read_file_bytes("bad") == packed(swallowing_emma)
  })
}

test "repair parts a record from the one that its length takes in" with scenarios {
  expect_repair(swallowing_emma + nana + roomy_walden, 0, emma + nana + roomy_walden, [
    "record 1, byte 0: repaired (id b1): length, terminator",
    "repaired 1 of 3 records",
  ])
}

// A record that has lost its terminator, and may have padding in its place.
data Unterminated { fields: List<FieldPlan>, padding: Filler?, length_takes_in_the_rest: Bool }

type RunTogether = List<Unterminated> where it.size <= 5

test "records that run together are all found, whatever their lengths say" (
  open: RunTogether,
  last: List<FieldPlan>,
) with scenarios {
  ending = iso2709.encode(planned_record(last))
  var input = copy ending, repaired = copy ending
  for record in open {
    whole = iso2709.encode(planned_record(record.fields))
    input = concat([whole[..whole.size - 1], record.padding?.text else "", input])
    if record.length_takes_in_the_rest { input = overwritten(input, 0, input.size.zero_pad(5)) }
    if not record.fields.is_empty() { repaired = whole + repaired }  // A repair needs an entry.
  }

  with_tool(() => {
    result = run_command("to-text --rejects bad", input: input)
    expect result.stdout == notation.format(planned_record(last))
    expect places_in(result.stderr).size == open.size
    expect read_file_bytes("bad") == copy input[..input.size - ending.size]

    expect places_in(run_command("repair -o out", input: input).stderr) == places_in(result.stderr)
    expect read_file_bytes("out") == repaired
  })
}

test "a leader and directory inside a field begin a record only in a damaged one" with scenarios {
  quoting = record_of([field("500", "  |a00026nam a2200025 i 4500")])
  with_tool(() => {
    expect run_command("to-text", input: iso2709.encode(quoting))
      == CommandResult { stdout: notation.format(quoting) }

    result = run_command("to-text", input: damaged(quoting, each(:wrong_length, :overrun)))
    expect result.stdout == notation.format(record_of([]))
    expect_reports(result, ["record 1, byte 0"], 1, 1)
  })
}

test "a leader in or before a good record's last stored field begins no record" with scenarios {
  (input, unused) = each(
    ("00069nam a2200037 i 4500500002900000^  |a00026nam a2200025 i 4500^xx~", 2),
    ("00084nam a2200049 i 4500500002900003001000300000^b1^  |a00026nam a2200025 i 4500^xx~", 2),
    ("00066nam a2200037 i 4500001000300025^00026nam a2200025 i 4500^b1^~", 25),
  )
  with_tool(() => {
    expect run_command("to-text -o out", input: packed(input)) == CommandResult {
      stderr: "marc: record 1, byte 0: warning: left out {unused} bytes that no field covers\n",
    }

    expect run_command("repair -o out", input: packed(input)) == CommandResult {}
    expect read_file_bytes("out") == packed(input)
  })
}
