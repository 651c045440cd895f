// Which records go to the file after --rejects, and with which bytes.
import server/scenarios { CommandResult, read_file, read_file_bytes, run_command, write_file }
import ../main { with_tool }
import ../samples { emma, emma_text, leader_line, novel_text, packed, walden, walden_text }
import ./checks { expect_reports, no_records }

test "rejects can be mended and run through again, until none is left" with scenarios {
  counted = "00072nam a2200049 i 4500001000300000245001900003^b2^10|aThérèse Raquin^~"
  mended = "00074nam a2200049 i 4500001000300000245002100003^b2^10|aThérèse Raquin^~"
  cut = "00069nam a2200049 i 4500001000300000245001600003^b4^10|aMiddlem~"
  with_tool(() => {
    write_file("in.mrc", packed("{emma}{counted}\r\n{walden}\n{cut}\n"))
    first = run_command("to-text in.mrc --rejects bad.mrc")
    expect first == run_command("to-text in.mrc")
    expect first.exit_code == 1 and first.stdout == emma_text + walden_text
    expect first.stderr.ends_with("marc: skipped 2 of 4 records\n")
    expect read_file_bytes("bad.mrc") == packed(counted + cut)

    second = run_command("repair bad.mrc --rejects worse.mrc")
    expect second.exit_code == 1 and second.stdout.bytes == packed(mended)
    expect second.stderr.contains("repaired (id b2)")
    expect read_file_bytes("worse.mrc") == packed(cut)

    expect run_command("to-text --rejects bad.mrc", input: packed(walden))
      == CommandResult { stdout: walden_text }
    expect read_file("bad.mrc") == ""
    expect run_command("repair bad.mrc") == no_records
  })
}

test "a reject in text keeps its blank lines and line endings" with scenarios {
  records = [
    "001 b1\n245 10 $a Emma",
    "001 b2\n245 10 $a Nana $12.99",
    "001 b3\n245 10 $a Walden",
  ].map(fields => "{leader_line}{fields}\n\n".replace("\n", "\r\n"))
  with_tool(() => {
    write_file("in.txt", records.join(""))
    result = run_command("to-marc in.txt --rejects bad.txt")
    expect result.stdout.bytes == packed(emma + walden)
    expect_reports(result, ["record 2, line 7"], 2, 1)
    expect read_file("bad.txt") == records[1]
  })
}

test "a reject in text has nothing added or dropped at either end" with scenarios {
  first = each("\u{feff}LEADER 0\n", "My records\r\r\n \t\n\u{feff}\n")
  last = "\u{feff}LEADER 00000\r\n001 b2" + each("", "\r", "\n", " \r\n", "\n\n ")
  with_tool(() => {
    for above in ["", "\u{feff}\r\n\n"] {
      _ = run_command("to-marc --rejects bad", input: above + first + novel_text + last)
      expect read_file("bad") == first + last
    }
  })
}

const only_rejects = "marc: no record converted, so only the rejects were written\n"

test "if every record is skipped, only the rejects are written" with scenarios {
  first = emma.replace("i 4500", "i 45e0")
  second = walden.replace("~", "")
  with_tool(() => {
    for target in ["", " -o out", " -o new"] {
      result = run_command("to-text --rejects all.mrc{target}", input: packed("{first}\n{second}"))
      expect result.exit_code == 1 and result.stdout == "" and result.stderr.ends_with(only_rejects)
      expect read_file_bytes("all.mrc") == packed(first + second)
    }

    expect read_file("out") == "old" and read_file("new") is none
    result = run_command("repair all.mrc")
    expect result.exit_code == 0 and result.stdout.bytes == packed(emma + walden)
    expect result.stderr.contains("repaired (id b3): terminator")
  })
}

test "a record that only gets a warning isn't a reject" with scenarios {
  (command, input) = each(
    ("to-text", "00044nam a2200037 i 4500001000200004^old^1^~"),
    ("to-marc", "{leader_line}008 eng  \n"),
  )
  with_tool(() => {
    result = run_command("{command} --rejects out", input: packed(input))
    expect result.exit_code == 0 and result.stderr.contains("warning")
    expect read_file("out") == ""
  })
}
