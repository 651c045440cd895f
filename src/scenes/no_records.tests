// A run that converts no record fails, and leaves the output alone.
import server/scenarios { CommandResult, read_file, read_file_bytes, run_command, write_file }
import ../main { with_tool }
import ../samples { Filler, emma, emma_text, leader_line, novel_text, packed, packed_novel }
import ./checks { no_records }

test "blank lines and padding aren't records" with scenarios {
  with_tool(() => {
    expect run_command("to-marc", input: "\u{feff}\r\n  \n\n") == no_records
    write_file("padding.mrc", "\r\n\u{0}\u{0}\u{1a}")
    expect run_command("to-text padding.mrc -o new.txt") == no_records
    expect run_command("to-marc new.txt")
      == CommandResult { exit_code: 2, stderr: "marc: \"new.txt\": no such file or folder\n" }
  })
}

test "a record that has no fields is still a record" with scenarios {
  file = "00026nam a2200025 i 4500\u{1e}\u{1d}"
  with_tool(() => {
    expect run_command("to-marc", input: "\n{leader_line}") == CommandResult { stdout: file }
    expect run_command("to-text", input: file) == CommandResult { stdout: "{leader_line}\n" }
  })
}

table Blank       | text: Str {
  line_feed       | "\n"
  line_ending     | "\r\n"
  white_space     | " \t\u{c}\n"
  byte_order_mark | "\u{feff}"
}

test "an input that has only what's ignored changes no file" (
  fillers: List<Filler>,
  blanks: List<Blank>,
  is_text: Bool,
) with scenarios {
  (command, input) = if is_text {
    ("to-marc", blanks.map(blank => blank.text).join(""))
  } else {
    ("to-text", fillers.map(filler => filler.text).join(""))
  }

  with_tool(() => {
    write_file("given", input)
    for target in ["", " -o -", " -o out", " -o new"] {
      expect run_command("{command}{target}", input: input) == no_records
      expect run_command("{command} given{target}") == no_records
    }

    expect read_file("out") == "old" and read_file("new") is none
  })
}

test "a pipe whose last step gets nothing leaves the catalog alone" with scenarios {
  catalog =
    packed(emma + "00073nam a2200049 i 4500001000300000245002000003^b2^14|aLes Misérables^~")
  stdout = "{emma_text}{leader_line}001 b2\n245 14 $a Les Misérables\n\n"
  with_tool(() => {
    write_file("a.mrc", catalog)
    expect run_command("to-marc -o a.mrc", input: "") == no_records
    expect run_command("to-text a.mrc") == CommandResult { stdout }
  })
}

test "the wrong kind of input leaves the output alone" with scenarios {
  stderr = """
    marc: record 1, byte 0: skipped: it doesn't begin with a leader
    marc: no record converted, so nothing was written

    """
  with_tool(() => {
    expect run_command("to-text -o out", input: novel_text)
      == CommandResult { exit_code: 1, stderr }
    expect read_file("out") == "old"
  })
}

test "an input with no records leaves the rejects alone" with scenarios {
  command = each("to-text", "to-marc", "repair")
  with_tool(() => {
    for rejects in ["out", "new"] {
      expect run_command("{command} --rejects {rejects}", input: each("", "\r\n")) == no_records
    }

    expect read_file("out") == "old" and read_file("new") is none
  })
}

test "a refusal with exit code 2 comes before the one for having no records" with scenarios {
  with_tool(() => {
    write_file("empty.mrc", "")
    expect run_command("to-text empty.mrc -o empty.mrc")
      == CommandResult { exit_code: 2, stderr: "marc: the output would replace the input\n" }
    expect run_command("to-text empty.mrc -o missing/out").exit_code == 2
  })
}

test "repair has the same rules as to-text on files and empty input" with scenarios {
  with_tool(() => {
    expect run_command("repair -o out", input: each("", "\r\n\u{0}")) == no_records
    expect run_command("repair -o out", input: novel_text).exit_code == 1
    expect read_file("out") == "old"
    expect run_command("repair in.mrc -o ./in.mrc")
      == CommandResult { exit_code: 2, stderr: "marc: the output would replace the input\n" }
    expect run_command("repair missing").exit_code == 2
    expect run_command("repair in.mrc -o out") == CommandResult {}
    expect read_file_bytes("out") == packed_novel()
  })
}
