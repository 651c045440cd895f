// A save harms no other file of the run, and is all or nothing.
import server/scenarios { CommandResult, check_all_or_nothing, check_concurrent, read_file }
import server/scenarios { read_file_bytes, run_command, write_file }
import ../main { with_tool }
import ../samples { emma, leader_line, novel_text, packed, packed_novel, walden }

test "the input is never overwritten" with scenarios {
  with_tool(() => {
    expect run_command("to-text in.mrc -o ./in.mrc")
      == CommandResult { exit_code: 2, stderr: "marc: the output would replace the input\n" }
    expect run_command("to-text in.mrc").stdout == novel_text
  })
}

test "the rejects never replace the input" with scenarios {
  with_tool(() => {
    expect run_command("{each("to-text", "to-marc", "repair")} in.mrc --rejects ./in.mrc")
      == CommandResult { exit_code: 2, stderr: "marc: the rejects would replace the input\n" }
    expect read_file_bytes("in.mrc") == packed_novel()
  })
}

test "the rejects and the output can't be one file, even a new one" with scenarios {
  name = each("out", "new")
  with_tool(() => {
    expect run_command("to-text in.mrc -o {name} --rejects {each("", "./")}{name}")
      == CommandResult { exit_code: 2, stderr: "marc: the rejects would replace the output\n" }
    expect read_file("out") == "old" and read_file("new") is none
  })
}

test "the output is checked before the input is opened, and the rejects after" with scenarios {
  with_tool(() => {
    expect run_command("to-text in.mrc -o in.mrc --rejects in.mrc").stderr
      == "marc: the output would replace the input\n"
    expect run_command("to-text x -o new --rejects new").stderr
      == "marc: \"x\": no such file or folder\n"
  })
}

test "the hidden file that a stopped run left isn't deleted when it's the input" with scenarios {
  hidden = ".k.mrc.e097f2805e1806f0.saving~"
  unfinished = packed("{emma}00062nam a2200049 i 4500001000")
  command = each("to-text", "to-marc", "repair")
  saved = each("output", "rejects")
  stderr = "marc: saving the {saved} would delete the input, so save to another name\n"
  with_tool(() => {
    write_file(hidden, unfinished)
    result = run_command("{command} {hidden} --{saved} k.mrc")
    expect read_file_bytes(hidden) == unfinished and read_file_bytes("k.mrc") is none
    expect result == CommandResult { exit_code: 2, stderr }
  })
}

test "rejects that can't be written fail the run, and leave the output alone" with scenarios {
  with_tool(() => {
    write_file("empty", "")
    for rejects in ["-", "missing/bad", "."] {
      for rest in ["in.mrc", "in.mrc -o out", "empty"] {
        result = run_command("to-text {rest} --rejects {rejects}")
        expect result.exit_code == 2 and result.stdout == ""
      }
    }

    expect read_file("out") == "old" and read_file("-") is none
  })
}

test "the output isn't replaced if the disk has no room for the rejects" with scenarios {
  with_tool(() => {
    write_file("in.mrc", packed("{emma}{"x".repeat(50_000)}"))
    write_file("bad", "old")
    scenarios.main_host().edit_disk(disk => { disk.free_bytes = 20_000 })
    expect run_command("to-text in.mrc -o out --rejects bad").exit_code == 2
    expect read_file("out") == "old" and read_file("bad") == "old"
    expect run_command("to-text in.mrc -o out").exit_code == 1
  })
}

test "whatever fails, the output is the old file or the new one" with scenarios {
  with_tool(() => check_all_or_nothing("to-text in.mrc -o out"))
}

test "an output that takes several reads and writes is all or nothing too" with scenarios {
  long_record = "{leader_line}500 ## $a {"x".repeat(9_000)}\n"
  with_tool(() => {
    write_file("in.txt", long_record.repeat(9))
    check_all_or_nothing("to-marc in.txt -o out")
  })
}

test "whatever fails, a repaired file is the old one or the new one" with scenarios {
  with_tool(() => {
    write_file("in.mrc", packed_novel()[..93] + packed_novel())
    check_all_or_nothing("repair in.mrc -o out")
  })
}

test "whatever fails, the output and the rejects are each the old file or the new" with scenarios {
  set_time_limit(120s)
  with_tool(() => {
    write_file("in.mrc", packed("{emma}{walden.replace("4500", "45e0")}"))
    write_file("bad", "old")
    check_all_or_nothing("to-text in.mrc -o out --rejects bad", reads: [
      each("to-marc out", "repair bad"),
    ])
  })
}

test "two commands that write one file act as if one ran after the other" with scenarios {
  with_tool(() => {
    other = packed("00026nam a2200025 i 4500^~")
    check_concurrent("to-text in.mrc -o out", "to-text -o out", second_input: other)
  })
}

test "two commands that write the same rejects act as if one ran after the other" with scenarios {
  with_tool(() => {
    check_concurrent(
      "to-text --rejects out",
      "repair --rejects out",
      first_input: "first",
      second_input: "second",
    )
  })
}
