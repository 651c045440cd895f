// These tests run the real main on a simulated machine, and cover the command line and ordinary
// conversions. Each other topic has a file in scenes/.
import server/scenarios { CommandResult, read_file, read_file_bytes, run_command, start_command }
import server/scenarios { write_file }
import ./iso2709
import ./samples { FieldPlan, leader_line, novel_text, packed, packed_novel, planned_record }
import ./scenes/checks { no_records }

// Runs a test's commands on a machine that starts with these files.
pub fn with_tool(scene: fn()) {
  scenarios.run(main, autostart: false, files: [("out", "old")], () => {
    write_file("in.mrc", packed_novel())
    scene()
  })
}

test "to-text reads a file or standard input, and writes a file or standard output" with scenarios {
  with_tool(() => {
    expect run_command("to-text in.mrc") == CommandResult { stdout: novel_text }
    expect run_command("to-text", input: packed_novel()) == CommandResult { stdout: novel_text }
    expect run_command("to-text - -o -", input: packed_novel()).stdout == novel_text
    expect run_command("to-text in.mrc -o out") == CommandResult {}
    expect read_file("out") == novel_text
    expect run_command("to-text", input: "") == no_records
  })
}

test "a missing file or a wrong command exits with 2" with scenarios {
  with_tool(() => {
    expect run_command("to-text x")
      == CommandResult { exit_code: 2, stderr: "marc: \"x\": no such file or folder\n" }
    expect run_command(each("", "convert", "to-text a b")).exit_code == 2
    expect run_command("--help").stdout.contains("to-text")
  })
}

test "a reader that goes away ends the tool with 141" with scenarios {
  with_tool(() => {
    process = start_command("to-text in.mrc")
    process.close_output()
    expect process.wait_for_exit(1m) == 141
  })
}

test "to-marc computes the lengths and offsets of an edited record" with scenarios {
  edited = novel_text.replace("Les Misérables", "Война и мир")
  expected = "00099nam a2200061 i 4500001000300000245002500003100000900028^"
    + "b1^10|aВойна и мир^1 |aHugo^~"
  with_tool(() => {
    expect run_command("to-marc -o out", input: novel_text + edited) == CommandResult {}
    expect read_file_bytes("out") == packed_novel() + packed(expected)
  })
}

test "a file comes back from text byte for byte" (plans: List<List<FieldPlan>>) with scenarios {
  file = plans.flat_map(fields => iso2709.encode(planned_record(fields)))
  with_tool(() => {
    result = run_command("to-text -o text", input: file)
    expect result == if plans.is_empty() { no_records } else { CommandResult {} }
    if plans.is_empty() { return }

    expect run_command("to-marc text -o out") == CommandResult {}
    expect read_file_bytes("out") == file
  })
}

test "awkward values convert both ways, and are stored in the directory's order" with scenarios {
  shuffled = "00133nam a2200073 i 4500001000600030020001800012245002300036CAT001200000^"
    + "  |aa\u{200f}b\nc^  |c$12.99|qv. #2^ b#7 ^10|a Война \{1} |b^~"
  in_order = "00133nam a2200073 i 4500001000600000020001800006245002300024CAT001200047^"
    + " b#7 ^  |c$12.99|qv. #2^10|a Война \{1} |b^  |aa\u{200f}b\nc^~"
  fields = [
    `001 #b{hash}7#`,
    `020 ## $c {dollar}12.99 $q v. #2`,
    `245 10 $a {space}Война {lcub}1}{space} $b`,
    `CAT ## $a a{U+200F}b{U+000A}c`,
  ].join("\n")
  edited = "\u{feff}LEADER 12345nam a2254321 i 4500\n{fields.replace("#2", "#2  ")}\n\n"
  with_tool(() => {
    expect run_command("to-text - -o -", input: packed(shuffled))
      == CommandResult { stdout: "{leader_line}{fields}\n\n" }
    expect run_command("to-marc -o out", input: edited.replace("\n", "\r\n")) == CommandResult {}
    expect read_file_bytes("out") == packed(in_order)
  })
}

// This follows the sample in the Library of Congress's "Understanding MARC Bibliographic".
test "a published record converts both ways" with scenarios {
  file = packed(
    "01041cam a2200265 a 4500"
      + "001002000000003000400020005001700024008004100041010002400082020002500106020004400131"
      + "040001800175050002400193082001800217100003200235245008700267246003600354250001200390"
      + "260003700402300002900439500004200468520022000510650003300730650001200763^"
      + "   89048230 /AC/r91^DLC^19911106082810.9^891101s1990    maua   j      000 0 eng  ^"
      + "  |a   89048230 /AC/r91^  |a0316107514 :|c$12.95^"
      + "  |a0316107506 (pbk.) :|c$5.95 ($6.95 Can.)^  |aDLC|cDLC|dDLC^00|aGV943.25|b.B74 1990^"
      + "00|a796.334/2|220^10|aBrenner, Richard J.,|d1941-^"
      + "10|aMake the team.|pSoccer :|ba heads up guide to super soccer! /|cRichard J. Brenner.^"
      + "30|aHeads up guide to super soccer.^  |a1st ed.^  |aBoston :|bLittle, Brown,|cc1990.^"
      + "  |a127 p. :|bill. ;|c19 cm.^  |a\"A Sports illustrated for kids book.\"^"
      + "  |aInstructions for improving soccer skills. Discusses dribbling, heading, playmaking, "
      + "defense, conditioning, mental attitude, how to handle problems with coaches, parents, "
      + "and other players, and the history of soccer.^"
      + " 0|aSoccer|vJuvenile literature.^ 1|aSoccer.^~"
  )
  with_tool(() => {
    text = run_command("to-text", input: file).stdout
    expect text.contains("\n008 891101s1990####maua###j######000#0#eng##\n")
    expect text.contains(`020 ## $a 0316107506 (pbk.) : $c {dollar}5.95 ({dollar}6.95 Can.)`)
    expect run_command("to-marc -o out", input: text) == CommandResult {}
    expect read_file_bytes("out") == file
  })
}
