// Where a record begins in text, when a LEADER line is mistyped, lost or joined to the line above,
// or a value wraps at something like one.
import server/scenarios { CommandResult, read_file, read_file_bytes, run_command }
import ../iso2709
import ../main { with_tool }
import ../notation
import ../record { Address, Leader, Record }
import ../samples { FieldPlan, Mark, Piece, Word, emma, field, leader_line, nana, nana_text }
import ../samples { novel_text, overwritten, packed, packed_novel, planned_record, spelled, walden }
import ../samples { walden_text }
import ./checks { expect_reports }

test "a mistyped leader costs the record above, unless a blank line parts them" with scenarios {
  mistyped = leader_line.replace("4500", "450")
  input = "{leader_line}001 b1\n245 10 $a Emma\n"
    + "{leader_line}001 b2\n245 10 $a Nana\n\n"
    + "{mistyped}001 b4\n245 10 $a Kim\n"
    + "{leader_line}001 b3\n245 10 $a Walden\n"
    + "{leader_line}001 b5\n245 10 $a She\n"
    + "{mistyped}001 b6\n245 10 $a Ulysses\n"
  with_tool(() => {
    result = run_command("to-marc", input: input)
    expect result.stdout.bytes == packed(emma + nana + walden)
    expect_reports(result, ["record 3, line 8", "record 5, line 17"], 3, 2)
  })
}

test "a misspelled LEADER costs the record above, and the two count as one" with scenarios {
  misspelled = leader_line.replace("LEADER", "LEADR")
  input = "{leader_line}001 b1\n\n{misspelled}001 b2\n\n{leader_line}001 b3\n"
  with_tool(() => {
    result = run_command("to-marc", input: input)
    expect result.stdout.bytes == packed("00041nam a2200037 i 4500001000300000^b3^~")
    expect_reports(result, ["record 1, line 4"], 1, 1)
  })
}

test "a record that has lost its LEADER line and the blank above joins the last" with scenarios {
  with_tool(() => {
    expect run_command("to-marc -o out", input: "{novel_text.trim()}\n001 b2\n") == CommandResult {}
    expect iso2709.decode(read_file_bytes("out") else []).record.fields.last() == field("001", "b2")
  })
}

table Gap         | text: Str {
  nothing         | ""
  space           | " "
  byte_order_mark | "\u{feff}"
}

test "joining a file that has no last line ending doesn't merge two records" with scenarios {
  with_tool(() => {
    result = run_command("to-marc -o out", input: novel_text.trim() + novel_text + novel_text)
    expect result.exit_code == 1
    expect result.stderr.starts_with("marc: record 1, line 4: skipped: ")
    expect read_file_bytes("out") == packed_novel()
  })
}

// `marks` fill the positions of a leader that a cataloger chooses.
test "a LEADER line that has lost the line ending before it is reported" (
  above: List<FieldPlan>,
  below: List<FieldPlan>,
  marks: [Mark?; 7],
  gap: Gap,
) with scenarios {
  chosen = marks.map(mark => copy (mark?.text else " ")).join("")
  leader = Leader("00000{chosen[..4]}a2200000{chosen[4..]}4500")
  first = notation.format(planned_record(above)).trim_end()
  second = notation.format(Record { leader, fields: planned_record(below).fields })
  with_tool(() => {
    input = novel_text + first + gap.text + second + novel_text
    result = run_command("to-marc -o out", input: input)
    expect_reports(result, ["record 2, line {6 + above.size}"], 2, 1)
    expect read_file_bytes("out") == packed_novel() + packed_novel()
  })
}

test "a joined LEADER line is reported, whatever has become of it after its length" (
  above: List<FieldPlan>,
  gap: Gap,
  length: Address,
  rest: List<Piece>,
) with scenarios {
  first = notation.format(planned_record(above)).trim_end()
  second = "LEADER {length.zero_pad(5)}{spelled(rest).replace("\n", "")}\n001 b2\n"
  with_tool(() => {
    result = run_command("to-marc -o out", input: first + gap.text + second + novel_text)
    expect_reports(result, ["record 1, line {1 + above.size}"], 1, 1)
    expect read_file_bytes("out") == packed_novel()
  })
}

const daily =
  "00085nam a2200049 i 4500001000300000500003200003^b5^  |aDAILY LEADER 10500 Main St.^~"

const daily_text = "{leader_line}001 b5\n500 ## $a DAILY LEADER\{space}10500 Main St.\n"

test "a joined LEADER line is refused, though it doesn't end with 4500" with scenarios {
  joined = """
    {leader_line}001 b1
    245 10 $a EmmaLEADER 00000nam#a2200000#i#45e0
    001 b2
    245 10 $a Nana
    """
  with_tool(() => {
    result = run_command("to-marc", input: "{joined}\n\n{daily_text}")
    expect result.stdout.bytes == packed(daily)
    expect_reports(result, ["record 1, line 3"], 1, 1)
    expect result.stderr.contains(`{space}`)
  })
}

test "to-text escapes the space between LEADER and five digits, but not four" with scenarios {
  years = "00077nam a2200049 i 4500001000300000245002400003^b6^10|aLEADER 1984 to 1990^~"
  years_text = "{leader_line}001 b6\n245 10 $a LEADER 1984 to 1990\n"
  with_tool(() => {
    expect run_command("to-text", input: packed(daily + years))
      == CommandResult { stdout: "{daily_text}\n{years_text}\n" }
  })
}

test "a title that wraps at LEADERSHIP doesn't cut its record short" with scenarios {
  wrapped = novel_text.replace("Les Misérables", "THE ART OF\nLEADERSHIP")
  with_tool(() => {
    result = run_command("to-marc -o out", input: wrapped + novel_text)
    expect read_file_bytes("out") == packed_novel()
    expect_reports(result, ["record 1, line 4"], 1, 1)
  })
}

test "a note that wraps at something like a leader doesn't split its record" with scenarios {
  wrapped = """
    {leader_line}001 b1
    500 ## $a Order from the CENTER FOR CREATIVE
    LEADERSHIP, tel. 336-555-4500
    650 #0 $a Management.

    {leader_line}001 b2
    500 ## $a Order from the DAILY
    LEADER 10500 Main St.


    """
  with_tool(() => {
    result = run_command("to-marc --rejects bad.txt", input: wrapped + walden_text)
    expect result.stdout.bytes == packed(walden)
    expect_reports(result, ["record 1, line 4", "record 2, line 10"], 1, 2)
    expect read_file("bad.txt") == wrapped
  })
}

test "wherever a note wraps, its record is rejected whole" (words: List<Word>, is_spaced: Bool)
    with scenarios {
  head = "{leader_line}500 ## $a"
  note = words.map(word => " {word.text}").join("")
  record = "{head}{note}\n650 #0 $a Management.\n{if is_spaced { "\n" } else { "" }}"
  with_tool(
    () => for at in head.size..head.size + note.size {
      if record[at] != ' ' { continue }
      wrapped = overwritten(record, at, "\n")
      result =
        run_command("to-marc --rejects bad", input: concat([nana_text, wrapped, walden_text]))
      expect result.stdout.bytes == packed(nana + walden)
      expect read_file_bytes("bad") == wrapped
    }
  )
}
