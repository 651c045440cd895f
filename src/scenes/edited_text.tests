// What to-marc makes of text that an editor, a cataloger or a crash has changed. LEADER lines have
// their own tests, in leader_lines.tests.
import server/scenarios { CommandResult, read_file_bytes, run_command }
import ../iso2709
import ../main { with_tool }
import ../notation
import ../record { Record }
import ../samples { FieldPlan, Piece, Word, field, leader_line, nana, nana_text, novel_text }
import ../samples { numbered_record, overwritten, packed, packed_novel, planned_record, spelled }
import ../samples { walden, walden_text }
import ./checks { expect_rejects, expect_reports, no_records }

test "blank lines between records are optional, and Windows line endings are fine" with scenarios {
  input =
    "\u{feff}\n\n{novel_text.trim()}\n{novel_text}\n\n{novel_text.trim()}".replace("\n", "\r\n")
  with_tool(() => {
    expect run_command("to-marc -o out", input: input) == CommandResult {}
    expect read_file_bytes("out") == concat([packed_novel(), packed_novel(), packed_novel()])
    expect run_command("to-marc", input: "\n \n") == no_records
  })
}

test "texts can be joined, though one has nothing but a byte-order mark" with scenarios {
  input = [novel_text, "", novel_text].map(text => "\u{feff}{text}").join("")
  with_tool(() => {
    expect run_command("to-marc -o out", input: input) == CommandResult {}
    expect read_file_bytes("out") == packed_novel() + packed_novel()
  })
}

test "blanks typed as spaces at the end of a control field aren't lost silently" with scenarios {
  input = "LEADER 00000nam a2200000 i 4500\n008 891101s1990    maua   j      000 0 eng  "
  ending = each("\n", "\r\n", "", "\r\n001 b1")
  with_tool(() => {
    expect run_command("to-marc -o out", input: input + ending) == CommandResult {
      stderr: "marc: record 1, line 2: warning: left out the spaces at the end of field 008 (write # for a blank)\n",
    }
  })
}

test "spaces before a CR get that warning only if the CR is part of a line ending" with scenarios {
  (ending, has_warning) = each(("", true), ("\r\n", true), ("\r", false), ("\r\r\n", false))
  with_tool(() => {
    result = run_command("to-marc", input: "{leader_line}001 b1\n008 eng  {ending}")
    expect result.stdout.bytes
      == packed("00057nam a2200049 i 4500001000300000008000400003^b1^eng^~")
    expect result.exit_code == 0 and result.stderr.contains("line 3: warning") == has_warning
  })
}

fn quotes_a_leader(value: Str) -> Bool {
  value.split_text("LEADER ").list()[1..].any(rest => {
    value.ends_with("4500") or (rest.size >= 5 and rest.bytes[..5].all(byte => byte.is_digit()))
  })
}

test "a text with spaces for its blanks gives the same record, or says where it doesn't" (
  plans: List<FieldPlan>,
) with scenarios {
  original = planned_record(plans)
  lines = notation.format(original).lines().map(line => {
    (coded, subfields) = line.cut('$')
    coded.replace("#", " ") + (subfields.map(rest => "${rest}") else "")
  })

  with_tool(() => {
    result = run_command("to-marc -o out", input: lines.join("\n"))

    // A blank indicator at the end of a line is missed, so its record is refused. So is one with a
    // control field that now looks like a joined LEADER line.
    is_refused = plans.any(plan => match plan {
      :data(_, _, second, subfields) => second is none and subfields.is_empty()
      :control(pieces) => quotes_a_leader(spelled(pieces).trim_chars(" "))
    })

    expect result.exit_code == if is_refused { 1 } else { 0 }
    if is_refused { return }

    fields = iso2709.decode(read_file_bytes("out") else []).record.fields
    for index, typed in original.fields {
      expect (fields[index] != typed) == result.stderr.contains("line {index + 2}: warning: ")
    }
  })
}

test "mistakes are reported by line, and the rest still convert" with scenarios {
  long_field = "{leader_line}001 x\n505 0# $a {"é".repeat(4_998)}\n"
  long_record = leader_line + "500 ## $a {"x".repeat(9_000)}\n".repeat(12)
  typos = "{leader_line}020 ## $c $5.99\n1 x\n"
  input = "\nMy records\n{novel_text}{long_field}{long_record}{typos}{novel_text}"
  stderr = """
    marc: record 1, line 2: skipped: a record has to begin with LEADER, a space and its leader
    marc: record 3, line 10: skipped: field 505 would take 10,001 bytes, and the format allows 9,999
    marc: record 4, line 11: skipped: the record would take 108,230 bytes, and the format allows 99,999
    marc: record 5, line 25: skipped: field 020 has a $ that isn't a label like ' $a ' in a data field (write \{dollar} for a dollar sign)
    marc: record 5, line 26: skipped: a field has to begin with a tag of three letters or digits, and a space
    marc: skipped 4 of 6 records

    """
  with_tool(() => {
    expect run_command("to-marc -o out", input: input) == CommandResult { exit_code: 1, stderr }
    expect read_file_bytes("out") == packed_novel() + packed_novel()
  })
}

test "a field of 9,999 bytes converts, and one of 10,000 doesn't" with scenarios {
  value = "é".repeat(4_997)
  input = "{leader_line}520 ## $a {value}x\n\n{leader_line}505 0# $a {value}\n"
  with_tool(() => {
    result = run_command("to-marc", input: input)
    expect result.stdout.bytes == packed("10037nam a2200037 i 4500505999900000^0 |a{value}^~")
    expect_reports(result, ["record 1, line 2"], 1, 1)
    expect result.stderr.contains("field 520 would take 10,000 bytes")
  })
}

test "each kind of mistake is put in words" with scenarios {
  (lines, report) = each(
    ("LEADER 0", "line 1: skipped: the leader isn't 24 printable ASCII characters"),
    (`LEADER {0}`, `line 1: skipped: a { doesn't begin a known escape (write {lcub} for a brace)`),
    ("LEADER ?", "line 1: skipped: the line isn't valid UTF-8"),
    ("{leader_line}\n001 x", "line 3: skipped: only a LEADER line can follow a blank line"),
    (
      "{leader_line}LEADER 00000",
      "line 2: skipped: the line isn't a field or a valid LEADER line, so it's taken for part of the record above",
    ),
    (
      "{leader_line}001 x{leader_line}",
      `line 2: skipped: field 001 seems to have a LEADER line joined to it (if that's part of the field, write the space after LEADER as {space})`,
    ),
    (
      "{leader_line}001 xLEADER 0000nam#a2200000#i#4500",
      `line 2: skipped: field 001 seems to have a LEADER line joined to its end (if that's part of the field, write its last 0 as {U+0030})`,
    ),
    (
      "{leader_line}001 a\r003 b",
      `line 2: skipped: the line has a line ending inside it that isn't LF or CR LF (to keep one in a value, write its number, as in {U+000D})`,
    ),
    (
      "{leader_line}001 a\u{0}",
      `line 2: skipped: the line has a NUL or Ctrl-Z in it, so text may have been lost (to keep one in a value, write {U+0000} or {U+001A})`,
    ),
    ("{leader_line}245 1", "line 2: skipped: field 245 doesn't begin with two indicators"),
    (
      "{leader_line}001 \u{1f}",
      "line 2: skipped: field 001 has U+001F in it, which MARC keeps for its subfield delimiter",
    ),
  )
  stderr = "marc: record 1, {report}\nmarc: no record converted, so nothing was written\n"
  with_tool(() => {
    expect run_command("to-marc", input: lines.bytes.replace("?", [0xff]))
      == CommandResult { exit_code: 1, stderr }
  })
}

table Typo     | line: Str {
  no_tag       | "24 10 $a x"
  indicators   | "245 1 $a x"
  unlabeled    | "245 10 x"
  stray_dollar | "020 ## $c $12.99"
  escape       | `500 ## $a {euro}`
  terminator   | `500 ## $a a{U+1E}b`
  delimiter    | "500 ## $a a\u{1f}b"
}

// A Size chooses the field that a line is typed above.
type Slip =
  | typo(Typo, Size)
  | too_long(Size)
  | blank_line(Size)
  | wrapped(Word, List<Word>, Size)
  | short_leader
  | misspelled_leader

// Makes the slip in a record's lines, and returns the index of the line that should be reported.
fn make_slip(edit lines: List<Text>, slip: Slip) -> Int {
  above = match slip {
    :typo(_, choice) | :too_long(choice) | :blank_line(choice) | :wrapped(_, _, choice) =>
      1 + choice % (lines.size - 1)
    :short_leader | :misspelled_leader => 0
  }

  match slip {
    :typo(typo, _) => lines.insert(above, typo.line)
    :too_long(_) => lines.insert(above, "500 ## $a " + "é".repeat(4_998))
    :blank_line(_) => lines.insert(above, " ")
    :wrapped(first, rest, _) =>
      lines.insert(above, first.text + rest.map(word => " {word.text}").join(""))
    :short_leader => lines[0] = "LEADER 00000nam"
    :misspelled_leader => lines[0] = lines[0].lower_ascii()
  }

  if slip is :blank_line(_) { above + 1 } else { above }
}

data TypedRecord { fields: List<FieldPlan>, slip: Slip?, has_blank_line_after: Bool }

type TypedFile = List<TypedRecord> where it.size <= 8

test "each record of a mistyped text is converted or reported" (records: TypedFile) with scenarios {
  var lines = List<Text>(), places = List<Text>(), outcomes = List<Record?>()
  var owners = List<Int>()  // For each line, the index of its record's outcome.
  for index, typed in records {
    slip = typed.slip
    record = numbered_record(typed.fields, index + 1)
    var own = notation.format(record).trim_end().lines().map(line => copy line)
    if records.get(index - 1) is some(above)
        and (slip is :misspelled_leader
          or (slip is :short_leader and not above.has_blank_line_after)) {
      // It's taken for more of the record above, which is refused with it. That one's size is then
      // never worked out.
      if slip is :misspelled_leader { lines.push("") }
      if above.slip is :too_long(_) { _ = places.pop() }

      outcomes[outcomes.size - 1] = none
    } else {
      outcomes.push(if slip is none { record } else { none })
    }

    if slip is some(kind) {
      line = lines.size + 1 + make_slip(edit own, kind)
      places.push("record {outcomes.size}, line {line}")
    }

    lines.append(own)
    if typed.has_blank_line_after { lines.push("") }
    owners.grow_to(lines.size, outcomes.size - 1)
  }

  kept = outcomes.filter_map(outcome => outcome)
  file = kept.flat_map(record => iso2709.encode(record))
  var input = "", rejects = ""
  for at, line in lines {
    ending = if at == lines.size - 1 { "" } else if at % 3 == 2 { "\r\n" } else { "\n" }
    input.add(line + ending)
    if outcomes[owners[at]] is none { rejects.add(line + ending) }
  }

  with_tool(() => {
    result = run_command("to-marc -o out", input: input)
    expect_reports(result, places, kept.size, outcomes.size - kept.size)
    expect read_file_bytes("out") == if kept.is_empty() { copy "old".bytes } else { file }
    expect_rejects("to-marc", input, result, rejects)
  })
}

type Keys = piece(Piece) | byte(u8) | numbered(u8)

// The title's line is bytes 39 to 64 of the text.
type TitleOffset = Int where 39 <= it <= 64

test "whatever is typed on a field's line changes no other field" (
  at: TitleOffset,
  keys: List<Keys>,
) with scenarios {
  // A line feed would begin a line of its own, so it's typed by its number.
  typed = keys
    .flat_map(key => match key {
      :piece(piece) => copy piece.text.bytes
      :byte(byte) => [byte]
      :numbered(byte) => "\{U+{Int(byte).hex(2)}}".into_bytes()
    })
    .replace("\n", `{U+A}`)
  text = novel_text.bytes
  with_tool(() => {
    result =
      run_command("to-marc -o out", input: concat([text, text[..at], typed, text[at..], text]))
    file = read_file_bytes("out") else []
    if result.exit_code == 0 {
      expect file.starts_with(packed_novel()) and file.ends_with(packed_novel())
      edited = iso2709.decode(file[94..file.size - 94])
      expect edited.unused_bytes == 0
      expect edited.record.fields.size == 3
      expect edited.record.fields[0] == field("001", "b1")
      expect edited.record.fields[2] == field("100", "1 |aHugo")
    } else {
      expect result.exit_code == 1 and result.stderr.starts_with("marc: record 2, line 8: ")
      expect file == packed_novel() + packed_novel()
    }
  })
}

test "text that has become NULs doesn't merge two records" with scenarios {
  input = [
    "001 b1\n245 10 $a Emma{"\u{0}".repeat(8)}Walden",
    "001 b4\n245 10 $a A\{U+0000}B\{U+001A}\tC",
    "001 b5\n245 10 $a Nana\u{1a}",
  ]
    .map(fields => "{leader_line}{fields}")
    .join("\n\n")
  with_tool(() => {
    result = run_command("to-marc", input: input)
    expect result.stdout.bytes
      == packed("00064nam a2200049 i 4500001000300000245001100003^b4^10|aA\u{0}B\u{1a}\tC^~")
    expect_reports(result, ["record 1, line 3", "record 3, line 11"], 1, 2)
  })
}

test "whatever stretch of a text is wiped, that's reported, and only whole records are written" (
  from: Size,
  length: Size,
  is_zeroed: Bool,
) with scenarios {
  text = (novel_text + nana_text + walden_text).into_bytes()
  start = from % text.size
  filler = if is_zeroed { "\u{0}" } else { "\u{1a}" }
  input = overwritten(text, start, filler.repeat(1 + length % (text.size - start)))
  with_tool(() => {
    result = run_command("to-marc", input: input)
    expect result.exit_code == 1
    expect result.stderr.contains("line {1 + text[..start].count(byte => byte == '\n')}: skipped: ")

    rest = result.stdout.bytes.replace(packed_novel(), "").replace(packed(nana), "")
    expect rest.is_empty() or rest == packed(walden)
  })
}
