// A damaged ISO 2709 record is reported, and doesn't cost the good ones around it.
import server/scenarios { CommandResult, read_file, read_file_bytes, run_command }
import ../iso2709
import ../main { with_tool }
import ../notation
import ../samples { Damage, FieldPlan, damaged, emma, emma_text, leader_line, nana, novel_text }
import ../samples { numbered_record, overwritten, packed, packed_novel, walden, walden_text }
import ./checks { expect_rejects, expect_reports, places_in }

test "a bad directory is reported with its tags, and the rest still convert" with scenarios {
  overlap = overwritten(packed_novel(), 24, "0010004")
  overrun = overwritten(packed_novel(), 48, "100000900500")
  input = concat([packed_novel(), overlap, packed_novel(), overrun, packed_novel()])
  stderr = """
    marc: record 2, byte 94: skipped: fields overlap: 001 (start 0, length 4), 245 (start 3, length 20)
    marc: record 4, byte 282: skipped: fields run past the record's end: 100 (start 500, length 9)
    marc: skipped 2 of 5 records

    """
  with_tool(() => {
    expect run_command("to-text", input: input)
      == CommandResult { exit_code: 1, stdout: novel_text.repeat(3), stderr }
  })
}

test "one byte too many is an overlap, or runs past the end" with scenarios {
  (bad, report) = each(
    (
      nana.replace("0010003", "0010004"),
      "fields overlap: 001 (start 0, length 4), 245 (start 3, length 9)",
    ),
    (
      "00062nam a2200049 i 4500001000300000650001000003^b2^ 0|aCats^~",
      "fields run past the record's end: 650 (start 3, length 10)",
    ),
  )
  stderr = "marc: record 2, byte 62: skipped: {report}\nmarc: skipped 1 of 3 records\n"
  with_tool(() => {
    expect run_command("to-text", input: packed("{emma}{bad}{walden}"))
      == CommandResult { exit_code: 1, stdout: emma_text + walden_text, stderr }
  })
}

test "data that no field covers gets a warning" with scenarios {
  with_tool(() => {
    expect run_command("to-text", input: packed("00044nam a2200037 i 4500001000200004^old^1^~"))
      == CommandResult {
        stdout: "{leader_line}001 1\n\n",
        stderr: "marc: record 1, byte 0: warning: left out 4 bytes that no field covers\n",
      }
  })
}

type NovelOffset = Int where 0 <= it < 94

test "one changed byte costs at most its own record" (at: NovelOffset, byte: u8) with scenarios {
  var changed = packed_novel()
  changed[at] = byte
  with_tool(() => {
    result =
      run_command("to-text -o text", input: concat([packed_novel(), changed, packed_novel()]))
    if result.exit_code == 0 {
      expect run_command("to-marc text -o out") == CommandResult {}
      expect read_file_bytes("out") == concat([packed_novel(), changed, packed_novel()])
    } else {
      expect result.exit_code == 1 and result.stderr.starts_with("marc: record 2, ")
      expect read_file("text") == novel_text.repeat(2)
    }
  })
}

data StoredRecord { fields: List<FieldPlan>, damage: Damage?, has_padding_before: Bool }

type StoredFile = List<StoredRecord> where it.size <= 8

test "each record of a damaged file is converted or reported" (records: StoredFile) with scenarios {
  var input = List<u8>(), text = "", places = List<Text>(), converted = 0, is_open = false
  var rejects = List<u8>()
  for index, stored in records {
    record = numbered_record(stored.fields, index + 1)
    if stored.has_padding_before { input.extend("\r\n") }
    if stored.has_padding_before and is_open { rejects.extend("\r\n") }
    if stored.damage is some(kind) {
      bytes = damaged(record, kind)

      // With no terminator before it and no directory of its own, it's the end of the last record.
      if not is_open or bytes.has(0x1e) {
        places.push("record {converted + places.size + 1}, byte {input.size}")
      }

      input.extend(bytes)
      rejects.extend(bytes)
    } else {
      input.extend(iso2709.encode(record))
      text.add(notation.format(record))
      converted += 1
    }

    is_open = input.last() != some(0x1d)
  }

  with_tool(() => {
    result = run_command("to-text -o out", input: input)
    expect_reports(result, places, converted, places.size)
    expect read_file("out") == if converted == 0 { "old" } else { text }
    expect_rejects("to-text", input, result, rejects)
  })
}

test "repair restores each record whose fields are whole, and reports all that to-text does" (
  records: StoredFile,
) with scenarios {
  var input = List<u8>(), output = List<u8>()
  for index, stored in records {
    record = numbered_record(stored.fields, index + 1)
    bytes = if stored.damage is some(kind) { damaged(record, kind) } else { iso2709.encode(record) }
    if stored.has_padding_before { input.extend("\r\n") }
    input.extend(bytes)

    // A record that's cut short may have no directory to find, and would be the end of this one.
    has_lost_terminator = bytes + [0x1d] == iso2709.encode(record)
    is_followed_by_cut = records.get(index + 1) is some(next) and next.damage is some(:cut(_))
    if has_lost_terminator and is_followed_by_cut { input.push(0x1d) }

    if has_lost_terminator or stored.damage is none | some(:wrong_length | :overrun) {
      output.extend(iso2709.encode(record))
    }
  }

  with_tool(() => {
    result = run_command("repair -o out", input: input)
    expect places_in(result.stderr) == places_in(run_command("to-text", input: input).stderr)
    expect (result.exit_code == 0)
      == (not output.is_empty() and not result.stderr.contains("skipped"))
    expect read_file_bytes("out") == if output.is_empty() { copy "old".bytes } else { output }
    if output.is_empty() { return }

    expect run_command("to-text out").exit_code == 0
    expect run_command("repair out -o again") == CommandResult {}
    expect read_file_bytes("again") == output
  })
}
