import ./samples { FieldPlan, field, planned_record }
import ./samples { note_of_size, novel, overwritten, packed, packed_novel, record_of }

// The novel's entries are at 24, 36 and 48, and its data is at 61.
fn novel_with(at: Size, text: Str) -> List<u8> { overwritten(packed_novel(), at, text) }

fn restored(changes: [Change]) -> Repaired {
  Repaired { bytes: packed_novel(), record: novel(), changes }
}

test "the leader's numbers are put right, whatever was there" {
  expect rebuild(novel_with(0, each("00093", "00000", "9\u{1e}é!"))) == restored([:length])
  expect rebuild(novel_with(10, each("  ", "23"))) == restored([:layout])
  expect rebuild(novel_with(20, each("45e0", "450 ", "\u{1e}\u{0}é"))) == restored([:layout])
  expect rebuild(novel_with(12, each("00049", "     "))) == restored([:base_address])
  expect rebuild(novel_with(0, "00000nam a        i 45e0")[..93])
    == restored([:length, :layout, :base_address, :terminator])
}

test "a lost record terminator is added, in place of any padding" {
  padding = each("", "\r\n", " \u{0}\u{1a}\u{feff}")
  expect rebuild(concat([packed_novel()[..93], padding])) == restored([:terminator])
}

test "a directory has to be one or more entries" {
  expect rebuild(packed_novel()[..each(0, 23, 24, 60)]) fails :no_directory
  expect rebuild(novel_with(36, each("2 5", "245-020", "245\u{1e}"))) fails :no_directory
  expect rebuild(packed("00000nam a2200025 i 4500^~")) fails :no_directory
}

test "there has to be one piece for each entry, and nothing more" {
  expect rebuild(novel_with(63, "x")) fails :field_count(3, 2)
  expect rebuild(novel_with(70, "\u{1e}")) fails :field_count(3, 4)
  expect rebuild(packed_novel()[..61]) fails :field_count(3, 0)
  expect rebuild(packed_novel()[..92]) fails :left_over(8)
  expect rebuild(packed_novel()[..93] + packed("  ~")) fails :left_over(2)
}

test "damage to anything but the bookkeeping stays" {
  expect rebuild(novel_with(66, "x")) fails :still_damaged(iso2709.Damaged {
    problems: [:field("245", :unlabeled)],
  })

  expect rebuild(novel_with(each(5, 17), "\u{0}")) fails :still_damaged(iso2709.Damaged {
    problems: [:leader(:leader_length)],
  })
}

test "a repaired record can take 99,999 bytes with its terminator, and no more" {
  largest = iso2709.encode(record_of(List.filled(9, note_of_size(9_999)) + [note_of_size(9_862)]))
  expect largest.size == 99_999 and rebuild(largest[..99_998]).bytes == largest
  expect rebuild(largest[..99_997] + packed("x^")) fails :record_too_long(100_000)
}

test "entries whose starts rise take the pieces in order" {
  expect rebuild(novel_with(36, "245001900003100000900022"))
    == restored([:directory(["245", "100"])])
  expect rebuild(novel_with(24, each("0010004", "0010000", "0010023", "001000300001")))
    == restored([:directory(["001"])])
  expect rebuild(novel_with(48, each("1000010", "100999999999", "100001900004")))
    == restored([:directory(["100"])])
}

test "an entry has to give a whole piece, and only one, to stay" {
  // Each of these entries ends at a terminator, and none overlaps another.
  expect rebuild(novel_with(36, "245001500008")) fails :after_gap("245")
  expect rebuild(novel_with(36, "245002900003100000000032"))
    == restored([:directory(["245", "100"])])
}

test "bytes before a field aren't added to it if every entry ends at its own terminator" {
  expect rebuild(packed("00043nam a2200037 i 45e0001000300002^xxb1^~")) fails :after_gap("001")
  expect rebuild(novel_with(24, "001000200001")) fails :after_gap("001")
  expect rebuild(novel_with(48, "100000100031")) fails :after_gap("100")

  // The entries may be in any order, and others may overlap.
  expect rebuild(novel_with(36, "100000800024245001900004")) fails :after_gap("245")
  expect rebuild(novel_with(36, "245002100002100000800024")) fails :after_gap("100")
}

test "a start is still put right if it leaves no gap, or if an entry's end is wrong too" {
  expect rebuild(novel_with(36, "245002100002")) == restored([:directory(["245"])])

  // The last entry ends too soon, at the title's terminator, or just after it with no bytes.
  last = each("100000800023", "100000100022", "100000000032")
  expect rebuild(novel_with(36, "245001500008{last}")) == restored([:directory(["245", "100"])])
}

test "entries that each have a piece of their own stay, in any order" {
  shuffled = novel_with(36, "100000900023245002000003")
  repaired = rebuild(overwritten(shuffled, 0, "00000"))
  expect repaired.bytes == shuffled and repaired.changes == [:length]
  expect repaired.record.fields.map(each => each.tag) == ["001", "100", "245"]
}

test "wrong entries whose starts don't rise aren't guessed at" {
  expect rebuild(novel_with(36, "100000900022245001900003")) fails :unknown_order
  expect rebuild(novel_with(48, "100002000003")) fails :unknown_order
  expect rebuild(novel_with(36, "245002000000100000900000")) fails :unknown_order
}

test "a repaired field can take 9,999 bytes, and no more" {
  longest = iso2709.encode(record_of([note_of_size(9_999)]))
  expect rebuild(overwritten(longest, 27, "5000")).bytes == longest
  expect rebuild(longest[..longest.size - 2] + packed("x^~")) fails :field_too_long("500", 10_000)
}

test "a record that was counted in characters comes back" (plans: List<FieldPlan>) {
  original = record_of(planned_record(plans).fields + [field("500", "  |aé")])
  bytes = iso2709.encode(original)
  var counted = copy bytes, start = 0, tags = List<Tag>()
  for index, listed in original.fields {
    length = listed.content.char_count() + 1
    counted = overwritten(counted, 27 + 12 * index, length.zero_pad(4) + start.zero_pad(5))
    start += length

    // From the first field that goes beyond ASCII, every entry is wrong.
    if not tags.is_empty() or not listed.content.is_ascii() { tags.push(listed.tag) }
  }

  counted = overwritten(counted, 0, (26 + 12 * original.fields.size + start).zero_pad(5))
  expect rebuild(counted)
    == Repaired { bytes, record: original, changes: [:length, :directory(tags)] }
}

test "a leader is made to say UTF-8 if its fields plainly are" {
  expect rebuild(novel_with(9, each(" ", "A", "\u{0}"))) == restored([:encoding])
  expect rebuild(novel_with(0, "00000nam    00000"))
    == restored([:length, :encoding, :layout, :base_address])
}

test "a leader keeps its encoding over plain ASCII" {
  bytes = packed("00041nam  2200037 i 4500001000300000^b1^~")
  expect rebuild(bytes[..40]).bytes == bytes
}

test "a record that may be MARC-8 isn't taken for UTF-8" {
  // The title's last letter becomes an escape, or MARC-8's acute accent.
  var bytes = novel_with(9, " ")
  bytes[82] = each(0x1b, 0xe2)
  expect rebuild(bytes) fails :still_damaged(iso2709.Damaged { problems: [:field("245", :marc8)] })
}

// README.md gives each of these limits.
test "repair goes by the pieces, and can't know what they should have been" {
  (damaged, fields): (Str, List<Text>) = each(
    // Text was lost from the title.
    ("00062nam a2200049 i 4500001000300000245000900003^b1^10|aEm^~", ["b1", "10|aEm"]),

    // The starts rise, but the data is in the other order.
    ("00057nam a2200049 i 4500001000300000003000400003^DLC^b1^~", ["DLC", "b1"]),

    // Two bytes belonged to no field, and the entry's length is wrong.
    ("00043nam a2200037 i 45e0001000200002^xxb1^~", ["xxb1"]),

    // One record was cut short, and the next has a damaged leader and just enough fields.
    (
      "00057nam a2200049 i 4500001000300000003000400003^b00041nam a2200037 i 45e0001000300000^b2^~",
      ["b00041nam a2200037 i 45e0001000300000", "b2"],
    ),
  )
  repaired = rebuild(packed(damaged))
  expect repaired.record.fields.map(kept => kept.content.replace("\u{1f}", "|")) == fields
  expect repaired.changes.any(change => change is :directory(_))
}
