import ./samples { note_of_size, novel, overwritten, packed, packed_novel, record_of }

// The novel's entries are at 24, 36 and 48, and its data is at 61.
fn novel_with(at: Size, text: Str) -> List<u8> { overwritten(packed_novel(), at, text) }

fn restored(changes: [Change]) -> Repaired {
  Repaired { bytes: packed_novel(), record: novel(), changes }
}

test "the leader's numbers are put right, whatever was there" {
  expect rebuild(novel_with(0, each("00093", "00000", "9\u{1e}é!"))) == restored([:length])
  expect rebuild(novel_with(10, each("  ", "23"))) == restored([:layout])
  expect rebuild(novel_with(20, each("45e0", "450 ", "\u{1e}\u{0}é"))) == restored([:layout])
  expect rebuild(novel_with(12, each("00049", "     "))) == restored([:base_address])
  expect rebuild(novel_with(0, "00000nam a        i 45e0")[..93])
    == restored([:length, :layout, :base_address, :terminator])
}

test "a lost record terminator is added, in place of any padding" {
  padding = each("", "\r\n", " \u{0}\u{1a}\u{feff}")
  expect rebuild(concat([packed_novel()[..93], padding])) == restored([:terminator])
}

test "a directory has to be one or more entries" {
  expect rebuild(packed_novel()[..each(0, 23, 24, 60)]) fails :no_directory
  expect rebuild(novel_with(36, each("2 5", "245-020", "245\u{1e}"))) fails :no_directory
  expect rebuild(packed("00000nam a2200025 i 4500^~")) fails :no_directory
}

test "there has to be one piece for each entry, and nothing more" {
  expect rebuild(novel_with(63, "x")) fails :field_count(3, 2)
  expect rebuild(novel_with(70, "\u{1e}")) fails :field_count(3, 4)
  expect rebuild(packed_novel()[..61]) fails :field_count(3, 0)
  expect rebuild(packed_novel()[..92]) fails :left_over(8)
  expect rebuild(packed_novel()[..93] + packed("  ~")) fails :left_over(2)
}

test "damage to anything but the bookkeeping stays" {
  expect rebuild(novel_with(66, "x")) fails :still_damaged(iso2709.Damaged {
    problems: [:field("245", :unlabeled)],
  })

  expect rebuild(novel_with(each(5, 17), "\u{0}")) fails :still_damaged(iso2709.Damaged {
    problems: [:leader(:leader_length)],
  })
}

test "a repaired record can take 99,999 bytes with its terminator, and no more" {
  largest = iso2709.encode(record_of(List.filled(9, note_of_size(9_999)) + [note_of_size(9_862)]))
  expect largest.size == 99_999 and rebuild(largest[..99_998]).bytes == largest
  expect rebuild(largest[..99_997] + packed("x^")) fails :record_too_long(100_000)
}
