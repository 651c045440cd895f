import ./samples { field, note_of_size, novel, packed, packed_novel, record_of }

test "lengths and offsets count bytes" { expect encode(novel()) == packed_novel() }

test "a record needs no fields" {
  expect encode(record_of([])) == packed("00026nam a2200025 i 4500^~")
}

test "a field can take 9,999 bytes, and no more" {
  expect encode(record_of([note_of_size(9_999)]))[24..36] == "500999900000".bytes
  expect encode(record_of([field("001", "a"), note_of_size(10_000)])) fails :field(1, 10_000)
}

test "a field's limit is in bytes, and not in characters" {
  expect encode(record_of([field("500", "  |a" + "é".repeat(4_998))])) fails :field(0, 10_001)
}

// Beside its last field, this has 24 + 10 * 12 + 2 bytes of structure and 9 * 9,999 of notes.
fn record_of_size(size: Int) -> Record {
  record_of(List.filled(9, note_of_size(9_999)) + [note_of_size(size - 90_137)])
}

test "a record can take 99,999 bytes, and no more" {
  bytes = encode(record_of_size(99_999))
  expect bytes.size == 99_999 and bytes.starts_with("99999")
  expect encode(record_of_size(100_000)) fails :record(100_000)
}
