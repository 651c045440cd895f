import ./samples { FieldPlan, field, note_of_size, novel, overwritten, packed, packed_novel }
import ./samples { planned_record, record_of }

test "lengths and offsets count bytes" { expect encode(novel()) == packed_novel() }

test "a record needs no fields" {
  expect encode(record_of([])) == packed("00026nam a2200025 i 4500^~")
}

test "a field can take 9,999 bytes, and no more" {
  expect encode(record_of([note_of_size(9_999)]))[24..36] == "500999900000".bytes
  expect encode(record_of([field("001", "a"), note_of_size(10_000)])) fails :field(1, 10_000)
}

test "a field's limit is in bytes, and not in characters" {
  expect encode(record_of([field("500", "  |a" + "é".repeat(4_998))])) fails :field(0, 10_001)
}

// Beside its last field, this has 24 + 10 * 12 + 2 bytes of structure and 9 * 9,999 of notes.
fn record_of_size(size: Int) -> Record {
  record_of(List.filled(9, note_of_size(9_999)) + [note_of_size(size - 90_137)])
}

test "a record can take 99,999 bytes, and no more" {
  bytes = encode(record_of_size(99_999))
  expect bytes.size == 99_999 and bytes.starts_with("99999")
  expect encode(record_of_size(100_000)) fails :record(100_000)
}

test "a record is read by its byte offsets" {
  expect decode(packed_novel()) == Decoded { record: novel(), unused_bytes: 0, fields_end: 93 }
}

test "reading undoes writing" (plans: List<FieldPlan>) {
  original = planned_record(plans)
  bytes = encode(original)
  expect decode(bytes) == Decoded { record: original, unused_bytes: 0, fields_end: bytes.size - 1 }
}

test "the largest record reads back" {
  expect decode(encode(record_of_size(99_999))).record == record_of_size(99_999)
}

test "fields come in the directory's order, wherever their data is" {
  bytes = packed("00059nam a2200049 i 4500001000200007003000400000^DLC^old1^~")
  record = record_of([field("001", "1"), field("003", "DLC")])
  expect decode(bytes) == Decoded { record, unused_bytes: 3, fields_end: 58 }
}

// The novel's entries are at 24, 36 and 48, and its data is at 61.
fn problems_with(at: Size, text: Str) -> List<Problem> {
  problems_in(overwritten(packed_novel(), at, text))
}

fn problems_in(bytes: [u8]) -> List<Problem> {
  _ = decode(bytes) catch e { return e.problems }
  []
}

const title = Entry { tag: "245", start: 3, length: 20 }
const author = Entry { tag: "100", start: 23, length: 9 }

test "an overlap is refused, though each field looks whole" {
  expect problems_with(48, "100002000003") == [:overlap([title, Entry { ..title, tag: "100" }])]
}

test "a field that takes in the record terminator runs past the end" {
  expect problems_with(48, "1000010") == [:overrun([Entry { ..author, length: 10 }])]
}

test "an overlap and an overrun are both reported" {
  long_title = Entry { ..title, length: 9_999 }
  expect problems_with(36, "2459999") == [:overlap([long_title, author]), :overrun([long_title])]
}

test "a record that's cut short names the fields that it lost" {
  expect problems_in(packed_novel()[..70])
    == [:unterminated_record, :record_length(94, 70), :overrun([title, author])]
}

test "a length that was counted in characters is refused" {
  expect problems_with(0, "00093") == [:record_length(93, 94)]
  expect problems_with(36, "2450019") == [:unterminated_field("245")]
}

test "other damage is refused" {
  expect problems_in([]) == [:no_leader]
  expect problems_with(0, "+0094") == [:no_leader]
  expect problems_with(10, "33") == [:leader(:leader_layout)]
  expect problems_with(12, each("00000", "00049", "00064", "00094", "99999", "0006x"))
    == [:base_address]
  expect problems_with(36, each("2 5", "245-020", "2450020 0003")) == [:entry(2)]
  expect problems_with(24, "0010000") == [:unterminated_field("001")]
  expect problems_with(66, "x") == [:field("245", :unlabeled)]
  expect problems_with(9, " ") == [:field("245", :marc8)]
}
