// What the repair command mends, what it skips, and how it reports each.
import server/scenarios { CommandResult, run_command, write_file }
import ../iso2709
import ../main { with_tool }
import ../samples { emma, field, leader_line, packed, record_of, walden }
import ./checks { expect_repair }

const raquin_data = "^b2^1 |aZola, Émile^10|aThérèse Raquin^~"

const raquin = "00103nam a2200061 i 4500001000300000100001700003245002100020" + raquin_data

test "repair mends a record that was counted in characters, and copies the rest" with scenarios {
  counted = "00100nam a2200061 i 4500001000300000100001600003245001900019" + raquin_data
  expect_repair("{emma}{counted}\r\n{walden}\n", 0, emma + raquin + walden, [
    "record 2, byte 62: repaired (id b2): length, directory (100, 245)",
    "repaired 1 of 3 records",
  ])
}

test "a repaired file converts to text" with scenarios {
  vendor = emma.replace("0010003", "0010004")
    + raquin.replace("~", "\n")
    + walden
    + walden.replace("2200049 i 4500", "        i 45e0").replace("b3", "b4")
  stderr = """
    marc: record 1, byte 0: repaired (id b1): directory (001)
    marc: record 2, byte 62: repaired (id b2): terminator
    marc: record 4, byte 229: repaired (id b4): layout, base address
    marc: repaired 3 of 4 records

    """
  stdout = [
    "001 b1\n245 10 $a Emma",
    "001 b2\n100 1# $a Zola, Émile\n245 10 $a Thérèse Raquin",
    "001 b3\n245 10 $a Walden",
    "001 b4\n245 10 $a Walden",
  ]
    .map(fields => "{leader_line}{fields}\n\n")
    .join("")
  with_tool(() => {
    write_file("vendor.mrc", packed(vendor))
    expect run_command("repair vendor.mrc -o fixed.mrc") == CommandResult { stderr }
    expect run_command("to-text fixed.mrc") == CommandResult { stdout }
  })
}

test "repair changes the encoding only for UTF-8 with no escape" with scenarios {
  ascii = walden.replace("nam a", "nam  ")
  escaped = "00071nam  2200049 i 4500001000300000245001800003^b5^10|aH\u{1b}b2\u{1b}sO café^~"
  marc8 = "field 245 has more than plain ASCII, but leader position 09 isn't 'a' for UTF-8 (MARC-8 isn't supported)"
  input = raquin.replace("nam a", "nam  ") + ascii.replace("i 4500", "i 450 ") + escaped
  expect_repair(input, 1, raquin + ascii, [
    "record 1, byte 0: repaired (id b2): encoding",
    "record 2, byte 103: repaired (id b3): layout",
    "record 3, byte 167: skipped: {marc8}; not repaired: {marc8}",
    "repaired 2 of 3 records",
    "skipped 1 of 3 records",
  ])
}

test "data that's stored out of order is repaired only if its entries are right" with scenarios {
  stored = "00103nam a2200061 i 4500001000300000100001700024245002100003"
    + "^b2^10|aThérèse Raquin^1 |aZola, Émile^~"
  expect_repair(
    stored.replace("00103", "00000") + stored.replace("1000017", "1000016"),
    1,
    stored,
    [
      "record 1, byte 0: repaired (id b2): length",
      "record 2, byte 103: skipped: field 100 doesn't end with a field terminator; not repaired: its entries don't each give one field, and their starts don't rise",
      "repaired 1 of 2 records",
      "skipped 1 of 2 records",
    ],
  )
}

test "repair keeps bytes that no field covers, and doesn't invent indicators" with scenarios {
  gaps = "00066nam a2200049 i 4500001000300002245000900007^xxb1^xx10|aEmma^~"
  input = gaps
    + "00060nam a2200049 i 4500001000300000245000700003^b8^|aCafé^~"
    + "00047nam a2200037 i 4500245000900000^10|aCafé^~"
  expect_repair(input, 1, gaps + "00048nam a2200037 i 4500245001000000^10|aCafé^~", [
    "record 2, byte 66: skipped: the leader gives its length as 60 bytes, but it has 61; not repaired: field 245 doesn't begin with two indicators",
    "record 3, byte 127: repaired: length, directory (245)",
    "repaired 1 of 3 records",
    "skipped 1 of 3 records",
  ])
}

test "a damaged record with bytes that no field covers isn't repaired" with scenarios {
  gap = "00064nam a2200049 i 45e0001000300002245000900005^xxb1^10|aEmma^~"
  expect_repair(gap + walden.replace("i 4500", "i 45e0"), 1, walden, [
    "record 1, byte 0: skipped: the leader doesn't have MARC 21's 22 at positions 10-11 and 4500 at 20-23; not repaired: field 001 begins after bytes that no field covers",
    "record 2, byte 64: repaired (id b3): layout",
    "repaired 1 of 2 records",
    "skipped 1 of 2 records",
  ])
}

test "a record whose fields aren't all there isn't repaired" with scenarios {
  input = raquin.replace("Émile^", "Émile")
    + raquin.replace("Raquin", "Ra^quin")
    + "A title cut off from all^~"
    + raquin.replace("uin^~", "")
  expect_repair(input, 1, "", [
    "record 1, byte 0: skipped: the leader gives its length as 103 bytes, but it has 102; fields run past the record's end: 245 (start 20, length 21); not repaired: its directory lists 3 fields, but it has 2",
    "record 2, byte 102: skipped: the leader gives its length as 103 bytes, but it has 104; not repaired: its directory lists 3 fields, but it has 4",
    "record 3, byte 206: skipped: it doesn't begin with a leader; not repaired: it has no directory of one or more entries, each a tag and nine digits",
    "record 4, byte 232: skipped: it has no record terminator; the leader gives its length as 103 bytes, but it has 98; fields run past the record's end: 245 (start 20, length 21); not repaired: it ends with 17 bytes after its last field terminator",
    "no record converted, so nothing was written",
  ])
}

test "a record that only fitted when counted in characters isn't repaired" with scenarios {
  long_field = "05056nam a2200049 i 4500001000300000520500300003^b7^  |a{"é".repeat(4_998)}^~"
  expect_repair(long_field + emma, 1, emma, [
    "record 1, byte 0: skipped: the leader gives its length as 5056 bytes, but it has 10054; not repaired: field 520 would take 10,001 bytes, and the format allows 9,999",
    "skipped 1 of 2 records",
  ])
}

test "a repair's report has the first 001 as to-text writes it" with scenarios {
  (id, shown) = each(
    (" 89 #1$\n\\é", `#89#{hash}1{dollar}{U+000A}\é`),
    ("", ""),
    ("x".repeat(9_998), "x".repeat(9_998)),
  )
  bytes = iso2709.encode(record_of([field("003", "DLC"), field("001", id), field("001", "b2")]))
  with_tool(() => {
    expect run_command("repair", input: bytes[..bytes.size - 1]).stderr
      == "marc: record 1, byte 0: repaired (id {shown}): terminator\nmarc: repaired 1 of 1 records\n"
  })
}

test "a repair's report has every change, in order" with scenarios {
  expect_repair(
    "00000nam    00000 i 45e0500000100000500000100001^  |aé^  |ab^",
    0,
    "00063nam a2200049 i 4500500000700000500000600007^  |aé^  |ab^~",
    [
      "record 1, byte 0: repaired: length, encoding, layout, base address, directory (500, 500), terminator",
      "repaired 1 of 1 records",
    ],
  )
}
