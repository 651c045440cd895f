import ./samples { field, unicode_leader }

test "a leader keeps all but its length and its base address" {
  expect Leader("99999cjm a22abcde7ia4500").bytes(714, 205) == "00714cjm a22002057ia4500".bytes
}

test "a leader has to be MARC 21's" {
  expect Leader("00000nam a2200000 i 450") fails :leader_length
  expect Leader("00000nam a2200000 i 45000") fails :leader_length
  expect Leader("00000né a2200000 i 4500") fails :leader_length
  expect Leader("00000nam\ta2200000 i 4500") fails :leader_length
  expect Leader("00000nam a3200000 i 4500") fails :leader_layout
  expect Leader("00000nam a2200000 i 5500") fails :leader_layout
}

test "a tag is three letters or digits" {
  expect parse_tag("245") == "245"
  expect parse_tag("CAT") == "CAT"
  expect parse_tag(each("", "24", "2450", "24 ", "é1", "2\u{1e}5")) is none
}

test "fields that are odd but well-formed are accepted" {
  expect field("001", "").content == ""
  expect field("245", "10").content == "10"
  expect field("245", "  |a|$é").content == "  \u{1f}a\u{1f}$é"
}

test "a field's structure is checked" {
  expect field("001", each("a\u{1d}", "a\u{1e}")) fails :terminator
  expect field("245", each("10|a\u{1d}", "10|a\u{1e}b")) fails :terminator
  expect field("009", "  |aText") fails :delimiter
  expect field("010", each("", "1", "1|aText", "é|aText")) fails :indicators
  expect field("245", "10Text|aText") fails :unlabeled
  expect field("245", each("10|", "10|aText|", "10||a", "10| a", "10|é")) fails :subfield_code
  expect Field(unicode_leader(), "001", [0xe2, 'e']) fails :not_utf8
}

test "indicators and codes stop at the ends of printable ASCII" {
  expect field("245", " ~|!|~").content == " ~\u{1f}!\u{1f}~"
  expect field("245", each("\u{7f}0", "1\u{7f}", "\t0", "1\u{1c}")) fails :indicators
  expect field("245", each("10|\u{7f}", "10|a|\tb")) fails :subfield_code
}

test "only a tag that begins with 00 is a control field" {
  expect field(each<Tag>("000", "009", "00A"), "x").content == "x"
  expect field(each<Tag>("010", "100", "A00"), "x") fails :indicators
}

test "a MARC-8 record can hold only plain ASCII" {
  leader = Leader("00000nam  2200000 i 4500")
  expect Field(leader, "001", "plain").content == "plain"
  expect Field(leader, "001", [0xe2, 'e']) fails :marc8
  expect Field(leader, "001", each("é", "\u{1b}(NA")) fails :marc8
}
