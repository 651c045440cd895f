import ./samples { FieldPlan, field, leader_line, novel, novel_text, planned_record, record_of }

fn parsed(text: [u8]) -> Record { parse(text.lines().map(line => copy line)) }

fn mistakes_in(text: [u8]) -> List<(Size, Problem)> {
  _ = parsed(text) catch e {
    return e.mistakes.map(mistake => (mistake.line, mistake.problem))
  }

  []
}

test "a record has a line for each field, in its own order" {
  expect format(novel()) == novel_text
  expect parsed(novel_text) == novel()
}

test "blanks, empty values and symbols are spelled out" {
  (tag, content, line) = each(
    ("001", "", "001"),
    ("008", " a#$ ", `008 #a{hash}{dollar}#`),
    ("010", "  |a  85-1 ", `010 ## $a {space} 85-1{space}`),
    ("020", "  |c$12.99|qv. #2", `020 ## $c {dollar}12.99 $q v. #2`),
    ("500", "  ", "500 ##"),
    ("500", "  |aLEADER 4500|bx", "500 ## $a LEADER 4500 $b x"),
    (
      "886",
      "0 |bLEADER 00000nam#a2200000#i#4500",
      `886 0# $b LEADER{space}00000nam#a2200000#i#4500`,
    ),
    ("500", "  |aLEADER 4500", `500 ## $a LEADER 450{U+0030}`),
    ("500", "  |aLEADER x|bLEADER 14500", `500 ## $a LEADER x $b LEADER{space}1450{U+0030}`),
    ("500", "  |aLEADER 12345LEADER 123456", `500 ## $a LEADER{space}12345LEADER{space}123456`),
    ("500", "  |aLEADER  12345 leader 12345", "500 ## $a LEADER  12345 leader 12345"),
    ("008", "LEADER 12345", "008 LEADER#12345"),
    ("500", "$#|a|$|b", `500 {dollar}{hash} $a ${dollar} $b`),
  )
  original = record_of([field(tag, content)])
  expect format(original) == "{leader_line}{line}\n\n"
  expect parsed("{leader_line}{line}") == original
}

test "a record comes back from text intact and in order" (plans: List<FieldPlan>) {
  original = planned_record(plans)
  text = format(original)
  expect parsed(text) == original
  expect text.lines().count(line => begins_record(line, above: "")) == 1
}

// test/catalog.py tries every other character too.
test "a character that might be trimmed survives at the end of a line" {
  for number in 0..=0xffff {
    character = Char.of(u32(number)) else continue
    if number <= 0xff or character.is_space() or number == 0xfeff {
      if character is '\u{1d}'..='\u{1f}' | '|' { continue }
      original = record_of([field("008", "{character}"), field("500", "  |ax{character}")])
      expect parsed(format(original)) == original
    }
  }
}

test "any printable character can be in a leader, an indicator or a code" {
  for number in 0x20..=0x7e {
    mark = "{Char(u8(number))}"
    leader = Leader("00000{mark.repeat(5)}2200000{mark.repeat(3)}4500")
    subfields = if mark == " " { "" } else { "\u{1f}{mark}x\u{1f}{mark}" }
    original = Record { leader, fields: [Field(leader, "500", "{mark}{mark}{subfields}")] }
    expect parsed(format(original)) == original
  }
}

test "what an editor adds is ignored, and a space will do for a #" {
  text = "\u{feff}LEADER 12345nam a2254321 i 4500 \r\n001 b1\t\r\n245 10 $a Les Misérables  \r\n"
  expect parsed(text + "100 1  $a Hugo\r\n \r\n\r\n") == novel()
}

test "a record needs its leader" {
  expect mistakes_in("001 b1\n245") == [(0, :no_leader)]
  expect mistakes_in("LEADER 00000nam") == [(0, :leader(:leader_length))]
}

test "a $ that isn't a label is refused" {
  line = each("$c $12.99", "$c US$5 each", "$cprice", "$c 5 $", "$c $ 5", "$é x")
  expect mistakes_in("{leader_line}020 ## {line}") == [(1, :stray_dollar("020"))]
  expect mistakes_in("{leader_line}001 ## $a x") == [(1, :stray_dollar("001"))]
}

test "the format's own separators can't be typed into a value" {
  expect mistakes_in("{leader_line}500 ## $a x{each("\u{1f}", `{U+001F}`)}b")
    == [(1, :raw_delimiter("500"))]
  expect mistakes_in("{leader_line}500 ## $a x{each("\u{1d}", "\u{1e}", `{U+1D}`, `{U+1E}`)}b")
    == [(1, :field("500", :terminator))]
}

test "every line with a mistake is reported" {
  lines = "24 10 $a x\n001 fine\n245 1 $a x\n245 10 x\n245 10 $a \{euro}\n500 ## $a "
  expect mistakes_in(concat([leader_line, lines, [0xe9]])) == [
    (1, :no_tag),
    (3, :field("245", :indicators)),
    (4, :field("245", :unlabeled)),
    (5, :escape),
    (6, :not_utf8),
  ]
}

test "a blank line neither cuts a record short nor merges two" {
  expect mistakes_in(leader_line + "001 a\n\n001 b\n003 c\n")
    == [(3, :doubtful_start(:after_blank_line))]
}

test "every record that has lost its leader is reported, even below a bad one" {
  lost = "001 a\n\nleader 0\n001 b\n\n\n001 c\n"
  expect mistakes_in(leader_line + lost)
    == [(3, :doubtful_start(:after_blank_line)), (7, :doubtful_start(:after_blank_line))]
  expect mistakes_in("LEADER 0\n" + lost) == [
    (0, :leader(:leader_length)),
    (3, :doubtful_start(:after_blank_line)),
    (7, :doubtful_start(:after_blank_line)),
  ]
}

test "every mistyped LEADER line is reported, even below another" {
  lost = "001 a\nLEADER 00000\n001 b\n\n001 c\nLEADER 4500\n"
  below: List<(Size, Problem)> = [
    (2, :doubtful_start(:resembles_leader_line)),
    (5, :doubtful_start(:after_blank_line)),
    (6, :doubtful_start(:resembles_leader_line)),
  ]
  expect mistakes_in(leader_line + lost) == below
  expect mistakes_in("LEADER 00000\n" + lost)[1..] == below
}

test "an accent can't be added to a MARC-8 record" {
  expect mistakes_in("LEADER 00000nam##2200000#i#4500\n500 ## $a é") == [(1, :field("500", :marc8))]
}

test "a lone CR, or another odd line ending, doesn't merge two fields" {
  ending = each("\r", "\u{b}", "\u{c}", "\u{85}", "\u{2028}", "\u{2029}")
  expect mistakes_in("{leader_line}245 10 $a Title{ending}100 1# $a Hugo") == [(1, :line_ending)]
}

test "a LEADER line with one slip after the word still begins a record below a blank one" {
  line = leader_line.trim_end()
  at = each(6..line.size)
  expect begins_record(line[..at] + each("", "x", "  ") + line[at + each(0, 1)..], above: "")
}

test "a value is written alone as it is on its line" (plans: List<FieldPlan>) {
  record = record_of(
    planned_record(plans).fields + [field("001", "LEADER 4500"), field("500", "  |aLEADER 4500")]
  )
  text = format(record)
  for index, listed in record.fields {
    expect (text.lines()[index + 1].cut(' ').1 else "") == format_value(listed)
  }
}

test "any ASCII can be typed raw into a value, but for syntax, separators, NUL and Ctrl-Z" {
  start = each("008 a", "500 ## $a a")
  for number in 0..0x80 {
    byte = u8(number)
    expect mistakes_in(concat([leader_line, start, [byte], "b"])).is_empty()
      == (byte is not '$' | '{' | '\n'..='\r' | 0x1d..=0x1f | 0 | 0x1a)
  }
}
