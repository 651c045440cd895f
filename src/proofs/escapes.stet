// What the escapes spell, as bytes, and why it reads back. None of this runs.
part of escapes

pub spec fn with_escapes(text: [u8], style: Style) -> [u8] { escaped_rest(text, style, true) }

spec fn escaped_rest(text: [u8], style: Style, is_start: Bool) -> [u8] {
  decreases text.size

  if text.size == 0 or not utf8_whole(text, 0) { return [] }
  spelling(Char(u32(utf8_point(text, 0))), style, is_start or text.size == 1)
    + escaped_rest(text[utf8_width(text[0])..], style, false)
}

spec fn spelling(character: Char, style: Style, is_at_edge: Bool) -> [u8] {
  match character {
    '$' => `{dollar}`.bytes
    '{' => `{lcub}`.bytes
    '#' if style is :coded => `{hash}`.bytes
    ' ' if style is :coded => "#".bytes
    ' ' if is_at_edge => `{space}`.bytes
    _ if character.is_unsafe_to_print() or character == '\u{feff}' =>
      "\{U+".bytes + in_hex(Int(character), 4) + "}".bytes
    _ => utf8_of(Int(character))
  }
}

spec fn in_hex(number: Int, width: Int) -> [u8] {
  decreases (max(number, 0), max(width, 0))
  claim result.size >= width and every byte in result { digit_of(byte) < 16 }
  claim if number >= 0 { value_of_digits(result, 16) == number }

  if number <= 0 and width <= 0 { return [] }
  digit = max(number, 0) % 16
  in_hex(max(number, 0) / 16, width - 1)
    + [u8(if digit < 10 { '0' + digit } else { 'A' + digit - 10 })]
}

pub spec fn without_escapes(text: [u8], style: Style) -> [u8]? {
  decreases text.size

  (plain, escape) = text.cut('{')
  opened = escape else return with_blanks(plain, style)
  (name, after) = opened.cut('}')
  with_blanks(plain, style)
    + utf8_of(try number_named(name))
    + try without_escapes(try after, style)
}

spec fn with_blanks(plain: [u8], style: Style) -> [u8] {
  if style is :coded {
    plain.map(byte => if byte == '#' { ' ' } else { byte })
  } else {
    plain
  }
}

spec fn number_named(name: [u8]) -> Int? {
  claim if result is some(number) { 0 <= number < 0x11_0000 }

  if name == "dollar".bytes { return Int('$') }
  if name == "lcub".bytes { return Int('{') }
  if name == "hash".bytes { return Int('#') }
  if name == "space".bytes { return Int(' ') }
  number = try (try name.strip_prefix("U+")).parse_digits(16)
  if number <= 0x10ffff and not 0xd800 <= number <= 0xdfff { number } else { none }
}

pub proof fn escaped_reads_back(text: [u8], style: Style) {
  require is_utf8(text)
  claim without_escapes(with_escapes(text, style), style) == some(text)

  reads_back_before(text, style, [], [])
}

pub proof fn reads_back_before(text: [u8], style: Style, tail: [u8], read: [u8]) {
  require is_utf8(text), without_escapes(tail, style) == some(read)
  claim without_escapes(with_escapes(text, style) + tail, style) == some(text + read)

  rest_reads_back(text, style, true, tail, read)
}

pub proof fn escaped_zero_reads_the_same(text: [u8], style: Style) {
  decreases text.size
  claim without_escapes(text + `{U+0030}`.bytes, style) == without_escapes(text + ['0'], style)
    or without_escapes(text + ['0'], style) is none

  if text.cut('{').1 is some(opened) and opened.cut('}').1 is some(after) {
    escaped_zero_reads_the_same(after, style)
  }
}

pub proof fn escaped_space_reads_the_same(head: [u8], tail: [u8], style: Style) {
  decreases head.size

  spec plain = without_escapes(head + [' '] + tail, style)
  claim plain is none or without_escapes(head + `{space}`.bytes + tail, style) == plain

  if head.cut('{').1 is some(opened) and opened.cut('}').1 is some(after) {
    escaped_space_reads_the_same(after, tail, style)
  }
}

// True if `text` has none of Unicode's line endings: LF, VT, FF, CR, U+0085, U+2028 and U+2029.
pub spec fn is_one_line(text: [u8]) -> Bool {
  every at, byte in text {
    not 0x0a <= byte <= 0x0d
      and (byte != 0xc2 or text.get(at + 1) is some(next) and next != 0x85)
      and (byte != 0xe2
        or text.get(at + 2) is some(last) and (text[at + 1] != 0x80 or last is not 0xa8 | 0xa9))
  }
}

// True if an editor leaves this alone: it's all on one line, with nothing at its end to trim.
pub spec fn is_tidy(line: [u8]) -> Bool {
  is_utf8(line)
    and is_one_line(line)
    and (every byte in line { byte >= ' ' })
    and line.last() != some(' ')
}

pub proof fn escaped_is_tidy(text: [u8], style: Style) {
  require is_utf8(text)

  spec spelled = with_escapes(text, style)
  claim is_tidy(spelled) and not spelled.has('$') and spelled.is_empty() == text.is_empty()

  rest_is_tidy(text, style, true)
}

proof fn rest_is_tidy(text: [u8], style: Style, is_start: Bool) {
  require is_utf8(text)
  decreases text.size

  spec spelled = escaped_rest(text, style, is_start)
  claim is_tidy(spelled) and not spelled.has('$') and spelled.is_empty() == text.is_empty()

  if text.size > 0 {
    rest = text[utf8_width(text[0])..]
    rest_is_tidy(rest, style, false)
    character = Char(u32(utf8_point(text, 0)))
    spelling_is_tidy(character, style, is_start or text.size == 1)
    utf8_join(
      spelling(character, style, is_start or text.size == 1),
      escaped_rest(rest, style, false),
    )
  }
}

proof fn spelling_is_tidy(character: Char, style: Style, is_at_edge: Bool) {
  spec spelled = spelling(character, style, is_at_edge)
  claim is_utf8(spelled)
    and spelled.size > 0
    and every byte in spelled { byte >= ' ' and byte != '$' }
  claim is_one_line(spelled)
  claim if spelled.has(' ') { character == ' ' and not is_at_edge }
}

proof fn rest_reads_back(text: [u8], style: Style, is_start: Bool, tail: [u8], read: [u8]) {
  require is_utf8(text), without_escapes(tail, style) == some(read)
  decreases text.size
  claim without_escapes(escaped_rest(text, style, is_start) + tail, style) == some(text + read)

  if text.size > 0 {
    rest = text[utf8_width(text[0])..]
    rest_reads_back(rest, style, false, tail, read)
    spelling_reads_back(
      Char(u32(utf8_point(text, 0))),
      style,
      is_start or text.size == 1,
      escaped_rest(rest, style, false) + tail,
      rest + read,
    )
  }
}

proof fn spelling_reads_back(
  character: Char,
  style: Style,
  is_at_edge: Bool,
  tail: [u8],
  read: [u8],
) {
  require without_escapes(tail, style) == some(read)
  claim without_escapes(spelling(character, style, is_at_edge) + tail, style)
    == some(utf8_of(Int(character)) + read)
}
