import ./samples { Piece, spelled }

fn escaped(text: Str, style: Style) -> Text {
  var out = ""
  add_escaped(edit out, text, style)
  out
}

test "ordinary text is left alone" {
  expect escaped("Les Misérables, vol. #2 \\ 書}", :prose) == "Les Misérables, vol. #2 \\ 書}"
}

test "what the notation or an editor would misread is escaped" {
  expect escaped(`$5 {x}`, :prose) == `{dollar}5 {lcub}x}`
  expect escaped("  a b  ", :prose) == `{space} a b {space}`
  expect escaped("a\r\n\u{98}\u{200f}\u{feff}", :prose)
    == `a{U+000D}{U+000A}{U+0098}{U+200F}{U+FEFF}`
  expect escaped(" a #", :coded) == `#a#{hash}`
}

test "any character can be typed by its number" {
  expect unescape(`{U+e9}{U+1F4DA}`, :prose) == "é📚"
}

test "a # is a blank only in coded data" {
  expect unescape(`# {hash}`, :coded) == "  #"
  expect unescape(`# {hash}`, :prose) == "# #"
}

test "a brace that begins no escape is refused" {
  expect unescape(each(`{`, `a{dollar`, `{}`, `{euro}`, `{{dollar}`), :prose) is none
  expect unescape(each(`{U+}`, `{U+-1}`, `{U+D800}`, `{U+110000}`, `{U+100000041}`), :prose) is none
}

test "escaped text is safe on a line, and reads back" (pieces: List<Piece>, style: Style) {
  text = escaped(spelled(pieces), style)
  expect text == text.trim() and not text.has('$') and not text.has('\n')
  expect unescape(text, style) == spelled(pieces)
}

test "every Unicode character reads back" {
  style = each(Style.all)
  var text = ""
  for number in 0..=0x10ffff {
    if Char.of(u32(number)) is some(character) { text.push_char(character) }
  }

  expect unescape(escaped(text, style), style) == text
}
