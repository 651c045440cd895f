// Spells any text so that it survives an editor: on one line, with no $, no space at either end,
// and no control characters.
part proofs/escapes

// In `coded` data each position has a meaning, so a blank is shown as #, as MARC's manuals do.
pub type Style = coded | prose

// The names dollar and lcub are MARCMaker's.
table Name | character: Char {
  dollar   | '$'
  lcub     | '{'
  hash     | '#'
  space    | ' '
}

const byte_order_mark = '\u{feff}'

pub fn add_escaped(edit out: Text, text: Str, style: Style) {
  claim out.bytes == (old out).bytes + with_escapes(text, style)

  var at = 0
  for character in text.chars {
    invariant at + _rest.size == text.size
    invariant out.bytes + escaped_rest(_rest, style, at == 0)
      == (old out).bytes + with_escapes(text, style)

    is_at_edge = at == 0 or at == text.size - 1
    at += character.utf8_size()
    match character {
      '$' => add_name(edit out, :dollar)
      '{' => add_name(edit out, :lcub)
      '#' if style is :coded => add_name(edit out, :hash)
      ' ' if style is :coded => out.push('#')
      ' ' if is_at_edge => add_name(edit out, :space)
      _ if character.is_unsafe_to_print() or character == byte_order_mark => {
        out.add("\{U+{hex_digits(character)}}")
      }
      _ => out.push_char(character)
    }
  }
}

fn hex_digits(character: Char) -> Text {
  claim result.bytes == in_hex(Int(character), 4)

  Int(character).hex(4).upper_ascii()
}

fn add_name(edit out: Text, name: Name) { out.add("\{{name.name}}") }

// Returns none if a { doesn't begin an escape.
pub fn unescape(text: Str, style: Style) -> Text? {
  claim without_escapes(text, style) == if result is some(plain) { some(plain.bytes) } else { none }

  var out = "", rest = text
  loop {
    invariant if without_escapes(rest, style) is some(tail) {
      without_escapes(text, style) == some(out.bytes + tail)
    } else {
      without_escapes(text, style) is none
    }

    (plain, escape) = rest.cut('{')
    match style {
      :coded => out.add(plain.replace("#", " "))
      :prose => out.add(plain)
    }

    opened = escape else return out
    (name, after) = opened.cut('}')
    rest = try after
    out.push_char(try character_named(name))
  }
}

fn character_named(name: Str) -> Char? {
  claim number_named(name) == if result is some(character) { some(Int(character)) } else { none }

  digits = name.strip_prefix("U+") else return Name.from_name(name)?.character
  Char.of(try u32.of(try digits.parse_digits(16)))
}
