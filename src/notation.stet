// The text that a cataloger edits: a line for the leader, a line for each field, and a blank line.
//
//     LEADER 00000nam#a2200000#i#4500
//     001 b1
//     100 1# $a Hugo, Victor, $d 1802-1885
//
// The spaces around each subfield's label are required, so that a price such as $12.99 is refused
// and isn't taken for subfield 1.
part leader_lines, proofs/notation

import ./escapes {
  add_escaped, escaped_is_tidy, escaped_reads_back, is_one_line, is_tidy, unescape, with_escapes,
}
import ./escapes { escaped_space_reads_the_same, escaped_zero_reads_the_same }
import ./escapes { reads_back_before, without_escapes }
import ./layout { is_subfield }
import ./record { Field, Flaw, Leader, Record, Tag, is_control, parse_tag, subfield_delimiter }

// This is longer than a tag, so no field can be mistaken for a leader.
const leader_word = "LEADER"

const ctrl_z: u8 = 0x1a

pub fn format(record: Record) -> Text {
  claim never panics
  claim result.bytes == with_line_feeds(lines_of(record))

  // The length and the base address would be out of date after an edit, so they're left as zeros.
  leader = record.leader.bytes(0, 0).into_text() else panic("a leader is ASCII")
  var out = "{leader_word} "
  add_escaped(edit out, leader, :coded)
  out.push('\n')
  for done, field in record.fields {
    invariant out.bytes
      == leader_text(record.leader)
        + "\n".bytes
        + with_line_feeds(record.fields[..done].map(field_text))

    out.add(field.tag)
    if not field.content.is_empty() { out.push(' ') }
    add_value(edit out, field)
    out.push('\n')
  }

  out.push('\n')
  out
}

// Returns a field's value as `format` writes it after the tag.
pub fn format_value(field: Field) -> Text {
  var out = ""
  add_value(edit out, field)
  out
}

// A field can quote a leader, but mustn't then look like two lines that were joined.
fn add_value(edit out: Text, field: Field) {
  claim out.bytes == (old out).bytes + value_text(field.content)

  start = out.size
  add_content(edit out, field)
  escape_joined_starts(edit out, start)
  escape_joined_ending(edit out, start)
}

// A control field is all coded data. In a data field, that's just the indicators.
fn add_content(edit out: Text, field: Field) {
  claim out.bytes == (old out).bytes + content_text(field.content)

  (coded, subfields) = field.content.cut('\u{1f}')
  add_escaped(edit out, coded, :coded)
  for subfield in (subfields else return).split('\u{1f}') {
    invariant every rest in _rest.remaining() { is_subfield(rest) }
    invariant out.bytes + labeled_text(_rest.remaining())
      == (old out).bytes + content_text(field.content)

    out.add(" $")
    add_escaped(edit out, subfield[..1], :prose)
    if subfield.size > 1 { out.push(' ') }
    add_escaped(edit out, subfield[1..], :prose)
  }
}

pub type Problem =
  | no_leader
  | leader(Flaw)
  | doubtful_start(Doubt)
  | not_utf8
  | line_ending
  | raw_filler
  | no_tag
  | joined_start(Tag)
  | joined_ending(Tag)
  | escape
  | stray_dollar(Tag)
  | raw_delimiter(Tag)
  | field(Tag, Flaw)

// `line` is an index into the lines that were parsed.
pub data Mistake { line: Size, problem: Problem }
pub data Unreadable { mistakes: List<Mistake> }

// Editors hide spaces at the end of a line, and joining files can leave byte-order marks at
// the start of one. `format` writes neither, so they're never part of the record.
fn visible_part(line: [u8]) -> [u8] {
  claim result.is_prefix_of(unmarked(line)) and is_white_space(unmarked(line)[result.size..])
  claim not result.starts_with([0xef, 0xbb, 0xbf])

  var rest = line
  while rest.strip_prefix("\u{feff}") is some(after) {
    invariant unmarked(rest) == unmarked(line)

    rest = after
  }

  rest.trim_end()
}

// In a control field each position has a meaning, so spaces that are ignored at the end of its line
// may have been meant as blanks. A CR is only part of the line ending if an LF came after it.
pub fn loses_last_spaces(tag: Tag, line: [u8], has_line_feed: Bool) -> Bool {
  is_control(tag) and (line.ends_with(" ") or (has_line_feed and line.ends_with(" \r")))
}

pub fn is_blank(line: [u8]) -> Bool {
  claim result == is_white_space(unmarked(line))

  visible_part(line).is_empty()
}

spec fn unmarked(line: [u8]) -> [u8] {
  if line.starts_with([0xef, 0xbb, 0xbf]) { unmarked(line[3..]) } else { line }
}

spec fn is_white_space(bytes: [u8]) -> Bool {
  every byte in bytes { byte is ' ' | '\t' | '\n' | '\r' | 0x0c }
}

// In a record that parses, the fields come straight after the leader, which is on line 0.
pub fn line_of_field(index: Size) -> Int { index + 1 }

// `lines` runs up to the next line that begins a record.
pub fn parse(lines: [List<u8>]) -> Record {
  require lines.size > 0
  claim never panics
  claim every record: Record {
    if lines == lines_of(record) { succeeds and result == record }
  }

  // No line is passed over: it's blank, or it's the next field, or the record is refused.
  claim if succeeds {
    result.fields.size < lines.size and every line in 1..lines.size {
      if result.fields.get(line - 1) is some(field) {
        parse_field(result.leader, visible_part(lines[line])) == field
      } else {
        is_blank(lines[line])
      }
    }
  }

  // What an editor shows as two lines never becomes one field.
  claim if succeeds {
    every line in 1..lines.size { is_one_line(visible_part(lines[line])) }
  }

  // A refusal has a reason, and names each line that could be the start of another record.
  claim if fails unreadable { not unreadable.mistakes.is_empty() }
  claim every line in 1..lines.size {
    if resembles_leader_line(lines[line])
        or (is_blank(lines[line - 1]) and not is_blank(lines[line])) {
      fails unreadable and unreadable.mistakes.any(mistake => mistake.line == line)
    }
  }

  prove every record: Record {
    if lines == lines_of(record) { has_plain_lines(record) }
  } by {
    lines_are_plain(record)
  }

  prove every record: Record {
    if lines == lines_of(record) {
      every line in 1..lines.size { not resembles_leader_line(lines[line]) }
    }
  } by {
    lines_are_plain(record)
    prove every field in record.fields { field_text(field).get(3) is none | some(' ') }
    prove every line in 1..lines.size { unmarked(lines[line]).get(3) is none | some(' ') }
  }

  leader = parse_leader(visible_part(lines[0])) catch problem {
    var mistakes: List<Mistake> = [Mistake { line: 0, problem }]
    add_doubtful_starts(edit mistakes, lines)
    fail Unreadable { mistakes }
  }

  var fields = List<Field>(), mistakes = List<Mistake>()
  for line in 1..lines.size {
    invariant every record: Record {
      if lines == lines_of(record) {
        mistakes.is_empty() and fields == record.fields[..min(line - 1, record.fields.size)]
      }
    }

    invariant every i in 1..line { is_blank(lines[i]) or not is_blank(lines[i - 1]) }
    invariant every i in 1..line { not resembles_leader_line(lines[i]) }
    invariant if mistakes.is_empty() {
      fields.size < line and every i in 1..line {
        if fields.get(i - 1) is some(field) {
          not is_blank(lines[i]) and parse_field(leader, visible_part(lines[i])) == field
        } else {
          is_blank(lines[i])
        }
      }
    }

    if is_blank(lines[line]) { continue }

    // The lines from here on may be another record's, so their other mistakes aren't looked for.
    if doubtful_start(lines[line], lines[line - 1]) is not none {
      add_doubtful_starts(edit mistakes, lines)
      break
    }

    fields.push(parse_field(leader, visible_part(lines[line])) catch problem {
      mistakes.push(Mistake { line, problem })
      continue
    })
  }

  if not mistakes.is_empty() { fail Unreadable { mistakes } }
  Record { leader, fields }
}

pub proof fn parsing_undoes_formatting(record: Record) {
  spec lines = format(record).bytes.line_list()
  claim parse(lines) == record

  // Its first line begins a record wherever it's put, and no field can be taken for another's
  // start.
  claim every above: List<u8> {
    every i, line in lines { begins_record(line, above) == (i == 0) }
  }

  lines_are_plain(record)
  splits_into_lines(lines_of(record))
  prove lines == lines_of(record)
  leader_begins_with_zeros(record.leader)
  prove every field in record.fields { field_text(field).get(3) is none | some(' ') }
}

fn parse_leader(line: [u8]) -> Leader {
  claim every leader: Leader {
    if line == leader_text(leader) { succeeds and result == leader }
  } by {
    escaped_reads_back(unsized(leader), :coded)
    escaped_is_tidy(unsized(leader), :coded)
  }

  spelled = line.strip_prefix("{leader_word} ") else fail Problem.no_leader
  text = spelled.utf8() else fail Problem.not_utf8
  bytes = unescape(text, :coded) else fail Problem.escape
  Leader(bytes) catch flaw { fail Problem.leader(flaw) }
}

fn parse_field(leader: Leader, line: [u8]) -> Field {
  claim if succeeds { is_one_line(line) }
  claim if line.has(0) or line.has(0x1a) or has_joined_start(line) { fails }
  claim every field: Field {
    if line == field_text(field) and leader.can_hold(field.content) { succeeds and result == field }
  } by {
    field_text_is_tidy(field)
    value_reads_back(field)
  }

  text = line.utf8() else fail Problem.not_utf8
  if has_line_ending(text) { fail Problem.line_ending }

  // A crash can leave these in place of any amount of text, even whole records.
  if line.has(0) or line.has(ctrl_z) { fail Problem.raw_filler }

  (name, rest) = text.cut(' ')
  tag = parse_tag(name) else fail Problem.no_tag
  spelled = rest else ""
  prove every at in 0..line.size {
    is_joined_start(line, at) == is_joined_start(spelled, at - 4)
  } by {
    tag_has_no_joined_start(line, spelled, at)
  }

  if find_joined_start(spelled) is not none { fail Problem.joined_start(tag) }
  if has_joined_ending(spelled) { fail Problem.joined_ending(tag) }
  content = parse_content(tag, spelled.split('$').list())
  Field(leader, tag, content) catch flaw { fail Problem.field(tag, flaw) }
}

// Only LF ends a line here, but an editor may break one at any of these.
fn has_line_ending(text: Str) -> Bool {
  claim result == not is_one_line(text)

  text.chars.any(character => character is '\n'..='\r' | '\u{85}' | '\u{2028}' | '\u{2029}')
}

// `parts` is the text after the tag, split at each $.
fn parse_content(tag: Tag, parts: [Str]) -> List<u8> {
  claim every field: Field {
    if field.tag == tag and are_parts_of(parts, field) {
      succeeds and result == field.content.bytes
    }
  } by {
    parts_rejoin(field.content, field.content.bytes.parts(0x1f), [0x1f])
  }

  if is_control(tag) and parts.size > 1 { fail Problem.stray_dollar(tag) }

  var content = List<u8>()
  for index, part in parts {
    invariant every field: Field {
      if field.tag == tag and are_parts_of(parts, field) {
        content == field.content.bytes.parts(0x1f)[..index].join([0x1f])
      }
    }

    is_last = index == parts.size - 1
    spelled = if is_last {
      part
    } else {
      part.strip_suffix(" ") else fail Problem.stray_dollar(tag)
    }

    plain = unescape(spelled, if index == 0 { :coded } else { :prose }) else fail Problem.escape
    if plain.has(subfield_delimiter) { fail Problem.raw_delimiter(tag) }
    if index == 0 { content.extend(plain) } else { add_subfield(edit content, tag, plain) }
  }

  content
}

// `labeled` is what follows a $: a code alone, or a code, a space and a value.
fn add_subfield(edit content: List<u8>, tag: Tag, labeled: [u8]) {
  claim every subfield: List<u8> {
    if is_subfield(subfield) and labeled == with_gap(subfield) {
      succeeds and content == old content + [0x1f] + subfield
    }
  }

  (code, value) = labeled.cut(' ')
  if code.size != 1 { fail Problem.stray_dollar(tag) }
  content.push(subfield_delimiter)
  content.extend(code)
  if value is some(bytes) { content.extend(bytes) }
}
