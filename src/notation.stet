// The text that a cataloger edits: a line for the leader, a line for each field, and a blank line.
//
//     LEADER 00000nam#a2200000#i#4500
//     001 b1
//     100 1# $a Hugo, Victor, $d 1802-1885
//
// The spaces around each subfield's label are required, so that a price such as $12.99 is refused
// and isn't taken for subfield 1.
import ./escapes { add_escaped, unescape }
import ./record { Field, Flaw, Leader, Record, Tag, is_control, parse_tag, subfield_delimiter }

// This is longer than a tag, so no field can be mistaken for a leader.
const leader_word = "LEADER"

pub fn format(record: Record) -> Text {
  // The length and the base address would be out of date after an edit, so they're left as zeros.
  leader = record.leader.bytes(0, 0).into_text() else panic("a leader is ASCII")
  var out = "{leader_word} "
  add_escaped(edit out, leader, :coded)
  out.push('\n')
  for field in record.fields {
    out.add(field.tag)
    if not field.content.is_empty() { out.push(' ') }
    add_content(edit out, field)
    out.push('\n')
  }

  out.push('\n')
  out
}

// A control field is all coded data. In a data field, that's just the indicators.
fn add_content(edit out: Text, field: Field) {
  (coded, subfields) = field.content.cut('\u{1f}')
  add_escaped(edit out, coded, :coded)
  for subfield in (subfields else return).split('\u{1f}') {
    out.add(" $")
    add_escaped(edit out, subfield[..1], :prose)
    if subfield.size > 1 { out.push(' ') }
    add_escaped(edit out, subfield[1..], :prose)
  }
}

pub type Problem =
  | no_leader
  | leader(Flaw)
  | after_blank_line
  | not_utf8
  | no_tag
  | escape
  | stray_dollar(Tag)
  | raw_delimiter(Tag)
  | field(Tag, Flaw)

// `line` is an index into the lines that were parsed.
pub data Mistake { line: Size, problem: Problem }
pub data Unreadable { mistakes: List<Mistake> }

// Editors hide spaces at the end of a line, and joining two files can leave a byte-order mark at
// the start of one. `format` writes neither, so they're never part of the record.
fn visible_part(line: [u8]) -> [u8] { (line.strip_prefix("\u{feff}") else line).trim_end() }

pub fn is_blank(line: [u8]) -> Bool { visible_part(line).is_empty() }

pub fn begins_record(line: [u8]) -> Bool { visible_part(line).starts_with(leader_word) }

// `lines` runs up to the next line that begins a record. If this succeeds, field i is on line
// i + 1.
pub fn parse(lines: [List<u8>]) -> Record {
  require lines.size > 0
  claim never panics

  leader = parse_leader(visible_part(lines[0])) catch problem {
    fail Unreadable { mistakes: [Mistake { line: 0, problem }] }
  }

  var fields = List<Field>(), mistakes = List<Mistake>()
  for line in 1..lines.size {
    if is_blank(lines[line]) { continue }

    // Either the blank line is a slip, or the next record has lost its leader. A wrong guess would
    // cut a record short or merge two.
    if is_blank(lines[line - 1]) {
      mistakes.push(Mistake { line, problem: :after_blank_line })
      break
    }

    fields.push(parse_field(leader, visible_part(lines[line])) catch problem {
      mistakes.push(Mistake { line, problem })
      continue
    })
  }

  if not mistakes.is_empty() { fail Unreadable { mistakes } }
  Record { leader, fields }
}

fn parse_leader(line: [u8]) -> Leader {
  spelled = line.strip_prefix("{leader_word} ") else fail Problem.no_leader
  text = spelled.utf8() else fail Problem.not_utf8
  bytes = unescape(text, :coded) else fail Problem.escape
  Leader(bytes) catch flaw { fail Problem.leader(flaw) }
}

fn parse_field(leader: Leader, line: [u8]) -> Field {
  text = line.utf8() else fail Problem.not_utf8
  (name, rest) = text.cut(' ')
  tag = parse_tag(name) else fail Problem.no_tag
  parts = (rest else "").split('$').list()
  if is_control(tag) and parts.size > 1 { fail Problem.stray_dollar(tag) }

  var content = List<u8>()
  for index, part in parts {
    is_last = index == parts.size - 1
    spelled = if is_last {
      part
    } else {
      part.strip_suffix(" ") else fail Problem.stray_dollar(tag)
    }

    plain = unescape(spelled, if index == 0 { :coded } else { :prose }) else fail Problem.escape
    if plain.has(subfield_delimiter) { fail Problem.raw_delimiter(tag) }
    if index == 0 { content.extend(plain) } else { add_subfield(edit content, tag, plain) }
  }

  Field(leader, tag, content) catch flaw { fail Problem.field(tag, flaw) }
}

// `labeled` is what follows a $: a code alone, or a code, a space and a value.
fn add_subfield(edit content: List<u8>, tag: Tag, labeled: [u8]) {
  (code, value) = labeled.cut(' ')
  if code.size != 1 { fail Problem.stray_dollar(tag) }
  content.push(subfield_delimiter)
  content.extend(code)
  if value is some(bytes) { content.extend(bytes) }
}
