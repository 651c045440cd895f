// The lines that spell a record, and why they read back. None of this runs.
part of notation

spec fn lines_of(record: Record) -> [[u8]] {
  [leader_text(record.leader)] + record.fields.map(field_text) + [[]]
}

spec fn with_line_feeds(lines: [[u8]]) -> [u8] { lines.flat_map(line => line + ['\n']) }

spec fn leader_text(leader: Leader) -> [u8] {
  "LEADER ".bytes + with_escapes(unsized(leader), :coded)
}

spec fn unsized(leader: Leader) -> [u8] {
  "00000".bytes + leader.kind + "2200000".bytes + leader.form + "4500".bytes
}

spec fn field_text(field: Field) -> [u8] {
  field.tag.bytes + if field.content.size == 0 { [] } else { [' '] + value_text(field.content) }
}

spec fn value_text(content: [u8]) -> [u8] {
  without_joined_ending(without_joined_starts(content_text(content)))
}

spec fn is_joined_start(text: [u8], at: Int) -> Bool {
  6 <= at < text.size - 5
    and text[at - 6..at + 1] == "LEADER ".bytes
    and every i in at + 1..at + 6 { text[i] is '0'..='9' }
}

spec fn has_joined_start(text: [u8]) -> Bool {
  any at in 0..text.size { is_joined_start(text, at) }
}

// Returns `limit` if there's none before that.
spec fn first_joined_start(text: [u8], limit: Int) -> Int {
  claim 0 <= result <= max(limit, 0) and (result >= limit or is_joined_start(text, result))
  claim every at in 0..result { not is_joined_start(text, at) }

  if limit <= 0 { return 0 }
  earlier = first_joined_start(text, limit - 1)
  if is_joined_start(text, earlier) { earlier } else { limit }
}

spec fn without_joined_starts(text: [u8]) -> [u8] {
  decreases text.size

  at = first_joined_start(text, text.size)
  if at == text.size { return text }
  text[..at] + `{space}`.bytes + without_joined_starts(text[at + 1..])
}

spec fn is_joined_ending(text: [u8]) -> Bool { text.ends_with("4500") and text.contains("LEADER ") }

spec fn without_joined_ending(text: [u8]) -> [u8] {
  claim not is_joined_ending(result)

  if is_joined_ending(text) { text[..text.size - 1] + `{U+0030}`.bytes } else { text }
}

spec fn content_text(content: [u8]) -> [u8] {
  parts = content.parts(0x1f)
  with_escapes(parts[0], :coded) + labeled_text(parts[1..])
}

spec fn labeled_text(subfields: [[u8]]) -> [u8] {
  subfields.flat_map(subfield => " $".bytes + subfield_text(subfield))
}

spec fn subfield_text(subfield: [u8]) -> [u8] {
  if subfield.size <= 1 { return with_escapes(subfield, :prose) }
  with_escapes(subfield[..1], :prose) + [' '] + with_escapes(subfield[1..], :prose)
}

// A subfield's text, once its escapes have been read.
spec fn with_gap(subfield: [u8]) -> [u8] {
  if subfield.size <= 1 { subfield } else { subfield[..1] + [' '] + subfield[1..] }
}

// True if each piece of text reads as the field's part at that position. All but the last end with
// the space that comes before the next $.
spec fn are_parts_of(texts: [Str], field: Field) -> Bool {
  parts = field.content.bytes.parts(0x1f)
  texts.size == parts.size and every i in 0..parts.size { reads_as_part(texts[i], parts, i) }
}

spec fn reads_as_part(text: [u8], parts: [[u8]], i: Int) -> Bool {
  part = parts.get(i) else return false
  trimmed = if i == parts.size - 1 { some(text) } else { text.strip_suffix(" ") }
  spelled = trimmed else return false
  if i == 0 {
    without_escapes(spelled, :coded) == some(part)
  } else {
    without_escapes(spelled, :prose) == some(with_gap(part))
  }
}

// True if reading a line trims nothing from it, and doesn't take it for a blank one.
spec fn is_plain(line: [u8]) -> Bool { is_tidy(line) and line.size > 0 and line[0] < 0x80 }

spec fn has_plain_lines(record: Record) -> Bool {
  is_plain(leader_text(record.leader))
    and every field in record.fields { is_plain(field_text(field)) }
}

proof fn lines_are_plain(record: Record) {
  claim has_plain_lines(record)

  escaped_is_tidy(unsized(record.leader), :coded)
  prove every field in record.fields { is_plain(field_text(field)) } by {
    field_text_is_tidy(field)
  }
}

proof fn leader_begins_with_zeros(leader: Leader) {
  claim leader_text(leader).starts_with("LEADER 00000")
}

proof fn field_text_is_tidy(field: Field) {
  claim is_plain(field_text(field))

  parts = field.content.bytes.parts(0x1f)
  prove every part in parts { is_utf8(part) }
  escaped_is_tidy(parts[0], :coded)
  labels_are_tidy(parts[1..])
  spaces_are_tidy(content_text(field.content))
  ending_is_tidy(without_joined_starts(content_text(field.content)))
}

proof fn spaces_are_tidy(text: [u8]) {
  require is_tidy(text)
  decreases text.size
  claim is_tidy(without_joined_starts(text)) and without_joined_starts(text).size >= text.size

  at = first_joined_start(text, text.size)
  if at < text.size {
    spaces_are_tidy(text[at + 1..])
    utf8_join(text[..at], `{space}`.bytes)
  }
}

proof fn ending_is_tidy(text: [u8]) {
  require is_tidy(text)
  claim is_tidy(without_joined_ending(text))
}

proof fn labels_are_tidy(subfields: [[u8]]) {
  require every subfield in subfields { is_utf8(subfield) and is_subfield(subfield) }
  decreases subfields.size
  claim is_tidy(labeled_text(subfields))

  if subfields.size > 0 {
    subfield_reads_back(subfields[0])
    labels_are_tidy(subfields[1..])
    prove labeled_text(subfields)
      == " $".bytes + subfield_text(subfields[0]) + labeled_text(subfields[1..])
  }
}

proof fn subfield_reads_back(subfield: [u8]) {
  require is_utf8(subfield), is_subfield(subfield)

  spec text = subfield_text(subfield)
  claim is_tidy(text) and text.size > 0 and not text.has('$')
  claim without_escapes(text, :prose) == some(with_gap(subfield))

  escaped_is_tidy(subfield[1..], :prose)
  escaped_reads_back(subfield[1..], :prose)
  if subfield.size > 1 {
    value = [' '] + with_escapes(subfield[1..], :prose)
    reads_back_before(subfield[..1], :prose, value, [' '] + subfield[1..])
  }
}

proof fn content_reads_back(field: Field) {
  spec parts = field.content.bytes.parts(0x1f)
  claim reads_as_parts(content_text(field.content), parts)

  prove every part in parts { is_utf8(part) }
  escaped_is_tidy(parts[0], :coded)
  escaped_reads_back(parts[0], :coded)
  prove every subfield in parts[1..] {
    not subfield_text(subfield).has('$')
      and without_escapes(subfield_text(subfield), :prose) == some(with_gap(subfield))
  } by {
    subfield_reads_back(subfield)
  }

  splits_at_labels(with_escapes(parts[0], :coded), parts[1..])
}

spec fn reads_as_parts(text: [u8], parts: [[u8]]) -> Bool {
  texts = text.parts('$')
  texts.size == parts.size and every i in 0..parts.size { reads_as_part(texts[i], parts, i) }
}

proof fn value_reads_back(field: Field) {
  spec parts = field.content.bytes.parts(0x1f)
  claim reads_as_parts(value_text(field.content), parts)
  claim not has_joined_start(value_text(field.content))

  text = content_text(field.content)
  content_reads_back(field)
  spaces_read_back([], text, parts)
  ending_reads_back(without_joined_starts(text), parts)
  no_joined_start_is_left(text)
}

// A tag is too short to be the word LEADER, so only what follows it has to be searched.
proof fn tag_has_no_joined_start(line: [u8], value: [u8], at: Int) {
  require if line.size > 3 { line[3] == ' ' and value == line[4..] } else { value.size == 0 }
  claim is_joined_start(line, at) == is_joined_start(value, at - 4)
}

proof fn no_joined_start_is_left(text: [u8]) {
  decreases text.size
  claim not has_joined_start(without_joined_starts(text))

  at = first_joined_start(text, text.size)
  if at < text.size {
    no_joined_start_is_left(text[at + 1..])
    escape_adds_no_joined_start(text, at, `{space}`.bytes, without_joined_starts(text[at + 1..]))
  }
}

// The start of a LEADER line has no braces, so it can't reach into an escape from either side.
proof fn escape_adds_no_joined_start(text: [u8], cut: Int, escape: [u8], tail: [u8]) {
  require 0 <= cut <= text.size, every at in 0..cut { not is_joined_start(text, at) }
  require 2 <= escape.size <= 8, escape[0] == '{', escape[escape.size - 1] == '}'
  require not has_joined_start(tail)

  spec joined = text[..cut] + escape + tail
  claim not has_joined_start(joined)

  prove every at in 0..joined.size { not is_joined_start(joined, at) } by {
    prove if at - 6 >= cut + escape.size {
      is_joined_start(joined, at) == is_joined_start(tail, at - cut - escape.size)
    }
  }
}

proof fn spaces_read_back(head: [u8], text: [u8], parts: [[u8]]) {
  require reads_as_parts(head + text, parts)
  decreases text.size
  claim reads_as_parts(head + without_joined_starts(text), parts)

  at = first_joined_start(text, text.size)
  if at < text.size {
    (before, after) = (head + text[..at], text[at + 1..])
    space_reads_back(before, after, parts)
    spaces_read_back(before + `{space}`.bytes, after, parts)
  }
}

// A space that's before a digit isn't part of a label, so escaping it changes only its spelling.
proof fn space_reads_back(head: [u8], tail: [u8], parts: [[u8]]) {
  require reads_as_parts(head + [' '] + tail, parts), tail.first() is some('0'..='9')
  claim reads_as_parts(head + `{space}`.bytes + tail, parts)

  middle_part_joins(head, [' '], tail)
  index = head.parts('$').size - 1
  space_reads_as_part(head.parts('$')[index], tail.parts('$')[0], parts, index)
}

proof fn space_reads_as_part(head: [u8], tail: [u8], parts: [[u8]], i: Int) {
  require reads_as_part(head + [' '] + tail, parts, i), tail.size > 0
  claim reads_as_part(head + `{space}`.bytes + tail, parts, i)

  trimmed = if i == parts.size - 1 { tail } else { tail[..tail.size - 1] }
  escaped_space_reads_the_same(head, trimmed, if i == 0 { :coded } else { :prose })
}

proof fn middle_part_joins(head: [u8], middle: [u8], tail: [u8]) {
  require not middle.has('$')
  decreases head.size

  spec before = head.parts('$')
  spec after = tail.parts('$')
  claim (head + middle + tail).parts('$')
    == before[..before.size - 1] + [before[before.size - 1] + middle + after[0]] + after[1..]

  if head.cut('$').1 is some(rest) { middle_part_joins(rest, middle, tail) }
}

// Escaping the last digit changes only the last part's spelling, and not what it says.
proof fn ending_reads_back(text: [u8], parts: [[u8]]) {
  require reads_as_parts(text, parts)
  claim reads_as_parts(without_joined_ending(text), parts)

  if is_joined_ending(text) {
    head = text[..text.size - 1]
    last_part_grows(head, ['0'])
    last_part_grows(head, `{U+0030}`.bytes)
    last = head.parts('$')[parts.size - 1]
    escaped_zero_reads_the_same(last, :coded)
    escaped_zero_reads_the_same(last, :prose)
  }
}

proof fn last_part_grows(head: [u8], tail: [u8]) {
  require not tail.has('$')
  decreases head.size

  spec texts = head.parts('$')
  claim (head + tail).parts('$') == texts[..texts.size - 1] + [texts[texts.size - 1] + tail]

  (first, after) = head.cut('$')
  if after is some(rest) { last_part_grows(rest, tail) }
}

proof fn splits_at_labels(head: [u8], subfields: [[u8]]) {
  require not head.has('$'), every subfield in subfields { not subfield_text(subfield).has('$') }
  decreases subfields.size

  spec texts = (head + labeled_text(subfields)).parts('$')
  claim texts.size == subfields.size + 1
  claim every i in 0..texts.size {
    texts[i]
      == (if i == 0 { head } else { subfield_text(subfields[i - 1]) })
        + if i == subfields.size { [] } else { [' '] }
  }

  if subfields.size > 0 {
    rest = subfield_text(subfields[0]) + labeled_text(subfields[1..])
    splits_at_labels(subfield_text(subfields[0]), subfields[1..])
    prove head + labeled_text(subfields) == head + [' '] + ['$'] + rest
  }
}

proof fn splits_into_lines(lines: [[u8]]) {
  require every line in lines { is_tidy(line) }
  decreases lines.size
  claim with_line_feeds(lines).line_list() == lines

  if lines.size > 0 {
    splits_into_lines(lines[1..])
    prove with_line_feeds(lines) == lines[0] + ['\n'] + with_line_feeds(lines[1..])
  }
}
