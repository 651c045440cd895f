// The rules on text that looks like a leader. Only a LEADER line begins a record, but one can be
// mistyped or joined to the line above, and a value can wrap at that word. A wrong guess would cut
// a record short or merge two, so whatever is in doubt is refused.
//
// A whole line:
// - `begins_record` if it `resembles_leader_line`, and either is valid or follows a blank line. The
//   input is divided into records there, and nowhere else.
// - Is a `doubtful_start` if it only resembles one, or only follows a blank line. It stays in the
//   record above, which `parse` refuses.
//
// A field's line may have had a LEADER line joined to it, as after `cat a.txt b.txt` if a.txt has
// no last line ending. There are two signs of that, so that the leader can have a slip in it:
// - A `joined_start` is LEADER, a space and five digits.
// - A `joined_ending` is a last 4500, with LEADER and a space somewhere before it.
// `parse` refuses a field that has either. A value can really have one, so `format` escapes it.
part of notation

// A value that has wrapped can look like a mistyped LEADER line, but never has a blank line above
// it. Taking it for one would cut its record in half.
pub fn begins_record(line: [u8], above: [u8]) -> Bool {
  claim result
    == (resembles_leader_line(line)
      and (is_blank(above) or parse_leader(visible_part(line)) succeeds))

  if not resembles_leader_line(line) { return false }
  if is_blank(above) { return true }
  _ = parse_leader(visible_part(line)) catch _ { return false }
  true
}

// One end of a leader has to follow the word. Either will do, so that it can have a slip in it.
fn resembles_leader_line(line: [u8]) -> Bool {
  spec text = unmarked(line).trim_end()
  claim result
    == (text.starts_with("LEADER")
      and (text.ends_with("4500")
        or (text.size >= 12 and every byte in text[7..12] { byte is '0'..='9' })))

  leader = visible_part(line).strip_prefix(leader_word) else return false
  leader.ends_with("4500")
    or leader.slice(1, 6) is some(length) and length.all(byte => byte.is_digit())
}

pub type Doubt = after_blank_line | resembles_leader_line

// Says why a line inside a record may have been meant to begin another.
fn doubtful_start(line: [u8], above: [u8]) -> Doubt? {
  if is_blank(above) and not is_blank(line) { return :after_blank_line }
  if resembles_leader_line(line) { :resembles_leader_line } else { none }
}

// Each one gets a report of its own, since it may stand for a record.
fn add_doubtful_starts(edit mistakes: List<Mistake>, lines: [List<u8>]) {
  claim mistakes.size >= old mistakes.size
  claim every line in 1..lines.size {
    if doubtful_start(lines[line], lines[line - 1]) is not none {
      mistakes.any(mistake => mistake.line == line)
    }
  }

  for line in 1..lines.size {
    if doubtful_start(lines[line], lines[line - 1]) is some(doubt) {
      mistakes.push(Mistake { line, problem: :doubtful_start(doubt) })
    }
  }
}

// Finds the first space that has LEADER before it, and five digits after it.
fn find_joined_start(text: [u8]) -> Size? {
  claim if result is some(at) { is_joined_start(text, at) }
  claim every at in 0..(result else text.size) { not is_joined_start(text, at) }

  prove every at in 0..text.size {
    if is_joined_start(text, at) { appears_at(text, leader_word, at - 6) }
  }

  first_word = try text.find_bytes(leader_word)  // Few lines have it, and this is much quicker.
  for at in first_word + leader_word.size..text.size - 5 {
    if text[..at].ends_with(leader_word)
        and text[at] == ' '
        and text[at + 1..at + 6].all(byte => byte.is_digit()) {
      return at
    }
  }

  none
}

fn escape_joined_starts(edit out: Text, start: Size) {
  require start <= out.size
  claim out.bytes == (old out).bytes[..start] + without_joined_starts((old out).bytes[start..])

  var from: Size = start
  while find_joined_start(out.bytes[from..]) is some(at) {
    invariant out.bytes[..from] + without_joined_starts(out.bytes[from..])
      == (old out).bytes[..start] + without_joined_starts((old out).bytes[start..])

    out.replace_range(from + at, from + at + 1, `{space}`)
    from += at + `{space}`.size
  }
}

// A joined LEADER line whose length is mistyped still ends as a leader does.
fn has_joined_ending(text: [u8]) -> Bool {
  claim result == is_joined_ending(text)

  text.ends_with("4500") and text.contains("{leader_word} ")
}

fn escape_joined_ending(edit out: Text, start: Size) {
  require start <= out.size
  claim out.bytes == (old out).bytes[..start] + without_joined_ending((old out).bytes[start..])

  if has_joined_ending(out.bytes[start..]) {
    out.truncate(out.size - 1)
    out.add(`{U+0030}`)
  }
}
