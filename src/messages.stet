// Words each problem for a cataloger.
import ./directory { Entry }
import ./iso2709
import ./notation
import ./record { Record, Tag }
import ./repair

pub fn damage(damaged: iso2709.Damaged) -> Text { damaged.problems.map(describe_damage).join("; ") }

fn describe_damage(problem: iso2709.Problem) -> Text {
  match problem {
    :no_leader => "it doesn't begin with a leader"
    :leader(flaw) => "the leader {flaw.message}"
    :base_address => "the leader's base address isn't the end of a directory"
    :entry(number) => "directory entry {number} isn't a tag and nine digits"
    :unterminated_record => "it has no record terminator"
    :record_length(stated, actual) =>
      "the leader gives its length as {stated} bytes, but it has {actual}"
    :overlap(entries) => "fields overlap: {listed(entries)}"
    :overrun(entries) => "fields run past the record's end: {listed(entries)}"
    :unterminated_field(tag) => "field {tag} doesn't end with a field terminator"
    :field(tag, flaw) => "field {tag} {flaw.message}"
  }
}

// Tags repeat, so the numbers say which field is meant.
fn listed(entries: [Entry]) -> Text {
  entries.map(entry => "{entry.tag} (start {entry.start}, length {entry.length})").join(", ")
}

pub fn unused(count: Int) -> Text {
  "left out {count.with_noun("byte", "bytes")} that no field covers"
}

pub fn trimmed(tag: Tag) -> Text {
  "left out the spaces at the end of field {tag} (write # for a blank)"
}

pub fn mistake(problem: notation.Problem) -> Text {
  match problem {
    :no_leader => "a record has to begin with LEADER, a space and its leader"
    :leader(flaw) => "the leader {flaw.message}"
    :doubtful_start(:after_blank_line) => "only a LEADER line can follow a blank line"
    :doubtful_start(:resembles_leader_line) =>
      "the line isn't a field or a valid LEADER line, so it's taken for part of the record above"
    :not_utf8 => "the line isn't valid UTF-8"
    :line_ending => `the line has a line ending inside it that isn't LF or CR LF (to keep one in a value, write its number, as in {U+000D})`
    :raw_filler => `the line has a NUL or Ctrl-Z in it, so text may have been lost (to keep one in a value, write {U+0000} or {U+001A})`
    :no_tag => "a field has to begin with a tag of three letters or digits, and a space"
    :joined_start(tag) => "field {tag} seems to have a LEADER line joined to it (if that's part of the field, write the space after LEADER as \{space})"
    :joined_ending(tag) => "field {tag} seems to have a LEADER line joined to its end (if that's part of the field, write its last 0 as \{U+0030})"
    :escape => `a { doesn't begin a known escape (write {lcub} for a brace)`
    :stray_dollar(tag) => "field {tag} has a $ that isn't a label like ' $a ' in a data field (write \{dollar} for a dollar sign)"
    :raw_delimiter(tag) =>
      "field {tag} has U+001F in it, which MARC keeps for its subfield delimiter"
    :field(tag, flaw) => "field {tag} {flaw.message}"
  }
}

pub fn too_long(record: Record, excess: iso2709.TooLong) -> Text {
  proved require if excess is :field(index, _) { index < record.fields.size }

  match excess {
    :field(index, size) =>
      over_limit("field {record.fields[index].tag}", size, iso2709.max_field_bytes)
    :record(size) => over_limit("the record", size, iso2709.max_record_bytes)
  }
}

fn over_limit(part: Str, size: Int, limit: Int) -> Text {
  "{part} would take {size.with_commas()} bytes, and the format allows {limit.with_commas()}"
}

pub fn repaired(outcome: repair.Repaired) -> Text {
  id = outcome.record.fields.first_where(field => field.tag == "001")
  named = id.map(field => " (id {notation.format_value(field)})") else ""
  "repaired{named}: {outcome.changes.map(describe_change).join(", ")}"
}

fn describe_change(change: repair.Change) -> Text {
  match change {
    :length => "length"
    :encoding => "encoding"
    :layout => "layout"
    :base_address => "base address"
    :directory(tags) => "directory ({tags.join(", ")})"
    :terminator => "terminator"
  }
}

pub fn obstacle(reason: repair.Obstacle) -> Text {
  match reason {
    :no_directory => "it has no directory of one or more entries, each a tag and nine digits"
    :left_over(size) =>
      "it ends with {size.with_noun("byte", "bytes")} after its last field terminator"
    :field_count(entries, pieces) =>
      "its directory lists {entries.with_noun("field", "fields")}, but it has {pieces}"
    :after_gap(tag) => "field {tag} begins after bytes that no field covers"
    :unknown_order => "its entries don't each give one field, and their starts don't rise"
    :field_too_long(tag, size) => over_limit("field {tag}", size, iso2709.max_field_bytes)
    :record_too_long(size) => over_limit("the record", size, iso2709.max_record_bytes)
    :still_damaged(damaged) => damage(damaged)
  }
}
