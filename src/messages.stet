// Words each problem for a cataloger.
import ./directory { Entry }
import ./iso2709
import ./notation
import ./record { Record, Tag }

pub fn damage(damaged: iso2709.Damaged) -> Text { damaged.problems.map(describe_damage).join("; ") }

fn describe_damage(problem: iso2709.Problem) -> Text {
  match problem {
    :no_leader => "it doesn't begin with a leader"
    :leader(flaw) => "the leader {flaw.message}"
    :base_address => "the leader's base address isn't the end of a directory"
    :entry(number) => "directory entry {number} isn't a tag and nine digits"
    :unterminated_record => "it has no record terminator"
    :record_length(stated, actual) =>
      "the leader gives its length as {stated} bytes, but it has {actual}"
    :overlap(entries) => "fields overlap: {listed(entries)}"
    :overrun(entries) => "fields run past the record's end: {listed(entries)}"
    :unterminated_field(tag) => "field {tag} doesn't end with a field terminator"
    :field(tag, flaw) => "field {tag} {flaw.message}"
  }
}

// Tags repeat, so the numbers say which field is meant.
fn listed(entries: [Entry]) -> Text {
  entries.map(entry => "{entry.tag} (start {entry.start}, length {entry.length})").join(", ")
}

pub fn unused(count: Int) -> Text {
  "left out {count.with_noun("byte", "bytes")} that no field covers"
}

pub fn trimmed(tag: Tag) -> Text {
  "left out the spaces at the end of field {tag} (write # for a blank)"
}

pub fn mistake(problem: notation.Problem) -> Text {
  match problem {
    :no_leader => "a record has to begin with LEADER, a space and its leader"
    :leader(flaw) => "the leader {flaw.message}"
    :after_blank_line => "only a LEADER line can follow a blank line"
    :not_utf8 => "the line isn't valid UTF-8"
    :line_ending => `the line has a line ending inside it that isn't LF or CR LF (to keep one in a value, write its number, as in {U+000D})`
    :no_tag => "a field has to begin with a tag of three letters or digits, and a space"
    :joined_leader(tag) => "field {tag} seems to have a LEADER line joined to its end (if that's part of the field, write its last 0 as \{U+0030})"
    :escape => `a { doesn't begin a known escape (write {lcub} for a brace)`
    :stray_dollar(tag) => "field {tag} has a $ that isn't a label like ' $a ' in a data field (write \{dollar} for a dollar sign)"
    :raw_delimiter(tag) =>
      "field {tag} has U+001F in it, which MARC keeps for its subfield delimiter"
    :field(tag, flaw) => "field {tag} {flaw.message}"
  }
}

pub fn too_long(record: Record, excess: iso2709.TooLong) -> Text {
  proved require if excess is :field(index, _) { index < record.fields.size }

  (part, size, limit) = match excess {
    :field(index, size) => ("field {record.fields[index].tag}", size, iso2709.max_field_bytes)
    :record(size) => ("the record", size, iso2709.max_record_bytes)
  }

  "{part} would take {size.with_commas()} bytes, and the format allows {limit.with_commas()}"
}
