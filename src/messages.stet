// Words each problem for a cataloger.
import ./directory { Entry }
import ./iso2709

pub fn damage(damaged: iso2709.Damaged) -> Text { damaged.problems.map(describe_damage).join("; ") }

fn describe_damage(problem: iso2709.Problem) -> Text {
  match problem {
    :no_leader => "it doesn't begin with a leader"
    :leader(flaw) => "the leader {flaw.message}"
    :base_address => "the leader's base address isn't the end of a directory"
    :entry(number) => "directory entry {number} isn't a tag and nine digits"
    :unterminated_record => "it has no record terminator"
    :record_length(stated, actual) =>
      "the leader gives its length as {stated} bytes, but it has {actual}"
    :overlap(entries) => "fields overlap: {listed(entries)}"
    :overrun(entries) => "fields run past the record's end: {listed(entries)}"
    :unterminated_field(tag) => "field {tag} doesn't end with a field terminator"
    :field(tag, flaw) => "field {tag} {flaw.message}"
  }
}

// Tags repeat, so the numbers say which field is meant.
fn listed(entries: [Entry]) -> Text {
  entries.map(entry => "{entry.tag} (start {entry.start}, length {entry.length})").join(", ")
}

pub fn unused(count: Int) -> Text {
  "left out {count.with_noun("byte", "bytes")} that no field covers"
}
