// Records for the tests of every module.
import ./iso2709
import ./record { Field, Leader, Record, Tag }

pub fn unicode_leader() -> Leader { Leader("00000nam a2200000 i 4500") }

// A | in the content stands for a subfield delimiter.
pub fn field(tag: Tag, content: Str) -> Field {
  Field(unicode_leader(), tag, content.replace("|", "\u{1f}"))
}

pub fn record_of(fields: [Field]) -> Record { Record { leader: unicode_leader(), fields } }

// Spells out ISO 2709, with | for a subfield delimiter, and ^ and ~ for the two terminators.
pub fn packed(text: Str) -> List<u8> {
  text.replace("|", "\u{1f}").replace("^", "\u{1e}").replace("~", "\u{1d}").into_bytes()
}

pub fn novel() -> Record {
  record_of([field("001", "b1"), field("245", "10|aLes Misérables"), field("100", "1 |aHugo")])
}

// This was worked out by hand. The title has 14 characters, and takes 15 bytes.
pub fn packed_novel() -> List<u8> {
  packed(
    "00094nam a2200061 i 4500001000300000245002000003100000900023^"
      + "b1^10|aLes Misérables^1 |aHugo^~"
  )
}

pub const leader_line = "LEADER 00000nam#a2200000#i#4500\n"

pub const novel_text = leader_line + "001 b1\n245 10 $a Les Misérables\n100 1# $a Hugo\n\n"

// Three short records, spelled as for `packed`, and then as to-text writes them.
pub const emma = "00062nam a2200049 i 4500001000300000245000900003^b1^10|aEmma^~"

pub const nana = "00062nam a2200049 i 4500001000300000245000900003^b2^10|aNana^~"

pub const walden = "00064nam a2200049 i 4500001000300000245001100003^b3^10|aWalden^~"

pub const emma_text = leader_line + "001 b1\n245 10 $a Emma\n\n"

pub const nana_text = leader_line + "001 b2\n245 10 $a Nana\n\n"

pub const walden_text = leader_line + "001 b3\n245 10 $a Walden\n\n"

// A note that takes this many bytes, with its terminator.
pub fn note_of_size(size: Int) -> Field { field("500", "  |a" + "x".repeat(size - 5)) }

pub fn overwritten(bytes: [u8], at: Size, text: Str) -> List<u8> {
  concat([bytes[..at], text, bytes[at + text.size..]])
}

// Generated text seldom has the characters that matter to either format, so tests build it of
// these.
pub table Piece   | text: Str {
  letter          | "a"
  digit           | "1"
  space           | " "
  dollar          | "$"
  hash            | "#"
  open_brace      | "\{"
  close_brace     | "}"
  escape_name     | "\{dollar}"
  label           | " $b "
  line_feed       | "\n"
  carriage_return | "\r"
  next_record     | "\nLEADER "
  leader_start    | "LEADER 10500"
  leader_end      | "4500"
  null            | "\u{0}"
  accent          | "é"
  combining       | "e\u{301}"
  han             | "書"
  emoji           | "📚"
  right_to_left   | "\u{200f}"
  byte_order_mark | "\u{feff}"
}

pub table Mark | text: Str {
  a            | "a"
  zero         | "0"
  dollar       | "$"
  hash         | "#"
  open_brace   | "\{"
}

pub table DataTag | tag: Tag {
  title           | "245"
  subject         | "650"
  local           | "LEA"
}

// An indicator that's none is blank.
pub type FieldPlan = control(List<Piece>) | data(DataTag, Mark?, Mark?, List<(Mark, List<Piece>)>)

pub fn spelled(pieces: [Piece]) -> Text { pieces.map(piece => piece.text).join("") }

pub fn planned_record(plans: [FieldPlan]) -> Record {
  record_of(plans.map(plan => match plan {
    :control(pieces) => field("008", spelled(pieces))
    :data(name, first, second, subfields) => {
      labeled = subfields.map(((code, pieces)) => "|{code.text}{spelled(pieces)}").join("")
      field(name.tag, "{first?.text else " "}{second?.text else " "}{labeled}")
    }
  }))
}

// The two fields at the end differ in length from one record to the next. Without that, a record
// that's cut short and the one after it could make up a well-formed record, which nothing could
// tell.
pub fn numbered_record(plans: [FieldPlan], number: Int) -> Record {
  own = [field("003", "DLC"), field("001", "x".repeat(number))]
  record_of(planned_record(plans).fields + own)
}

// Words that might begin the second line of a value that has wrapped.
pub table Word | text: Str {
  leader       | "LEADER"
  leadership   | "LEADERSHIP"
  possessive   | "LEADER'S"
  ordinary     | "GUIDE"
  years        | "1945-1950"
  length       | "10500"
  telephone    | "336-555-4500"
  subfield     | "$c Hugo"
}

// What may pad ISO 2709 records.
pub table Filler  | text: Str {
  line_ending     | "\r\n"
  spaces          | "        "
  nulls           | "\u{0}\u{0}\u{0}"
  end_of_file     | "\u{1a}"
  byte_order_mark | "\u{feff}"
}

pub type Damage = cut(Size) | lost_terminator | wrong_length | overlap | overrun | not_utf8

pub fn damaged(record: Record, damage: Damage) -> List<u8> {
  bytes = iso2709.encode(record)
  last_entry = 12 + 12 * record.fields.size
  match damage {
    :cut(size) => bytes[..1 + size % (bytes.size - 1)]
    :lost_terminator => bytes[..bytes.size - 1]
    :wrong_length => overwritten(bytes, 0, (bytes.size + 1).zero_pad(5))
    :overlap => overwritten(bytes, last_entry + 7, "00000")
    :overrun => overwritten(bytes, last_entry + 7, "99999")
    :not_utf8 => concat([bytes[..bytes.size - 3], [0xff], bytes[bytes.size - 2..]])
  }
}
