// A MARC 21 record, apart from how it's stored. Both formats build their records here, so whatever
// one of them accepts, the other can hold.
import ./layout

pub const record_terminator: u8 = 0x1d
pub const field_terminator: u8 = 0x1e
pub const subfield_delimiter: u8 = 0x1f
pub const leader_size = 24

pub const escape: u8 = 0x1b  // In MARC-8, this switches to another character set.

// What's wrong with a leader or a field. Each message follows the name of the part at fault.
pub table Flaw  | message: Str {
  leader_length | "isn't 24 printable ASCII characters"
  leader_layout | "doesn't have MARC 21's 22 at positions 10-11 and 4500 at 20-23"
  not_utf8      | "isn't valid UTF-8"
  terminator    | "has a field or record terminator inside it"
  delimiter     | "is a control field, but has a subfield delimiter"
  indicators    | "doesn't begin with two indicators"
  unlabeled     | "has text before its first subfield"
  subfield_code | "has a subfield whose code isn't an ASCII letter, digit or symbol"
  marc8         | "has more than plain ASCII, but leader position 09 isn't 'a' for UTF-8 (MARC-8 isn't supported)"
}

fn is_printable(byte: u8) -> Bool { ' ' <= byte <= '~' }

// The positions of a leader that a cataloger chooses. The rest are computed, or never vary.
pub type Leader {
  pub readonly kind: List<u8>,  // 05-09: status, type, level, type of control and character coding
  pub readonly form: List<u8>,  // 17-19: encoding level, cataloging form and multipart level
} where kind.size == 5, form.size == 3
  claim layout.is_printable_ascii(@kind) and layout.is_printable_ascii(@form)

// Reads a whole leader, and ignores its record length and its base address.
pub fn Leader.new(bytes: [u8]) -> Leader {
  claim succeeds == layout.is_leader(bytes)
  claim if succeeds { result.kind == bytes[5..10] and result.form == bytes[17..20] }

  if bytes.size != leader_size or not bytes.all(is_printable) { fail Flaw.leader_length }
  if bytes[10..12] != "22".bytes or bytes[20..] != "4500".bytes { fail Flaw.leader_layout }
  Leader { kind: bytes[5..10], form: bytes[17..20] }
}

pub type Address = Int where 0 <= it <= 99_999

pub fn Leader.bytes(self, record_length: Address, base_address: Address) -> List<u8> {
  claim result.size == 24 and layout.has_leader(result, self, record_length, base_address)

  proof number_reads_back(record_length, 5)
  proof number_reads_back(base_address, 5)

  concat([record_length.zero_pad(5), @kind, "22", base_address.zero_pad(5), @form, "4500"])
}

pub fn Leader.is_unicode(self) -> Bool { @kind[4] == 'a' }

// Local systems use letters as well as digits, as in CAT.
pub type Tag = Text where it.size == 3, it.bytes.all(byte => byte.is_digit() or byte.is_letter())

pub fn parse_tag(bytes: [u8]) -> Tag? {
  claim (result is not none) == layout.is_tag(bytes)
  claim if result is some(tag) { tag.bytes == bytes }

  Tag.of(try bytes.utf8())
}

// A control field has no indicators and no subfields.
pub fn is_control(tag: Tag) -> Bool { tag.starts_with("00") }

// A data field's content is its two indicators, and then a delimiter, a one-byte code and a value
// for each subfield. The content leaves out the field's terminator.
pub type Field { pub readonly tag: Tag, pub readonly content: Text }
  claim layout.is_field(@tag, @content)

pub fn Field.new(leader: Leader, tag: Tag, content: [u8]) -> Field {
  claim if succeeds {
    result.tag == tag and result.content.bytes == content and leader.can_hold(content)
  }

  claim succeeds == (layout.is_field(tag, content) and layout.is_encoded_for(leader, content))
  claim every field: Field {
    if field.tag == tag and field.content.bytes == content and leader.can_hold(content) { succeeds }
  }

  // This comes first, since MARC-8 is seldom valid UTF-8, and that would be the wrong complaint.
  if not leader.can_hold(content) { fail Flaw.marc8 }
  text = content.utf8() else fail Flaw.not_utf8
  if structure_flaw(tag, content) is some(flaw) { fail flaw }
  Field { tag, content: text }
}

// Plain ASCII is all that MARC-8 and UTF-8 have in common.
pub fn Leader.can_hold(self, content: [u8]) -> Bool {
  claim if is_utf8(content) { result == layout.is_encoded_for(self, content) }

  @is_unicode() or content.all(byte => byte < 0x80 and byte != escape)
}

fn structure_flaw(tag: Tag, content: [u8]) -> Flaw? {
  claim (result is none) == layout.is_field(tag, content)

  proof codes_follow_delimiters(content)

  if content.has(field_terminator) or content.has(record_terminator) { return :terminator }
  if is_control(tag) {
    return if content.has(subfield_delimiter) { :delimiter } else { none }
  }

  if content.size < 2 or not content[..2].all(is_printable) { return :indicators }
  if content.size > 2 and content[2] != subfield_delimiter { return :unlabeled }
  for at in 2..content.size {
    if content[at] == subfield_delimiter and content.get(at + 1) is not some('!'..='~') {
      return :subfield_code
    }
  }

  none
}

// The layout looks at the parts between the delimiters, and the check at the byte after each one.
proof fn codes_follow_delimiters(content: [u8]) {
  decreases content.size

  spec parts = content.parts(0x1f)
  claim (every i in 1..parts.size { layout.is_subfield(parts[i]) })
    == every at in 0..content.size { content[at] != 0x1f or layout.is_subfield(content[at + 1..]) }

  end = content.find_or_end(0x1f)
  if end < content.size { codes_follow_delimiters(content[end + 1..]) }
}

pub data Record { leader: Leader, fields: List<Field> }
  where fields.all(field => leader.can_hold(field.content))
