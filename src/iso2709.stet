// The exchange format. A record is its leader, its directory, a field terminator, its fields and a
// record terminator. Each field ends with a field terminator, which its length counts. Its start is
// counted from the base address, which is where the first field's data can begin.
part proofs/iso2709

import ./directory { Entry, FieldLength, overlapping, overrunning, past_the_end, sharing_a_byte }
import ./directory { furthest_end, shares_a_byte }
import ./layout { data_size, entry_at, fits, has_leader, is_leader, is_stored_in, length_at }
import ./layout { end_at, is_after_fields, lists_field, lists_fields, start_at }
import ./record { Address, Field, Flaw, Leader, Record, Tag, parse_tag }
import ./record { field_terminator, leader_size, record_terminator }

pub const entry_size = 12  // Three bytes of tag, four digits of length and five of start.
pub const max_field_bytes = 9_999
pub const max_record_bytes = 99_999

// `index` is the field's position in its record, and a size includes the terminators.
pub type TooLong = field(index: Size, size: Int) | record(size: Int)

fn stored_size(field: Field) -> Int { field.content.size + 1 }

pub fn encode(record: Record) -> List<u8> {
  claim never panics
  claim succeeds == fits(record)
  claim if succeeds { is_stored_in(record, result) }

  // A field is only blamed if it's too long itself.
  claim if fails :field(index, size) {
    record.fields.get(index) is some(field) and size == field.content.size + 1 and size > 9_999
  }

  for index, field in record.fields {
    if stored_size(field) > max_field_bytes { fail TooLong.field(index, stored_size(field)) }
  }

  base = leader_size + entry_size * record.fields.size + 1
  size = base + record.fields.sum(stored_size) + 1
  if size > max_record_bytes { fail TooLong.record(size) }

  var listing = List<u8>(), data = List<u8>()
  listing.reserve(base - leader_size)
  data.reserve(size - base)
  for index, field in record.fields {
    invariant listing.size == 12 * index and data.size == data_size(record.fields[..index])
    invariant every i in 0..index { lists_field(listing, data, i, record.fields[i]) }
    invariant every j in 0..index {
      every i in 0..j {
        start_at(listing, i) + length_at(listing, i) <= start_at(listing, j)
      }
    }

    add_field(edit listing, edit data, field)
  }

  leader = record.leader.bytes(Address(size), Address(base))
  bytes = concat([leader, listing, [field_terminator], data, [record_terminator]])
  prove bytes[24..base - 1] == listing
  bytes
}

fn add_field(edit listing: List<u8>, edit data: List<u8>, field: Field) {
  proved require listing.size % 12 == 0, field.content.size < 9_999, data.size <= 99_999
  spec index = (old listing).size / 12
  claim listing.size == old listing.size + 12, data.size == old data.size + field.content.size + 1
  claim lists_field(listing, data, index, field) and start_at(listing, index) == old data.size
  claim every i in 0..index {
    start_at(listing, i) == start_at(old listing, i)
      and length_at(listing, i) == length_at(old listing, i)
  }

  claim every i in 0..index {
    every earlier: Field {
      if lists_field(old listing, old data, i, earlier) { lists_field(listing, data, i, earlier) }
    }
  }

  add_entry(edit listing, field.tag, stored_size(field), data.size)
  data.extend(field.content)
  data.push(field_terminator)
}

pub fn add_entry(edit listing: List<u8>, tag: Tag, length: FieldLength, start: Address) {
  proved require listing.size % 12 == 0
  spec index = (old listing).size / 12
  claim listing.size == old listing.size + 12
  claim entry_at(listing, index)[..3] == tag.bytes
    and length_at(listing, index) == length
    and start_at(listing, index) == start
  claim every i in 0..index { entry_at(listing, i) == entry_at(old listing, i) }

  proof number_reads_back(length, 4)
  proof number_reads_back(start, 5)
  listing.extend(tag)
  listing.extend(length.zero_pad(4))
  listing.extend(start.zero_pad(5))
}

pub type Problem =
  | no_leader
  | leader(Flaw)
  | base_address
  | entry(number: Int)
  | unterminated_record
  | record_length(stated: Int, actual: Int)
  | overlap(List<Entry>)
  | overrun(List<Entry>)
  | unterminated_field(Tag)
  | field(Tag, Flaw)

// One fault often causes several problems, as when a record is cut short.
pub data Damaged { problems: List<Problem> }

// True if exactly these entries are said to overlap, and exactly these to run past the end.
spec fn names(problems: [Problem], overlaps: [Entry], overruns: [Entry]) -> Bool {
  problems.flat_map(problem => if problem is :overlap(entries) { entries } else { [] }) == overlaps
    and problems.flat_map(problem => if problem is :overrun(entries) { entries } else { [] })
      == overruns
}

// True if `bytes` begins with a leader and a directory of these entries, whatever follows them.
spec fn is_directory_of(bytes: [u8], entries: [Entry]) -> Bool {
  base = 24 + 12 * entries.size + 1
  base <= bytes.size
    and is_leader(bytes[..24])
    and bytes[..5].parse_digits(10) is not none
    and bytes[12..17].parse_digits(10) == some(base)
    and bytes[base - 1] == 0x1e
    and every i in 0..entries.size { is_entry(bytes[24..base - 1], i, entries[i]) }
}

spec fn begins_with_directory(bytes: [u8]) -> Bool {
  any listed: List<Entry> { is_directory_of(bytes, listed) }
}

// True if a leader and a directory begin at `at`, after all `count` fields of the record in
// `bytes`.
pub spec fn has_record_after_fields(bytes: [u8], count: Int, at: Int) -> Bool {
  is_after_fields(bytes, count, at) and begins_with_directory(bytes[at..])
}

// The data ends at the record terminator, or where the record was cut short, before any padding.
spec fn room_for_data(bytes: [u8], entry_count: Int) -> Int {
  end = if bytes.last() == some(0x1d) { bytes.size - 1 } else { unpadded_size(bytes) }
  end - (24 + 12 * entry_count + 1)
}

fn damaged(problem: Problem) -> Damaged { Damaged { problems: [problem] } }

// `unused_bytes` counts the data that belongs to no field. `fields_end` is the position of the
// first byte that comes after the directory and all the fields.
pub data Decoded { record: Record, unused_bytes: Int, fields_end: Size }

// `bytes` is one record, up to its terminator if it has one.
pub fn decode(bytes: [u8]) -> Decoded {
  claim never panics

  // It accepts every well-formed record and nothing else, so never one whose fields overlap.
  claim if succeeds { is_stored_in(result.record, bytes) }
  claim every stored: Record {
    if is_stored_in(stored, bytes) { succeeds and result.record == stored }
  }

  claim if succeeds {
    25 <= result.fields_end and every at in 0..bytes.size {
      is_after_fields(bytes, result.record.fields.size, at) == (at >= result.fields_end)
    }
  }

  // A failure names all the entries at fault, in order, and no others.
  claim every listed: List<Entry> {
    if is_directory_of(bytes, listed) {
      overlaps = sharing_a_byte(listed)
      overruns = past_the_end(listed, room_for_data(bytes, listed.size))
      if fails damage {
        names(damage.problems, overlaps, overruns)
      } else {
        overlaps + overruns == []
      }
    }
  }

  claim if fails damage and not any listed: List<Entry> { is_directory_of(bytes, listed) } {
    names(damage.problems, [], [])
  }

  header = read_header(bytes)
  entries = read_directory(bytes, header.base)
  is_terminated = bytes[bytes.size - 1] == record_terminator
  size = unpadded_size(bytes)
  data = bytes[header.base..if is_terminated { size - 1 } else { size }]

  prove is_directory_of(bytes, entries)
  prove every listed: List<Entry> {
    if is_directory_of(bytes, listed) { listed == entries }
  }

  prove every stored: Record {
    if is_stored_in(stored, bytes) {
      every i in 0..entries.size {
        not shares_a_byte(entries, i) and entries[i].end() <= data.size
      }
    }
  }

  var problems = List<Problem>()
  if not is_terminated { problems.push(:unterminated_record) }
  if header.length != size { problems.push(:record_length(header.length, size)) }
  add_entries_at_fault(edit problems, entries, data.size)
  if not problems.is_empty() { fail Damaged { problems } }

  fields = entries.map(entry => read_field(header.leader, data, entry))
  Decoded {
    record: Record { leader: header.leader, fields },
    unused_bytes: data.size - entries.sum(entry => entry.length),
    fields_end: header.base + furthest_end(entries),
  }
}

fn add_entries_at_fault(edit problems: List<Problem>, entries: [Entry], room: Size) {
  proved require names(problems, [], [])
  claim names(problems, sharing_a_byte(entries), past_the_end(entries, room))
  claim problems.is_empty()
    == ((old problems).is_empty()
      and overlapping(entries).is_empty()
      and overrunning(entries, room).is_empty())

  overlaps = overlapping(entries)
  if not overlaps.is_empty() { problems.push(:overlap(overlaps)) }
  overruns = overrunning(entries, room)
  if not overruns.is_empty() { problems.push(:overrun(overruns)) }
}

pub proof fn reading_undoes_writing(record: Record) {
  require fits(record)

  claim decode(encode(record)).record == record
}

// So a record that was read is never too long to write again.
pub proof fn well_formed_fits(record: Record, bytes: [u8]) {
  require is_stored_in(record, bytes)
  claim fits(record)

  base = 25 + 12 * record.fields.size
  fields_take_no_more(bytes[24..base - 1], bytes[base..bytes.size - 1], record.fields)
}

data Header { leader: Leader, length: Address, base: Address }

fn read_header(bytes: [u8]) -> Header {
  claim if succeeds {
    bytes.size >= 24 and has_leader(bytes[..24], result.leader, result.length, result.base)
  }

  claim every stored: Record {
    if is_stored_in(stored, bytes) {
      succeeds
        and result.leader == stored.leader
        and result.length == bytes.size
        and result.base == 25 + 12 * stored.fields.size
    }
  }

  claim succeeds
    == (bytes.size >= 24
      and is_leader(bytes[..24])
      and bytes[..5].parse_digits(10) is not none
      and bytes[12..17].parse_digits(10) is not none)
  claim if fails damage { names(damage.problems, [], []) }

  if bytes.size < leader_size { fail damaged(:no_leader) }
  length = bytes[..5].parse_digits(10) else fail damaged(:no_leader)
  leader = Leader(bytes[..leader_size]) catch flaw { fail damaged(:leader(flaw)) }
  base = bytes[12..17].parse_digits(10) else fail damaged(:base_address)
  Header { leader, length: Address(length), base: Address(base) }
}

pub fn read_directory(bytes: [u8], base: Address) -> List<Entry> {
  claim if succeeds {
    base == 25 + 12 * result.size and base <= bytes.size and bytes[base - 1] == 0x1e
  }

  claim if succeeds {
    every i in 0..result.size { is_entry(bytes[24..base - 1], i, result[i]) }
  }

  claim every stored: Record {
    if is_stored_in(stored, bytes) and base == 25 + 12 * stored.fields.size { succeeds }
  }

  claim every listed: List<Entry> {
    if is_directory_of(bytes, listed) and base == 25 + 12 * listed.size {
      succeeds and result == listed
    }
  }

  claim if fails damage { names(damage.problems, [], []) }
  claim if find_listing(bytes, base) is some(listed)
      and every i in 0..listed.size / 12 { is_readable_entry(entry_at(listed, i)) } {
    succeeds
  }

  listing = find_listing(bytes, base) else fail damaged(:base_address)
  var entries = List<Entry>()
  entries.reserve(listing.size / entry_size)
  for index in 0..listing.size / entry_size {
    // The entries so far are the ones that are listed.
    invariant entries.size == index and every i in 0..index { is_entry(listing, i, entries[i]) }

    at = index * entry_size
    prove listing[at..at + entry_size] == entry_at(listing, index)
    entries.push(read_entry(listing[at..at + entry_size]) else fail damaged(:entry(index + 1)))
  }

  entries
}

// Returns the bytes of the entries, if a directory can end just before `base`.
fn find_listing(bytes: [u8], base: Address) -> [u8]? {
  if base <= leader_size or base > bytes.size { return none }
  listing = bytes[leader_size..base - 1]
  if bytes[base - 1] == field_terminator and listing.size % entry_size == 0 {
    listing
  } else {
    none
  }
}

pub spec fn is_entry(listing: [u8], i: Int, entry: Entry) -> Bool {
  entry_at(listing, i)[..3] == entry.tag.bytes
    and length_at(listing, i) == entry.length
    and start_at(listing, i) == entry.start
}

fn read_entry(bytes: [u8]) -> Entry? {
  require bytes.size == entry_size

  Entry {
    tag: try parse_tag(bytes[..3]),
    length: FieldLength(try bytes[3..7].parse_digits(10)),
    start: Address(try bytes[7..].parse_digits(10)),
  }
}

spec fn points_at(entry: Entry, data: [u8], field: Field) -> Bool {
  end = entry.start + entry.length
  entry.tag == field.tag
    and entry.start < end <= data.size
    and data[entry.start..end - 1] == field.content.bytes
    and data[end - 1] == 0x1e
}

fn read_field(leader: Leader, data: [u8], entry: Entry) -> Field {
  require entry.end() <= data.size
  claim if succeeds {
    points_at(entry, data, result) and leader.can_hold(result.content)
  }

  claim every field: Field {
    if points_at(entry, data, field) and leader.can_hold(field.content) {
      succeeds and result == field
    }
  }

  claim if fails damage { names(damage.problems, [], []) }

  if entry.length == 0 or data[entry.end() - 1] != field_terminator {
    fail damaged(:unterminated_field(entry.tag))
  }

  Field(leader, entry.tag, data[entry.start..entry.end() - 1]) catch flaw {
    fail damaged(:field(entry.tag, flaw))
  }
}

const padding = ascii_set("\r\n \u{0}\u{1a}")

// Some systems put a byte-order mark, a line ending or filler before a record, or after the last.
pub fn padding_size(bytes: [u8]) -> Size {
  claim result <= bytes.size
  claim every at in 0..result { is_padding(bytes, at) }

  // Nor is padding ever left to spoil the good record after it.
  claim bytes.get(result) is not some('\r' | '\n' | ' ' | 0 | 0x1a)
  claim not bytes[result..].starts_with([0xef, 0xbb, 0xbf])

  var size = bytes.skip(0, padding)
  while bytes[size..].starts_with("\u{feff}") { size = bytes.skip(size + 3, padding) }
  size
}

// Only a record that has lost its terminator can have padding at its end.
pub fn unpadded_size(bytes: [u8]) -> Size {
  claim never panics
  claim terminates
  claim result <= bytes.size and every at in result..bytes.size { is_padding(bytes, at) }
  claim bytes.get(result - 1) is not some('\r' | '\n' | ' ' | 0 | 0x1a)
    and not is_mark_at(bytes, result - 3)

  var size = bytes.size
  while size > 0 {
    if padding.has(bytes[size - 1]) {
      size -= 1
    } else if bytes[..size].ends_with("\u{feff}") {
      size -= 3
    } else {
      break
    }
  }

  size
}

// True if this byte is filler, or part of a byte-order mark.
pub spec fn is_padding(bytes: [u8], at: Int) -> Bool {
  bytes.get(at) is some('\r' | '\n' | ' ' | 0 | 0x1a)
    or is_mark_at(bytes, at)
    or is_mark_at(bytes, at - 1)
    or is_mark_at(bytes, at - 2)
}

spec fn is_mark_at(bytes: [u8], at: Int) -> Bool {
  bytes.get(at) == some(0xef)
    and bytes.get(at + 1) == some(0xbb)
    and bytes.get(at + 2) == some(0xbf)
}

// True if `bytes` is as long as its leader says.
pub fn has_stated_length(bytes: [u8]) -> Bool {
  claim if decode(bytes) succeeds { result }

  bytes.slice(0, 5) is some(digits) and digits.parse_digits(10) == some(bytes.size)
}

// Returns the first position, at or after `from`, that has a leader and a whole directory.
pub fn find_next_leader(bytes: [u8], from: Size) -> Size? {
  claim if result is some(at) {
    from <= at < bytes.size and begins_with_directory(bytes[at..])
  }

  claim every at in from..(result else bytes.size) { not begins_with_directory(bytes[at..]) }
  claim every at in from..(result else bytes.size) { decode(bytes[at..]) fails }

  for at in from..bytes.size - leader_size {
    if bytes[at + 20..].starts_with("4500") and has_directory(bytes[at..]) { return at }
  }

  none
}

// This doesn't build the entries, since thousands of leaders can share one long directory.
fn has_directory(bytes: [u8]) -> Bool {
  claim result == begins_with_directory(bytes)

  header = read_header(bytes) catch _ { return false }
  listing = find_listing(bytes, header.base) else return false
  for index in 0..listing.size / entry_size {
    invariant every i in 0..index { is_readable_entry(entry_at(listing, i)) }

    at = index * entry_size
    prove listing[at..at + entry_size] == entry_at(listing, index)
    if not can_read_entry(listing[at..at + entry_size]) { return false }
  }

  prove read_directory(bytes, header.base) returns entries and is_directory_of(bytes, entries)
  true
}

spec fn is_readable_entry(bytes: [u8]) -> Bool {
  bytes.size == 12
    and layout.is_tag(bytes[..3])
    and bytes[3..7].parse_digits(10) is not none
    and bytes[7..].parse_digits(10) is not none
}

fn can_read_entry(bytes: [u8]) -> Bool {
  require bytes.size == entry_size
  claim result == is_readable_entry(bytes)

  bytes[..3].all(byte => byte.is_digit() or byte.is_letter())
    and bytes[3..].all(byte => byte.is_digit())
}
