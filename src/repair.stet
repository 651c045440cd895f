// Puts right the bookkeeping of a damaged ISO 2709 record whose fields are all still there. The
// fields are found by their terminators, and their bytes stay where they are.
import ./directory { Entry, first_after_gap, overlapping }
import ./iso2709 { entry_size, is_entry, is_padding }
import ./layout { end_at, entry_at, is_stored_in, length_at, start_at }
import ./record { Address, Record, Tag, escape, field_terminator, leader_size, record_terminator }

// These are in the order that they're reported.
pub type Change = length | encoding | layout | base_address | directory(List<Tag>) | terminator

pub data Repaired { bytes: List<u8>, record: Record, changes: List<Change> }

// Why a record can't be repaired.
pub type Obstacle =
  | no_directory
  | left_over(size: Int)
  | field_count(entries: Int, pieces: Int)
  | after_gap(Tag)
  | unknown_order
  | field_too_long(Tag, size: Int)
  | record_too_long(size: Int)
  | still_damaged(iso2709.Damaged)

// True if only numbers, leader/09 and the ending differ, in a record that has `count` entries.
spec fn differs_only_in_bookkeeping(before: [u8], after: [u8], count: Int) -> Bool {
  base = 25 + 12 * count
  end = after.size - 1
  25 <= base <= end <= before.size
    and after[5..9] == before[5..9]
    and (after[9] == before[9] or after[9] == 'a')
    and after[17..20] == before[17..20]
    and (every i in 0..count {
      entry_at(after[24..base - 1], i)[..3] == entry_at(before[24..base - 1], i)[..3]
    })
    and after[base - 1..end] == before[base - 1..end]
    and (before[end..] == [0x1d] or every at in end..before.size { is_padding(before, at) })
}

// True if there are as many pieces as entries, with nothing left over, and each entry begins at
// one. So if the record is well-formed, each piece is exactly one field.
spec fn lists_every_piece(listing: [u8], data: [u8], count: Int) -> Bool {
  data.count(byte => byte == 0x1e) == count and data.last() == some(0x1e) and every i in 0..count {
    start_at(listing, i) == 0 or data.get(start_at(listing, i) - 1) == some(0x1e)
  }
}

spec fn starts_rise(listing: [u8], count: Int) -> Bool {
  every i in 1..count { start_at(listing, i - 1) < start_at(listing, i) }
}

// True if every entry ends at its own terminator, and one begins after a byte that none covers.
spec fn leaves_a_gap(listing: [u8], data: [u8], count: Int) -> Bool {
  (every i in 0..count {
    length_at(listing, i) > 0
      and data.get(end_at(listing, i) - 1) == some(0x1e)
      and every j in 0..i { end_at(listing, j) != end_at(listing, i) }
  })
    and any i in 0..count {
      start_at(listing, i) > 0 and every j in 0..count {
        not (start_at(listing, j) < start_at(listing, i) <= end_at(listing, j))
      }
    }
}

// `damaged` is one record, up to its terminator if it has one.
pub fn rebuild(damaged: [u8]) -> Repaired {
  claim never panics
  claim if succeeds { is_stored_in(result.record, result.bytes) }

  // No byte of a field is changed, dropped, invented or moved, and nor is a tag.
  claim if succeeds {
    differs_only_in_bookkeeping(damaged, result.bytes, result.record.fields.size)
  }

  // No field is lost, split or joined to another, and no two tags change places.
  claim if succeeds {
    count = result.record.fields.size
    before = damaged[24..24 + 12 * count]
    after = result.bytes[24..24 + 12 * count]
    lists_every_piece(after, result.bytes[25 + 12 * count..result.bytes.size - 1], count)
      and (after == before or (starts_rise(before, count) and starts_rise(after, count)))
  }

  // Bytes that plainly belong to no field are never added to one.
  claim if succeeds {
    count = result.record.fields.size
    before = damaged[24..24 + 12 * count]
    result.bytes[24..24 + 12 * count] == before
      or not leaves_a_gap(before, result.bytes[25 + 12 * count..result.bytes.size - 1], count)
  }

  // A part is said to have changed if it has, and only then.
  claim if succeeds {
    mended = result.bytes
    end = 24 + 12 * result.record.fields.size
    result.changes.has(:length) == (mended[..5] != damaged[..5])
      and result.changes.has(:encoding) == (mended[9] != damaged[9])
      and result.changes.has(:layout)
        == (damaged[10..12] != "22".bytes or damaged[20..24] != "4500".bytes)
      and result.changes.has(:base_address) == (mended[12..17] != damaged[12..17])
      and result.changes.any(change => change is :directory(_))
        == (mended[24..end] != damaged[24..end])
      and result.changes.has(:terminator) == (damaged.last() != some(0x1d))
  }

  is_terminated = damaged.last() == some(record_terminator)
  body = damaged[..if is_terminated { damaged.size - 1 } else { iso2709.unpadded_size(damaged) }]
  length = Address.of(body.size + 1) else fail Obstacle.record_too_long(body.size + 1)
  (entries, base) = find_directory(body) else fail Obstacle.no_directory
  data = body[base..]
  check_pieces(data, entries.size)

  leader = mended_leader(body[..leader_size], length, base, data)
  old_listing = body[leader_size..base - 1]
  listing = if has_own_pieces(entries, data) {
    copy old_listing
  } else {
    check_for_gap(entries, data)
    list_in_order(entries, data)
  }

  bytes = concat([leader, listing, [field_terminator], data, [record_terminator]])
  decoded = iso2709.decode(bytes) catch damage { fail Obstacle.still_damaged(damage) }

  var changes = leader_changes(body[..leader_size], leader)
  tags = changed_tags(entries, old_listing, listing)
  if not tags.is_empty() { changes.push(:directory(tags)) }
  if not is_terminated { changes.push(:terminator) }
  Repaired { bytes, record: decoded.record, changes }
}

// Returns the entries and the true base address, without looking at the leader.
fn find_directory(body: [u8]) -> (List<Entry>, Address)? {
  require body.size < iso2709.max_record_bytes
  claim if result is some((entries, base)) {
    entries.size > 0
      and base == 25 + 12 * entries.size
      and base <= body.size
      and body[base - 1] == 0x1e
      and every i in 0..entries.size { is_entry(body[24..base - 1], i, entries[i]) }
  }

  if body.size < leader_size { return none }
  base = Address(leader_size + (try body[leader_size..].find(field_terminator)) + 1)
  entries = iso2709.read_directory(body, base) catch _ { return none }
  if entries.is_empty() { none } else { (entries, base) }
}

// A piece runs up to and including a field terminator. Fails unless there's one for each entry.
fn check_pieces(data: [u8], entry_count: Size) {
  claim succeeds
    == (data.count(byte => byte == 0x1e) == entry_count and data.last() is none | some(0x1e))

  left_over = data.size - ((data.find_last(field_terminator) else -1) + 1)
  if left_over > 0 { fail Obstacle.left_over(left_over) }
  pieces = data.count(byte => byte == field_terminator)
  if pieces != entry_count { fail Obstacle.field_count(entry_count, pieces) }
}

// True if each entry gives exactly one piece, and no two give the same.
fn has_own_pieces(entries: [Entry], data: [u8]) -> Bool {
  overlapping(entries).is_empty() and entries.all(entry => is_piece(data, entry))
}

fn is_piece(data: [u8], entry: Entry) -> Bool {
  entry.end() <= data.size
    and (entry.start == 0 or data[entry.start - 1] == field_terminator)
    and data[entry.start..entry.end()].find(field_terminator) == some(entry.length - 1)
}

// If every entry ends where it should, a late start may well be right too. The bytes before it then
// belong to no field, and taking the whole piece would add them to one.
fn check_for_gap(entries: [Entry], data: [u8]) {
  claim every listing: List<u8> {
    if every i in 0..entries.size { is_entry(listing, i, entries[i]) } {
      fails == leaves_a_gap(listing, data, entries.size)
    }
  }

  if has_own_terminators(entries, data) and first_after_gap(entries) is some(entry) {
    fail Obstacle.after_gap(entry.tag)
  }
}

// True if each entry's last byte is a field terminator, and no two have the same one.
fn has_own_terminators(entries: [Entry], data: [u8]) -> Bool {
  claim result == every i, entry in entries {
    entry.length > 0
      and data.get(entry.end() - 1) == some(0x1e)
      and every j in 0..i { entries[j].end() != entry.end() }
  }

  entries.all(entry => entry.length > 0 and data.get(entry.end() - 1) == some(field_terminator))
    and Set.of(entries.map(entry => entry.end())).size == entries.size
}

// Returns a directory in which the entries take the pieces in order.
fn list_in_order(entries: [Entry], data: [u8]) -> List<u8> {
  proved require data.count(byte => byte == 0x1e) == entries.size, data.size <= 99_999
  claim never panics
  claim if succeeds {
    result.size == 12 * entries.size
      and starts_rise(result, entries.size)
      and (every i in 1..entries.size { entries[i - 1].start < entries[i].start })
      and every i in 0..entries.size {
        entry_at(result, i)[..3] == entries[i].tag.bytes
          and (start_at(result, i) == 0 or data.get(start_at(result, i) - 1) == some(0x1e))
      }
  }

  // Wrong numbers can still show that the data is in another order, and then a tag could end up on
  // another field's text.
  for index in 1..entries.size {
    if entries[index].start <= entries[index - 1].start { fail Obstacle.unknown_order }
  }

  var listing = List<u8>(), start = 0
  for index, entry in entries {
    invariant listing.size == 12 * index and 0 <= start <= data.size
    invariant start == 0 or data[start - 1] == 0x1e
    invariant data[start..].count(byte => byte == 0x1e) == entries.size - index
    invariant starts_rise(listing, index) and (index == 0 or start_at(listing, index - 1) < start)
    invariant every i in 0..index {
      entry_at(listing, i)[..3] == entries[i].tag.bytes
        and (start_at(listing, i) == 0 or data.get(start_at(listing, i) - 1) == some(0x1e))
    }

    length = (data[start..].find(field_terminator) else panic("the pieces were counted")) + 1
    if length > iso2709.max_field_bytes { fail Obstacle.field_too_long(entry.tag, length) }
    iso2709.add_entry(edit listing, entry.tag, length, start)
    start += length
  }

  listing
}

fn mended_leader(leader: [u8], length: Address, base: Address, data: [u8]) -> List<u8> {
  require leader.size == leader_size
  claim result.size == 24 and result[5..9] == leader[5..9] and result[17..20] == leader[17..20]
  claim result[9] == leader[9] or result[9] == 'a'
  claim result[12..17].parse_digits(10) == some(base)

  proof number_reads_back(base, 5)

  var kind = copy leader[5..10]
  if is_plainly_utf8(data) { kind[4] = 'a' }
  concat([length.zero_pad(5), kind, "22", base.zero_pad(5), leader[17..20], "4500"])
}

// ASCII could be either encoding, and an escape byte is a sign of MARC-8.
fn is_plainly_utf8(data: [u8]) -> Bool {
  not data.is_ascii() and data.utf8() is not none and not data.has(escape)
}

fn leader_changes(before: [u8], after: [u8]) -> List<Change> {
  require before.size == leader_size, after.size == leader_size

  var changes = List<Change>()
  if before[..5] != after[..5] { changes.push(:length) }
  if before[9] != after[9] { changes.push(:encoding) }
  if before[10..12] != after[10..12] or before[20..] != after[20..] { changes.push(:layout) }
  if before[12..17] != after[12..17] { changes.push(:base_address) }
  changes
}

fn changed_tags(entries: [Entry], before: [u8], after: [u8]) -> List<Tag> {
  require before.size == entry_size * entries.size, after.size == before.size
  claim result.is_empty() == (before == after)

  var tags = List<Tag>()
  for index, entry in entries {
    at = entry_size * index
    if before[at..at + entry_size] != after[at..at + entry_size] { tags.push(entry.tag) }
  }

  tags
}
