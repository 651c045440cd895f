// Puts right the bookkeeping of a damaged ISO 2709 record whose fields are all still there. The
// fields are found by their terminators, and their bytes stay where they are.
import ./directory { Entry, overlapping }
import ./iso2709 { entry_size }
import ./record { Address, Record, Tag, escape, field_terminator, leader_size, record_terminator }

// These are in the order that they're reported.
pub type Change = length | encoding | layout | base_address | directory(List<Tag>) | terminator

pub data Repaired { bytes: List<u8>, record: Record, changes: List<Change> }

// Why a record can't be repaired.
pub type Obstacle =
  | no_directory
  | left_over(size: Int)
  | field_count(entries: Int, pieces: Int)
  | unknown_order
  | field_too_long(Tag, size: Int)
  | record_too_long(size: Int)
  | still_damaged(iso2709.Damaged)

// `damaged` is one record, up to its terminator if it has one.
pub fn rebuild(damaged: [u8]) -> Repaired {
  is_terminated = damaged.last() == some(record_terminator)
  body = damaged[..if is_terminated { damaged.size - 1 } else { iso2709.unpadded_size(damaged) }]
  length = Address.of(body.size + 1) else fail Obstacle.record_too_long(body.size + 1)
  (entries, base) = find_directory(body) else fail Obstacle.no_directory
  data = body[base..]
  check_pieces(data, entries.size)

  leader = mended_leader(body[..leader_size], length, base, data)
  old_listing = body[leader_size..base - 1]
  listing = if has_own_pieces(entries, data) {
    copy old_listing
  } else {
    list_in_order(entries, data)
  }

  bytes = concat([leader, listing, [field_terminator], data, [record_terminator]])
  decoded = iso2709.decode(bytes) catch damage { fail Obstacle.still_damaged(damage) }

  var changes = leader_changes(body[..leader_size], leader)
  tags = changed_tags(entries, old_listing, listing)
  if not tags.is_empty() { changes.push(:directory(tags)) }
  if not is_terminated { changes.push(:terminator) }
  Repaired { bytes, record: decoded.record, changes }
}

// Returns the entries and the true base address, without looking at the leader.
fn find_directory(body: [u8]) -> (List<Entry>, Address)? {
  require body.size < iso2709.max_record_bytes

  if body.size < leader_size { return none }
  base = Address(leader_size + (try body[leader_size..].find(field_terminator)) + 1)
  entries = iso2709.read_directory(body, base) catch _ { return none }
  if entries.is_empty() { none } else { (entries, base) }
}

// A piece runs up to and including a field terminator. Fails unless there's one for each entry.
fn check_pieces(data: [u8], entry_count: Size) {
  left_over = data.size - ((data.find_last(field_terminator) else -1) + 1)
  if left_over > 0 { fail Obstacle.left_over(left_over) }
  pieces = data.count(byte => byte == field_terminator)
  if pieces != entry_count { fail Obstacle.field_count(entry_count, pieces) }
}

// True if each entry gives exactly one piece, and no two give the same.
fn has_own_pieces(entries: [Entry], data: [u8]) -> Bool {
  overlapping(entries).is_empty() and entries.all(entry => is_piece(data, entry))
}

fn is_piece(data: [u8], entry: Entry) -> Bool {
  entry.end() <= data.size
    and (entry.start == 0 or data[entry.start - 1] == field_terminator)
    and data[entry.start..entry.end()].find(field_terminator) == some(entry.length - 1)
}

// Returns a directory in which the entries take the pieces in order.
fn list_in_order(entries: [Entry], data: [u8]) -> List<u8> {
  // Wrong numbers can still show that the data is in another order, and then a tag could end up on
  // another field's text.
  for index in 1..entries.size {
    if entries[index].start <= entries[index - 1].start { fail Obstacle.unknown_order }
  }

  var listing = List<u8>(), start = 0
  for entry in entries {
    length = (data[start..].find(field_terminator) else panic("the pieces were counted")) + 1
    if length > iso2709.max_field_bytes { fail Obstacle.field_too_long(entry.tag, length) }
    listing.extend("{entry.tag}{length.zero_pad(4)}{start.zero_pad(5)}")
    start += length
  }

  listing
}

fn mended_leader(leader: [u8], length: Address, base: Address, data: [u8]) -> List<u8> {
  require leader.size == leader_size

  var kind = copy leader[5..10]
  if is_plainly_utf8(data) { kind[4] = 'a' }
  concat([length.zero_pad(5), kind, "22", base.zero_pad(5), leader[17..20], "4500"])
}

// ASCII could be either encoding, and an escape byte is a sign of MARC-8.
fn is_plainly_utf8(data: [u8]) -> Bool {
  not data.is_ascii() and data.utf8() is not none and not data.has(escape)
}

fn leader_changes(before: [u8], after: [u8]) -> List<Change> {
  require before.size == leader_size, after.size == leader_size

  var changes = List<Change>()
  if before[..5] != after[..5] { changes.push(:length) }
  if before[9] != after[9] { changes.push(:encoding) }
  if before[10..12] != after[10..12] or before[20..] != after[20..] { changes.push(:layout) }
  if before[12..17] != after[12..17] { changes.push(:base_address) }
  changes
}

fn changed_tags(entries: [Entry], before: [u8], after: [u8]) -> List<Tag> {
  require before.size == entry_size * entries.size, after.size == before.size

  var tags = List<Tag>()
  for index, entry in entries {
    at = entry_size * index
    if before[at..at + entry_size] != after[at..at + entry_size] { tags.push(entry.tag) }
  }

  tags
}
