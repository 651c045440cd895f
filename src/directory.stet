// Finds the entries of a directory that can't be trusted. They may be in any order, since the order
// of a record's fields needn't be the order in which their data is stored.
import ./record { Address, Tag }

pub type FieldLength = Int where 0 <= it <= 9_999

pub data Entry { tag: Tag, length: FieldLength, start: Address }

pub fn Entry.end(self) -> Int { @start + @length }

pub fn Entry.overlaps(self, other: Entry) -> Bool {
  max(@start, other.start) < min(@end(), other.end())
}

// `data_size` is the number of bytes between the base address and the record terminator.
pub fn overrunning(entries: [Entry], data_size: Size) -> List<Entry> {
  entries.filter(entry => entry.end() > data_size)
}

// Returns each entry that shares a byte with another, in the directory's order.
pub fn overlapping(entries: [Entry]) -> List<Entry> {
  var found = List<Entry>()
  if is_in_sequence(entries) { return found }  // Nearly every record is, and this is much quicker.
  for index, entry in entries {
    if overlaps_another(entries, index) { found.push(entry) }
  }

  found
}

fn is_in_sequence(entries: [Entry]) -> Bool {
  var end = 0
  for entry in entries {
    if entry.start < end { return false }
    end = entry.end()
  }

  true
}

fn overlaps_another(entries: [Entry], index: Size) -> Bool {
  require index < entries.size

  for other_index, other in entries {
    if other_index != index and entries[index].overlaps(other) { return true }
  }

  false
}
