// Finds the entries of a directory that can't be trusted. They may be in any order, since the order
// of a record's fields needn't be the order in which their data is stored.
import ./record { Address, Tag }

pub type FieldLength = Int where 0 <= it <= 9_999

pub data Entry { tag: Tag, length: FieldLength, start: Address }

pub fn Entry.end(self) -> Int { @start + @length }

pub spec fn Entry.covers(self, offset: Int) -> Bool { @start <= offset < @start + @length }

pub fn Entry.overlaps(self, other: Entry) -> Bool {
  claim result == any offset: Int { @covers(offset) and other.covers(offset) }

  spec first = max(@start, other.start)
  prove if first < min(@end(), other.end()) { @covers(first) and other.covers(first) }

  max(@start, other.start) < min(@end(), other.end())
}

// Returns where the last field in the data ends, or 0 if there are no fields.
pub fn furthest_end(entries: [Entry]) -> Size {
  claim every entry in entries { entry.end() <= result }
  claim result == 0 or any entry in entries { entry.end() == result }

  entries.max_by(entry => entry.end())?.end() else 0
}

pub spec fn past_the_end(entries: [Entry], data_size: Int) -> List<Entry> {
  entries.filter(entry => entry.start + entry.length > data_size)
}

// `data_size` is the number of bytes between the base address and the record terminator.
pub fn overrunning(entries: [Entry], data_size: Size) -> List<Entry> {
  claim result == past_the_end(entries, data_size)

  entries.filter(entry => entry.end() > data_size)
}

pub spec fn shares_a_byte(entries: [Entry], index: Int) -> Bool {
  0 <= index < entries.size
    and any other in 0..entries.size { other != index and entries[index].overlaps(entries[other]) }
}

// This goes by position, since a directory can have the same entry twice.
pub spec fn sharing_a_byte(entries: [Entry]) -> List<Entry> {
  range_list(0, entries.size).filter(i => shares_a_byte(entries, i)).map(i => entries[i])
}

// Returns each entry that shares a byte with another, in the directory's order.
pub fn overlapping(entries: [Entry]) -> List<Entry> {
  claim result == sharing_a_byte(entries)

  var found = List<Entry>()
  if is_in_sequence(entries) { return found }  // Nearly every record is, and this is much quicker.
  for index, is_shared in mark_shared(entries) {
    invariant found
      == range_list(0, index).filter(i => shares_a_byte(entries, i)).map(i => entries[i])

    if is_shared { found.push(entries[index]) }
  }

  found
}

fn is_in_sequence(entries: [Entry]) -> Bool {
  claim if result {
    every j in 0..entries.size {
      every i in 0..j { entries[i].end() <= entries[j].start }
    }
  }

  var end = 0
  for entry in entries {
    if entry.start < end { return false }
    end = entry.end()
  }

  true
}

// Says for each entry whether it shares a byte. Comparing every pair would be too slow, since the
// records in a damaged file can all have the same thousands of entries. So they're taken by their
// starts, and each is compared with just the one before it that reaches furthest.
fn mark_shared(entries: [Entry]) -> List<Bool> {
  claim result.size == entries.size
  claim every i in 0..entries.size { result[i] == shares_a_byte(entries, i) }

  order = indexes_by_start(entries)
  var marks = List.filled(entries.size, false), furthest = 0
  for at, next in order {
    invariant 0 <= furthest < max(at, 1) and marks.size == entries.size
    invariant every i in 0..marks.size {
      if marks[i] { shares_a_byte(entries, i) }
    }

    invariant every i in 0..at { entries[order[i]].end() <= entries[order[furthest]].end() }

    // Of the entries that aren't marked, only the furthest can overlap one that's still to come.
    invariant every i in 0..at {
      every j in 0..order.size {
        if j != i and entries[order[i]].overlaps(entries[order[j]]) {
          marks[order[i]] or (i == furthest and j >= at)
        }
      }
    }

    earlier = order[furthest]
    if at > 0 and entries[next].overlaps(entries[earlier]) {
      marks[earlier] = true
      marks[next] = true
    }

    if entries[next].end() > entries[earlier].end() { furthest = at }
  }

  marks
}

pub spec fn follows_a_gap(entries: [Entry], entry: Entry) -> Bool {
  entry.start > 0 and every other in entries { not other.covers(entry.start - 1) }
}

// Returns the first entry in the data that begins after bytes which no entry covers.
pub fn first_after_gap(entries: [Entry]) -> Entry? {
  claim if result is some(found) {
    entries.has(found) and follows_a_gap(entries, found)
  } else {
    every entry in entries { not follows_a_gap(entries, entry) }
  }

  order = indexes_by_start(entries)
  var end = 0
  for at, index in order {
    invariant end >= 0 and every i in 0..at {
      entries[order[i]].end() <= end and not follows_a_gap(entries, entries[order[i]])
    }

    invariant end == 0 or any i in 0..at { entries[order[i]].end() == end }

    if entries[index].start > end { return entries[index] }
    end = max(end, entries[index].end())
  }

  none
}

fn indexes_by_start(entries: [Entry]) -> List<Int> {
  claim result.size == entries.size
  claim every index in result { 0 <= index < entries.size }
  claim every index in 0..entries.size { result.has(index) }
  claim every j in 0..result.size {
    every i in 0..j {
      result[i] != result[j] and entries[result[i]].start <= entries[result[j]].start
    }
  }

  var order = List.filled_by(entries.size, index => index)
  order.sort_by_int(index => entries[index].start)
  order
}
