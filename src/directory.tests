fn entry(tag: Tag, start: Address, end: Int) -> Entry {
  Entry { tag, start, length: FieldLength(end - start) }
}

fn tags(entries: [Entry]) -> Text { entries.map(entry => entry.tag).join(" ") }

test "fields that only touch don't overlap, in either order" {
  expect overlapping([entry("100", 0, 5), entry("245", 5, 9)]).is_empty()
  expect overlapping([entry("245", 5, 9), entry("100", 0, 5)]).is_empty()
}

test "one shared byte is an overlap" {
  expect tags(overlapping([entry("100", 0, 6), entry("245", 5, 9), entry("500", 9, 12)]))
    == "100 245"
}

test "two identical entries overlap" {
  expect tags(overlapping([entry("650", 3, 9), entry("650", 3, 9)])) == "650 650"
}

test "a field that covers several others names them all" {
  entries = [entry("100", 2, 4), entry("700", 20, 22), entry("245", 6, 8), entry("500", 0, 10)]
  expect tags(overlapping(entries)) == "100 245 500"
}

test "a field may end at the record terminator, but can't take it in" {
  entries = [entry("100", 0, 5), entry("245", 5, 9), entry("500", 50, 52)]
  expect tags(overrunning(entries, 9)) == "500"
  expect tags(overrunning(entries, 8)) == "245 500"
}

type Small = Int where 0 <= it <= 12

test "overlaps agree with counting the owners of each byte" (spans: List<(Small, Small)>) {
  entries = spans.map(((start, length)) => Entry { tag: "500", start, length })
  var owners = [0; 24]
  for (start, length) in spans {
    for at in start..start + length { owners[at] += 1 }
  }

  expect overlapping(entries)
    == entries.filter(entry => owners[entry.start..entry.start + entry.length].any(n => n > 1))
}
