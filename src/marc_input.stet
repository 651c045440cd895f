// Reads ISO 2709 a record at a time, and turns each one into text, or repairs it.
import io
import ./boundaries
import ./counting { Tally, no_report_is_lost }
import ./iso2709
import ./messages
import ./notation
import ./record { record_terminator }
import ./repair

// What ISO 2709 records are read for. They're found and numbered in the same way for both.
pub type Goal = text | repair

// Records are found by their terminators, since a damaged record's length can't be trusted.
pub fn convert(
  edit input: io.Reader,
  goal: Goal,
  write: fn([u8]) fails io.Error,
  set_aside: fn([u8]) fails io.Error,
) -> Tally {
  // It reads to the end, and unpacks each chunk that it reads, once.
  claim if succeeds { last io.Reader.read_until returned none }
  claim if succeeds {
    unpack_chunk.calls.size == io.Reader.read_until.calls.size - 1
  }

  claim before unpack_chunk(_, bytes, _, _, _, _) {
    last io.Reader.read_until returned some(chunk) and (bytes == chunk or bytes == chunk + [0x1d])
  }

  claim if succeeds {
    result.converted == Tally.keep.calls.size
      and result.skipped == Tally.skip.calls.size
      and result.converted + result.skipped == unpack_record.calls.size
  }

  claim if succeeds { no_report_is_lost() }
  claim before unpack_record(_, _, _, passed, _, _) { passed == goal }

  var tally = Tally {}
  loop {
    offset = input.position()
    var bytes = input.read_until(record_terminator) else return tally
    if input.position() - offset > bytes.size { bytes.push(record_terminator) }
    unpack_chunk(edit tally, bytes, offset, goal, write, set_aside)
  }
}

// A chunk runs up to a terminator, so it's one record unless some have lost theirs.
fn unpack_chunk(
  edit tally: Tally,
  bytes: [u8],
  offset: Int,
  goal: Goal,
  write: fn([u8]) fails io.Error,
  set_aside: fn([u8]) fails io.Error,
) {
  // Every byte after the padding goes to a record, and only to one.
  claim before unpack_record(_, rest, start, _, _, _) {
    start == offset + bytes.size - rest.size
      and bytes.ends_with(rest)
      and every unpack_record(_, _, earlier, _, _, _) returned size { earlier + size <= start }
  }

  claim if succeeds {
    every at in offset + iso2709.padding_size(bytes)..offset + bytes.size {
      any unpack_record(_, _, start, _, _, _) returned size { start <= at < start + size }
    }
  }

  claim if succeeds {
    tally.converted == old tally.converted + Tally.keep.calls.size
      and tally.skipped == old tally.skipped + Tally.skip.calls.size
      and tally.converted + tally.skipped
        == old tally.converted + old tally.skipped + unpack_record.calls.size
  }

  claim if succeeds { no_report_is_lost() }

  var at = iso2709.padding_size(bytes)
  while at < bytes.size {
    invariant tally.converted == old tally.converted + Tally.keep.calls.size
      and tally.skipped == old tally.skipped + Tally.skip.calls.size
      and Tally.keep.calls.size + Tally.skip.calls.size == unpack_record.calls.size

    at += unpack_record(edit tally, bytes[at..], offset + at, goal, write, set_aside)
  }
}

// Converts, repairs or skips the first record in `bytes`, and returns how many of them it takes up.
fn unpack_record(
  edit tally: Tally,
  bytes: [u8],
  offset: Int,
  goal: Goal,
  write: fn([u8]) fails io.Error,
  set_aside: fn([u8]) fails io.Error,
) -> Size {
  claim if succeeds {
    result <= bytes.size
      and if iso2709.decode(bytes[..result]) returns decoded {
        (match goal {
          :text => Tally.keep(converted: notation.format(decoded.record).bytes) returned _
          :repair => Tally.keep(converted: bytes[..result]) returned _ and Stderr.write never called
        })
          and Tally.keep.calls.size == 1
          and tally.converted == old tally.converted + 1
          and tally.repaired == old tally.repaired
          and tally.skipped == old tally.skipped
      } else if goal is :repair and repair.rebuild(bytes[..result]) returns repaired {
        Stderr.write returned :done
          and Tally.keep(converted: repaired.bytes) returned _
          and Tally.keep.calls.size == 1
          and tally.converted == old tally.converted + 1
          and tally.repaired == old tally.repaired + 1
          and tally.skipped == old tally.skipped
      } else {
        Stderr.write returned :done
          and Tally.keep never called
          and tally.converted == old tally.converted
          and tally.repaired == old tally.repaired
          and tally.skipped == old tally.skipped + 1
      }
  }

  // It goes to the output or the rejects, never both, and a reject has the bytes that it came with.
  claim if succeeds {
    Tally.keep.calls.size + Tally.skip.calls.size == 1
      and (Tally.keep called or Tally.skip(original: bytes[..result]) returned _)
  }

  found = boundaries.first_record(bytes)
  match (found.state, goal) {
    (:sound(decoded), :text) => {
      if decoded.unused_bytes > 0 {
        tally.report("byte {offset}", "warning: {messages.unused(decoded.unused_bytes)}")
      }

      tally.keep(notation.format(decoded.record), write)
    }
    (:sound(_), :repair) => tally.keep(found.bytes, write)
    (:damaged(damaged), :text) => {
      tally.report("byte {offset}", "skipped: {messages.damage(damaged)}")
      tally.skip(found.bytes, set_aside)
    }
    (:damaged(damaged), :repair) =>
      repair_record(edit tally, found.bytes, offset, damaged, write, set_aside)
  }

  found.bytes.size
}

// `damaged` is what the reader found wrong with `bytes`.
fn repair_record(
  edit tally: Tally,
  bytes: [u8],
  offset: Int,
  damaged: iso2709.Damaged,
  write: fn([u8]) fails io.Error,
  set_aside: fn([u8]) fails io.Error,
) {
  repaired = repair.rebuild(bytes) catch obstacle {
    tally.report(
      "byte {offset}",
      "skipped: {messages.damage(damaged)}; not repaired: {messages.obstacle(obstacle)}",
    )
    tally.skip(bytes, set_aside)
    return
  }

  tally.report("byte {offset}", messages.repaired(repaired))
  tally.keep(repaired.bytes, write)
  tally.repaired += 1
}
