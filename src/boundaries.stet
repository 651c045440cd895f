// Finds where an ISO 2709 record ends. That's at its terminator, unless it has lost that and runs
// into the next record, which may be fine.
import ./iso2709 { Damaged, Decoded, decode, has_record_after_fields }

pub type State = sound(Decoded) | damaged(Damaged)

// A record's bytes, and what the reader makes of them.
pub type Found { pub readonly bytes: [u8], pub readonly state: State }
  claim match @state {
    :sound(decoded) => decode(@bytes) returns read and read == decoded
    :damaged(_) => decode(@bytes) fails
  }

fn Found.new(bytes: [u8]) -> Found {
  claim result.bytes == bytes

  decoded = decode(bytes) catch damaged { return Found { bytes, state: :damaged(damaged) } }
  Found { bytes, state: :sound(decoded) }
}

// `bytes` runs up to a terminator, or to the end of the input.
pub fn first_record(bytes: [u8]) -> Found {
  spec size = result.bytes.size
  claim size <= bytes.size and result.bytes == bytes[..size]

  // A record that's accepted never has another one in the bytes after its fields.
  claim if result.state is :sound(decoded) {
    every at in 0..size {
      not has_record_after_fields(bytes[..size], decoded.record.fields.size, at)
    }
  }

  // A good record is taken whole, or up to the first record that begins after its fields. A bad one
  // never takes in a good one that follows it.
  claim if decode(bytes) returns decoded {
    count = decoded.record.fields.size
    (size == bytes.size or has_record_after_fields(bytes, count, size))
      and every at in 0..size { not has_record_after_fields(bytes, count, at) }
  } else {
    every at in 1..size { decode(bytes[at..]) fails }
  }

  // Many records may have run together, so all the rest is only tried if it could be one record.
  whole = if iso2709.has_stated_length(bytes) { some(Found(bytes)) } else { none }
  if iso2709.find_next_leader(bytes, earliest_end(whole)) is some(end) {
    return Found(bytes[..end])
  }

  whole else Found(bytes)
}

// A sound record may quote a leader in a field, so the next one can only begin after its fields.
// One that begins there was taken in by a wrong length. A damaged record may end anywhere.
fn earliest_end(whole: Found?) -> Size {
  if whole is some(found) and found.state is :sound(decoded) { decoded.fields_end } else { 1 }
}
