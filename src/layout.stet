// What ISO 2709 and MARC 21 ask of a record's bytes, for the claims on the reader and the writer.
// None of this runs. It spells out the standards' numbers, so that a slip in the code's constants
// can't change both.
import ./record { Field, Leader, Record }

pub spec fn is_printable_ascii(bytes: [u8]) -> Bool {
  every byte in bytes { 0x20 <= byte <= 0x7e }
}

// A leader's length and base address aren't looked at here.
pub spec fn is_leader(bytes: [u8]) -> Bool {
  bytes.size == 24
    and is_printable_ascii(bytes)
    and bytes[10..12] == "22".bytes
    and bytes[20..] == "4500".bytes
}

pub spec fn is_tag(bytes: [u8]) -> Bool {
  bytes.size == 3 and every byte in bytes { byte is '0'..='9' | 'A'..='Z' | 'a'..='z' }
}

// A control field (00X) has no subfields. Any other is two indicators, and then its subfields.
pub spec fn is_field(tag: [u8], content: [u8]) -> Bool {
  parts = content.parts(0x1f)
  is_tag(tag)
    and not content.has(0x1d)
    and not content.has(0x1e)
    and if tag[0] == '0' and tag[1] == '0' {
      parts.size == 1
    } else {
      are_indicators(parts[0]) and every i in 1..parts.size { is_subfield(parts[i]) }
    }
}

pub spec fn are_indicators(bytes: [u8]) -> Bool { bytes.size == 2 and is_printable_ascii(bytes) }

// A code, which can't be a space, and then a value that may be empty.
pub spec fn is_subfield(bytes: [u8]) -> Bool { bytes.size > 0 and 0x21 <= bytes[0] <= 0x7e }

// Leader/09 is `a` for UTF-8. Otherwise it's MARC-8, and only ASCII with no escape is supported.
pub spec fn is_encoded_for(leader: Leader, content: [u8]) -> Bool {
  is_utf8(content)
    and (leader.kind[4] == 'a' or every byte in content { byte <= 0x7f and byte != 0x1b })
}

pub spec fn data_size(fields: [Field]) -> Int { fields.sum(field => field.content.size + 1) }

// Four digits have to hold each field's length, and five the record's.
pub spec fn fits(record: Record) -> Bool {
  (every field in record.fields { field.content.size + 1 <= 9_999 })
    and 24 + 12 * record.fields.size + 1 + data_size(record.fields) + 1 <= 99_999
}

// True if `bytes` is a well-formed record that has this leader, and these fields in this order.
pub spec fn is_stored_in(record: Record, bytes: [u8]) -> Bool {
  base = 24 + 12 * record.fields.size + 1
  base < bytes.size
    and has_leader(bytes[..24], record.leader, bytes.size, base)
    and bytes[base - 1] == 0x1e
    and bytes[bytes.size - 1] == 0x1d
    and lists_fields(bytes[24..base - 1], bytes[base..bytes.size - 1], record.fields)
}

pub spec fn has_leader(bytes: [u8], leader: Leader, length: Int, base: Int) -> Bool {
  bytes.size == 24
    and bytes[..5].parse_digits(10) == some(length)
    and bytes[5..10] == leader.kind
    and bytes[10..12] == "22".bytes
    and bytes[12..17].parse_digits(10) == some(base)
    and bytes[17..20] == leader.form
    and bytes[20..] == "4500".bytes
}

pub spec fn lists_fields(listing: [u8], data: [u8], fields: [Field]) -> Bool {
  (every i in 0..fields.size { lists_field(listing, data, i, fields[i]) })
    and every j in 0..fields.size {
      every i in 0..j {
        end_at(listing, i) <= start_at(listing, j) or end_at(listing, j) <= start_at(listing, i)
      }
    }
}

// True if entry i has the field's tag, and points at exactly its content and a terminator.
pub spec fn lists_field(listing: [u8], data: [u8], i: Int, field: Field) -> Bool {
  start = start_at(listing, i)
  end = end_at(listing, i)
  entry_at(listing, i)[..3] == field.tag.bytes
    and 0 <= start < end <= data.size
    and data[start..end - 1] == field.content.bytes
    and data[end - 1] == 0x1e
}

// True if byte `at` comes after the directory and every field, in a record that has `count` fields.
pub spec fn is_after_fields(bytes: [u8], count: Int, at: Int) -> Bool {
  base = 24 + 12 * count + 1
  25 <= base <= at < bytes.size
    and every i in 0..count { base + end_at(bytes[24..base - 1], i) <= at }
}

pub spec fn entry_at(listing: [u8], i: Int) -> [u8] {
  claim result.size == 12

  if 0 <= i and 12 * i + 12 <= listing.size {
    listing[12 * i..12 * i + 12]
  } else {
    repeated_byte(0, 12)
  }
}

// These two are -1 unless the entry has digits there, and then it lists no field.
pub spec fn length_at(listing: [u8], i: Int) -> Int {
  entry_at(listing, i)[3..7].parse_digits(10) else -1
}

pub spec fn start_at(listing: [u8], i: Int) -> Int {
  entry_at(listing, i)[7..].parse_digits(10) else -1
}

pub spec fn end_at(listing: [u8], i: Int) -> Int { start_at(listing, i) + length_at(listing, i) }
