// The exchange format. A record is its leader, its directory, a field terminator, its fields and a
// record terminator. Each field ends with a field terminator, which its length counts. Its start is
// counted from the base address, which is where the first field's data can begin.
import ./record { Address, Field, Record, field_terminator, leader_size, record_terminator }

const entry_size = 12  // Three bytes of tag, four digits of length and five of start.
pub const max_field_bytes = 9_999
pub const max_record_bytes = 99_999

// `index` is the field's position in its record, and a size includes the terminators.
pub type TooLong = field(index: Size, size: Int) | record(size: Int)

fn stored_size(field: Field) -> Int { field.content.size + 1 }

pub fn encode(record: Record) -> List<u8> {
  for index, field in record.fields {
    if stored_size(field) > max_field_bytes { fail TooLong.field(index, stored_size(field)) }
  }

  base = leader_size + entry_size * record.fields.size + 1
  size = base + record.fields.sum(stored_size) + 1
  if size > max_record_bytes { fail TooLong.record(size) }

  var directory = List<u8>(), data = List<u8>()
  for field in record.fields {
    directory.extend(field.tag)
    directory.extend(stored_size(field).zero_pad(4))
    directory.extend(data.size.zero_pad(5))
    data.extend(field.content)
    data.push(field_terminator)
  }

  leader = record.leader.bytes(Address(size), Address(base))
  concat([leader, directory, [field_terminator], data, [record_terminator]])
}
