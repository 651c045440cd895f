// Why fields that share no byte can't add up to more than the data that holds them.
part of iso2709

proof fn fields_take_no_more(listing: [u8], data: [u8], fields: [Field]) {
  require lists_fields(listing, data, fields)
  claim data_size(fields) <= data.size

  covered_at_most_once(listing, data, fields, data.size)

  // By the end of the data, every field has been counted in full.
  all_are_covered(listing, data, fields, fields.size)
}

// How many bytes the first `count` entries take up before `limit`.
spec fn covered(listing: [u8], count: Int, limit: Int) -> Int {
  if count <= 0 { return 0 }
  covered(listing, count - 1, limit)
    + min(end_at(listing, count - 1), limit)
    - min(start_at(listing, count - 1), limit)
}

proof fn all_are_covered(listing: [u8], data: [u8], fields: [Field], count: Int) {
  require lists_fields(listing, data, fields), 0 <= count <= fields.size
  claim covered(listing, count, data.size) == data_size(fields[..count])
  claim covered(listing, count, 0) == 0

  if count > 0 { all_are_covered(listing, data, fields, count - 1) }
}

proof fn covered_at_most_once(listing: [u8], data: [u8], fields: [Field], limit: Int) {
  require lists_fields(listing, data, fields), limit >= 0
  claim covered(listing, fields.size, limit) <= limit

  if limit > 0 {
    covered_at_most_once(listing, data, fields, limit - 1)
    has_one_owner(listing, data, fields, fields.size, limit - 1)
  }
}

proof fn has_one_owner(listing: [u8], data: [u8], fields: [Field], count: Int, at: Int) {
  require lists_fields(listing, data, fields), 0 <= count <= fields.size

  spec is_owned = any i in 0..count { start_at(listing, i) <= at < end_at(listing, i) }
  claim covered(listing, count, at + 1)
    == covered(listing, count, at) + if is_owned { 1 } else { 0 }

  if count > 0 { has_one_owner(listing, data, fields, count - 1, at) }
}
