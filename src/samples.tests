// Records for the tests of every module.
import ./record { Field, Leader, Record, Tag }

pub fn unicode_leader() -> Leader { Leader("00000nam a2200000 i 4500") }

// A | in the content stands for a subfield delimiter.
pub fn field(tag: Tag, content: Str) -> Field {
  Field(unicode_leader(), tag, content.replace("|", "\u{1f}"))
}

pub fn record_of(fields: [Field]) -> Record { Record { leader: unicode_leader(), fields } }
