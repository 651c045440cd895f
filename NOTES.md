# Notes

## Open questions about the spec
None.

## Rules that must always hold
1. A well-formed record comes back from text with every field intact and in order.
2. Every length and offset counts bytes, so an accented title never throws off the fields after it.
3. A field or a record that's too long for the format is refused, and never cut short. Nothing that
   fits is refused for its size.
4. A record whose fields overlap or run past its end is never converted, and its report names the
   tags at fault and no others. The one exception is that `repair` may put it right. The other
   commands never repair anything.
5. One bad record doesn't cost me the good ones, and no record is dropped without my being told.
6. Nothing that I type into a field can break the structure of the file that's written.
7. My input file is never changed or deleted, and an output file or a file of rejects is never left
   half written.
8. A conversion that yields no record never creates, empties or replaces the file after `-o`, and
   never exits with 0.
9. A damaged file no larger than one record may be, 99,999 bytes, is dealt with in a few seconds at
   most.
10. Repair never changes, drops, invents or reorders a field, or a byte of one.
11. `to-text` accepts every record that repair writes, and repairing that output again changes
    nothing.
12. Repair changes or skips no record without my being told.
13. With `--rejects`, each record ends up in the output or the rejects, never both.
14. A rejected record has exactly the bytes that it came with.
15. A wrapped line never splits a record between the output and the rejects, unless it's a valid
    LEADER line.

The owner has accepted these limits to them. README.md and REVIEWS.md have examples.
- Rule 4: the tags are only named if the leader and the directory can be read.
- Rules 5 and 12: records that damage has joined can count as one, with one report. Text that's
  still valid gets none. In text, a bad start to a record can cost the good one above, as can
  anything else after a blank line, even a Ctrl-Z.
- Rule 7: the tool has to be able to tell which file the input is, and through a pipe it can't.
- Rule 10: repair moves no byte, but damage that it can't see can put text under the wrong tag, in the
  wrong field or in the wrong record.
- Rules 13 and 14: a damaged ISO 2709 record that quotes a leader can be split there, and a leader
  that begins with spaces loses them.

## Other rules
- An input has no records if it's empty, or has only what's ignored around records. Its refusal has
  a different message from a run that skips every record, and those with exit code 2 come first.
- An output that's the same file as the input is refused, with exit code 2, even if the shell
  redirects it. But after `> input` the shell has already emptied the file, and a pipe hides it.
  If standard error is the input, the refusal has no message.
- An input that's the hidden file of a save to the output or the rejects is refused with exit code 2,
  even through a link or `<`. It's known by its folder and by the first 200 bytes of the name in it.
- If a record's report or warning can't be written, the run stops there with exit code 2, and saves
  neither file. That includes a closed standard error. The counts at the end come after the saves, so
  losing only those changes nothing.
- An ordinary file after `-o` that's also standard error is refused with exit code 2, even if it's
  named as /dev/stdout. The refusal is written to it.
- A file of rejects that's also the input, the output or standard error is refused, with exit code
  2, even if it doesn't exist yet. So is a pipe, or any device but /dev/null.
- The rejects are saved just before the output. So a run that can't save them leaves the file after
  `-o` as it was, and one that fails any earlier leaves both.
- A reject that has no record terminator keeps the padding after it. A reject in text keeps any
  byte-order mark on its first line, even at the start of the input.
- A record never goes past its first record terminator, whatever its leader says. If the leader
  gives another length, the record is skipped. A stray terminator makes two pieces, and each is
  reported.
- A damaged record ends early if another leader and directory begin inside it, since it may have
  lost its terminator. If the next record has no directory to find, the two share one report.
  `repair` looks no harder, so it repairs the two as one if their pieces suit the first's entries.
- A leader and directory inside a field are just text if the record around them is well-formed. So
  one that's cut by exactly the next one's size converts as one with it, if their last fields also
  line up. In a damaged record they begin another, so its report can blame sound fields, and a last
  field that quotes an empty record's leader adds that record to the output.
- A leader and directory after all of a record's fields begin another record, whatever the first
  one's length says. The first has then lost its terminator, and is skipped or repaired. If its
  length takes in the next and nothing else is wrong, a leader that its fields quote is still text.
- Other bytes that no field covers are left out, with a warning, and their record converts. `repair`
  copies such a record as it is, with no warning.
- Byte-order marks, line endings, spaces, NULs and Ctrl-Z around ISO 2709 records are ignored. That
  includes any at the end of a record that's cut short, so its report doesn't count them.
- The directory gives the order of the fields. Data that was stored in another order is written back
  in that one, so such a record has the same fields but not the same bytes.
- A tag is three ASCII letters or digits, an indicator is any printable ASCII, and a subfield code
  is the same but not a space. A record may have no fields, a field no subfields, and a value no
  text.
- In text, a blank line that's followed by anything but a LEADER line refuses the record above it
  too, since guessing could cut a record short or merge two. Each such line is reported, but
  under that record's number, since it begins no record in the count. Text above the first LEADER
  line, such as a heading, does count, as record 1.
- Below a leader that's refused, or a line that may have been meant to begin a record, only other such
  lines are reported. Any other mistakes there show once that one is mended.
- A LEADER line begins with that word, and then has five digits or ends with `4500`. Anything else,
  such as a title that has wrapped at LEADERSHIP, is a mistake in the record above.
- After a blank line, any LEADER line begins a record. Directly below another line, only one that
  `to-marc` accepts does. Any other is reported as part of the record above, which is skipped whole.
- A field's line is refused if it has `LEADER`, one space and five digits anywhere in it, since it's
  probably two records that were joined. If a subfield really has that, the space is written as
  `{space}`. In a control field it's a `#`, like any other blank.
- So is a line that still has `LEADER ` in it and ends with `4500`. If a field really ends that way,
  its last 0 is written as `{U+0030}`.
- Text may have CR LF line endings and byte-order marks, and a space may be typed for a `#`, but not
  at the end of a line. Spaces at the end of a control field are left out, with a warning. There's
  no warning if other white space, such as a tab or an extra CR, comes last before the line ending.
- A lone CR, VT, FF, U+0085, U+2028 or U+2029 inside a field's line is refused, since an editor may
  show it as two lines.
- Under a leader that says MARC-8, plain ASCII converts with the leader unchanged. An escape byte
  isn't plain ASCII, so it's refused in both directions.
- A report counts records and lines from 1, and bytes from 0.
- To be repaired, a record needs one or more entries, each a tag and nine digits, from byte 24 to
  the next field terminator. The rest has to be one terminated piece for each entry, and no more.
  Padding is only dropped from its end if it has no record terminator.
- Entries that each give exactly one piece, a different one each, stay as they are. Otherwise each
  start has to be above the one before, and the entries take the pieces in order.
- A damaged record isn't repaired if each entry's last byte is a field terminator, a different one
  each, and no entry covers the byte before one of them. The reason names the first such field in
  the data.
- A repair's report has the tag of each changed entry, even if tags repeat. An empty 001 is shown as
  `(id )`.
