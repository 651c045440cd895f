# Notes

## Open questions about the spec
None.

## Rules that must always hold
1. A well-formed record comes back from text with every field intact and in order.
2. Every length and offset counts bytes, so an accented title never throws off the fields after it.
3. A field or a record that's too long for the format is refused, and never cut short. Nothing that
   fits is refused for its size.
4. A record whose fields overlap or run past its end is never converted, and its report names the
   tags at fault and no others. The one exception is that `repair` may put it right. The other
   commands never repair anything.
5. One bad record doesn't cost me the good ones, and no record is dropped, or changed by repair,
   without my being told.
6. Nothing that I type into a field can break the structure of the file that's written.
7. My input file is never changed or deleted, and an output file or a file of rejects is never left
   half written.
8. A conversion that yields no record never creates, empties or replaces the file after `-o`, and
   never exits with 0.
9. A damaged file no larger than one record may be, 99,999 bytes, is dealt with in a few seconds at
   most.
10. Repair never changes, drops, invents or reorders a field, or a byte of one.
11. `to-text` accepts every record that repair writes, and repairing that output again changes
    nothing.
12. With `--rejects`, each record ends up in the output or the rejects, never both. A wrapped line
    never splits a record between them, unless it's a valid LEADER line.
13. A rejected record has exactly the bytes that it came with.

The owner has accepted the exceptions to rules 4, 5, 7, 10, 12 and 13 that README.md gives under
Limits.

## Other rules

### Files and reports
- No file may have two of a run's roles: input, output, rejects and standard error. That's refused
  with exit code 2, even through a link or a redirection, and even if the output and the rejects
  don't exist yet. The refusal goes to standard error, unless that's the input. But the reports may
  share standard output, if `-o` doesn't name it, and a terminal or another device may have several
  roles, if it isn't named as both input and output. The only device for rejects is /dev/null.
- An input is known for a save's hidden file by its folder and the first 200 bytes of the name in
  it, even through a link or `<`.
- The rejects are saved just before the output, and a run that fails any earlier leaves both as they
  were. It stops at the first report or warning that can't be written, even to a closed standard
  error. The counts at the end come after the saves, so losing only those changes nothing.
- An input has no records if it's empty, or has only what's ignored around records. Its refusal has
  a different message from a run that skips every record, and those with exit code 2 come first.
- A reject in ISO 2709 runs from the byte in its report through its terminator, or if it has none,
  to the next record or the end of the input, with any padding. A reject in text runs that far too,
  with its blank lines, its line endings and any byte-order mark. If every record is skipped, the
  rejects are still saved.
- A report counts records and lines from 1, and bytes from 0.

### Records
- A tag is three ASCII letters or digits, an indicator is any printable ASCII, and a subfield code
  is the same but not a space. A record may have no fields, a field no subfields, and a value no
  text.
- Under a leader that says MARC-8, plain ASCII converts with the leader unchanged. An escape byte
  isn't plain ASCII, so it's refused in both directions.
- The directory gives the order of the fields. Data that was stored in another order is written back
  in that one, so such a record has the same fields but not the same bytes.

### Reading ISO 2709
- Padding around records is ignored: byte-order marks, line endings, spaces, NULs and Ctrl-Z. That
  includes any at the end of a record that's cut short, so its report doesn't count them.
- A record ends at its first record terminator, and is damaged if its leader gives another length.
  So a stray terminator makes two pieces, and each is reported. It ends earlier, and has lost its
  terminator, where another leader and directory begin. In a record that's otherwise well-formed,
  those only count after all of its fields, and in any other they count anywhere. All three
  commands divide a file in this way.

### Reading text
- A LEADER line begins with that word, and then has five digits or ends with `4500`. It begins a
  record if it follows a blank line, or if `to-marc` accepts it. Any other LEADER line, and any other
  line after a blank one, is reported as a mistake in the record above, which is skipped whole.
  Below such a line or a refused leader, only further such lines are reported.
- A field's line is refused as two that were joined if it has `LEADER`, one space and five digits, or
  has `LEADER ` and ends with `4500`. If a value really has that, `to-text` writes the space as
  `{space}`, or as `#` in a control field, and the last 0 as `{U+0030}`.
- A lone CR, VT, FF, U+0085, U+2028 or U+2029 inside a field's line is refused, since an editor may
  show it as two lines.
- Text may have CR LF line endings and byte-order marks, and a space may be typed for a `#`, but not
  at the end of a line. Spaces at the end of a control field are left out, with a warning. There's
  no warning if other white space, such as a tab or an extra CR, comes last before the line ending.

### Repair
- To be repaired, a record needs one or more entries, each a tag and nine digits, from byte 24 to
  the next field terminator. The rest has to be one terminated piece for each entry, and no more.
  Padding is only dropped from its end if it has no record terminator.
- Entries that each give exactly one piece, a different one each, stay as they are. Otherwise each
  start has to be above the one before, and the entries take the pieces in order.
- A damaged record isn't repaired if each entry's last byte is a field terminator, a different one
  each, and no entry covers the byte before one of them. The reason names the first such field in
  the data.
- A repair's report has the tag of each changed entry, even if tags repeat. An empty 001 is shown as
  `(id )`.
