# marc

Libraries exchange book descriptions as MARC 21 records, packed in ISO 2709 files that can't be
edited by hand. `marc` turns such a file into text that a cataloger can edit, and turns the text
back into a file. It works out every length and offset for you, reports damaged records, and can
repair many of them.

## Editing a file

Build the program with `stet release -o out/marc`. Each command reads a file or standard input, and
writes to the file after `-o` or to standard output.

This example makes a file of one record, turns it into text, corrects the title, and turns it back.
Any text editor will do in place of `sed`.

```console
$ printf '00089nam a2200061 i 4500001000300000100000900003245001500012\036b1\0361 \037aHugo\03610\037aMiserables\036\035' > books.mrc
$ out/marc to-text books.mrc -o books.txt
$ cat books.txt
LEADER 00000nam#a2200000#i#4500
001 b1
100 1# $a Hugo
245 10 $a Miserables

$ sed 's/10 $a Miserables/14 $a Les Misérables/' books.txt > edited.txt
$ out/marc to-marc edited.txt -o edited.mrc
$ out/marc to-text edited.mrc
LEADER 00000nam#a2200000#i#4500
001 b1
100 1# $a Hugo
245 14 $a Les Misérables

```

**Write to a new name,** and check the result before you replace the original.

A record that's damaged, mistyped or too long is reported on standard error and skipped, and the
rest still convert. The format allows 9,999 bytes in a field, and 99,999 in a record. A report looks
like this:

    marc: record 2, byte 94: skipped: fields overlap: 001 (start 0, length 4), 245 (start 3, length 20)

## The notation

- A record is a `LEADER` line and then a line for each field. Blank lines go only between records.
  Leave the leader's zeros alone, since the record's length and base address are computed for you.
- A control field (00X) is its tag and its value. Any other is its tag, two indicators and subfields.
- A subfield is a space, `$`, its code, a space and its value. Any further spaces are part of the
  value, except at the end of a line.
- `#` is a blank in the leader, control fields and indicators. In a subfield it's just `#`.
- A field is all on one line, however long, so don't let an editor wrap it.

| Write | For |
|-|-|
| `{dollar}` | `$` |
| `{lcub}` | `{` |
| `{hash}` | `#`, where that would mean a blank |
| `{space}` | a space at either end of a value, or between `LEADER` and five digits |
| `{U+200F}` | any character, by its number. Control characters and direction marks are shown this way. |

A line is refused if it has a raw NUL or Ctrl-Z, which a crash can leave in place of lost text, or
if a LEADER line seems to be joined to it. The report says what to write if the value is right.

## Repairing a file

`marc repair` reads and writes ISO 2709. It copies each record that `to-text` accepts, byte for byte,
and drops the padding around records. If a damaged record's fields are all still there, it puts the
bookkeeping right. The other commands never repair anything.

This record's lengths were counted in characters, and its leader ends in `45e0`:

```console
$ printf '00072nam a2200049 i 45e0001000300000245001900003\036b2\03610\037aThérèse Raquin\036\035' > vendor.mrc
$ out/marc repair vendor.mrc -o fixed.mrc
marc: record 1, byte 0: repaired (id b2): length, layout, directory (245)
marc: repaired 1 of 1 records
```

Each repaired record gets one line, with its first 001, if it has one, and what changed:

| Change | What was put right |
|-|-|
| `length` | Leader/00-04 was corrected. |
| `encoding` | Leader/09 became `a`, since the fields go beyond ASCII and are valid UTF-8 with no escape byte. |
| `layout` | Leader/10-11 became `22`, or 20-23 became `4500`. |
| `base address` | Leader/12-16 was corrected. |
| `directory` | The start or length of each entry whose tag is listed was corrected. |
| `terminator` | The record terminator was added. |

A repaired record counts as converted, but [look it over](#limits). One that can't be repaired is
skipped, with `to-text`'s report, then `; not repaired: ` and the reason.

## Keeping the skipped records

With `--rejects FILE`, each command writes the records that it skips to FILE, in order, exactly as
they were read. Send that file back to the vendor, or mend it and run it through again.

```console
$ printf 'LEADER 00000nam#a2200000#i#4500\n245 10 $a %s\n\n' Emma 'Nana $12.99' Walden > new.txt
$ out/marc to-marc new.txt -o new.mrc --rejects bad.txt
marc: record 2, line 5: skipped: field 245 has a $ that isn't a label like ' $a ' in a data field (write {dollar} for a dollar sign)
marc: skipped 1 of 3 records
$ cat bad.txt
LEADER 00000nam#a2200000#i#4500
245 10 $a Nana $12.99

```

Each run replaces FILE, and leaves it empty if nothing was skipped. If the input has no records,
FILE isn't touched. A record that's repaired, or only gets a warning, isn't a reject.

## Exit codes

| Code | Meaning |
|-|-|
| 0 | Every record converted, though some may have had a warning. |
| 1 | A record was skipped, or the input has none. |
| 2 | The command was wrong, a file or a report couldn't be read or written, or one file had two roles, such as input and output. |

If no record converts, or the run is refused or can't write a report or its rejects, the file after
`-o` is left as it was, or isn't created.

## What's proved, and what's only tested

These are proved for every record:

- A well-formed record that goes to text and back, unedited, has every field intact and in order.
- Whatever was typed, a record that's written is well-formed, and its lengths and offsets count
  bytes. It's only refused for its size if it's too long for the format.
- In text that's accepted, each line below the leader is blank or becomes the next field.
- The reader accepts every well-formed record and no other. If the leader and directory can be read,
  it picks out exactly the fields that overlap or run past the end.
- In ISO 2709, a record that's refused never takes in a good one that follows it.
- A repair changes only the bookkeeping. It keeps the tags in order, and moves no byte of a field.
  That the result is well-formed is checked on every repair.

These are proved for a whole run, unless reading or writing a file fails:

- Everything but padding and blank lines goes to exactly one record. That record is handed either to
  the output, or to the rejects with the bytes that were read for it.
- Each record that's skipped or repaired gets a report.
- The exit code is never 0 if a record was skipped or none converted.
- The output and the rejects are the only files that are saved, and only after a check that they
  aren't the input. The output isn't saved unless a record converted.

It's also proved that neither file is saved if the write of a report fails. The proofs go by the
description of the format in src/layout.stet, and by where the tool takes a record to begin and end.
They take Stet's standard library on trust. These are only tested:

- Each record is read with its terminator, the output and the rejects get just what's handed to them,
  and whole files come back from text byte for byte.
- Edits mean what the notation says, and what's typed on one line changes no other field.
- The end of a damaged record is found, and the right records are repaired in the right way.
- Reports and warnings have the right words, tags and numbers, and a failure exits with 2.
- The check on files sees through links and redirections, and no file is left half written.
- A damaged file of up to 99,999 bytes takes a few seconds at most.

## Limits

### These can lose data

**Files and pipes**

- The tool can't know that an earlier step in a pipe stopped halfway, or skipped a record. So
  `marc to-text a.mrc | sed … | marc to-marc -o a.mrc` replaces a.mrc with whatever records reach
  the last step, and can exit with 0. And `> a.mrc` empties a.mrc before the tool can refuse.
- Don't let two steps of a pipe use one file of rejects. One can replace the other's, and
  `sed … bad.txt | marc to-marc --rejects bad.txt` can empty bad.txt even if its output is then lost.
- After a run that fails with 2 or is stopped, the rejects may be from this run or the one before.
- A run that's stopped can leave a hidden file, such as `.k.mrc.e097f2805e1806f0.saving~`. The next
  save of k.mrc deletes it, so salvage it first, with `marc repair .k.mrc.*.saving~ -o salvaged.mrc`.
  A run that would delete its own input in that way is refused, but not if it reads it through a
  pipe, can't look up its name, or reaches its folder through two different mounts.
- The tool can't know that `2> /dev/null` or a pipe's reader threw a report away, or that
  `> a.mrc 2> a.mrc` wrote over it.

**Text.** A slip isn't noticed if what's left is valid.

- Two field lines that are joined can become one field, and a file that's cut short can give a record
  that's cut short. A wrapped line such as `345 p. $b ill.` becomes a field.
- A bare `$12.99` is refused, but `$5 each` is read as subfield 5, and `(in $) as of` as subfield `)`.
- A record joins the one before if it has lost both its LEADER line and the blank line above it, or
  if its LEADER line is joined to the line above and damaged at both ends.

**Repair.** Look over each repaired record, above all if its directory or encoding changed. Repair
finds fields by their terminators, so it can't see these:

- If text was lost from inside a field, the field is kept as it is now.
- A lost or zeroed block can join the start of one record to the end of another. If the number of
  fields is right, that's repaired as one record, and nothing shows that others are gone.
- If fields are stored out of order, one wrong digit can give each tag another field's text.
- If one field terminator was lost and a stray one added, text moves between fields.
- Stray bytes before a field become part of it, unless every entry ends at its own field terminator,
  in which case the record is skipped.
- MARC-8 that happens to be valid UTF-8 is marked as UTF-8.

**Where an ISO 2709 record ends**

- Bytes that no field covers are left out by `to-text`, with a warning, and copied by `repair`. If a
  record has lost its terminator and its length takes in the next one, that one passes for such
  bytes if its own leader or directory is damaged too.
- A record that's cut short and runs into one with a damaged leader counts as one with it. `repair`
  usually skips the pair, but can merge them. Nothing is added between rejects, so that can happen
  to records that were apart, and it's safer to repair the original file.
- A record that's cut short by exactly the next one's size converts as one with it, if their last
  fields also line up.
- A damaged record is split where one of its fields quotes a leader and directory. Its report can
  then blame sound fields, and part of it can reach the output while the rest is rejected.
- Spaces at the start of a leader are taken for padding, so that record can't be repaired, and its
  reject loses them.

### These can get in your way

- In text, a bad start to a record costs the good one above, and the two count as one. That happens
  if LEADER is misspelled or indented, or if the leader is mistyped and has no blank line above it.
  Any other line after a blank one does the same, even a Ctrl-Z.
- A heading above the first LEADER line counts as record 1, so each later number is one too high.
- Text from an earlier version of `to-text` may be refused if a value has `LEADER` and five digits.
- The rejects need a file of their own, so they can't go to `-` or a pipe. An ordinary file after
  `-o` can't be standard error too.
- A report only names the fields that overlap or run past the end if the leader and directory can be
  read.
- A file with no record boundaries is held in memory whole.

### These are left out

- MARC-8 is never translated. A record whose leader/09 isn't `a` converts only if it's plain ASCII.
- Cataloging rules aren't checked, such as which tags, indicators and codes exist or may repeat, the
  lengths of fixed fields, and punctuation. Text is never normalized or sorted.
- MARCXML isn't read, and nor is any ISO 2709 layout but MARC 21's, whose leader has `22` and `4500`.
