# marc

Converts MARC 21 records between ISO 2709 files and text that a cataloger can edit, and repairs
damaged ones. Build it with `stet release -o out/marc`. Each command reads a file or standard input,
and writes to the file after `-o` or to standard output.

```sh
cat > books.txt <<'END'
LEADER 00000nam#a2200000#i#4500
001 b1
020 ## $a 9780140444308 $c {dollar}12.99
100 1# $a Hugo, Victor, $d 1802-1885.
245 14 $a Les Misérables / $c Victor Hugo.
END
out/marc to-marc books.txt -o books.mrc
out/marc to-text books.mrc
```

A record that's damaged, mistyped or too long (over 9,999 bytes in a field, or 99,999 in all) is
reported on standard error and skipped, and the rest still convert:

    marc: record 2, byte 94: skipped: fields overlap: 001 (start 0, length 4), 245 (start 3, length 20)

A record that has lost its terminator is damaged, even if its length takes in the next record. That
one is found by its leader and directory. If those are damaged too, it passes for bytes that no field
covers, which `to-text` leaves out with a warning, and `repair` copies as they are.

The exit code is 0 if every record converted, even with a warning, 1 if any was skipped or the input
has none, and 2 for a wrong command or a file that can't be read or written. If no record converts,
there's no output, and the file after `-o` is left as it was, or isn't created.

If a record's report or warning can't be written, as with a log on a full disk, the run fails with 2,
and the files after `-o` and `--rejects` are left as they were. An ordinary file after `-o` can't be
standard error too. But the tool can't know that `2> /dev/null` or a pipe's reader threw a report
away, or that `> a.mrc 2> a.mrc` wrote over it.

**Write to a new name,** and check the result before you replace the original. The tool can't know
that an earlier step in a pipe stopped halfway, or skipped a record. So
`marc to-text a.mrc | sed … | marc to-marc -o a.mrc` replaces a.mrc with whatever records reach the
last step, and can exit with 0.

A run that's stopped can leave a hidden file, such as `.k.mrc.e097f2805e1806f0.saving~`, beside its
output or its rejects. The next run that saves k.mrc deletes it, so salvage it to another name first:
`marc repair .k.mrc.*.saving~ -o salvaged.mrc`. A run that would delete its own input in that way is
refused with exit code 2, and changes no file. But the tool has to be able to look up the input's
name, and to see that it's in the same folder. Through a pipe it can't, so
`cat .k.mrc.*.saving~ | marc repair -o k.mrc` still deletes the hidden file. So does a run that
reaches that folder through two different mounts.

## Keeping the skipped records

With `--rejects FILE`, each command writes the records that it skips to FILE, in order, exactly as
they were read. Send that file back to the vendor, or mend it and run it through again:

```console
$ printf 'LEADER 00000nam#a2200000#i#4500\n245 10 $a %s\n\n' Emma 'Nana $12.99' Walden > new.txt
$ out/marc to-marc new.txt -o new.mrc --rejects bad.txt
marc: record 2, line 5: skipped: field 245 has a $ that isn't a label like ' $a ' in a data field (write {dollar} for a dollar sign)
marc: skipped 1 of 3 records
$ cat bad.txt
LEADER 00000nam#a2200000#i#4500
245 10 $a Nana $12.99

$ sed 's/\$12/{dollar}12/' bad.txt > mended.txt
$ out/marc to-marc mended.txt -o more.mrc --rejects bad.txt
$ wc -c < bad.txt
0
```

- In ISO 2709, a reject runs from the byte in its report through its record terminator. If it has
  none, it runs to the next record or the end of the input. In text, it runs from its first line to
  the next record or the end of the input, with its blank lines and line endings.
- A record that's repaired, or only gets a warning, isn't a reject.
- Each run replaces FILE, and leaves it empty if nothing was skipped. If every record was, FILE gets
  them all, and nothing else is written. If the input has no records, FILE isn't touched.
- FILE has to be a file of its own. If it's `-`, a pipe, the input, the output or standard error, or
  it can't be written, the run fails with exit code 2, and the file after `-o` is left as it was.
- After a run that fails with 2 or is stopped, don't rely on FILE. It's saved just before the
  output, so it may be from this run or from the one before.
- The tool can't see through a pipe, so don't let two steps of one use FILE. One step can replace
  another's rejects, and `sed … bad.txt | marc to-marc --rejects bad.txt` can empty bad.txt even if
  its output is then lost.

Nothing is added between rejects. So one that has no terminator runs into the next, and if that has
a damaged leader, the two count as one when FILE is read. `repair` usually skips them, but it can
merge them into one record, so it's safer to repair the original file.

## Repairing a file

`marc repair` reads and writes ISO 2709. It copies each record that `to-text` accepts, byte for byte,
and drops the padding around records. If a damaged record's fields are all still there, it puts the
bookkeeping right. The other commands never repair anything.

This record's lengths were counted in characters, and its leader ends in `45e0`:

```console
$ printf '00072nam a2200049 i 45e0001000300000245001900003\036b2\03610\037aThérèse Raquin\036\035' > vendor.mrc
$ out/marc to-text vendor.mrc
marc: record 1, byte 0: skipped: the leader doesn't have MARC 21's 22 at positions 10-11 and 4500 at 20-23
marc: no record converted, so nothing was written
$ out/marc repair vendor.mrc -o fixed.mrc
marc: record 1, byte 0: repaired (id b2): length, layout, directory (245)
marc: repaired 1 of 1 records
$ out/marc to-text fixed.mrc
LEADER 00000nam#a2200000#i#4500
001 b2
245 10 $a Thérèse Raquin
```

Each repaired record gets one line, with its first 001, if it has one, and what changed:

| Change | What was put right |
|-|-|
| `length` | Leader/00-04. |
| `encoding` | Leader/09 became `a`, since the fields go beyond ASCII and are valid UTF-8 with no escape byte. |
| `layout` | Leader/10-11 became `22`, or 20-23 became `4500`. |
| `base address` | Leader/12-16. |
| `directory` | The start or length of each entry whose tag is listed. |
| `terminator` | The record terminator was added. |

A repaired record counts as converted. One that can't be repaired is skipped, with `to-text`'s
report, then `; not repaired: ` and the reason.

**Look over each repaired record,** above all if its directory changed. Repair finds fields by their
terminators, so it can't know:

- That text was lost from inside a field. The field is kept as it is now.
- That a lost or zeroed block has joined the start of one record to the end of another. If the
  number of fields is right, that's repaired as one record, and nothing shows that others are gone.
- That rising starts are in the wrong order, as after one wrong digit in a record whose fields are
  stored out of order. Each tag then gets another field's text.
- That one field terminator was lost and a stray one added. Text then moves between fields.
- That some bytes before a field belonged to none, unless every entry ends at its own field
  terminator. If they all do, the record is skipped. If not, the bytes become part of the field.
- That a record which was cut short has run into one with a damaged leader. The two count as one,
  which is skipped unless its fields happen to suit the first one's directory.

A leader that begins with spaces can't be repaired, since they're taken for padding. MARC-8 that
happens to be valid UTF-8 is marked as UTF-8, so look over an `encoding` repair too.

## The notation

- A record is a `LEADER` line and then a line for each field. Blank lines go only between records.
  Leave the leader's zeros alone: the record's length and base address are computed for you.
- A control field (00X) is its tag and its value. Any other is its tag, two indicators and subfields.
- A subfield is a space, `$`, its code, a space and its value. Any further spaces are part of the
  value, except at the end of a line.
- `#` is a blank in the leader, control fields and indicators. In a subfield it's just `#`.
- A field is all on one line, however long, so don't let an editor wrap it.
- A raw NUL or Ctrl-Z is a mistake, since a crash can leave them in place of lost text. To keep one
  in a value, write `{U+0000}` or `{U+001A}`.
- Other lost text isn't noticed if what's left is valid. Two field lines that are joined can become
  one field, and a file that's cut short can give a record that's cut short, with no warning.

| Write | For |
|-|-|
| `{dollar}` | `$`. A bare `$12.99` is refused, but `$5 each` is read as subfield 5, and `(in $) as of` as subfield `)`. |
| `{lcub}` | `{` |
| `{hash}` | `#`, where that would mean a blank |
| `{space}` | a space at either end of a value, or between `LEADER` and five digits |
| `{U+200F}` | any character, by its number. Control characters and direction marks are shown this way. |

Take care with LEADER lines, since nothing else begins a record:

- If LEADER is misspelled or indented, the record above is skipped too, and the two count as one.
- A mistyped leader costs the record above in the same way, unless there's a blank line between them.
  Without one, it could be a line of that record which has wrapped, such as `LEADER 10500 Main St.`
- A field's line is refused if it has `LEADER`, one space and five digits, or has `LEADER ` and ends
  with `4500`. That's how `cat` joins two files if the first has no last line ending. The report says
  what to write if a value really has that, as it may in text from an earlier version of `to-text`.
  A joined LEADER line that's damaged at both ends isn't noticed.
- Tags and indicators aren't checked against MARC 21's lists. So a record that has lost both its
  LEADER line and the blank line above it joins the one before, with no warning. In the same way, a
  wrapped line such as `345 p. $b ill.` becomes a field.

## What's left out

- MARC-8. A record whose leader/09 isn't `a` converts only if it's all plain ASCII. `repair` can
  mark one that's really UTF-8, but never translates.
- Cataloging rules: which tags, indicators and codes exist or may repeat, the lengths of fixed
  fields, and punctuation. Text is never normalized or sorted.
- MARCXML, and ISO 2709 layouts other than MARC 21's, which has `22` and `4500` in its leader.

## What's proved, and what's tested

The description of the format that the proofs go by is in src/layout.stet. It covers the leader,
tags, indicators, subfield codes and MARC-8, and shares no code with the checks. These are proved
for every record:

- A well-formed record comes back from text with the same leader, and every field intact and in
  order. That's for the text as `to-text` writes it. Bytes that belong to no field aren't kept.
- In a record that's written, every length and offset counts bytes, and each directory entry points
  at exactly its field, in order. Whatever was typed, no field has a terminator inside it, a control
  field has no subfields, and any other has two indicators and a code for each subfield.
- The writer refuses a record if it's too long for the format, and for no other reason.
- The reader accepts every well-formed record and no other, so never one whose fields overlap or run
  past its end. It gives back the same fields in the directory's order, so reading undoes writing.
- If a refused record has a leader and a directory that can be read, the reader names all the
  entries that overlap or run past the end, and no others. If not, it names none. Finding where a
  damaged record ends is only tested, and can go wrong if a field quotes another record.
- In text that's accepted, each line below the leader is blank or becomes the next field, and has no
  other kind of line ending inside it, no raw NUL or Ctrl-Z, and no `LEADER` with a space and five
  digits. If a record goes on after a blank line, each line where it does is named as a mistake. So
  is each mistyped LEADER line inside it.

These are proved for every record that's repaired:

- From the end of its directory to the end of its last field, every byte stays where it was. So do
  its tags, and leader/05-08 and 17-19. Only padding is dropped from its end.
- Its fields are divided at its field terminators, and nowhere else. Its directory is only changed
  if each entry started later than the one before, and they keep that order.
- If every entry ended at its own field terminator, stray bytes before a field never join it.
- It's well-formed, so the reader accepts it. That's checked on every call, by running the reader.
- Each of the six changes is noted if that part changed, and only then. Printing them in the report
  is only tested.

These are proved for a whole run, unless reading or writing a file fails:

- Every command reads to the end. Each byte that's read goes to exactly one record, apart from
  padding, and so does each line that isn't blank.
- Each of those records is either counted as converted, or reported and counted as skipped, never
  both. The exit code is never 0 if one was skipped, or if none converted.
- A skipped record is handed over for the rejects with the very bytes, or lines, that were read for
  it. Writing them to the file is only tested.
- `repair` passes on a well-formed record as it is, with no message, and has a report for any other.
  `to-text` never repairs one.
- In ISO 2709, a record that's refused never takes in a good one that follows it, and one that the
  reader accepts has no valid leader and directory after its fields.
- In text, a record runs to the next LEADER line that's valid or follows a blank line. So no other
  line, such as one that has wrapped, ever splits it.
- The only way that a file is changed by name is a save of the output or the rejects, after the
  check that it isn't the input. The output's one save is called off unless a record has converted,
  and that of the rejects unless the input had a record.
- The tool's own code never panics, short of running out of memory or a count passing 2^56.

It's also proved that if the write of a report or a warning fails, so does the conversion, before
either file is saved. That the exit code is then 2 is only tested.

Those rules go by where the tool takes a record to begin and end, which can be wrong in damaged
input. In ISO 2709, a field that quotes a leader can split a damaged record between the output and
the rejects, and a reject whose leader begins with spaces loses them. REVIEWS.md has examples.

The proofs take the standard library's reader, its sort and its save on trust. These are only tested:

- That each record is read with its terminator, and that the output gets the converted records and
  nothing else. Whole files make the round trip byte for byte: generated ones, 5,000 records that an
  independent writer packed, the largest records, and each character that a value can hold, at both
  of its ends.
- That the file of rejects gets the skipped records, unchanged, and nothing else. So too that
  `--rejects` changes no output or report, but for the last message of a run that skips every record.
  Generated files and texts are run with and without it, and the rejects are compared byte for byte.
- Text that has been edited: what an editor adds is ignored, a mistake is refused, and what's typed
  on one line changes no other field. A LEADER line that's joined to the line above is refused, and
  so is a record with a stretch of NULs in it. A wrapped record reaches the rejects whole.
- Which damaged records can be repaired, when entries stay, when leader/09 changes, the order of
  the changes, and the tags and id in a report. All but the id are compared with an independent
  model, on 30,000 drawn records and the largest ones.
- That `to-text` accepts a whole repaired file, and that repairing it again changes nothing.
- The warnings, and the wording of the reports, with their tags, record numbers, lines and offsets.
  Generated files and texts have several bad records among good ones.
- That a damaged file of up to 99,999 bytes takes a few seconds at most. The slowest that's known
  has 4,000 leaders in one directory, and takes under two.
- That the check finds an output or a standard error that's the input, through a link or a
  redirection. So too for an output that's standard error, for rejects that are the input, the
  output or standard error, and for an input that a stopped save left. That test kills real runs.
- That a save which is called off leaves the output file as it was, or doesn't create it.
- That neither the output nor the rejects are ever left half written, on a simulated disk that fails
  or loses power, and that the output isn't replaced if the rejects can't be saved.
