# marc

Converts MARC 21 records between ISO 2709 files and text that a cataloger can edit. Build it with
`stet release -o out/marc`. Each command reads a file or standard input, and writes to the file
after `-o` or to standard output.

```sh
cat > books.txt <<'END'
LEADER 00000nam#a2200000#i#4500
001 b1
020 ## $a 9780140444308 $c {dollar}12.99
100 1# $a Hugo, Victor, $d 1802-1885.
245 14 $a Les Misérables / $c Victor Hugo.
END
out/marc to-marc books.txt -o books.mrc
out/marc to-text books.mrc
```

A record that's damaged, mistyped or too long (over 9,999 bytes in a field, or 99,999 in all) is
reported on standard error and skipped, and the rest still convert:

    marc: record 2, byte 94: skipped: fields overlap: 001 (start 0, length 4), 245 (start 3, length 20)

The exit code is 0 if every record converted, 1 if any was skipped, and 2 for a wrong command or a
file that can't be read or written.

## The notation

- A record is a `LEADER` line and then a line for each field. Blank lines go only between records.
  Leave the leader's zeros alone: the record's length and base address are computed for you.
- A control field (00X) is its tag and its value. Any other is its tag, two indicators and subfields.
- A subfield is a space, `$`, its code, a space and its value. Any further spaces are part of the
  value, except at the end of a line.
- `#` is a blank in the leader, control fields and indicators. In a subfield it's just `#`.

| Write | For |
|-|-|
| `{dollar}` | `$`. A bare `$12.99` is refused, but `$5 each` is read as subfield 5. |
| `{lcub}` | `{` |
| `{hash}` | `#`, where that would mean a blank |
| `{space}` | a space at either end of a value |
| `{U+200F}` | any character, by its number. Control characters and direction marks are shown this way. |

## What's left out

- MARC-8. A record whose leader/09 isn't `a` converts only if it's all plain ASCII.
- Cataloging rules: which tags, indicators and codes exist or may repeat, the lengths of fixed
  fields, and punctuation. Text is never normalized or sorted.
- MARCXML, and ISO 2709 layouts other than MARC 21's, which has `22` and `4500` in its leader.

## What's proved, and what's tested

These are proved for a single record, against the description of the format in src/layout.stet:

- In a record that's written, every length and offset counts bytes, each directory entry points at
  exactly its field, in order, and no field has a terminator inside it.
- The writer refuses a record if it's too long for the format, and for no other reason.
- The reader accepts every well-formed record and no other, so never one whose fields overlap or run
  past its end. It gives back the same fields in the directory's order, so reading undoes writing.
- The entries that are found to overlap, or to run past the end, are exactly those that do.
- Reading or writing an ISO 2709 record, and parsing a record's text, never panic.

These are only tested:

- A record comes back from text intact. That's tried on generated records, on 5,000 that an
  independent writer packed, and on the largest ones. Escaping is tried on every Unicode character.
- The checks on the characters of a leader and a tag, on indicators and subfield codes, and for
  MARC-8. The proofs take those as part of what "well-formed" means.
- Finding the records in a file, carrying on after a bad one, and what the reports say.
- The input is never overwritten, and an output file is never left half written.
