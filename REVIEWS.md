# Reviews

## 2027-01-06, at c90f524

### What I tried
- A round trip of 50,000 records with odd text, and fields and records at and just over the limits.
- All three commands on 300 drawn files each, of 200 records with many damaged. The rejects matched
  a separate model byte for byte, the option changed nothing else, and a second repair did nothing.
- Files of up to 63 MB with no terminators, or in the wrong format. Each took under a second.
- Outputs and rejects that are links, pipes, devices, folders or each other. Closed and full streams,
  four runs at once, a killed run, an input replaced in use, and the program piped into itself.
- Text that's wrapped, joined, in UTF-16 or has odd line endings, and fields that quote leaders.

### Bugs, worst first
Each needs uncommon input. Below, `L='LEADER 00000nam#a2200000#i#4500'`.

1. **A wrapped line can put half a record in the output, and half in the rejects.**

       printf '%s\n' "$L" '001 b1' '500 ## $a Order from the CENTER FOR CREATIVE' \
         'LEADERSHIP, tel. 336-555-4500' '650 #0 $a Management.' | marc to-marc --rejects bad.txt

   Right: the one record is skipped, and bad.txt has all five lines. NOTES.md calls a wrap at
   LEADERSHIP a mistake in the record above, and its rule 13 says "never both".
   Seen: b1 is written with its note cut short and no 650. bad.txt has the last two lines, and the
   report blames "record 2", with exit code 1. Nothing says that b1 is incomplete.

2. **Two joined records merge silently, if the second leader ends in `45e0`.**

       printf '%s\n' "$L" '001 b1' '245 10 $a EmmaLEADER 00000nam#a2200000#i#45e0' \
         '001 b2' '245 10 $a Nana' | marc to-marc

   That's what `cat a.txt b.txt` gives if a.txt has no last line ending.
   Right: a refusal. README.md says that a LEADER line joined to the line above is refused, and by
   NOTES.md this is one, since it has five digits. (Its rule on joined lines only mentions `4500`.)
   Seen: one record with both 001s and the leader in its title, no message, and exit code 0.

3. **`repair` exits with 0 when its reports are lost.**

       printf '00062nam a2200049 i 45e0001000300000245000900003\036b1\03610\037aEmma\036\035' > v.mrc
       marc repair v.mrc -o fixed.mrc 2> /dev/full    # as with a log on a full disk
       marc repair v.mrc -o fixed.mrc 2> fixed.mrc

   Right: exit code 2, as for any other file that can't be written, and for rejects that would
   replace the reports. Rule 12 says that repair changes no record without my being told.
   Seen: both runs save the changed record and exit with 0, and no report is left anywhere.

4. **A control field can lose its last blanks with no warning.**

       printf "$L\n008 abc  \t\n" | marc to-marc
       printf "$L\n008 abc  \r\r\n" | marc to-marc    # CR LF that was converted twice

   Right: the warning that NOTES.md promises, which the same field gets before a plain LF or CR LF.
   Seen: the 008 is written as `abc`, with no message and exit code 0.

### For the owner to decide
README.md or NOTES.md names each of these gaps. I tried each, and each could hurt.

1. **The rejects can join records that were apart in the input.** Take a record that's cut short, a
   good one, and one that ends its leader in `45e0`. `repair` on that file saves the last. But after
   `to-text --rejects`, the two bad ones count as one. Usually neither can then be repaired, even if
   the first lacks only its terminator. When I cut a record of 001, 100, 245 and 650 inside its 100,
   and the last had two fields, `repair` merged them into `245 b2` and `650 10 $a Walden`. It
   reported one repair, left no rejects and exited with 0. Should that be allowed, now that running
   the rejects through again is the usual way to work?
2. **A reject loses the start of a leader that begins with spaces.** If the length is blank, the
   reject begins at `nam a22…`. That fits "from the byte that its report gives", but not "exactly
   the bytes that it came with", and the vendor gets back damage that they didn't send.
3. **Rejects can be emptied while their records are nowhere else.**
   `sed … bad.txt | marc to-marc --rejects bad.txt > /dev/full` exits with 2, and empties bad.txt.
   `marc repair in.mrc --rejects bad | marc to-text --rejects bad` left it empty in 8 runs of 8,
   though the first step skipped a record.
4. `marc to-text a.mrc | marc to-marc -o a.mrc` drops a.mrc's damaged records for good, and exits
   with 0.
5. A wrap at `LEADER 10500 Main St.` splits a record as in bug 1. NOTES.md counts that as a LEADER
   line, but README.md says that a wrap at that word doesn't cut a record short.
6. A damaged record whose last field ends with `00026nam a2200025 i 4500` is split too. An empty
   record goes to the output, and the reject lacks those bytes.
7. `repair` can put the wrong text in a field, and reports only `directory`. Stray bytes before an
   001 made it `xxb2`, in a record counted in characters. One lost field terminator and one stray
   one moved an 003's text into the 001.
8. `$c US $9 (pbk.)` gains a subfield 9, a wrapped `345 p. $b ill.` becomes a field, and a record
   with neither its LEADER line nor the blank line joins the one above, all silently.
9. An indented LEADER line, or a Ctrl-Z after the last blank line, costs the good record above it.
   That's reported.

Earlier tickets accepted 4, 6, 8 and 9 in the main, before there were rejects.

## 2027-01-06, a second review, at 9b3a1e7
The code hasn't changed, so all of the above stands. I looked where that review didn't.

### What I tried
- Each byte of a record cut at, dropped, replaced or given a neighbor: 15,000 runs of `repair` and
  `to-marc`. Nothing panicked, and in ISO 2709 the good records on both sides always survived.
- All three commands on files with a 4,096-byte block lost, zeroed or repeated, 1,000 of each.
- `repair` on whole files that were normalized, recoded, wrapped, blocked or given length prefixes.
- A round trip of 4.4 GB, which came back the same, with the right offset in its one report, in
  13 MB of memory. Very long lines and records, whose time grew only in step with their size.
- Non-blocking and byte-at-a-time streams, a terminal, a reset connection, signals, a limit on file
  size, file modes, odd file names, mistyped options and malformed escapes.
- I ran as root, so I couldn't try a file that the user may not read or write.

### Bugs
One, which is minor. I found no new bug in converting or repairing.

1. **The input is deleted if it's the hidden file that a stopped run left for the same output.**
   Ctrl-C leaves one too, and someone might try to salvage it. With `L` as above:

       { yes "$L" | head -n 90000; sleep 3; } | timeout 2 marc to-marc -o k.mrc
       marc to-marc .k.mrc.*.saving~ -o k.mrc    # the wrong command, by a slip

   Right: the input is left alone, or the run is refused with exit code 2, by rule 7 of NOTES.md.
   Seen: "nothing was written" and exit code 1, but the input is gone and there's no k.mrc.
   `repair` deletes its input too, though it saves the whole records.

### For the owner to decide
Each of these follows the tickets or the notation, but gives wrong data with exit code 0. They're
worst first. README.md names 1, 4, 6 and 7 at least in part, and NOTES.md and README.md don't warn
of the others. The examples use these files:

    printf "$L\n001 b%s\n245 10 \$a %s\n\n" 1 Emma 2 Nana 3 Walden > t.txt
    marc to-marc t.txt -o t.mrc

1. **`repair` can join two records across a lost block, and call that a repair.**

       { head -c 52 t.mrc; tail -c 12 t.mrc; } | marc repair --rejects bad | marc to-text

   b1 gets the title Walden, and there are no rejects. The report is `length, directory (245)`, as
   for a record that was counted in characters, and nothing shows that b2 and b3 are gone. In a file
   of 40 records of 14 to 22 fields, `repair` exited with 0 for 44 of 1,000 lost blocks and 29 of
   1,000 zeroed ones. `to-text` reported a skip for every one.
2. **`to-marc` takes raw NULs and Ctrl-Z as part of a value,** though `to-text` never writes them.

       { head -c 53 t.txt; head -c 106 /dev/zero; tail -c 8 t.txt; } | marc to-marc | marc to-text

   That's text with a zeroed stretch, as after a crash. It gives one record, whose title is Emma,
   106 NULs and Walden, and no message. Of 1,000 zeroed blocks, 729 passed silently. A Ctrl-Z at the
   end of the last line joins its field too. Should those bytes have to be written as escapes?
3. **Two field lines that are joined become one field,** silently, which takes one key in an editor.
   `100 1# $a Zola. 245 10 $a Nana` is a 100 with two `$a`s, and the record has no title.
4. **One wrong digit can make `repair` swap two fields,** if they're stored out of order. Here the
   245's start is 90000 for 00000, far outside the record, and the author becomes Nana:

       printf '00068nam a2200049 i 4500100000900009245000990000\03610\037aNana\0361 \037aZola\036\035' |
         marc repair | marc to-text

5. MARC-8 that happens to be valid UTF-8 is marked as UTF-8, and reported as `encoding`. `©Østfold`,
   which begins with C3 A2, becomes `âstfold` if the rest of its record is ASCII.
6. A field that has lost text passes for whole. `head -c 106 t.txt | marc to-marc` silently writes
   the title `Na`. `repair` keeps an `Emma` that has become `Ea`, with the same report as in 1.
7. Gap 8 above takes in plain prose too. `Prices (in $) as of 1990.` gains a subfield `)`, and the
   wrapped lines `the US` and `007 must save the world.` each become a field, all silently.

Two smaller points are about reports:
- If a record's fields overlap and its leader ends in `45e0`, neither `to-text` nor `repair` names
  the tags. README.md allows that, but SPEC.md asks for them.
- A heading above the first LEADER line counts as record 1, so each later number is one too high.
  A test expects that, but NOTES.md says that only a LEADER line begins a record in the count.
