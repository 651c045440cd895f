# Reviews

## 2027-01-06, at c90f524

### What I tried
- A round trip of 50,000 records with odd text, and fields and records at and just over the limits.
- All three commands on 300 drawn files each, of 200 records with many damaged. The rejects matched
  a separate model byte for byte, the option changed nothing else, and a second repair did nothing.
- Files of up to 63 MB with no terminators, or in the wrong format. Each took under a second.
- Outputs and rejects that are links, pipes, devices, folders or each other. Closed and full streams,
  four runs at once, a killed run, an input replaced in use, and the program piped into itself.
- Text that's wrapped, joined, in UTF-16 or has odd line endings, and fields that quote leaders.

### Bugs, worst first
Each needs uncommon input. Below, `L='LEADER 00000nam#a2200000#i#4500'`.

1. **A wrapped line can put half a record in the output, and half in the rejects.**

       printf '%s\n' "$L" '001 b1' '500 ## $a Order from the CENTER FOR CREATIVE' \
         'LEADERSHIP, tel. 336-555-4500' '650 #0 $a Management.' | marc to-marc --rejects bad.txt

   Right: the one record is skipped, and bad.txt has all five lines. NOTES.md calls a wrap at
   LEADERSHIP a mistake in the record above, and its rule 13 says "never both".
   Seen: b1 is written with its note cut short and no 650. bad.txt has the last two lines, and the
   report blames "record 2", with exit code 1. Nothing says that b1 is incomplete.

2. **Two joined records merge silently, if the second leader ends in `45e0`.**

       printf '%s\n' "$L" '001 b1' '245 10 $a EmmaLEADER 00000nam#a2200000#i#45e0' \
         '001 b2' '245 10 $a Nana' | marc to-marc

   That's what `cat a.txt b.txt` gives if a.txt has no last line ending.
   Right: a refusal. README.md says that a LEADER line joined to the line above is refused, and by
   NOTES.md this is one, since it has five digits. (Its rule on joined lines only mentions `4500`.)
   Seen: one record with both 001s and the leader in its title, no message, and exit code 0.

3. **`repair` exits with 0 when its reports are lost.**

       printf '00062nam a2200049 i 45e0001000300000245000900003\036b1\03610\037aEmma\036\035' > v.mrc
       marc repair v.mrc -o fixed.mrc 2> /dev/full    # as with a log on a full disk
       marc repair v.mrc -o fixed.mrc 2> fixed.mrc

   Right: exit code 2, as for any other file that can't be written, and for rejects that would
   replace the reports. Rule 12 says that repair changes no record without my being told.
   Seen: both runs save the changed record and exit with 0, and no report is left anywhere.

4. **A control field can lose its last blanks with no warning.**

       printf "$L\n008 abc  \t\n" | marc to-marc
       printf "$L\n008 abc  \r\r\n" | marc to-marc    # CR LF that was converted twice

   Right: the warning that NOTES.md promises, which the same field gets before a plain LF or CR LF.
   Seen: the 008 is written as `abc`, with no message and exit code 0.

### For the owner to decide
README.md or NOTES.md names each of these gaps. I tried each, and each could hurt.

1. **The rejects can join records that were apart in the input.** Take a record that's cut short, a
   good one, and one that ends its leader in `45e0`. `repair` on that file saves the last. But after
   `to-text --rejects`, the two bad ones count as one. Usually neither can then be repaired, even if
   the first lacks only its terminator. When I cut a record of 001, 100, 245 and 650 inside its 100,
   and the last had two fields, `repair` merged them into `245 b2` and `650 10 $a Walden`. It
   reported one repair, left no rejects and exited with 0. Should that be allowed, now that running
   the rejects through again is the usual way to work?
2. **A reject loses the start of a leader that begins with spaces.** If the length is blank, the
   reject begins at `nam a22…`. That fits "from the byte that its report gives", but not "exactly
   the bytes that it came with", and the vendor gets back damage that they didn't send.
3. **Rejects can be emptied while their records are nowhere else.**
   `sed … bad.txt | marc to-marc --rejects bad.txt > /dev/full` exits with 2, and empties bad.txt.
   `marc repair in.mrc --rejects bad | marc to-text --rejects bad` left it empty in 8 runs of 8,
   though the first step skipped a record.
4. `marc to-text a.mrc | marc to-marc -o a.mrc` drops a.mrc's damaged records for good, and exits
   with 0.
5. A wrap at `LEADER 10500 Main St.` splits a record as in bug 1. NOTES.md counts that as a LEADER
   line, but README.md says that a wrap at that word doesn't cut a record short.
6. A damaged record whose last field ends with `00026nam a2200025 i 4500` is split too. An empty
   record goes to the output, and the reject lacks those bytes.
7. `repair` can put the wrong text in a field, and reports only `directory`. Stray bytes before an
   001 made it `xxb2`, in a record counted in characters. One lost field terminator and one stray
   one moved an 003's text into the 001.
8. `$c US $9 (pbk.)` gains a subfield 9, a wrapped `345 p. $b ill.` becomes a field, and a record
   with neither its LEADER line nor the blank line joins the one above, all silently.
9. An indented LEADER line, or a Ctrl-Z after the last blank line, costs the good record above it.
   That's reported.

Earlier tickets accepted 4, 6, 8 and 9 in the main, before there were rejects.
