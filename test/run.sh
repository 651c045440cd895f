#!/bin/sh
# Tests the output and exit codes of the built program, $PROGRAM. It runs in an empty folder.
set -eu

# Runs a command, saves what it prints in the files out and err, and checks its exit code.
expect_exit() {
  expected_code=$1
  shift
  code=0
  "$@" > out 2> err || code=$?
  if [ "$code" != "$expected_code" ]; then
    echo "$*: expected exit code $expected_code, but got $code: $(cat err)"
    exit 1
  fi
}

expect_text() {
  grep -qF -- "$2" "$1" || { echo "expected '$2' in $1, but got: $(cat "$1")"; exit 1; }
}

printf '00058nam a2200037 i 4500245002000000\03610\037aLes Misérables\036\035' > in.mrc
printf 'LEADER 00000nam#a2200000#i#4500\n245 10 $a Les Misérables\n\n' > expected
expect_exit 0 "$PROGRAM" to-text in.mrc -o in.txt
diff expected in.txt
"$PROGRAM" to-marc < in.txt | cmp - in.mrc

ln -s in.mrc link.mrc
expect_exit 2 "$PROGRAM" to-text in.mrc -o link.mrc
expect_text err 'would replace the input'
expect_exit 2 "$PROGRAM" to-text -o in.mrc < in.mrc
expect_text err 'would replace the input'
ln in.mrc hard.mrc
cp in.mrc before.mrc
for rest in 'in.mrc -o hard.mrc' 'in.mrc >> in.mrc' 'in.mrc 1<> link.mrc' '-o - < in.mrc 1<> in.mrc' '-o in.mrc <> in.mrc'; do
  expect_exit 2 sh -c "\"\$PROGRAM\" to-text $rest"
  expect_text err 'would replace the input'
  cmp before.mrc in.mrc
done

# If standard error is the input too, even the refusal would change it.
expect_exit 2 sh -c '"$PROGRAM" to-text in.mrc >> in.mrc 2>&1'
cmp before.mrc in.mrc

# No report reaches the input, however the two are named.
{ echo junk; cat in.mrc; } > given
cp given given.before
ln -s given given.link
for command in to-text to-marc repair; do
  for source in 'given' '< given' 'given -o result' '-o result < given.link'; do
    for errors in '2>> given' '2<> given' '2>> given.link' '>> given 2>&1' '1<> given 2>&1'; do
      expect_exit 2 sh -c "\"\$PROGRAM\" $command $source $errors"
      cmp given.before given
    done
  done
done

# The rejects replace no other file of the run, however the two are named.
for rest in 'given --rejects given.link' '--rejects given < given.link' '--rejects given <> given'; do
  expect_exit 2 sh -c "\"\$PROGRAM\" to-text $rest"
  expect_text err 'the rejects would replace the input'
  cmp given.before given
done

ln -s . here
ln -s new new.link
ln -s "$PWD/new.link" far.link
for rest in '--rejects out' '-o new --rejects here/new' '-o new --rejects new.link' '-o far.link --rejects new'; do
  expect_exit 2 sh -c "\"\$PROGRAM\" to-text given $rest"
  expect_text err 'the rejects would replace the output'
  [ ! -e new ]
done

expect_exit 2 "$PROGRAM" to-text given --rejects err
expect_text err 'the rejects would replace the reports'

# Nor are they mixed into a stream.
for stream in /dev/stdout /dev/stderr; do
  [ "$("$PROGRAM" to-text given --rejects $stream 2>&1 | grep -c -e junk -e LEADER)" = 0 ]
  expect_exit 2 "$PROGRAM" to-text given --rejects $stream
done

# They can be thrown away, or saved through a link to another new file.
expect_exit 1 "$PROGRAM" to-text given -o /dev/null --rejects /dev/null
expect_text err 'skipped 1 of 2 records'
expect_exit 1 "$PROGRAM" to-text given -o ./here/./new.txt --rejects far.link
diff expected new.txt
echo junk | cmp - new

# A device can be both, and the shell can redirect to any other file.
expect_exit 1 sh -c '"$PROGRAM" to-text < /dev/null > /dev/null'
expect_text err 'the input has no records'
"$PROGRAM" to-text in.mrc 2>&- | diff expected -
"$PROGRAM" to-text < in.mrc > redirected.txt
diff expected redirected.txt

expect_exit 0 "$PROGRAM" to-marc -o back.mrc < in.txt
cmp in.mrc back.mrc

# A step that fails in a pipe leaves the last one nothing, and no file is changed or made.
mkdir edits
cp in.mrc edits/a.mrc
for steps in "to-text edits/a.mrc | sed 's/Emma/Persuasion'" 'to-text mistyped.mrc'; do
  for target in a.mrc new.mrc; do
    expect_exit 1 sh -c "\"\$PROGRAM\" $steps | \"\$PROGRAM\" to-marc -o edits/$target"
    expect_text err 'the input has no records'
    cmp in.mrc edits/a.mrc
    [ "$(ls -A edits)" = a.mrc ]
  done
done

# A repair isn't saved if its report is lost.
printf '00062nam a2200049 i 45e0001000300000245000900003\036b1\03610\037aEmma\036\035' > v.mrc
expect_exit 2 sh -c '"$PROGRAM" repair v.mrc -o fixed.mrc 2> /dev/full'
[ ! -e fixed.mrc ]
expect_exit 2 sh -c '"$PROGRAM" repair v.mrc -o fixed.mrc 2> fixed.mrc'
echo 'marc: the output would replace the reports' | cmp - fixed.mrc

# Nor is anything else, whichever kind of report or warning is lost, and however.
printf '00044nam a2200037 i 4500001000200004\036old\0361\036\035' > unused.mrc
{ cat in.txt; head -n 1 in.txt; echo '008 eng  '; } > trimmed.txt
{ cat in.txt; head -n 1 in.txt; echo mistake; } > mistyped.txt
{ cat in.txt; head -n 1 in.txt; printf '001 %09999d\n' 0; } > long.txt
mkdir saved
for run in 'repair v.mrc' 'repair given' 'to-text given' 'to-text unused.mrc' 'to-marc trimmed.txt' 'to-marc mistyped.txt' 'to-marc long.txt'; do
  echo old | tee saved/bad > saved/out
  for errors in '2> /dev/full' '2>&-' '2< expected'; do
    expect_exit 2 sh -c "\"\$PROGRAM\" $run $errors"
    expect_exit 2 sh -c "\"\$PROGRAM\" $run -o saved/out --rejects saved/bad $errors"
    [ "$(cat saved/bad) $(cat saved/out) $(ls -A saved | wc -l)" = 'old old 2' ]
  done

  for output in err here/err; do
    expect_exit 2 "$PROGRAM" $run -o $output --rejects saved/bad
    [ "$(cat err) $(cat saved/bad)" = 'marc: the output would replace the reports old' ]
  done

  # Reports can still be thrown away, or share a stream with the output.
  usual_code=0
  "$PROGRAM" $run > usual.out 2> usual.err || usual_code=$?
  expect_exit $usual_code sh -c "\"\$PROGRAM\" $run -o saved/out 2> /dev/null"
  cmp usual.out saved/out
  expect_exit $usual_code sh -c "\"\$PROGRAM\" $run -o /dev/null 2> /dev/null"
  expect_exit $usual_code sh -c "\"\$PROGRAM\" $run 2>&1"
  [ "$(wc -c < out)" = "$(cat usual.out usual.err | wc -c)" ]
  "$PROGRAM" $run 2>&1 | cmp - out
done

# A run that has nothing to report loses nothing.
expect_exit 0 sh -c '"$PROGRAM" repair in.mrc -o saved/out 2> /dev/full'
cmp in.mrc saved/out

expect_exit 2 "$PROGRAM" to-text missing
expect_text err 'no such file or folder'

expect_exit 0 "$PROGRAM" --help
expect_text out usage
