#!/bin/sh
# Runs the built program, $PROGRAM, with a standard error that would lose its reports.
. "$(dirname "$0")/helpers.sh"

repairable() { printf '00062nam a2200049 i 45e0001000300000245000900003\036b1\03610\037aEmma\036\035'; }

# Calls the function that's named with a command for each kind of report or warning.
for_each_kind_of_report() {
  repairable > repairable.mrc
  junk_and_novel > junk.mrc
  printf '00044nam a2200037 i 4500001000200004\036old\0361\036\035' > unused.mrc
  { novel_text; leader_line; echo '008 eng  '; } > trimmed.txt
  { novel_text; leader_line; echo mistake; } > mistyped.txt
  { novel_text; leader_line; printf '001 %09999d\n' 0; } > long.txt
  for arguments in 'repair repairable.mrc' 'repair junk.mrc' 'to-text junk.mrc' 'to-text unused.mrc' \
      'to-marc trimmed.txt' 'to-marc mistyped.txt' 'to-marc long.txt'; do
    "$1" "marc $arguments"
  done
}

a_repair_is_not_saved_without_its_report() {
  repairable > in.mrc
  expect_exit 2 'marc repair in.mrc -o fixed.mrc 2> /dev/full'
  [ ! -e fixed.mrc ]
  expect_exit 2 'marc repair in.mrc -o fixed.mrc 2> fixed.mrc'
  echo 'marc: the output would replace the reports' | cmp - fixed.mrc
}

# Standard error is full, closed, or only open for reading.
nothing_is_saved_if_a_report_is_lost() {
  mkdir saved
  touch log
  expect_nothing_saved() {
    echo old | tee saved/bad > saved/out
    for errors in '2> /dev/full' '2>&-' '2< log'; do
      expect_exit 2 "$1 $errors"
      expect_exit 2 "$1 -o saved/out --rejects saved/bad $errors"
      [ "$(cat saved/bad) $(cat saved/out) $(ls -A saved | wc -l)" = 'old old 2' ]
    done
  }
  for_each_kind_of_report expect_nothing_saved
}

the_output_never_replaces_the_reports() {
  ln -s . here
  echo old > bad
  expect_refusal() {
    for output in log here/log; do
      expect_exit 2 "$1 -o $output --rejects bad 2> log"
      [ "$(cat log) $(cat bad)" = 'marc: the output would replace the reports old' ]
    done
  }
  for_each_kind_of_report expect_refusal
}

reports_can_be_thrown_away_or_share_a_stream() {
  expect_usual_result() {
    usual_code=0
    $1 > usual.out 2> usual.err || usual_code=$?
    echo old > out
    expect_exit $usual_code "$1 -o out 2> /dev/null"
    cmp usual.out out
    expect_exit $usual_code "$1 -o /dev/null 2> /dev/null"
    expect_exit $usual_code "$1 > both 2>&1"
    [ "$(wc -c < both)" = "$(cat usual.out usual.err | wc -c)" ]
    $1 2>&1 | cmp - both
  }
  for_each_kind_of_report expect_usual_result
}

a_run_with_nothing_to_report_loses_nothing() {
  novel > in.mrc
  echo old > out.mrc
  expect_exit 0 'marc repair in.mrc -o out.mrc 2> /dev/full'
  cmp in.mrc out.mrc
}

check a_repair_is_not_saved_without_its_report
check nothing_is_saved_if_a_report_is_lost
check the_output_never_replaces_the_reports
check reports_can_be_thrown_away_or_share_a_stream
check a_run_with_nothing_to_report_loses_nothing
