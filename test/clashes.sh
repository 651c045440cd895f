#!/bin/sh
# Gives the built program, $PROGRAM, one file in two roles, through links and redirections.
. "$(dirname "$0")/helpers.sh"

the_output_is_never_the_input() {
  novel > in.mrc
  ln -s in.mrc link.mrc
  expect_exit 2 'marc to-text in.mrc -o link.mrc' 'would replace the input'
  expect_exit 2 'marc to-text -o in.mrc < in.mrc' 'would replace the input'
  ln in.mrc hard.mrc
  for rest in 'in.mrc -o hard.mrc' 'in.mrc >> in.mrc' 'in.mrc 1<> link.mrc' '-o - < in.mrc 1<> in.mrc' '-o in.mrc <> in.mrc'; do
    expect_exit 2 "marc to-text $rest" 'would replace the input'
    novel | cmp - in.mrc
  done
}

a_device_can_be_input_and_output() {
  expect_exit 1 'marc to-text < /dev/null > /dev/null' 'the input has no records'
}

# Even the refusal would change it.
no_message_reaches_the_input() {
  novel > good.mrc
  expect_exit 2 'marc to-text good.mrc >> good.mrc 2>&1'
  novel | cmp - good.mrc

  junk_and_novel > in.mrc
  ln -s in.mrc link.mrc
  for command in to-text to-marc repair; do
    for source in 'in.mrc' '< in.mrc' 'in.mrc -o result' '-o result < link.mrc'; do
      for errors in '2>> in.mrc' '2<> in.mrc' '2>> link.mrc' '>> in.mrc 2>&1' '1<> in.mrc 2>&1'; do
        expect_exit 2 "marc $command $source $errors"
        junk_and_novel | cmp - in.mrc
      done
    done
  done
}

the_rejects_are_never_the_input() {
  junk_and_novel > in.mrc
  ln -s in.mrc link.mrc
  for rest in 'in.mrc --rejects link.mrc' '--rejects in.mrc < link.mrc' '--rejects in.mrc <> in.mrc'; do
    expect_exit 2 "marc to-text $rest" 'the rejects would replace the input'
    junk_and_novel | cmp - in.mrc
  done
}

the_rejects_are_never_the_output() {
  junk_and_novel > in.mrc
  ln -s . here
  ln -s new new.link
  ln -s "$PWD/new.link" far.link
  for rest in '--rejects out > out' '-o new --rejects here/new' '-o new --rejects new.link' '-o far.link --rejects new'; do
    expect_exit 2 "marc to-text in.mrc $rest" 'the rejects would replace the output'
    [ ! -e new ]
  done
}

the_rejects_are_never_the_reports() {
  junk_and_novel > in.mrc
  expect_exit 2 'marc to-text in.mrc --rejects log 2> log'
  grep -qF 'the rejects would replace the reports' log
}

the_rejects_are_never_mixed_into_a_stream() {
  junk_and_novel > in.mrc
  for stream in /dev/stdout /dev/stderr; do
    [ "$(marc to-text in.mrc --rejects $stream 2>&1 | grep -c -e junk -e LEADER)" = 0 ]
    expect_exit 2 "marc to-text in.mrc --rejects $stream > out 2> log"
  done
}

the_rejects_can_be_thrown_away() {
  junk_and_novel > in.mrc
  expect_exit 1 'marc to-text in.mrc -o /dev/null --rejects /dev/null' 'skipped 1 of 2 records'
}

links_can_lead_to_two_new_files() {
  junk_and_novel > in.mrc
  ln -s . here
  ln -s new new.link
  ln -s "$PWD/new.link" far.link
  expect_exit 1 'marc to-text in.mrc -o ./here/./new.txt --rejects far.link'
  novel_text | diff - new.txt
  echo junk | cmp - new
}

check the_output_is_never_the_input
check a_device_can_be_input_and_output
check no_message_reaches_the_input
check the_rejects_are_never_the_input
check the_rejects_are_never_the_output
check the_rejects_are_never_the_reports
check the_rejects_are_never_mixed_into_a_stream
check the_rejects_can_be_thrown_away
check links_can_lead_to_two_new_files
