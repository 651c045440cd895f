#!/bin/sh
# Runs the built program, $PROGRAM, with real files, redirections and pipes.
. "$(dirname "$0")/helpers.sh"

files_convert_both_ways() {
  novel > in.mrc
  expect_exit 0 'marc to-text in.mrc -o in.txt'
  novel_text | diff - in.txt
  marc to-marc < in.txt | cmp - in.mrc
  expect_exit 0 'marc to-marc -o back.mrc < in.txt'
  cmp in.mrc back.mrc
}

the_shell_can_redirect_or_close_streams() {
  novel > in.mrc
  novel_text > expected.txt
  marc to-text < in.mrc > redirected.txt
  diff expected.txt redirected.txt
  marc to-text in.mrc 2>&- | diff expected.txt -
}

# The first pipe's sed has a slip, and the second's input is missing. So the last step gets nothing.
a_failed_pipe_changes_no_file() {
  novel > a.mrc
  for steps in "marc to-text a.mrc | sed 's/Emma/Persuasion'" 'marc to-text mistyped.mrc'; do
    for target in a.mrc new.mrc; do
      expect_exit 1 "$steps | marc to-marc -o $target" 'the input has no records'
      novel | cmp - a.mrc
      [ "$(ls -A)" = a.mrc ]
    done
  done
}

a_missing_file_is_named() {
  expect_exit 2 'marc to-text missing' '"missing": no such file or folder'
}

there_is_help() {
  expect_exit 0 'marc --help > help.txt'
  grep -qF usage help.txt
}

check files_convert_both_ways
check the_shell_can_redirect_or_close_streams
check a_failed_pipe_changes_no_file
check a_missing_file_is_named
check there_is_help
