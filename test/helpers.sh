# What the shell scripts share. Each of their checks is a function, which `check` runs in an empty
# folder of its own, so it has only the files that it makes.
set -eu

top=$PWD

marc() { "$PROGRAM" "$@"; }

check() {
  echo "checking that $1"
  mkdir "$1"
  (cd "$1"; "$1")
}

# expect_exit CODE LINE [MESSAGE] runs a line of shell, and checks its exit code, and that its
# standard error has MESSAGE in it. What the line doesn't redirect goes to files outside the folder.
expect_exit() {
  code=0
  (set +e; eval "$2") > "$top/stdout" 2> "$top/stderr" || code=$?
  if [ "$code" != "$1" ] || { [ $# = 3 ] && ! grep -qF -- "$3" "$top/stderr"; }; then
    echo "$2: expected exit code $1 ${3-}, but got $code: $(cat "$top/stderr")"
    exit 1
  fi
}

# These print one record in each format, and a file that has a bad record before it.
novel() { printf '00058nam a2200037 i 4500245002000000\03610\037aLes Misérables\036\035'; }
leader_line() { echo 'LEADER 00000nam#a2200000#i#4500'; }
novel_text() { leader_line; printf '245 10 $a Les Misérables\n\n'; }
junk_and_novel() { echo junk; novel; }
