# The checks that the scripts beside this file share. It has no #! line, so it isn't run by itself.

fail() {
  echo "$1"
  exit 1
}

# Runs a command, saves what it prints in the files out and err, and checks its exit code.
expect_exit() {
  expected_code=$1
  shift
  code=0
  "$@" > out 2> err || code=$?
  [ "$code" = "$expected_code" ] ||
    fail "$*: expected exit code $expected_code, but got $code: $(cat err)"
}

# Checks that the file $1 has the text $2 somewhere in it.
expect_text() {
  grep -qF -- "$2" "$1" || fail "expected '$2' in $1, which ends with: $(tail "$1")"
}

# Checks that the file $1 has $2 as a whole line.
expect_line() {
  grep -qxF -- "$2" "$1" || fail "expected the line '$2' in $1, which ends with: $(tail "$1")"
}

# Checks that the last command's output ended with just these lines.
expect_ending() {
  [ "$(tail -n $# out)" = "$(printf '%s\n' "$@")" ] ||
    fail "expected the output to end with '$*', but got: $(tail -n $# out)"
}
