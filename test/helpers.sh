# What the scripts in this folder share. It has no #! line, so that stet doesn't run it as a test.

fail() {
  echo "$1" >&2
  exit 1
}

# Runs a command, saves what it prints in the files out and err, and checks its exit code.
expect_exit() {
  expected_code=$1
  shift
  code=0
  "$@" > out 2> err || code=$?
  [ "$code" = "$expected_code" ] ||
    fail "$*: expected exit code $expected_code, but got $code: $(tail -n 5 out err)"
}

# Takes a file, and text that it has to contain.
expect_text() {
  grep -qF -- "$2" "$1" || fail "expected '$2' in $1, but got: $(cat "$1")"
}

# Takes what was got and what was expected.
expect_equal() {
  [ "$1" = "$2" ] || fail "expected '$2', but got '$1'"
}
