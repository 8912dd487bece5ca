# What the scripts in this folder share. Each check says what went wrong, and ends the script.

fail() {
  echo "$1" >&2
  exit 1
}

# Runs a command, saves what it prints in the files out and err, and checks its exit code.
expect_exit() {
  expected_code=$1
  shift
  code=0
  "$@" > out 2> err || code=$?
  [ "$code" = "$expected_code" ] ||
    fail "$*: expected exit code $expected_code, but got $code: $(cat err)"
}

# Checks that a file has this text.
expect_text() {
  grep -qF -- "$2" "$1" || fail "expected '$2' in $1, which begins: $(head -c 1000 "$1")"
}

# Checks that a file has a line that matches this pattern.
expect_line() {
  grep -q -- "$2" "$1" || fail "expected a line like '$2' in $1, which begins: $(head -c 1000 "$1")"
}

expect_same() {
  cmp "$1" "$2" || fail "expected $1 and $2 to be the same"
}

# Takes what was measured, its value, and the value that it should have.
expect_equal() {
  [ "$2" = "$3" ] || fail "$1: expected '$3', but got '$2'"
}
