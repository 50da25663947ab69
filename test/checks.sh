# The checks that the scripts share. Each says what went wrong, and in which case.

case_name=$(basename "$0")

fail() {
  echo "$case_name: $*" >&2
  exit 1
}

# Runs the function of this name in an empty folder of its own.
run_case() {
  mkdir "$1"
  (
    case_name=$1
    cd "$1"
    "$1"
  )
}

# Runs a command, saves what it prints in the files out and err, and checks its exit code.
expect_exit() {
  expected_code=$1
  shift
  code=0
  "$@" > out 2> err || code=$?
  [ "$code" = "$expected_code" ] \
    || fail "$*: expected exit code $expected_code, but got $code: $(cat err)"
}

# expect_equal WHAT EXPECTED ACTUAL
expect_equal() {
  [ "$2" = "$3" ] || fail "$1: expected '$2', but got '$3'"
}

# expect_text FILE TEXT
expect_text() {
  grep -qF -- "$2" "$1" || fail "expected '$2' in $1, which begins: $(head -c 2000 "$1")"
}

# expect_lines FILE COUNT PATTERN
expect_lines() {
  expect_equal "the lines of $1 that match '$3'" "$2" "$(grep -c -- "$3" "$1")"
}

# expect_same FILE FILE
expect_same() {
  cmp -s "$1" "$2" || fail "$1 and $2 differ: $(diff "$1" "$2" | head -n 20)"
}
