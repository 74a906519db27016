# What the shell scripts share. Each run saves what it prints in the files out and err.

fail() {
  echo "$1"
  exit 1
}

# Runs the command that follows $1, and expects it to exit with the code $1.
expect_exit() {
  expected_code=$1
  shift
  code=0
  "$@" > out 2> err || code=$?
  [ "$code" = "$expected_code" ] ||
    fail "$*: expected exit code $expected_code, but got $code: $(cat err)"
}

# Expects the file $1 to contain the text $2.
expect_text() {
  grep -qF -- "$2" "$1" || fail "expected '$2' in $1, but got: $(cat "$1")"
}

expect_no_report() {
  [ ! -s out ] || fail "expected no report, but got: $(cat out)"
}

# Runs the command that follows $1, and expects the code 2, the message $1 and no report.
expect_refusal() {
  message=$1
  shift
  expect_exit 2 "$@"
  expect_text err "$message"
  expect_no_report
}
