# The checks that the scripts here share. With no #! line, this file isn't run as a test itself.

fail() {
  echo "$*"
  exit 1
}

expect_equal() {
  [ "$1" = "$2" ] || fail "expected '$2', but got '$1'"
}

# Runs a command for the checks below. What it did is kept in files, so this works in a pipeline.
run() {
  echo "$*" > ran
  if "$@" > out 2> err; then echo 0; else echo $?; fi > code
}

expect_exit() {
  [ "$(cat code)" = "$1" ] \
    || fail "$(cat ran): expected exit code $1, but got $(cat code): $(cat err)"
}

# The command printed this text, among other things.
expect_printed() {
  grep -qF -- "$1" out || fail "$(cat ran): expected '$1', but it printed: $(cat out)"
}

# The command ended with this exit code, and said just this message.
expect_error() {
  expect_exit "$1"
  [ "$(cat err)" = "turntable: $2" ] || fail "$(cat ran): expected '$2', but got '$(cat err)'"
}

expect_refused() {
  expect_error 2 "$1"
  [ ! -s out ] || fail "$(cat ran): it printed something before it said '$1'"
}
