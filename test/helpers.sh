# What the scripts here share. It has no #! line, so it isn't run as a test.

# Runs the program with the arguments that follow the exit code, and fails unless it exits with that
# within a minute. Its standard error is left in the file err.
expect_exit() {
  expected_code=$1
  shift
  code=0
  timeout 60 "$PROGRAM" "$@" 2> err || code=$?
  if [ "$code" != "$expected_code" ]; then
    echo "$*: expected exit code $expected_code, but got $code: $(cat err)" >&2
    exit 1
  fi
}
