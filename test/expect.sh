# What the shell scripts here share. It has no #! line, so it isn't run as a test itself.

# Runs the built program, $PROGRAM, saves what it prints in the files out and err, and checks its
# exit code.
expect_exit() {
  expected_code=$1
  shift
  code=0
  "$PROGRAM" "$@" > out 2> err || code=$?
  if [ "$code" != "$expected_code" ]; then
    echo "$*: expected exit code $expected_code, but got $code: $(head -c 2000 err)$(head -c 2000 out)"
    exit 1
  fi
}

# Checks that a file holds this text.
expect_text() {
  grep -qF -- "$2" "$1" || { echo "expected '$2' in $1, but got: $(head -c 2000 "$1")"; exit 1; }
}

# Checks how many lines of the last report match a pattern.
expect_count() {
  [ "$(grep -c -- "$2" out)" = "$1" ] || { echo "expected '$2' $1 times: $(head -c 2000 out)"; exit 1; }
}
