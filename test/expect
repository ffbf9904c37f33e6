# Runs the built program, $PROGRAM, and checks what it did. A check that fails says why, and ends
# the script.

# expect_exit CODE COMMAND... saves what the command prints in the files out and err, and checks its
# exit code.
expect_exit() {
  expected_code=$1
  shift
  code=0
  "$@" > out 2> err || code=$?
  if [ "$code" != "$expected_code" ]; then
    printf '%.200s: expected exit code %s, but got %s, after:\n' "$*" "$expected_code" "$code"
    tail -n 1 out
    cat err
    exit 1
  fi
}

# within SECONDS ARGUMENT... runs the program with a limit on the processor's time, so load doesn't
# matter.
within() (
  ulimit -t "$1"
  shift
  "$PROGRAM" "$@"
)

# expect_text FILE TEXT
expect_text() {
  grep -qF -- "$2" "$1" || { echo "expected '$2' in $1, but got: $(cat "$1")"; exit 1; }
}

# expect_last_line LINE
expect_last_line() {
  [ "$(tail -n 1 out)" = "$1" ] || { echo "expected '$1' last, but got: $(tail -n 1 out)"; exit 1; }
}
