# What the scripts here share. Each reads this first, in an empty folder of its own.
set -eu

top=$PWD

# The scripts run side by side, and runs of the same stock program take turns. So each script has
# its own copy of the stand-in.
cp "$BIN/stockroom" stockroom

fail() { echo "$*"; exit 1; }

# drive NAME ARG...
# Runs the driver, and keeps what it printed and its exit code in NAME.out, NAME.err and NAME.code.
# If kill_after is set, the driver is killed after that many seconds.
drive() {
  run=$top/$1
  shift
  code=0
  ${kill_after:+timeout --foreground --signal KILL "$kill_after"} "$PROGRAM" "$@" \
    > "$run.out" 2> "$run.err" || code=$?
  echo "$code" > "$run.code"
}

# exited NAME CODE
exited() { [ "$(cat "$1.code")" = "$2" ]; }

# expect_exit NAME CODE
expect_exit() {
  exited "$1" "$2" || fail "$1: exit code $(cat "$1.code"), not $2: $(cat "$1.err")"
}

# expect_text FILE TEXT
expect_text() { grep -qF -- "$2" "$1" || fail "expected '$2' in $1, but got: $(head "$1")"; }

# Waits up to 30 s for something to be written to this file.
await_file() {
  for _ in $(seq 300); do
    if [ -s "$1" ]; then return; fi
    sleep 0.1
  done
  fail "nothing was written to $1"
}
