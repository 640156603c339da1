#!/bin/sh
# Runs the built driver and stand-in on a real pseudo-terminal, in an empty folder.
set -eu

# kills.sh runs beside this script, and runs of the same stock program would have to take turns.
cp "$BIN/stockroom" stockroom

mkdir depot
echo '{"customers":["C1"],"products":{"BEANS":{"pack_size":12,"packs_in_stock":1}}}' > depot/depot.json
printf 'order,customer,product,units\nF1,C1,BEANS,30\n' > orders.csv

# Runs the driver with these further arguments, and checks its exit code.
key() {
  expected=$1
  shift
  code=0
  "$PROGRAM" key orders.csv --journal journal --operator robot "$@" > out 2> err || code=$?
  [ "$code" = "$expected" ] || { echo "$*: exit code $code, not $expected: $(cat err)"; exit 1; }
}

expect_text() {
  grep -qF -- "$2" "$1" || { echo "expected '$2' in $1, but got: $(cat "$1")"; exit 1; }
}

key 3 --run no-such-program
expect_text err "the stock program didn't start"

key 3 --timeout 200ms --run sleep -- 60
expect_text err 'gave no prompt in 200ms'

# The stock program has a terminal of the right size, and its escape sequences don't get through.
key 3 --run sh -- -c 'printf "\033[31m%s %s\n" "$(stty size)" "$TERM"'
expect_text err 'ended, and last showed "24 80 vt100"'

# If the driver is killed, nothing that its stock program started is left once the lock is free.
"$PROGRAM" key orders.csv --journal journal --operator robot --run sh -- \
  -c 'trap "" HUP; setsid sleep 60 3>&- & echo $! > straggler; wait' > /dev/null 2>&1 &
driver=$!
for _ in $(seq 300); do
  if [ -s straggler ]; then break; fi
  sleep 0.1
done
straggler=$(cat straggler)
kill -KILL "$driver"
flock --wait 30 journal/lock true
if kill -0 "$straggler" 2> /dev/null; then echo "a process outlived the lock"; exit 1; fi

key 3 --run ./stockroom -- depot --cut 2
expect_text out 'pending: may be partly keyed'

key 0 --run ./stockroom -- depot
expect_text out '30        12       18           0  12 out of stock, 6 over whole packs of 12'
expect_text depot/depot.json '"status":"released","lines":[{"product":"BEANS","pack_size":12,"packs":2,"allocated":1}]}]]'
"$PROGRAM" report --journal journal | diff - out
