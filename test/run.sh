#!/bin/sh
# Runs the built driver and stand-in on a real pseudo-terminal, in an empty folder.
. "$(dirname "$0")/helpers.sh"

mkdir depot
echo '{"customers":["C1"],"products":{"BEANS":{"pack_size":12,"packs_in_stock":1}}}' > depot/depot.json
printf 'order,customer,product,units\nF1,C1,BEANS,30\n' > orders.csv

key="key orders.csv --journal journal --operator robot"

drive missing $key --run no-such-program
expect_exit missing 3
expect_text missing.err "the stock program didn't start"

drive silent $key --timeout 200ms --run sleep -- 60
expect_exit silent 3
expect_text silent.err 'gave no prompt in 200ms'

# The stock program has a terminal of the right size, and its escape sequences don't get through.
drive terminal $key --run sh -- -c 'printf "\033[31m%s %s\n" "$(stty size)" "$TERM"'
expect_exit terminal 3
expect_text terminal.err 'ended, and last showed "24 80 vt100"'

# If the driver is killed, nothing that its stock program started is left once the lock is free.
"$PROGRAM" $key --run sh -- \
  -c 'trap "" HUP; setsid sleep 60 3>&- & echo $! > straggler; wait' > /dev/null 2>&1 &
driver=$!
await_file straggler
straggler=$(cat straggler)
kill -KILL "$driver"
flock --wait 30 journal/lock true
if kill -0 "$straggler" 2> /dev/null; then fail "a process outlived the lock"; fi

drive cut $key --run ./stockroom -- depot --cut 2
expect_exit cut 3
expect_text cut.out 'pending: may be partly keyed'

drive resumed $key --run ./stockroom -- depot
expect_exit resumed 0
expect_text resumed.out '30        12       18           0  12 out of stock, 6 over whole packs of 12'
expect_text depot/depot.json '"status":"released","lines":[{"product":"BEANS","pack_size":12,"packs":2,"allocated":1}]}]]'

drive report report --journal journal
expect_exit report 0
diff report.out resumed.out
