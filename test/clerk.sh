#!/bin/sh
# A clerk's round on a real terminal, with a long journal and a stock order of many screens.
. "$(dirname "$0")/helpers.sh"

orders=${ORDERS:-20000}
sources=${SOURCES:-50}
lines=${LINES_EACH:-40}

# expect_listing CODE TEXT COMMAND...
# Expects the command to exit with this code, and its listing to have this text, but for padding.
expect_listing() {
  expected=$1 text=$2
  shift 2
  drive "$1" --journal journal "$@"
  expect_exit "$1" "$expected"
  tr -s ' ' < "$1.out" > "$1.rows"
  expect_text "$1.rows" "$text"
}

mkdir depot
awk -v sources="$sources" -v lines="$lines" 'BEGIN {
  printf "{\"customers\":[\"C1\"],\"products\":{},\"orders\":["
  for (at = 0; at < sources; at++) {
    printf "%s[%d,{\"customer\":\"C1\",\"reference\":\"\",\"changed_by\":\"ANN\",", at ? "," : "", 1001 + at
    printf "\"status\":\"released\",\"lines\":["
    for (line = 0; line < lines; line++)
      printf "%s{\"product\":\"RICE\",\"pack_size\":999999,\"packs\":999999,\"allocated\":999999}", line ? "," : ""
    printf "]}]"
  }
  print "]}"
}' > depot/depot.json
cp depot/depot.json before.json

echo order,customer,product,units > orders.csv
seq -f 'F%.0f,C1,RICE,999999' "$orders" >> orders.csv

# With no folder the stand-in ends at once, so the orders are only journaled.
expect_listing 3 'pending: not keyed yet' key orders.csv --operator robot --run ./stockroom

expect_listing 0 'clerk: handed over' hand-over F1
expect_listing 0 'clerk: handed over' hand-over F2
expect_listing 0 'RICE 999999 0 999999 0 written off' write-off F2
expect_listing 0 'pending: not keyed yet' retry F3

from=$(seq -s , 1001 $((1000 + sources)))
excess=$((sources * lines * 999999 * 999999 - 999999))
expect_listing 0 "$((1000 + sources)), $excess more than ordered" \
  settle F1 --from "$from" --operator robot --run ./stockroom -- depot
cmp depot/depot.json before.json

expect_listing 3 "RICE $((orders * 999999)) 999999 999999 $(((orders - 2) * 999999))" report
expect_listing 3 "RICE $(((orders - 2) * 999999)) 0 0 $(((orders - 2) * 999999))" report --open

# F1 gives up its stock orders, so that F2 can be settled from them.
expect_listing 0 'RICE 999999 0 0 999999 clerk: handed over' reopen F1
expect_listing 0 'RICE 999999 0 0 999999 clerk: handed over' reopen F2
expect_listing 0 "$((1000 + sources)), $excess more than ordered" \
  settle F2 --from "$from" --operator robot --run ./stockroom -- depot
expect_listing 3 "RICE $((orders * 999999)) 999999 0 $(((orders - 1) * 999999))" report
