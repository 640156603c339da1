#!/bin/sh
# Keys a day's orders twice: once undisturbed, and once with the driver killed again and again. The
# stock program's records and the report's units have to come out the same.
. "$(dirname "$0")/helpers.sh"

orders=${ORDERS:-40}
products=${PRODUCTS:-60}

# The first order has every product, so its lines fill several screens. The others have five.
awk -v orders="$orders" -v products="$products" 'BEGIN {
  print "order,customer,product,units"
  for (order = 0; order < orders; order++)
    for (line = 0; line < (order == 0 ? products : 5); line++)
      printf "F%d,C1,P%d,%d\n", order, (order * 7 + line) % products, 1 + (order * 13 + line * 31) % 90
}' > orders.csv

for folder in calm rough; do
  mkdir "$folder"
  awk -v products="$products" 'BEGIN {
    printf "{\"customers\":[\"C1\"],\"products\":{"
    for (at = 0; at < products; at++)
      printf "%s\"P%d\":{\"pack_size\":%d,\"packs_in_stock\":40}", at ? "," : "", at, 1 + at % 12
    print "}}"
  }' > "$folder/depot.json"
done

key="key orders.csv --operator robot --run ./stockroom"

drive calm $key --journal calm/journal -- calm
expect_exit calm 0

# Each run gets a little longer, so that a slow machine finishes too.
kills=0
while :; do
  kill_after=$((2 + kills + kills * kills / 20))e-3
  drive rough $key --journal rough/journal -- rough
  if exited rough 0; then break; fi
  # A kill can tear a record, and the run that drops it keys nothing.
  if exited rough 3 && grep -q "the journal's end is torn" rough.err; then continue; fi
  # `timeout` gives 124 in place of 137 if the driver exited just as its time ran out.
  exited rough 124 || expect_exit rough 137
  kills=$((kills + 1))
done

echo "killed $kills times"
[ "$kills" -gt 0 ]
cmp calm/depot.json rough/depot.json

# The one difference is the note on an order that was begun, killed before it went in, and begun again.
sed -n 's/.*"step":\["\(.*\)","begin"\]}$/\1/p' rough/journal/orders.journal | sort | uniq -d > again
awk 'FILENAME == "again" { again[$1]; next }
  $1 in again { $0 = $0 (NF > 9 ? ", " : "  ") "entered again" }
  { print }' again calm.out | diff - rough.out
[ "$(grep -o '"reference"' rough/depot.json | wc -l)" -eq "$orders" ]
