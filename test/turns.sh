#!/bin/sh
# Runs that have different journals and one stock program take turns, on the real system's locks.
. "$(dirname "$0")/helpers.sh"

# bin/stock is the stand-in, but hangs on request. `link` leads to it, and other/stock is a copy.
mkdir bin other depot elsewhere
cat > bin/stock <<END
#!/bin/sh
if [ "\$1" = hang ]; then stat -L -c '%F %a' /dev/fd/4 > hanging; exec sleep 120; fi
exec "$top/stockroom" "\$@"
END
chmod +x bin/stock
cp bin/stock other/stock
ln -s bin/stock link

echo '{"customers":["C1"],"products":{"RICE":{"pack_size":1,"packs_in_stock":999}}}' > depot/depot.json
echo order,customer,product,units | tee none.csv > orders.csv
seq -f 'F%g,C1,RICE,5' 50 >> orders.csv

# drive_with JOURNAL PROGRAM
# Keys the orders, in a run that's named after its journal.
drive_with() {
  drive "$1" key "$top/orders.csv" --journal "$top/$1" --operator robot --run "$2" -- "$top/depot"
}

count() { grep -oF -- "$1" depot/depot.json | wc -l; }

expect_kept_out() {
  expect_exit "$1" 2
  [ "$(cat "$1.err")" = "keyonce: another run is using the stock program" ] ||
    fail "$1 wasn't kept out: $(cat "$1.err")"
  [ ! -e "$1/orders.journal" ] || fail "$1 was kept out, but has a journal"
}

# A run hangs. Its stock program has been given the lock, which any user can take after it.
umask 077
"$PROGRAM" key orders.csv --journal stuck --operator robot --timeout 2m --run bin/stock -- hang \
  > /dev/null 2>&1 &
stuck=$!
trap 'kill -KILL "$stuck" 2> /dev/null || true' EXIT
await_file hanging
[ "$(cat hanging)" = "directory 755" ] || fail "the stock program was given: $(cat hanging)"

# The others are kept out, however they name its program.
started=$(date +%s)
drive_with same bin/stock & waiting=$!
drive_with linked ./link & waiting="$waiting $!"
(PATH=$top/bin:$PATH; drive_with by-path stock) & waiting="$waiting $!"
(cd elsewhere; export HOME=$PWD TMPDIR=$PWD; drive_with moved ../bin/stock) & waiting="$waiting $!"
wait $waiting
[ $(($(date +%s) - started)) -ge 5 ] || fail "they didn't wait 5 s"
for journal in same linked by-path moved; do expect_kept_out "$journal"; done
[ "$(count '"reference"')" = 0 ] || fail "a run that was kept out keyed something"

# Neither `report` nor a run of another program is kept out.
drive report report --journal stuck
expect_exit report 3
drive unrelated key none.csv --journal unrelated --operator robot --run other/stock
expect_exit unrelated 0

# Once it's killed, two runs start together. One keys the orders, and the other keys nothing.
kill -KILL "$stuck"
trap - EXIT
drive_with first bin/stock &
drive_with second bin/stock &
wait
if exited first 0; then late=second; else late=first; expect_exit second 0; fi
if exited "$late" 1; then
  [ "$(grep -c "wasn't keyed with this journal" "$late.out")" = 50 ] || fail "$(cat "$late.out")"
else
  expect_kept_out "$late"
fi

[ "$(count '"reference"')" = 50 ] || fail "the depot has $(count '"reference"') orders"
once='"status":"released","lines":[{"product":"RICE","pack_size":1,"packs":5,"allocated":5}]'
[ "$(count "$once")" = 50 ] || fail "only $(count "$once") orders have their line once"
