#!/bin/sh
# Runs that have different journals and one stock program take turns, on the real system's locks.
set -eu

# The other scripts run beside this one, so it has stock programs of its own. They hang on request.
mkdir bin other depot elsewhere
cat > bin/stock <<END
#!/bin/sh
if [ "\$1" = hang ]; then stat -L -c '%F %a' /dev/fd/4 > hanging; exec sleep 120; fi
exec "$BIN/stockroom" "\$@"
END
chmod +x bin/stock
cp bin/stock other/stock
ln -s bin/stock link

echo '{"customers":["C1"],"products":{"RICE":{"pack_size":1,"packs_in_stock":999}}}' > depot/depot.json
echo order,customer,product,units | tee none.csv > orders.csv
seq -f 'F%g,C1,RICE,5' 50 >> orders.csv
top=$PWD

# Keys the orders with this journal and this program, and leaves the exit code in JOURNAL.code.
key() {
  code=0
  "$PROGRAM" key "$top/orders.csv" --journal "$top/$1" --operator robot --run "$2" -- "$top/depot" \
    > "$top/$1.out" 2> "$top/$1.err" || code=$?
  echo "$code" > "$top/$1.code"
}

fail() { echo "$*"; exit 1; }
count() { grep -oF -- "$1" depot/depot.json | wc -l; }

expect_kept_out() {
  [ "$(cat "$1.code") $(cat "$1.err")" = "2 keyonce: another run is using the stock program" ] ||
    fail "$1 wasn't kept out: exit code $(cat "$1.code"): $(cat "$1.err")"
  [ ! -e "$1/orders.journal" ] || fail "$1 was kept out, but has a journal"
}

# A run hangs. Its stock program has been given the lock, which any user can take after it.
umask 077
"$PROGRAM" key orders.csv --journal stuck --operator robot --timeout 2m --run bin/stock -- hang \
  > /dev/null 2>&1 &
stuck=$!
trap 'kill -KILL "$stuck" 2> /dev/null || true' EXIT
for _ in $(seq 300); do
  if [ -s hanging ]; then break; fi
  sleep 0.1
done
[ "$(cat hanging)" = "directory 755" ] || fail "the stock program was given: $(cat hanging)"

# The others are kept out, however they name its program.
started=$(date +%s)
key same bin/stock & waiting=$!
key linked ./link & waiting="$waiting $!"
(PATH=$top/bin:$PATH; key by-path stock) & waiting="$waiting $!"
(cd elsewhere; export HOME=$PWD TMPDIR=$PWD; key moved ../bin/stock) & waiting="$waiting $!"
wait $waiting
[ $(($(date +%s) - started)) -ge 5 ] || fail "they didn't wait 5 s"
for journal in same linked by-path moved; do expect_kept_out "$journal"; done
[ "$(count '"reference"')" = 0 ] || fail "a run that was kept out keyed something"

# Neither `report` nor a run of another program is kept out.
"$PROGRAM" report --journal stuck > report || [ $? = 3 ]
"$PROGRAM" key none.csv --journal unrelated --operator robot --run other/stock > /dev/null

# Once it's killed, two runs start together. One keys the orders, and the other keys nothing.
kill -KILL "$stuck"
trap - EXIT
key first bin/stock &
key second bin/stock &
wait
if [ "$(cat first.code)" = 0 ]; then late=second; else late=first; [ "$(cat second.code)" = 0 ]; fi
if [ "$(cat "$late.code")" = 1 ]; then
  [ "$(grep -c "wasn't keyed with this journal" "$late.out")" = 50 ] || fail "$(cat "$late.out")"
else
  expect_kept_out "$late"
fi

[ "$(count '"reference"')" = 50 ] || fail "the depot has $(count '"reference"') orders"
once='"status":"released","lines":[{"product":"RICE","pack_size":1,"packs":5,"allocated":5}]'
[ "$(count "$once")" = 50 ] || fail "only $(count "$once") orders have their line once"
