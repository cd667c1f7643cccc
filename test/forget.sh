#!/bin/sh
# Forgets 499 of 500 items, one of them 20 MB, with the built program, real kills and real files.
set -eu

{
  echo '[{"name": "odometer", "size": 16, "importance": 1, "counter": true},'
  seq -f '{"name": "setting_%g", "size": 16, "importance": 1},' 498
  echo '{"name": "route", "size": 20000000, "importance": 1}]'
} > items.json
"$PROGRAM" init car items.json
for place in "Home Street" "Office Park"; do
  { printf '{"odometer": 7, "route": "'; head -c 19999987 /dev/zero | tr '\0' x; echo "$place\"}"; } |
    "$PROGRAM" run car > /dev/null
done

names="$(seq -f 'setting_%g' 498) route"
"$PROGRAM" report car > before
sed 's/^current route .*/current route unset/' before > after
cp car/state old_state

for delay in 0.02 0.05 0.08 0.12 0.2; do
  cp old_state car/state
  timeout --foreground -s KILL $delay "$PROGRAM" update car items.json > /dev/null || true
  timeout --foreground -s KILL $delay "$PROGRAM" forget car $names > output || true
  "$PROGRAM" report car > report
  if ! cmp -s report after; then
    cmp report before
    test ! -s output
  fi

  "$PROGRAM" forget car $names > output
  printf 'forgot %s\n' $names | cmp - output
  "$PROGRAM" report car | cmp - after
  test "$(ls -A car)" = state
  if grep -q -e "Home Street" -e "Office Park" car/state; then exit 1; fi
done

# A second name for the state would keep the old file, but a symbolic link or a pipe holds nothing.
ln car/state car/backup
if "$PROGRAM" forget car route 2> error; then exit 1; fi
grep -q "backup, state" error
ln -sf state car/backup
mkfifo car/input
test "$("$PROGRAM" forget car route)" = "forgot route"
