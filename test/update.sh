#!/bin/sh
# Updates a state of 500 items, one of them 20 MB, with the built program, real kills and real locks.
set -eu

# Prints a list that has these members in its last item.
list() {
  echo '[{"name": "odometer", "size": 16, "importance": 1, "counter": true},'
  seq -f '{"name": "setting_%g", "size": 16, "importance": 1},' 498
  echo "{$1, \"importance\": 1}]"
}

list '"name": "route", "size": 20000000' > old.json
list '"name": "journey", "was": "route", "size": 20000000, "related": ["odometer"]' > new.json
"$PROGRAM" init car old.json
{ printf '{"odometer": 7, "route": "'; head -c 19999998 /dev/zero | tr '\0' x; echo '"}'; } |
  "$PROGRAM" run car > /dev/null
"$PROGRAM" report car > before
sed 's/^current route /current journey /' before > after
cp car/state old_state

# This is the lock that a saver holds.
if flock car "$PROGRAM" update car new.json 2> error; then exit 1; fi
grep -q busy error
cmp car/state old_state

for delay in 0.02 0.05 0.08 0.12 0.2; do
  cp old_state car/state
  timeout --foreground -s KILL $delay "$PROGRAM" update car new.json > output || true
  "$PROGRAM" report car > report
  if ! cmp -s report after; then
    cmp report before
    test ! -s output
  fi

  "$PROGRAM" update car new.json > output
  test "$(tail -n 1 output)" = updated
  "$PROGRAM" report car | cmp - after
  test "$(ls -A car)" = state
done
