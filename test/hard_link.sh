#!/bin/sh
# A hard link to the state is only a backup, which the next start leaves behind.
set -eu

"$PROGRAM" init car "$(dirname "$0")/../example/items.json"
echo '{"odometer": 100}' | "$PROGRAM" run car > /dev/null
mkdir old
ln car/state old/state
cp car/state before

echo '{"odometer": 200}' | "$PROGRAM" run car > /dev/null
cmp old/state before
"$PROGRAM" report old > report
grep -q '^current odometer .* 100$' report
"$PROGRAM" report car > report
grep -q '^current odometer .* 200$' report
