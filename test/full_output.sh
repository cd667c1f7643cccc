#!/bin/sh
# A saver whose output can't be written says so once, and saves all the same.
set -eu

"$PROGRAM" init car "$(dirname "$0")/../example/items.json"
echo '{"odometer": 5}' | "$PROGRAM" run car > /dev/full 2> error
test "$(wc -l < error)" = 1
grep -q '^dashsave: output was lost: ' error
"$PROGRAM" report car > report
grep -q '^current odometer .* 5$' report
