#!/bin/sh
# The saver exits even if nobody reads the pipe that has both its output and its errors.
set -eu

echo '[{"name": "odometer", "size": 16, "importance": 1, "counter": true}]' > items.json
"$PROGRAM" init car items.json
{ yes nonsense | head -n 20000; echo '{"odometer": 7}'; } > lines
mkfifo out
exec 4<> out

code=0
timeout --foreground -s KILL 40 sh -c 'exec "$PROGRAM" run car < lines > out 2>&1' || code=$?
test $code = 101 || { echo "expected the exit code for lost output, and got $code"; exit 1; }
"$PROGRAM" report car | grep -q '^current odometer .* 7$'
