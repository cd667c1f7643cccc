#!/bin/sh
# A warning doesn't wait for a long line to be parsed. Only the built program can show that, since
# work takes no time in a simulation. The order of its output is checked, and not the time.
set -eu
. "$(dirname "$0")/helpers.sh"

cat > items.json <<'END'
[
  {"name": "odometer", "size": 16, "importance": 1, "essential": true, "counter": true},
  {"name": "route", "size": 60000000, "importance": 9}
]
END
"$PROGRAM" init car items.json

# The route is 50 MB of numbers. The refusal of the blank line after it shows when it's parsed.
{ printf '{"route": ['; yes 1, | tr -d '\n' | head -c 50000000; printf '1]}\n\n'; } > lines

start
echo '{"odometer": 1}' >&3
await 'acknowledged 1'

cat lines >&3
sleep 0.1  # so that the parsing has begun
warn
await 'saved odometer=1 *' 'refused *'
case $line in refused*) echo "the odometer waited for the route"; exit 1 ;; esac

await 'refused 3 *'
exec 3>&-
wait $saver
