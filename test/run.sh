#!/bin/sh
# Tries the built program, $PROGRAM, with real signals, pipes and locks. It runs in an empty folder.
set -eu
. "$(dirname "$0")/helpers.sh"

cat > items.json <<'END'
[
  {"name": "odometer", "size": 16, "importance": 1, "essential": true, "counter": true},
  {"name": "route", "size": 30000002, "importance": 9}
]
END
"$PROGRAM" init car items.json

cut_power() {
  kill -9 $saver
  wait $saver 2> /dev/null || true
  exec 3>&- 4<&-
}

expect_report() {
  "$PROGRAM" report car > report
  grep -q "$1" report || { echo "expected '$1' in: $(cut -c 1-80 report)"; exit 1; }
}

# With no time at all, only the essential item is saved.
start --window 1us
echo '{"odometer": 1, "route": "home"}' >&3
await 'acknowledged 1'
warn
await 'finished without route'
cut_power
expect_report '^current odometer .* 1$'
expect_report '^older route unset'

# When the power returns, the rest follows, even at its full size.
start --window 1us
{ printf '{"route": "'; head -c 30000000 /dev/zero | tr '\0' x; echo '"}'; } >&3
await 'acknowledged 1'
warn
await 'finished without route'
kill -USR1 $saver
await 'saved route *'
cut_power
expect_report '^current route '
test "$(wc -c < report)" -gt 30000000

# A dip that's over before the saver gets to run doesn't cost the next warning its window.
start --window 300ms
kill -STOP $saver
sleep 0.1
warn
kill -USR1 $saver
kill -CONT $saver
await finished
sleep 0.4
echo '{"route": "work"}' >&3
await 'acknowledged 1'
warn
echo '{"odometer": 2}' >&3
await 'acknowledged 2'
sleep 0.2
cut_power
expect_report '^current route .* "work"$'

# A full output pipe doesn't hold up a save, and a second saver is kept out.
start
yes nonsense | head -n 20000 >&3
echo '{"odometer": 987654321}' >&3
if "$PROGRAM" run car < /dev/null 2> error; then exit 1; fi
grep -q busy error
warn
timeout 20 sh -c 'until grep -qa 987654321 car/state; do sleep 0.1; done'
await 'saved odometer=987654321 *'
kill -TERM $saver
wait $saver
expect_report '^current odometer .* 987654321$'
