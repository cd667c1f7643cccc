#!/bin/sh
# Plays a short trip, with a dip in the power and then a cut, for which SIGKILL stands in.
#
#     example/demo.sh PROGRAM [WINDOW]
#
# The window is tiny by default, since a computer's disk is much quicker than a dashboard's.
set -eu
program=$1
window=${2:-2ms}

folder=$(mktemp -d)
trap 'rm -r "$folder"' EXIT
"$program" init "$folder/car" "$(dirname "$0")/items.json"
mkfifo "$folder/changes"

step() { sleep 0.4; printf '\n# %s\n' "$1"; }
warn() { kill -30 $saver; }  # SIGPWR, which not every shell knows by name
set_route() { printf '{"route": "%s%1990000s"}\n' "$1" '' >&3; }

step 'The first start'
"$program" run "$folder/car" --window "$window" < "$folder/changes" &
saver=$!
exec 3> "$folder/changes"

step 'The driver settles in, and picks a 2 MB route'
echo '{"odometer": 48200, "trip": 0, "seat": 7, "mirrors": [12, -3], "radio": "Jazz FM"}' >&3
set_route 'to work'

step 'The starter motor makes the power dip'
warn
step 'The power returns'
kill -USR1 $saver

step 'The car is driven, and gets a new route'
echo '{"odometer": 48231, "trip": 31, "trip_fuel": 2.1}' >&3
set_route 'to the coast'

step 'The power fails'
warn
step 'The next start'
kill -9 $saver
wait $saver 2> /dev/null || true
"$program" report "$folder/car" | tr -s ' '
