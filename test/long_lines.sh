#!/bin/sh
# A warning doesn't wait for a long line to be parsed. Only the built program can show that, since
# work takes no time in a simulation. The order of its output is checked, and not the time.
set -eu

cat > items.json <<'END'
[
  {"name": "odometer", "size": 16, "importance": 1, "essential": true, "counter": true},
  {"name": "route", "size": 60000000, "importance": 9}
]
END
mkfifo in out

# Prints the first line of the saver's output that matches either pattern.
await() {
  while read -r line <&4; do
    case $line in $1 | ${2:-$1}) echo "$line"; return ;; esac
  done
  echo "the saver never said: $1" >&2
  exit 1
}

# The line is BEFORE, 50 MB of PIECE, and AFTER. The refusal of a blank line shows when it's parsed.
warn_during() {
  { printf %s "$1"; yes "$2" | tr -d '\n' | head -c 50000000; printf '%s\n\n' "$3"; } > line
  rm -rf car
  "$PROGRAM" init car items.json
  "$PROGRAM" run car --interval 1h < in > out &
  saver=$!
  trap 'kill -9 $saver 2> /dev/null || true' EXIT
  exec 3> in 4< out
  echo '{"odometer": 1}' >&3
  await 'acknowledged 1' > /dev/null

  cat line >&3
  sleep 0.1  # so that the parsing has begun
  kill -30 $saver  # SIGPWR, which not every shell knows by name
  case $(await 'saved odometer=1 *' 'refused *') in
    saved*) ;;
    *) echo "the odometer waited for $1$2$2..."; exit 1 ;;
  esac

  await 'refused 3 *' > /dev/null
  exec 3>&-
  wait $saver
  exec 4<&-
}

warn_during '{"route": [' '1,' '1]}'
