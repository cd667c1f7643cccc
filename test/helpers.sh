# Helpers for the scripts that talk to a running saver, whose state is in the folder `car`.

# Starts a saver with these options. Its input is then descriptor 3, and its output descriptor 4.
start() {
  test -p in || mkfifo in out
  "$PROGRAM" run car --interval 1h "$@" < in > out &
  saver=$!
  trap 'kill -9 $saver 2> /dev/null || true' EXIT
  exec 3> in 4< out
  await ready
}

# Reads the saver's output up to a line that matches any of the patterns, and leaves that in $line.
await() {
  while read -r line <&4; do
    for pattern in "$@"; do
      case $line in $pattern) return ;; esac
    done
  done
  echo "the saver never said: $*"
  exit 1
}

warn() { kill -30 $saver; }  # SIGPWR, which not every shell knows by name
