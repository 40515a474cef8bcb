# What the shell scripts share. Each runs in an empty folder, with the built program in $PROGRAM.
report='root/Furnishing report.txt'

# wait_for TEST...: waits up to 30 seconds for the test to pass.
wait_for() {
  for _ in $(seq 300); do
    if "$@"; then return; fi
    sleep 0.1
  done
  echo "still not true: $*"
  cat log "$report"
  exit 1
}

says() { grep -qsF -- "$2" "$1"; }
reported() { grep -sF -A1 -- "$1" "$report" | grep -qF -- "$2"; }

# Starts a watcher on root, which is ended with the script even if it has been paused.
start() {
  : > log
  "$PROGRAM" root --settle 1s 2> log &
  watcher=$!
  trap '{ kill -CONT $watcher && kill $watcher; } 2> /dev/null || true' EXIT
  wait_for says log watching
}

stop() {
  kill -TERM $watcher
  status=0
  wait $watcher || status=$?
  test $status = 143  # This is how the shell reports SIGTERM.
}
