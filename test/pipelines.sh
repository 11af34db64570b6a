#!/bin/sh
# Watches real pipelines with the built program, $PROGRAM.
set -eu
camera="$(dirname "$0")/camera.py"

# Watches the camera in a mode, saves the report in the file out, and checks the exit code.
watch_camera() {
  python3 "$camera" "$1" 60 &
  pid=$!
  until [ "$(cat "/proc/$pid/comm")" = capture ]; do kill -0 "$pid"; sleep 0.05; done
  code=0
  "$PROGRAM" --for 5s "$pid" > out || code=$?
  kill "$pid"
  wait "$pid" 2> /dev/null || true
  [ "$code" = "$2" ] || { echo "$1: expected exit code $2, but got $code"; cat out; exit 1; }
}

expect_line() {
  grep -qE -- "$1" out || { echo "expected '$1' in:"; cat out; exit 1; }
}

expect_one_group() {
  [ "$(grep -c '^Overdue at' out)" = 1 ] || { echo "expected one group in:"; cat out; exit 1; }
}

watch_camera mapping 1
expect_line '^"frame": GROWING LEAK$'
expect_line 'route +capture \([0-9]+ ms\) -> encoder \(keeps\) -> writer \([0-9]+ ms\),'
expect_line '^Overdue at encoder '
expect_line 'Kept alive: [0-9]+ by a mapping$'
expect_line '^  Stopping it would free ([1-9][0-9]+) buffers, \1\.0 MiB$'
expect_one_group

watch_camera descriptor 1
expect_line '^Overdue at writer '
expect_line 'Kept alive: [0-9]+ by a descriptor$'
expect_line '^  Stopping it would free ([1-9][0-9]+) buffers, \1\.0 MiB$'
expect_one_group

watch_camera pool 0
expect_line '^Alive at the end: 4 buffers, 4.0 MiB.$'
expect_line '^"frame": fixed pool$'

watch_camera healthy 0
expect_line '^No buffer is overdue.$'
