#!/bin/sh
# Tests the output and exit codes of the built program, $PROGRAM. It runs in an empty folder.
set -eu

# Runs a command, saves what it prints in the files out and err, and checks its exit code.
expect_exit() {
  expected_code=$1
  shift
  code=0
  "$@" > out 2> err || code=$?
  if [ "$code" != "$expected_code" ]; then
    echo "$*: expected exit code $expected_code, but got $code: $(cat err)"
    exit 1
  fi
}

expect_text() {
  grep -qF -- "$2" "$1" || { echo "expected '$2' in $1, but got: $(cat "$1")"; exit 1; }
}

cat > wagon.scene <<'END'
fps 24
shutter 1/48 s
wheel front 12 spokes circumference 3 m
at 0 s speed 21.6 km/h
at 2 s speed 21.6 km/h
END
expect_exit 0 "$PROGRAM" wagon.scene
expect_text out 'front  0-47    0.00-2.00  frozen'

expect_exit 0 "$PROGRAM" wagon.scene --out frames
expect_text err 'wrote 48 frames'
[ "$(ls frames | wc -l)" -eq 48 ]
[ "$(wc -c < frames/frame-00047.ppm)" -eq $((15 + 960 * 540 * 3)) ]

# This is the longest shot, and then one with a frame more.
cat > long.scene <<'END'
fps 25
shutter 180 deg
wheel rear 12 spokes circumference 3 m
at 0 s speed 6 m/s
at 800000 s speed 6 m/s
END
expect_exit 0 "$PROGRAM" long.scene --out last --first 19999999
expect_text out 'Misleading frames: rear 20000000.'
[ -f last/frame-19999999.ppm ]

# With a drift, the longest shot is at risk throughout.
{ sed 's/6 m\/s/6.6 m\/s/' long.scene; echo 'drift 2%'; } > drifting.scene
expect_exit 0 "$PROGRAM" drifting.scene
expect_text out 'Frames at risk: rear 20000000.'
expect_text out '0-19999999  0.00-800000.00  6.699 m/s  6.563 m/s  9.062 m/s'

echo 'at 800000.04 s speed 6 m/s' >> long.scene
expect_exit 1 "$PROGRAM" long.scene
expect_text err 'long.scene:6: a shot may have 20,000,000 frames at most'
[ ! -s out ]

expect_exit 2 "$PROGRAM" missing
expect_text err 'no such file or folder'

expect_exit 0 "$PROGRAM" --help
expect_text out usage
