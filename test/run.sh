#!/bin/sh
# Tests the output and exit codes of the built program, $PROGRAM. It runs in an empty folder.
set -eu

# Runs a command, saves what it prints in the files out and err, and checks its exit code.
expect_exit() {
  expected_code=$1
  shift
  code=0
  "$@" > out 2> err || code=$?
  if [ "$code" != "$expected_code" ]; then
    echo "$*: expected exit code $expected_code, but got $code: $(cat err)"
    exit 1
  fi
}

expect_text() {
  grep -qF -- "$2" "$1" || { echo "expected '$2' in $1, but got: $(cat "$1")"; exit 1; }
}

expect_exit 0 "$PROGRAM" --help
expect_text out usage

expect_exit 0 "$PROGRAM" sample --out scans
test -s scans/cover-023.pgm

expect_exit 0 "$PROGRAM" fuse scans/*.pgm --out cover.ply
expect_text err '2 holes, 0 edges'
expect_text out 'hole,-89.6'
[ "$(wc -l < err)" -eq 1 ] || { echo "the sample got a warning: $(cat err)"; exit 1; }

expect_exit 1 "$PROGRAM" fuse scans/cover-000.pgm --out cover.ply
expect_text err 'too little evidence'

# A link to a scan is still that scan.
ln -s scans/cover-000.pgm link.ply
expect_exit 2 "$PROGRAM" fuse scans/*.pgm --out link.ply
expect_text err 'is the scan'

# It's kept even when that scan is left out of the run.
cp scans/cover-000.pgm kept.pgm
expect_exit 2 "$PROGRAM" fuse scans/cover-01*.pgm --out link.ply
cmp kept.pgm scans/cover-000.pgm

# A scan can come through a pipe.
expect_exit 0 "$PROGRAM" fuse scans/cover-000.pgm --min-scans 1 --out file.ply
mkfifo pipe.pgm
cat scans/cover-000.pgm > pipe.pgm &
expect_exit 0 "$PROGRAM" fuse pipe.pgm --min-scans 1 --out pipe.ply
cmp file.ply pipe.ply

# It's shrunk the same way too.
expect_exit 0 "$PROGRAM" fuse scans/cover-000.pgm --min-scans 1 --shrink 3 --out file.ply
cat scans/cover-000.pgm > pipe.pgm &
expect_exit 0 "$PROGRAM" fuse pipe.pgm --min-scans 1 --shrink 3 --out pipe.ply
cmp file.ply pipe.ply
