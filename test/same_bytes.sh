#!/bin/sh
# The checksums are of what the program wrote before it was tuned. They cover the vector code that
# only a real build runs, with pixels that are larger than a voxel and ones that are smaller.
set -eu

expect_sums() {
  expected=$1
  shift
  "$PROGRAM" fuse scans/*.pgm --out cover.ply "$@" > holes.csv
  found=$(cat cover.ply holes.csv | cksum)
  [ "$found" = "$expected" ] || { echo "$*: expected $expected, but got $found"; exit 1; }
}

"$PROGRAM" sample --out scans --scans 12 --pixels 700
expect_sums '1947105652 252174036' --voxel 0.3
expect_sums '1235236231 57194236' --voxel 0.63 --min-scans 1
expect_sums '3711484956 22566236' --voxel 1
expect_sums '1342015846 370530' --voxel 7 --min-scans 4
