#!/bin/sh
# Tuning mustn't change these checksums. They cover the vector code that only a real build runs,
# with pixels that are larger than a voxel and ones that are smaller. Renew them only for a new
# rule, and after `stet test --optimized` has compared that code with the plain version.
set -eu

expect_sums() {
  expected=$1
  shift
  "$PROGRAM" fuse scans/*.pgm --out cover.ply "$@" > holes.csv
  found=$(cat cover.ply holes.csv | cksum)
  [ "$found" = "$expected" ] || { echo "$*: expected $expected, but got $found"; exit 1; }
}

"$PROGRAM" sample --out scans --scans 12 --pixels 700
expect_sums '3421747319 252174036' --voxel 0.3
expect_sums '403391009 57194236' --voxel 0.63 --min-scans 1
expect_sums '3835465602 22566236' --voxel 1
expect_sums '3421035909 367851' --voxel 7 --min-scans 4
