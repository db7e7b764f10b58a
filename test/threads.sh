#!/bin/sh
# Fuses millions of triangles on real threads, which the other tests don't have. Neither the number
# of threads nor the order of the scans may change a byte.
set -eu

"$PROGRAM" sample --out scans --scans 24 --pixels 640
"$PROGRAM" fuse scans/*.pgm --voxel 0.5 --threads 1 --out one.ply > one.csv
test "$(wc -c < one.ply)" -gt 80000000

for threads in 2 3 8; do
  # Each count gets its own order, by sorting the scans on a hash of their names.
  shuffled=$(for scan in scans/*.pgm; do
    echo "$(echo "$threads $scan" | cksum) $scan"
  done | sort -n | cut -d ' ' -f 3)

  # STET_CORES lets it start that many, even on a machine with fewer.
  STET_CORES=$threads "$PROGRAM" fuse $shuffled --voxel 0.5 --threads "$threads" --out many.ply \
    > many.csv
  cmp one.ply many.ply
  cmp one.csv many.csv
done
