#!/bin/sh
# Fuses millions of triangles on real threads, which the other tests don't have. Neither the number
# of threads nor the order of the scans may change a byte.
set -eu

expect_same_results() {
  "$PROGRAM" fuse scans/*.pgm "$@" --threads 1 --out one.ply > one.csv 2> one.log

  for threads in 2 3 8; do
    # Each count gets its own order, by sorting the scans on a hash of their names.
    shuffled=$(for scan in scans/*.pgm; do
      echo "$(echo "$threads $scan" | cksum) $scan"
    done | sort -n | cut -d ' ' -f 3)

    # STET_CORES lets it start that many, even on a machine with fewer.
    STET_CORES=$threads "$PROGRAM" fuse $shuffled "$@" --threads "$threads" --out many.ply \
      > many.csv 2> many.log
    cmp one.ply many.ply
    cmp one.csv many.csv
    cmp one.log many.log
  done
}

"$PROGRAM" sample --out scans --scans 24 --pixels 640
expect_same_results --voxel 0.5
test "$(wc -c < one.ply)" -gt 80000000

# This image is far enough out for its triangles to be checked.
expect_same_results --mirror y=5000.3

# Scans whose steps are 1% too short have a false skin, so the votes go both ways.
for scan in scans/cover-00[0-2].pgm; do
  { head -n 3 "$scan"; echo '# unit 0.0198'; tail -n +5 "$scan"; } > "${scan%.pgm}-off.pgm"
done

expect_same_results --voxel 0.5 --carve --box -150,-500,5,500,500,500
head -n 1 one.log | grep -q 'coarse'  # The pixels are about 0.65 mm apart.
test "$(sed -n 2,4p one.log | grep -c 'off.pgm disagrees')" -eq 3
rm scans/*-off.pgm

# With a far longer lens, the same depths are too steep.
for scan in scans/cover-00*.pgm; do
  { printf 'P5\n# lens 50000 50000 320 320\n'; tail -n +3 "$scan"; } > "${scan%.pgm}-steep.pgm"
done

expect_same_results --shrink 3
grep -q 'too steep' one.log
grep -q 'coarse' one.log
