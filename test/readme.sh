#!/bin/sh
# Runs README.md's examples as they're shown, and checks that they print what it says.
set -eu

readme="$(dirname "$0")/../README.md"
mkdir tmp
ln -s "$PROGRAM" tmp/main

grep -E '^    .*tmp/' "$readme" | grep -v '^    scanfuse:' > examples.sh
grep -E '^    (scanfuse:|kind,|hole,|edge,|cut,|[0-9,]+ vertices)' "$readme" | cut -c 5- > shown
test -s shown
sh -e examples.sh > printed 2>&1
diff shown printed
