#!/bin/sh
# Runs the built program on real files: with simulated power cuts, with real kills, and many at once.
set -eu

expect_equal() {
  [ "$1" = "$2" ] || { echo "$3: expected $2, but got $1"; exit 1; }
}

# The pages are so small that these jumps keep causing rewrites and erases.
"$PROGRAM" format small --blocks 2 --block-size 80
"$PROGRAM" create small face steps:counter accent:color
"$PROGRAM" set small face accent ff8800
steps=0
for round in $(seq 300); do
  code=0
  "$PROGRAM" add small face steps 1000 --cut-after $((round * 37 % 900)) --seed "$round" 2> err || code=$?
  if [ "$code" = 0 ]; then steps=$((steps + 1000)); else expect_equal "$code" 3 "the exit code"; fi
  expect_equal "$("$PROGRAM" get small face steps)" "$steps" "the steps in round $round"
done
expect_equal "$("$PROGRAM" get small face accent)" '#ff8800' "the color after the cuts"
[ "$steps" -gt 50000 ] && [ "$steps" -lt 300000 ] || { echo "the cuts missed: $steps steps"; exit 1; }

# Twenty runs at once lose none of each other's steps.
for _ in $(seq 20); do "$PROGRAM" add small face steps 1000 & done
wait
steps=$((steps + 20000))
expect_equal "$("$PROGRAM" get small face steps)" "$steps" "the steps after runs at once"

# A script that's killed has saved a whole number of its lines.
yes 'add face steps 1000' | head -n 20000 > script
for delay in 0.02 0.05 0.1 0.2; do
  timeout -s KILL "$delay" "$PROGRAM" run small < script || true
  found=$("$PROGRAM" get small face steps)
  [ "$found" -ge "$steps" ] || { echo "a kill lost steps: $found after $steps"; exit 1; }
  expect_equal $((found % 1000)) 0 "the odd steps after a kill"
  steps=$found
done
expect_equal "$("$PROGRAM" get small face accent)" '#ff8800' "the color after the kills"
