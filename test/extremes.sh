#!/bin/sh
# Plans and draws designs at the ends of the ranges that a design file allows.
set -eu

# Takes what the table should say, and then the lines of a design.
expect_plan() {
  expected=$1
  shift
  printf '%s\n' "$@" 'board 10000' | "$PROGRAM" - --out plan > out
  grep -qF -- "$expected" out || { echo "expected '$expected', but got: $(head -3 out)"; exit 1; }
  grep -q '</svg>' plan/section.svg
  grep -q '</svg>' plan/circles.svg
}

expect_plan '527 rings of 360 blocks' \
  'wall 8' 'blocks 360' 'thickness 19' 'point 100 0' 'point 9000 5000' 'point 10000 10000'
expect_plan '3 rings of 3 blocks' \
  'wall 10000' 'margin 9000' 'kerf 10000' 'blocks 3' 'thickness 10000' 'point 0 0' 'point 900 2001'
expect_plan '1 ring of 360 blocks' \
  'wall 0.1' 'margin 0' 'kerf 0' 'blocks 360' 'thickness 0.1' 'point 0 0' 'point 0.001 0.001'
expect_plan '2,001 rings, 10200.0 high' \
  'wall 8' 'margin 100' 'blocks 3' 'thickness 10000' 'point 4000 0' 'point 4900 10' 'ring 2001 disc' \
  "$(seq 2000 | awk '{ print "ring", $1, "thickness 0.1 blocks", 3 + $1 % 358 }')"
expect_plan ' 10000.0 ' \
  'wall 8' 'kerf 10000' 'blocks 3' 'thickness 19' 'point 50 0' 'point 50 38' 'ring 1-3 edge 10000'
expect_plan ' 0.1 ' \
  'wall 1' 'margin 0' 'blocks 360' 'thickness 1' 'point 1 0' 'point 1 1' 'ring 1 edge 0.1'
