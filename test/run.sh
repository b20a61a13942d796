#!/bin/sh
# Tests the output and exit codes of the built program, $PROGRAM. It runs in an empty folder.
set -eu

salad="$(dirname "$0")/../examples/salad.bowl"

# Runs a command, saves what it prints in the files out and err, and checks its exit code.
expect_exit() {
  expected_code=$1
  shift
  code=0
  "$@" > out 2> err || code=$?
  if [ "$code" != "$expected_code" ]; then
    echo "$*: expected exit code $expected_code, but got $code: $(cat err)"
    exit 1
  fi
}

expect_text() {
  grep -qF -- "$2" "$1" || { echo "expected '$2' in $1, but got: $(cat "$1")"; exit 1; }
}

expect_exit 0 "$PROGRAM" "$salad" --out plan
expect_text out '6 rings of 12 blocks'
diff out plan/table.txt
expect_text plan/section.svg '</svg>'
expect_text plan/circles.svg 'Ring 6'

expect_exit 0 "$PROGRAM" "$(dirname "$0")/../examples/patterned.bowl" --out plan
expect_text out '8 rings, 106.0 high'
expect_text plan/circles.svg 'one solid disc, 19.0 thick, board 170.0 walnut'

cp "$salad" table.txt
expect_exit 2 "$PROGRAM" - --out . < table.txt
expect_text err 'would overwrite the design'
diff "$salad" table.txt

cat table.txt | expect_exit 2 "$PROGRAM" /dev/stdin --out .
expect_text err 'would overwrite the design'
diff "$salad" table.txt

grep -v 'board 90' "$salad" > narrow.bowl
expect_exit 1 "$PROGRAM" narrow.bowl
expect_text err 'no board is wide enough'

expect_exit 2 "$PROGRAM" missing
expect_text err 'no such file or folder'

expect_exit 0 "$PROGRAM" --help
expect_text out usage
