#!/bin/sh
# README.md's first design and its table are just what the example holds and the program prints.
set -eu

project="$(dirname "$0")/.."
readme=$(sed 's/^    //' "$project/README.md")

expect_shown() {
  case $readme in
    *"$1"*) ;;
    *) echo "README.md should show: $1"; exit 1 ;;
  esac
}

design=$(cat "$project/examples/cup.bowl")
table=$("$PROGRAM" "$project/examples/cup.bowl")
expect_shown "$design"
expect_shown "$table"
