#!/bin/sh
# Callers copy README.md's examples, so each is also a program in examples/, where it's tested. This
# checks that the two say the same, apart from the name that they import the package by.
set -eu

shown=$(mktemp)
trap 'rm -f "$shown"' EXIT
awk '/^```/ { inside = $0 == "```stet"; next } inside' README.md > "$shown"

for name in detour table flows router no_panics; do
  sed 's|^import redblue |import net/redblue |' "examples/$name.stet"
done | diff -u - "$shown"
