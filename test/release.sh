#!/bin/sh
# A program that rules out panics as README.md says can be released. It's built as a project of its
# own, since only there is the package a dependency, whose code the program can't change.
set -eu

package=$(pwd)
folder=$(mktemp -d)
trap 'rm -rf "$folder"' EXIT
stet new "$folder/caller" tool empty > /dev/null
cd "$folder/caller"
stet add "$package" net/redblue > /dev/null

sed 's|^import redblue |import net/redblue |' "$package/examples/no_panics.stet" > src/main.stet
stet release
test "$(out/main)" = "to node 0"

# README.md's limit: the same program is refused if it says `must not panic`.
sed 's/^must .*/must not panic/' src/main.stet > "$folder/strict.stet"
mv "$folder/strict.stet" src/main.stet
if stet release > "$folder/refusal" 2>&1; then
  echo 'README.md says that `must not panic` is refused, but it was released'
  exit 1
fi
grep -F '`new` may panic' "$folder/refusal"

# The way that works also does for a program that makes every call, on any numbers.
{
  grep '^must ' "$package/examples/no_panics.stet"
  sed 's|^import ../redblue |import net/redblue |' "$package/rules/no_panics.stet"
  echo 'fn main() { Console.print("{ask_about_any_numbers(1, [], 0, 0, :red, true, 0)}") }'
} > src/main.stet
stet release
test "$(out/main)" = true
