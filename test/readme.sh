#!/bin/sh
# Each program that README.md shows has to be released in a new project, and print what its comment
# says.
set -e

package=$PWD
project=$(mktemp -d)
trap 'rm -rf "$project"' EXIT
cd "$project"
head -n 1 "$package/package.stet" > package.stet
mkdir src
echo 'fn main() {}' > src/main.stet
stet add "$package" local/hypercall > /dev/null

awk '/^```/ { file = /stet/ ? "example" ++count : ""; next } file { print > file }' \
  "$package/README.md"

programs=$(grep -l '^fn main' example*)
for example in $programs; do
  cp "$example" src/main.stet
  expected=$(sed -n 's|.*Console.print.*  // ||p' "$example")
  if ! stet release > log 2>&1 || ! out/main > log || [ "$(cat log)" != "$expected" ]; then
    echo "expected a release that prints '$expected' for README.md's $example"
    cat log
    exit 1
  fi
done
