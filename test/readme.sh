#!/bin/sh
# Each program that README.md shows has to be released in a new project, and print what its comment
# says.
set -e

. test/helpers.sh
enter_new_project
add_package

awk '/^```/ { file = /stet/ ? "example" ++count : ""; next } file { print > file }' \
  "$package/README.md"

programs=$(grep -l '^fn main' example*)
for example in $programs; do
  expected=$(sed -n 's|.*Console.print.*  // ||p' "$example")
  releases "README.md's $example" "$expected" < "$example"
done
