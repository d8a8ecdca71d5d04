#!/bin/sh
# Follows README.md in a new project. Each example that's a test has to pass. Each that's a program
# has to print what its comment says, both when it's run and when it's released.
set -e

. test/helpers.sh
enter_new_project
add_package

awk '/^```/ { file = /stet/ ? "example" ++count : ""; next } file { print > file }' \
  "$package/README.md"

for example in example*; do
  if grep -q '^fn main' "$example"; then
    expected=$(sed -n 's|.*Console.print.*  // ||p' "$example")
    releases "README.md's $example" "$expected" < "$example"
    stet run > log 2>&1 && grep -qxF "$expected" log && continue
  else
    cp "$example" src/main.tests
    stet test > log 2>&1 && grep -q ' 1 test passed' log && continue
  fi

  echo "README.md's $example doesn't run as shown"
  cat log
  exit 1
done
