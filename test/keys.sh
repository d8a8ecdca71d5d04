#!/bin/sh
# Users copy the way that README.md and the demo choose a key. So this proves, of the code as each
# shows it, that two hosts get different keys whatever is drawn. laws/cookies.stet has the rest,
# which is that hosts with different keys refuse each other's cookies.
set -e

. test/helpers.sh
enter_new_project

for shown in README.md demo/main.stet; do
  if grep '= Host\.new(' "$package/$shown" | grep -v 'Host\.new(key: host_key('; then
    echo "$shown makes that host without host_key"
    exit 1
  fi

  grep '^fn host_key(' "$package/$shown" | sort -u > proved.stet
  cat >> proved.stet <<END

pub fn keys_differ(first: u16, second: u16) -> Bool {
  claim result or first == second

  host_key(first) != host_key(second)
}
END

  if ! stet prove proved.stet > log 2>&1; then
    echo "$shown may give two hosts the same key"
    cat log
    exit 1
  fi
done
