#!/bin/sh
# A program that imports the package mustn't build if it reads or forges a cookie, changes a page
# table or the refusals behind the host's back, copies a host, or forgets a host's calls.
set -e

. test/helpers.sh
enter_new_project
add_package

# Writes a program that runs the line $1 while it holds a cookie.
write_program() {
  cat > src/main.stet <<END
import bytes
import json
import local/hypercall { Host, Request }
import local/hypercall/cookie as cookies

fn main() {
  var host = Host.new(key: 1, [[10, 11]])
  call = host.submit(Request { first_page: 0, page_count: 2, first_frame: 70 })
  if host.start(call, budget: 1) is :preempted(cookie) {
    $1
    _ = host.resume(guest: 0, call, cookie, budget: 1)
  }

  Console.print("{host.shut_down().page_tables}")
}
END
}

# Expects the error code $1 from a program with the line $2.
refuses() {
  write_program "$2"
  if stet build --dev -o program > log 2>&1 || ! grep -q "error: $1:" log; then
    echo "expected the error $1 for: $2"
    cat log
    exit 1
  fi
}

# Without a misuse, the same program works.
write_program ''
stet build --dev -o program > /dev/null
test "$(./program)" = '[[70, 71]]'

# A debug print builds, and mustn't show what's in the cookie.
write_program 'trace(cookie)'
stet build --dev -o program > /dev/null
./program 2>&1 | grep -q 'cookie = Seal$'

refuses unknown-member '_ = cookie.slice_count'
refuses not-public '_ = reveal cookie'
refuses not-printable 'Console.print("{cookie}")'
refuses not-comparable '_ = cookie == cookie'
refuses unmet-trait '_ = json.encode(cookie)'
refuses unmet-trait '_ = bytes.encode(cookie)'
refuses unmet-trait '_ = bytes.try_decode<hypercall.Cookie>([])'
refuses type-mismatch '_ = hypercall.Cookie(1)'
refuses not-listed '_ = cookies.issue(1, call, Request { first_page: 0, page_count: 2, first_frame: 70 }, 1)'
refuses private-field '_ = host.key'
refuses private-field '_ = host.calls.size'
refuses private-field '_ = host.history'
refuses private-field '_ = host.costs'
refuses private-field 'host.page_tables[0][0] = 10'
refuses private-field 'host.refusals.clear()'
refuses unmet-trait '_ = (copy host).shut_down()'
refuses not-finished 'host = Host.new(key: 1, [])'
refuses not-finished 'if host.refusals.is_empty() { return }'
