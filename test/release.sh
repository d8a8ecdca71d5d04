#!/bin/sh
# A program that adds the package has to be released with each `must` line that README.md allows.
# The package's own proofs don't show that, since an importer proves these again and assumes less.
set -e

. test/helpers.sh
enter_new_project
add_package

for line in 'must be proved' 'must only panic explicitly' 'must not panic' 'must terminate'; do
  releases "$line" '' <<END
$line

import local/hypercall { Scenario }

fn main() { _ = Scenario { page_tables: [], requests: [] }.run() }
END
done

# A proof only covers what the program reaches, so this one calls every public function.
releases 'every function' 'step 0 of the schedule needs a cookie that hasn'\''t been issued
[[70, 71, 12]]' <<'END'
must not panic
must terminate

import local/hypercall { CallId, Host, Report, Request, Scenario, SlowPage }

fn play(scenario: Scenario) -> Text {
  claim never panics
  claim terminates

  report = scenario.run() catch e { return "{e}" }
  "{report.page_tables}"
}

inline fn give_up(edit host: Host, call: CallId) { host.abandon(call) }

fn drive(scenario: Scenario, request: Request, budget: Size) -> Report {
  var host = Host.new(key: 1, scenario.page_tables, scenario.slow_pages)
  call = host.submit(request)
  other = host.submit(request)
  if host.start(call, budget) is :preempted(cookie) { _ = host.resume(0, call, cookie, budget) }
  if host.start(other, budget) is :preempted(cookie) { _ = host.cancel(0, other, cookie, budget) }
  give_up(edit host, call)
  host.shut_down()
}

fn main() {
  request = Request { first_page: 0, page_count: 3, first_frame: 70 }
  scenario = Scenario {
    page_tables: [[10, 11, 12]],
    requests: [request],
    schedule: [:drop(0)],
    slow_pages: [SlowPage { page: 1, cost: 2 }],
  }

  Console.print(play(scenario))
  Console.print("{drive(scenario, request, budget: 1).page_tables}")
}
END
