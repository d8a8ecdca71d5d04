// Two ways to use the package: declare a scenario, or write the guest yourself.

import hypercall { Host, Replay, Report, Request, Scenario }

// Give each host its own number, as in host_key(2) for a second one. The number keeps their keys
// apart, and the random part keeps a guest from guessing one.
fn host_key(number: u16) -> Int { Random.below(1 << 47) * (1 << 16) + number }

// Guest 1 steals a cookie from guest 0, and then drops its own.
fn declared_scenario() -> Report {
  Scenario {
    page_tables: [[10, 11, 12, 13, 14], [20, 21, 22]],
    requests: [
      Request { guest: 0, first_page: 1, page_count: 4, first_frame: 70 },
      Request { guest: 1, first_page: 0, page_count: 3, first_frame: 90 },
    ],
    schedule: [
      :run(call: 0, budget: 2),
      :run(call: 1, budget: 1),
      :replay(Replay { guest: 1, call: 1, cookie_from: 0 }),
      :drop(call: 1),
    ],
  }.run()
}

// This guest has a bug: it keeps handing back its first cookie.
fn forgetful_guest() -> Report {
  var host = Host.new(key: host_key(1), [[10, 11, 12, 13, 14]])
  call = host.submit(Request { first_page: 0, page_count: 5, first_frame: 70 })
  if host.start(call, budget: 2) is :preempted(cookie) {
    while host.resume(guest: 0, call, cookie, budget: 2) is :preempted(_) {}
  }

  host.shut_down()
}

fn print_report(title: Str, report: Report) {
  Console.print(title)
  for id, call in report.calls {
    Console.print("  call {id}: {call.ending}, after slices of {call.slices} pages")
    for change in call.changes {
      Console.print("    page {change.page}: frame {change.old_frame} -> {change.new_frame}")
    }
  }

  for refusal in report.refusals {
    Console.print("  refused guest {refusal.guest} on call {refusal.call}: {refusal.reason}")
  }

  for guest, page_table in report.page_tables {
    Console.print("  guest {guest} ends with {page_table}")
  }
}

fn main() {
  print_report("A stolen cookie and a dropped one", declared_scenario())
  print_report("A guest that reuses its first cookie", forgetful_guest())
}
