// Hosts and scenarios in which some pages cost more of a slice. Call 0 is A unless a test says so.

import hypercall { GuestId, Host, PageTable, Replay, Request, Scenario, SlowPage }
import ./helpers { cookie_in }

const declared: List<PageTable> = [[10, 11, 12, 13, 14, 15], [20, 21, 22]]
const slow_pages: List<SlowPage> = [SlowPage { page: 2, cost: 3 }, SlowPage { page: 4, cost: 2 }]
const a = Request { first_page: 0, page_count: 6, first_frame: 70 }
const only_a = Scenario { page_tables: declared, requests: [a], slow_pages }

test "a host that's driven by hand pays for each page out of each slice's own budget" {
  var host = Host.new(key: 1, declared, slow_pages)
  call = host.submit(a)
  first = cookie_in(host.start(call, budget: 4))
  expect host.page_tables[0] == [70, 71, 12, 13, 14, 15]
  second = cookie_in(host.resume(0, call, first, budget: 6))
  expect host.page_tables[0] == [70, 71, 72, 73, 74, 15]
  expect host.resume(0, call, second, budget: 1) is :finished
  expect host.shut_down().calls[0].slices == [2, 3, 1]
}

test "a call that's cancelled by hand pays the same costs, whether it then resumes or cancels" {
  var host = Host.new(key: 1, declared, slow_pages)
  call = host.submit(a)
  forward = cookie_in(host.start(call, budget: 8))
  first = cookie_in(host.cancel(0, call, forward, budget: 5))
  expect host.page_tables[0] == [70, 71, 72, 13, 14, 15]
  second = cookie_in(host.resume(0, call, first, budget: 2))
  expect host.page_tables[0] == [70, 71, 12, 13, 14, 15]
  expect host.cancel(0, call, second, budget: 2) is :cancelled

  report = host.shut_down()
  expect report.calls[0].undo_slices == [2, 1, 2] and report.page_tables == declared
}

test "the largest budget never preempts a host that's driven by hand, in either direction" {
  costliest = List.filled_by(6, page => SlowPage { page, cost: Size.largest() })
  var host = Host.new(key: 1, declared, costliest)
  expect host.start(host.submit(a), Size.largest()) is :finished

  call = host.submit(a)
  first = cookie_in(host.start(call, budget: Size.largest() - 1))
  second = cookie_in(host.resume(0, call, first, budget: 0))
  expect host.cancel(0, call, second, Size.largest()) is :cancelled
  expect host.shut_down().calls[1].undo_slices == [2]
}

test "the default budget is spent on costs, and the report still counts pages" {
  (default_budget, slices): (Size, List<Size>) =
    each((3, [2, 1, 2, 1]), (4, [2, 2, 2]), (5, [3, 3]), (8, [5, 1]), (9, [6]))
  report = Scenario { ..only_a, default_budget }.run()
  expect report.calls[0].slices == slices and report.calls[0].ending == :finished
  expect report.page_tables == [[70, 71, 72, 73, 74, 75], [20, 21, 22]]
}

test "undoing a change costs the same as making it" {
  report = Scenario { ..only_a, schedule: [:run(0, 8), :cancel(0, 3)], default_budget: 4 }.run()
  call = report.calls[0]
  expect call.ending == :cancelled and call.slices == [5] and call.undo_slices == [2, 2, 1]
  expect report.page_tables == declared
}

test "a cost goes with the guest's page, and not with its place in a request" {
  b = Request { first_page: 2, page_count: 3, first_frame: 90 }
  c = Request { guest: 1, first_page: 0, page_count: 3, first_frame: 50 }
  report = Scenario { ..only_a, requests: [b, c], default_budget: 3 }.run()
  expect report.calls[0].slices == [1, 2] and report.calls[1].slices == [3]
}

test "a replay's budget is spent on costs" {
  replay = Replay { guest: 0, call: 0, cookie_from: 0, budget: 3 }
  report = Scenario { ..only_a, schedule: [:run(0, 2), :replay(replay)] }.run()
  expect report.calls[0].slices == [2, 1, 3]
}

test "a later entry wins, 0 counts as 1, and an unknown page or guest has no effect" {
  odd_entries: List<SlowPage> = [
    SlowPage { page: 1, cost: 3 },
    SlowPage { page: 1, cost: 2 },
    SlowPage { page: 3, cost: 0 },
    SlowPage { page: 9, cost: 5 },
    SlowPage { guest: 7, page: 0, cost: 5 },
  ]

  report = Scenario { ..only_a, slow_pages: odd_entries, default_budget: 3 }.run()
  expect report.calls[0].slices == [2, 3, 1]
}

test "with no default budget, nothing is preempted, whatever the costs" {
  costliest = List.filled_by(6, page => SlowPage { page, cost: Size.largest() })
  expect Scenario { ..only_a, slow_pages: costliest }.run().calls[0].slices == [6]
}

test "a page that no budget pays for gets a slice to itself, and the next slice owes nothing" {
  dear = Scenario { ..only_a, slow_pages: [SlowPage { page: 2, cost: 100 }], default_budget: 3 }
  expect dear.run().calls[0].slices == [2, 1, 3]

  report = Scenario { ..dear, schedule: [:run(0, 104), :cancel(0, 3)] }.run()
  expect report.calls[0].slices == [5] and report.calls[0].undo_slices == [2, 1, 2]
  expect report.page_tables == declared
}

test "a slow page that names no guest is guest 0's, and is done even if it's over the budget" {
  guest: GuestId = each(0, 1)
  report = Scenario {
    page_tables: [[10, 11, 12, 13], [20, 21, 22, 23]],
    slow_pages: [SlowPage { page: 1, cost: 100 }],
    requests: [Request { guest, first_page: 0, page_count: 4, first_frame: 70 }],
    default_budget: 2,
  }.run()

  expect report.calls[0].ending == :finished
  expect report.calls[0].slices == if guest == 0 { [1, 1, 2] } else { [2, 2] }
}

test "a page costs the same for overlapping calls, even when its frame stays as it was" {
  report = Scenario {
    ..only_a,
    requests: [a, a, a],
    schedule: [:run(0, 8), :run(1, 8), :cancel(0, 4)],
    default_budget: 4,
  }.run()

  expect report.calls[0].undo_slices == [2, 2, 1]
  expect report.calls[1].slices == [5, 1] and report.calls[2].slices == [2, 2, 2]
}

test "a slow page doesn't slow the other pages that map to its frame" {
  report = Scenario {
    page_tables: [[10, 10, 10, 10]],
    slow_pages: [SlowPage { page: 0, cost: 3 }],
    requests: [Request { ..a, page_count: 4 }],
    default_budget: 3,
  }.run()

  expect report.calls[0].ending == :finished and report.calls[0].slices == [1, 3]
}
