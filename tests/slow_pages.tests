// Hosts and scenarios in which some pages cost more of a slice. Call 0 is A unless a test says so.

import hypercall { Cookie, Host, Outcome, PageTable, Request, SlowPage }

const declared: List<PageTable> = [[10, 11, 12, 13, 14, 15], [20, 21, 22]]
const slow_pages: List<SlowPage> = [SlowPage { page: 2, cost: 3 }, SlowPage { page: 4, cost: 2 }]
const a = Request { first_page: 0, page_count: 6, first_frame: 70 }

fn cookie_in(outcome: Outcome) -> Cookie {
  :preempted(cookie) = outcome else panic("the call should have been preempted")
  cookie
}

test "a host that's driven by hand pays for each page out of each slice's own budget" {
  var host = Host.new(key: 1, declared, slow_pages)
  call = host.submit(a)
  first = cookie_in(host.start(call, budget: 4))
  expect host.page_tables[0] == [70, 71, 12, 13, 14, 15]
  second = cookie_in(host.resume(0, call, first, budget: 6))
  expect host.page_tables[0] == [70, 71, 72, 73, 74, 15]
  expect host.resume(0, call, second, budget: 1) is :finished
  expect host.shut_down().calls[0].slices == [2, 3, 1]
}

test "a call that's cancelled by hand pays the same costs, whether it then resumes or cancels" {
  var host = Host.new(key: 1, declared, slow_pages)
  call = host.submit(a)
  forward = cookie_in(host.start(call, budget: 8))
  first = cookie_in(host.cancel(0, call, forward, budget: 5))
  expect host.page_tables[0] == [70, 71, 72, 13, 14, 15]
  second = cookie_in(host.resume(0, call, first, budget: 2))
  expect host.page_tables[0] == [70, 71, 12, 13, 14, 15]
  expect host.cancel(0, call, second, budget: 2) is :cancelled

  report = host.shut_down()
  expect report.calls[0].undo_slices == [2, 1, 2] and report.page_tables == declared
}

test "the largest budget never preempts a host that's driven by hand, in either direction" {
  costliest = List.filled_by(6, page => SlowPage { page, cost: Size.largest() })
  var host = Host.new(key: 1, declared, costliest)
  expect host.start(host.submit(a), Size.largest()) is :finished

  call = host.submit(a)
  first = cookie_in(host.start(call, budget: Size.largest() - 1))
  second = cookie_in(host.resume(0, call, first, budget: 0))
  expect host.cancel(0, call, second, Size.largest()) is :cancelled
  expect host.shut_down().calls[1].undo_slices == [2]
}
