// One host that's driven by hand. Cancelling, slow pages and two hosts each have a file in tests/.

import ./tests/helpers { cookie_in, three_pages, two_guests }

test "a guest's cookies take its call to the end" {
  var host = two_guests()
  call = host.submit(three_pages)
  first = cookie_in(host.start(call, budget: 1))
  expect host.page_tables[0] == [70, 11, 12]
  second = cookie_in(host.resume(0, call, first, budget: 1))
  expect host.resume(0, call, second, budget: 5) is :finished

  report = host.shut_down()
  expect report.page_tables == [[70, 71, 72], [20, 21, 22]] and report.refusals.is_empty()
  expect report.calls[0].ending == :finished and report.calls[0].slices == [1, 1, 1]
}

test "a cookie is refused for another guest or request, and still works for its own" {
  var host = two_guests()
  mine = host.submit(three_pages)
  sibling = host.submit(three_pages)
  theirs = host.submit(Request { ..three_pages, guest: 1 })
  cookie = cookie_in(host.start(mine, budget: 1))
  _ = host.start(sibling, budget: 1)
  _ = host.start(theirs, budget: 1)

  expect host.resume(1, mine, cookie, budget: 9) is :refused(:other_guest)
  expect host.resume(1, theirs, cookie, budget: 9) is :refused(:other_guest)
  expect host.resume(0, sibling, cookie, budget: 9) is :refused(:other_request)
  expect host.resume(0, 99, cookie, budget: 9) is :refused(:other_request)
  expect host.page_tables == [[70, 11, 12], [70, 21, 22]]
  expect host.resume(0, mine, cookie, budget: 9) is :finished

  expect host.shut_down().refusals == [
    Refusal { guest: 1, call: mine, reason: :other_guest },
    Refusal { guest: 1, call: theirs, reason: :other_guest },
    Refusal { guest: 0, call: sibling, reason: :other_request },
    Refusal { guest: 0, call: 99, reason: :other_request },
  ]
}

test "a cookie works once, and a call starts once" {
  var host = two_guests()
  call = host.submit(three_pages)
  first = cookie_in(host.start(call, budget: 1))
  second = cookie_in(host.resume(0, call, first, budget: 1))
  expect host.resume(0, call, first, budget: 1) is :refused(:stale_cookie)
  expect host.start(call, budget: 1) is :refused(:already_started)
  expect host.resume(0, call, second, budget: 1) is :finished
  expect host.resume(0, call, second, budget: 1) is :refused(:call_finished)
  expect host.start(call, budget: 1) is :refused(:already_started)
  expect host.shut_down().calls[0].slices == [1, 1, 1]
}

test "an abandoned call keeps the pages that it did, and does no more" {
  var host = two_guests()
  call = host.submit(three_pages)
  cookie = cookie_in(host.start(call, budget: 2))
  host.abandon(call)
  expect host.resume(0, call, cookie, budget: 1) is :refused(:call_abandoned)
  expect host.start(call, budget: 1) is :refused(:call_abandoned)

  report = host.shut_down()
  expect report.calls[0].ending == :abandoned and report.page_tables[0] == [70, 71, 12]
}

test "a request that runs off the table is rejected before it changes anything" {
  var host = two_guests()
  call = host.submit(Request { ..three_pages, first_page: 1 })
  expect host.start(call, budget: 1) is :rejected(:pages_out_of_range)

  report = host.shut_down()
  expect report.calls[0].ending == :rejected(:pages_out_of_range)
  expect report.page_tables[0] == [10, 11, 12]
}

test "a rejected call can't be started again, even after its guest gives up on it" {
  var host = two_guests()
  call = host.submit(Request { ..three_pages, guest: 5 })
  expect host.start(call, budget: 1) is :rejected(:unknown_guest)
  if each(false, true) { host.abandon(call) }
  expect host.start(call, budget: 1) is :refused(:already_started)

  report = host.shut_down()
  expect report.calls[0].ending == :rejected(:unknown_guest)
  expect report.refusals == [Refusal { guest: 5, call, reason: :already_started }]
}

test "a call that's abandoned before it starts never runs, and is never checked" {
  var host = two_guests()
  call = host.submit(Request { ..three_pages, first_page: each(0, 1) })
  host.abandon(call)
  expect host.start(call, budget: 1) is :refused(:call_abandoned)

  report = host.shut_down()
  expect report.calls[0].ending == :abandoned and report.page_tables[0] == [10, 11, 12]
}

test "a used cookie of a call that has ended is refused for the first reason that applies" {
  var host = two_guests()
  call = host.submit(three_pages)
  used = cookie_in(host.start(call, budget: 1))
  (budget, reason) = each((2, Reason.call_finished), (1, Reason.call_abandoned))
  _ = host.resume(0, call, used, budget)
  host.abandon(call)

  expect host.resume(1, 99, used, budget: 1) is :refused(:other_guest)
  expect host.resume(0, 99, used, budget: 1) is :refused(:other_request)
  expect host.resume(0, call, used, budget: 1) is :refused(given) and given == reason
  _ = host.shut_down()
}

test "calls that never start are abandoned at shutdown, even one that's invalid" {
  var host = Host.new(key: 1, [[10, 11, 12, 13]])
  for page_count in [4, 0] { _ = host.submit(Request { ..three_pages, page_count }) }

  report = host.shut_down()
  expect report.calls.map(call => call.ending) == [:abandoned, :abandoned]
  expect report.calls.all(call => call.slices.is_empty())
  expect report.refusals.is_empty() and report.page_tables == [[10, 11, 12, 13]]
}
