// A cookie from one host is handed to another, whose key may be different or the same.

import hypercall { Host, Request }
import ./helpers { cookie_from_elsewhere, cookie_in, preempted_host, three_pages, two_guests }

test "a guest can't get a working cookie from a host of its own" {
  var host = two_guests(key: 1)
  call = host.submit(three_pages)
  _ = host.start(call, budget: 1)
  expect host.resume(0, call, cookie_from_elsewhere(key: 2), budget: 1) is :refused(:other_host)
  expect host.shut_down().calls[0].slices == [1]
}

test "every bit of a host's key counts" {
  var host = two_guests(key: 1)
  call = host.submit(three_pages)
  _ = host.start(call, budget: 1)
  for bit in 0..64 {
    cookie = cookie_from_elsewhere(key: 1 ^ (1 <<% bit))
    expect host.resume(0, call, cookie, budget: 1) is :refused(:other_host)
  }

  expect host.shut_down().calls[0].slices == [1]
}

test "even with the same key, a cookie can't name a preemption that didn't happen" {
  cookie = cookie_from_elsewhere(key: 1)
  var host = two_guests(key: 1)
  expect host.resume(0, 0, cookie, budget: 1) is :refused(:other_host)
  request = Request { ..three_pages, guest: each(0, 1) }
  call = host.submit(request)
  if request.guest == 1 { _ = host.start(call, budget: 1) }
  expect host.resume(0, call, cookie, budget: 1) is :refused(:other_host)
  expect host.shut_down().page_tables[0] == [10, 11, 12]
}

test "even with the same key, a cookie can't resume a different request" {
  cookie = cookie_from_elsewhere(key: 1)
  var host = two_guests(key: 1)
  call = host.submit(
    each(
      Request { ..three_pages, first_page: 1, page_count: 2 },
      Request { ..three_pages, page_count: 2 },
      Request { ..three_pages, first_frame: 90 },
    )
  )

  own = cookie_in(host.start(call, budget: 1))
  tables = host.page_tables
  expect host.resume(0, call, cookie, budget: 9) is :refused(:other_host)
  expect host.page_tables == tables
  expect host.resume(0, call, own, budget: 9) is :finished
  _ = host.shut_down()
}

test "another host's cookie is refused as that, whatever else is wrong with it" {
  var host = two_guests(key: 1)
  call = host.submit(three_pages)
  cookie = cookie_from_elsewhere(key: each(1, 2))
  expect host.resume(each(0, 1), each(call, 99), cookie, budget: 1) is :refused(:other_host)

  // From here on, the host has run the slice that the cookie names, so only the key tells.
  _ = host.start(call, budget: each(1, 3))
  foreign = cookie_from_elsewhere(key: 2)
  expect host.resume(each(0, 1), each(call, 99), foreign, budget: 1) is :refused(:other_host)
  _ = host.shut_down()
}

test "two hosts that are given the same key take each other's cookies" {
  var (host, _) = preempted_host(4242)
  expect host.cancel(guest: 0, call: 0, cookie_from_elsewhere(4242), budget: 1) is :cancelled

  report = host.shut_down()
  expect report.page_tables == [[10, 11, 12]] and report.refusals.is_empty()
}

test "with the same key, a cookie works once the slices match, in this call's own direction" {
  four_pages = Request { ..three_pages, page_count: 4 }
  var issuer = Host.new(key: 4242, [[10, 11, 12, 13]])
  first = cookie_in(issuer.start(issuer.submit(four_pages), budget: 1))
  foreign = cookie_in(issuer.resume(0, 0, first, budget: 1))
  _ = issuer.shut_down()

  var host = Host.new(key: 4242, [[10, 11, 12, 13]])
  call = host.submit(four_pages)
  own = cookie_in(host.start(call, budget: 3))
  expect host.resume(0, call, foreign, budget: 1) is :refused(:other_host)
  expect host.cancel(0, call, own, budget: 1) is :preempted(_)
  expect host.resume(0, call, foreign, budget: 1) is :preempted(_)

  report = host.shut_down()
  expect report.calls[0].ending == :abandoned and report.calls[0].undo_slices == [1, 1]
  expect report.page_tables == [[70, 11, 12, 13]] and report.refusals.size == 1
}
