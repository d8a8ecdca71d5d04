// The demo's two reports, and its `host_key`. Other tests of two hosts are in
// tests/two_hosts.tests.

import hypercall { Refusal }
import /tests/helpers { cookie_from_elsewhere, preempted_host }

test "the stolen cookie is refused, and the dropped one leaves its call partway" {
  report = declared_scenario()
  expect report.refusals == [Refusal { guest: 1, call: 1, reason: :other_guest }]
  expect report.calls.map(call => call.ending) == [:finished, :abandoned]
  expect report.page_tables == [[10, 70, 71, 72, 73], [90, 21, 22]]
}

test "the forgetful guest is stopped at its stale cookie" {
  report = forgetful_guest()
  expect report.refusals == [Refusal { guest: 0, call: 0, reason: :stale_cookie }]
  expect report.calls[0].ending == :abandoned and report.page_tables == [[70, 71, 72, 73, 14]]
}

// A test with generated inputs can do this by itself.
fn draw_0_twice() {
  for _ in 0..2 { Random.below.answer_next(0) }
}

test "a second host won't cancel for the first one's cookie, even if both draws give 0" {
  draw_0_twice()
  foreign = cookie_from_elsewhere(host_key(1))
  var (host, _) = preempted_host(host_key(2))
  expect host.cancel(guest: 0, call: 0, foreign, budget: 1) is :refused(:other_host)

  report = host.shut_down()
  expect report.calls[0].ending == :abandoned and report.page_tables == [[70, 11, 12]]
  expect report.refusals == [Refusal { guest: 0, call: 0, reason: :other_host }]
}

test "nor will it resume for that cookie, and its own still works" {
  draw_0_twice()
  foreign = cookie_from_elsewhere(host_key(1))
  var (host, own) = preempted_host(host_key(2))
  expect host.resume(guest: 0, call: 0, foreign, budget: 1) is :refused(:other_host)
  expect host.resume(guest: 0, call: 0, own, budget: 2) is :finished

  report = host.shut_down()
  expect report.calls[0].slices == [1, 2] and report.page_tables == [[70, 71, 72]]
}

test "hosts with different numbers refuse each other's cookies" (first: u16, second: u16) {
  if first == second { return }
  foreign = cookie_from_elsewhere(host_key(first))
  var (host, _) = preempted_host(host_key(second))
  expect host.resume(guest: 0, call: 0, foreign, budget: 1) is :refused(:other_host)
  expect host.cancel(guest: 0, call: 0, foreign, budget: 1) is :refused(:other_host)
  expect host.shut_down().page_tables == [[70, 11, 12]]
}
