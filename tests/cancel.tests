// Hosts and scenarios in which a guest cancels a call. In a scenario, call 0 is A, and call 1 is B
// unless a test says so.

import hypercall {
  BadStep, CallId, Change, Cookie, GuestId, Host, Outcome, PageTable, Refusal, Replay, Report,
  Request, Scenario, Step,
}
import ./helpers { cookie_from_elsewhere, cookie_in, three_pages, two_guests }

const declared: List<PageTable> = [[10, 11, 12, 13, 14], [20, 21]]
const a = Request { first_page: 0, page_count: 4, first_frame: 70 }
const b = Request { first_page: 1, page_count: 4, first_frame: 90 }
const own_cookie = Replay { guest: 0, call: 0, cookie_from: 0 }

// Resuming and cancelling are each tried, wherever they should do the same.
fn hand_back(edit host: Host, guest: GuestId, call: CallId, cookie: Cookie) -> Outcome {
  if each(false, true) {
    host.cancel(guest, call, cookie, 1)
  } else {
    host.resume(guest, call, cookie, 1)
  }
}

test "a cancel undoes a slice at once, and its cookie only goes on undoing" {
  var host = Host.new(key: 1, declared)
  call = host.submit(a)
  forward = cookie_in(host.start(call, budget: 3))
  undoing = cookie_in(host.cancel(0, call, forward, budget: 2))
  expect host.page_tables[0] == [70, 11, 12, 13, 14]
  expect hand_back(edit host, 0, call, forward) is :refused(:stale_cookie)
  expect host.start(call, budget: 1) is :refused(:already_started)
  expect hand_back(edit host, 0, call, undoing) is :cancelled

  report = host.shut_down()
  expect report.page_tables == declared and report.calls[0].ending == :cancelled
  expect report.calls[0].slices == [3] and report.calls[0].undo_slices == [2, 1]
}

test "a refused cancel is recorded, cancels nothing and doesn't use the cookie up" {
  var host = two_guests(key: 1)
  call = host.submit(three_pages)
  used = cookie_in(host.start(call, budget: 1))
  cookie = cookie_in(host.resume(0, call, used, budget: 1))
  expect host.cancel(0, call, cookie_from_elsewhere(key: 2), budget: 9) is :refused(:other_host)
  expect host.cancel(1, call, cookie, budget: 9) is :refused(:other_guest)
  expect host.cancel(0, 99, cookie, budget: 9) is :refused(:other_request)
  expect host.cancel(0, call, used, budget: 9) is :refused(:stale_cookie)
  expect host.resume(0, call, cookie, budget: 1) is :finished
  expect host.cancel(0, call, cookie, budget: 9) is :refused(:call_finished)

  report = host.shut_down()
  expect report.page_tables[0] == [70, 71, 72] and report.calls[0].undos.is_empty()
  expect report.refusals == [
    Refusal { guest: 0, call, reason: :other_host },
    Refusal { guest: 1, call, reason: :other_guest },
    Refusal { guest: 0, call: 99, reason: :other_request },
    Refusal { guest: 0, call, reason: :stale_cookie },
    Refusal { guest: 0, call, reason: :call_finished },
  ]
}

test "a refusal doesn't say whether the guest asked to resume or to cancel" {
  var host = two_guests()
  call = host.submit(three_pages)
  cookie = cookie_in(host.start(call, budget: 1))
  _ = hand_back(edit host, 1, call, cookie)
  expect host.shut_down().refusals == [Refusal { guest: 1, call, reason: :other_guest }]
}

test "a cancelled call refuses all its cookies and a second start, and can't be abandoned" {
  var host = two_guests()
  call = host.submit(three_pages)
  first = cookie_in(host.start(call, budget: 2))
  second = cookie_in(host.cancel(0, call, first, budget: 0))
  expect host.cancel(0, call, second, budget: 0) is :cancelled
  if each(false, true) { host.abandon(call) }

  cookie = each(first, second)
  expect hand_back(edit host, 1, call, cookie) is :refused(:other_guest)
  expect hand_back(edit host, 0, 99, cookie) is :refused(:other_request)
  expect hand_back(edit host, 0, call, cookie) is :refused(:call_cancelled)
  expect host.start(call, budget: 1) is :refused(:already_started)
  expect host.shut_down().calls[0].ending == :cancelled
}

test "a call that's abandoned or shut down partway through its undoing keeps what's left" {
  var host = two_guests()
  call = host.submit(three_pages)
  forward = cookie_in(host.start(call, budget: 2))
  undoing = cookie_in(host.cancel(0, call, forward, budget: 1))
  if each(false, true) {
    host.abandon(call)
    expect hand_back(edit host, 0, call, undoing) is :refused(:call_abandoned)
    expect host.start(call, budget: 1) is :refused(:call_abandoned)
  }

  report = host.shut_down()
  expect report.calls[0].ending == :abandoned and report.calls[0].undo_slices == [1]
  expect report.page_tables[0] == [70, 11, 12]
}

test "a call that's submitted between two undo slices keeps its work" {
  var host = Host.new(key: 1, declared)
  call = host.submit(a)
  forward = cookie_in(host.start(call, budget: 3))
  undoing = cookie_in(host.cancel(0, call, forward, budget: 1))
  later = host.submit(Request { first_page: 1, page_count: 2, first_frame: 90 })
  expect host.start(later, budget: 9) is :finished
  expect host.resume(0, call, undoing, budget: 9) is :cancelled
  expect host.shut_down().page_tables[0] == [10, 90, 91, 13, 14]
}

fn play(take requests: List<Request>, take schedule: List<Step>) -> Report {
  Scenario { page_tables: declared, requests, schedule }.run()
}

fn described(changes: [Change]) -> Text {
  changes.map(change => "{change.page}: {change.old_frame} to {change.new_frame}").join(", ")
}

test "a cancelled call lists its work in both directions, and leaves the table as declared" {
  report = play([a], [:run(0, 3), :cancel(0, 2)])
  call = report.calls[0]
  expect call.ending == :cancelled and call.slices == [3] and call.undo_slices == [2, 1]
  expect described(call.changes) == "0: 10 to 70, 1: 11 to 71, 2: 12 to 72"
  expect described(call.undos) == "2: 72 to 12, 1: 71 to 11, 0: 70 to 10"
  expect report.page_tables == declared and report.refusals.is_empty()
}

test "a cancel doesn't cost a later call its work" {
  report = play([a, b], [:run(0, 3), :run(1, 9), :cancel(0, 9)])
  expect report.calls.map(call => call.ending) == [:cancelled, :finished]
  expect described(report.calls[0].undos) == "2: 91 to 91, 1: 90 to 90, 0: 70 to 10"
  expect report.page_tables == [[10, 90, 91, 92, 93], [20, 21]]
}

test "two overlapping calls leave no trace, whichever is cancelled first" {
  a_first = play([a, b], [:run(0, 3), :run(1, 2), :cancel(0, 9), :cancel(1, 9)])
  expect described(a_first.calls[1].undos) == "2: 91 to 12, 1: 90 to 11"
  expect a_first.page_tables == declared

  b_first = play([a, b], [:run(0, 3), :run(1, 2), :cancel(1, 9), :cancel(0, 9)])
  expect described(b_first.calls[1].undos) == "2: 91 to 72, 1: 90 to 71"
  expect b_first.page_tables == declared
}

test "a later call keeps its work even if it wrote the very same frames" {
  report = play([a, a], [:run(0, 2), :run(1, 9), :cancel(0, 9)])
  expect described(report.calls[0].undos) == "1: 71 to 71, 0: 70 to 70"
  expect report.page_tables == [[70, 71, 72, 73, 14], [20, 21]]
}

test "the changes that a dropped call hadn't undone still stand" {
  report = play([a, b], [:run(0, 3), :cancel(0, 0), :drop(0), :run(1, 2), :cancel(1, 9)])
  expect report.calls[0].ending == :abandoned and report.calls[0].undo_slices == [1]
  expect described(report.calls[1].undos) == "2: 91 to 12, 1: 90 to 71"
  expect report.page_tables == [[70, 71, 12, 13, 14], [20, 21]]
}

test "a replay can ask to cancel, and undo slices carry on the numbering of cookies" {
  report = play(
    [a],
    [
      :run(0, 3),
      :replay(Replay { ..own_cookie, guest: 1, cancels: true }),
      :cancel(0, 1),
      :replay(Replay { ..own_cookie, cookie_index: 0 }),
      :replay(Replay { ..own_cookie, cookie_index: 1, budget: 2 }),
      :replay(Replay { ..own_cookie, cookie_index: 1, cancels: true }),
    ],
  )

  expect report.refusals == [
    Refusal { guest: 1, call: 0, reason: :other_guest },
    Refusal { guest: 0, call: 0, reason: :stale_cookie },
    Refusal { guest: 0, call: 0, reason: :call_cancelled },
  ]

  expect report.calls[0].ending == :cancelled and report.calls[0].undo_slices == [1, 2]
  expect report.page_tables == declared
}

test "a replay resumes, unless it asks to cancel" {
  expect play([a], [:run(0, 2), :replay(own_cookie)]).calls[0].ending == :finished
  cancelling = Replay { ..own_cookie, cancels: true }
  expect play([a], [:run(0, 2), :replay(cancelling)]).calls[0].undo_slices == [1, 1]
}

test "a cancel can't be played wherever a drop can't" {
  expect play([a], [:cancel(1, 1)]) fails BadStep { step: 0, problem: :unknown_call }
  expect play([a], [:cancel(0, 1)]) fails BadStep { step: 0, problem: :no_such_cookie }
  expect play([a], [:run(0, 9), :cancel(0, 1)]) fails BadStep { step: 1, problem: :call_has_ended }
}

test "a cancelled call has ended, and its last undo slice returned no cookie" {
  step: Step = each(Step.run(0, 1), Step.cancel(0, 1), Step.drop(0))
  expect play([a], [:run(0, 1), :cancel(0, 1), step]) fails BadStep {
    step: 2,
    problem: :call_has_ended,
  }

  expect play(
    [a],
    [:run(0, 1), :cancel(0, 1), :replay(Replay { ..own_cookie, cookie_index: 1 })],
  ) fails BadStep { step: 2, problem: :no_such_cookie }
}

test "a run step and the end of the schedule carry on undoing, in the batch's order" {
  report = Scenario {
    page_tables: declared,
    requests: [Request { ..a, page_count: 5 }, b],
    schedule: [:run(0, 4), :run(1, 3), :cancel(1, 1), :cancel(0, 1), :run(0, 1)],
    default_budget: 1,
  }.run()

  expect report.calls.map(call => call.undo_slices) == [[1, 1, 1, 1], [1, 1, 1]]
  expect described(report.calls[1].undos) == "3: 92 to 73, 2: 91 to 12, 1: 90 to 11"
  expect report.page_tables == declared
}

test "a cancel leaves another guest's call alone, even with the same pages and frames" {
  report = Scenario {
    page_tables: [[10, 11, 12, 13], [10, 11, 12, 13]],
    requests: [a, Request { ..a, guest: 1 }],
    schedule: [:run(0, 2), :run(1, 2), :cancel(0, 9)],
  }.run()

  expect report.calls[0].ending == :cancelled and report.calls[0].undo_slices == [2]
  expect report.calls[1].ending == :finished and report.calls[1].slices == [2, 2]
  expect report.page_tables == [[10, 11, 12, 13], [70, 71, 72, 73]]
}

test "a page that already had its frame is listed as changed, and then as undone" {
  report = Scenario {
    page_tables: [[10, 11, 12, 13]],
    requests: [Request { ..a, first_frame: 10 }],
    schedule: [:run(0, 2), :cancel(0, 1)],
  }.run()

  call = report.calls[0]
  expect call.ending == :cancelled and call.undo_slices == [1, 1]
  expect described(call.changes) == "0: 10 to 10, 1: 11 to 11"
  expect described(call.undos) == "1: 11 to 11, 0: 10 to 10"
}
