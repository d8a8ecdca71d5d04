import ./cookie { Reason }
import ./host { Refusal }
import ./request { Frame }

const five_pages = Request { first_page: 0, page_count: 5, first_frame: 70 }
const one_request = Scenario { page_tables: [[10, 11, 12, 13, 14]], requests: [five_pages] }

test "with no schedule, a request finishes in one slice" {
  report = one_request.run()
  expect report.page_tables == [[70, 71, 72, 73, 74]]
  expect report.calls[0].ending == :finished and report.calls[0].slices == [5]
}

test "the schedule sets the first slices, and the default budget the rest" {
  report = Scenario { ..one_request, schedule: [:run(0, 0), :run(0, 1)], default_budget: 2 }.run()
  expect report.calls[0].slices == [1, 1, 2, 1]
  expect report.calls[0].changes.map(change => change.page) == [0, 1, 2, 3, 4]
}

const long_request = Scenario {
  page_tables: [List.filled(10_000, Frame(0))],
  requests: [Request { ..five_pages, page_count: 10_000 }],
}

test "large budgets are kept to the page" {
  report = Scenario {
    ..long_request,
    schedule: [:run(0, 4097), :replay(Replay { guest: 0, call: 0, cookie_from: 0, budget: 1025 })],
    default_budget: 2049,
  }.run()

  expect report.calls[0].slices == [4097, 1025, 2049, 2049, 780]
}

test "with no default budget, even a long request isn't preempted again" {
  expect long_request.run().calls[0].slices == [10_000]
  expect Scenario { ..long_request, schedule: [:run(0, 1)] }.run().calls[0].slices == [1, 9999]
}

test "a resumed request doesn't undo one that ran while it was preempted" {
  overlapping = Request { first_page: 1, page_count: 2, first_frame: 90 }
  report = Scenario {
    ..one_request,
    requests: [five_pages, overlapping],
    schedule: [:run(0, 2), :run(1, 2)],
  }.run()

  // Page 1 was done before the preemption, and page 2 after it.
  expect report.page_tables == [[70, 90, 72, 73, 74]]
  expect report.calls[0].changes[2].old_frame == 91
}

test "a dropped cookie leaves the table as the last slice left it" {
  report = Scenario { ..one_request, schedule: [:run(0, 2), :drop(0)] }.run()
  expect report.calls[0].ending == :abandoned and report.page_tables == [[70, 71, 12, 13, 14]]
}

test "a rejected request doesn't hold up the batch" {
  report =
    Scenario { ..one_request, requests: [Request { ..five_pages, guest: 1 }, five_pages] }.run()
  expect report.calls.map(call => call.ending) == [:rejected(:unknown_guest), :finished]
}

test "an empty scenario has an empty report" {
  report = Scenario { page_tables: [], requests: [] }.run()
  expect report == Report { page_tables: [], calls: [], refusals: [] }
}

fn play(take schedule: List<Step>) -> Report { Scenario { ..one_request, schedule }.run() }

test "a step that can't be played is named, and isn't skipped" {
  expect play([:run(1, 1)]) fails BadStep { step: 0, problem: :unknown_call }
  expect play([:drop(0)]) fails BadStep { step: 0, problem: :no_such_cookie }
  expect play([:run(0, 5), :run(0, 1)]) fails BadStep { step: 1, problem: :call_has_ended }
  expect play([:run(0, 1), :drop(0), :drop(0)]) fails BadStep { step: 2, problem: :call_has_ended }
}

test "a step that can't be played says what's wrong with it" {
  expect "{BadStep { step: 0, problem: :unknown_call }}"
    == "step 0 of the schedule names a call that isn't in the batch"
  expect "{BadStep { step: 1, problem: :call_has_ended }}"
    == "step 1 of the schedule names a call that has already ended"
  expect "{BadStep { step: 2, problem: :no_such_cookie }}"
    == "step 2 of the schedule needs a cookie that hasn't been issued"
}

test "a second guest's replay is refused, and neither guest's call is disturbed" {
  report = Scenario {
    page_tables: [[10, 11, 12, 13, 14], [20, 21, 22, 23, 24]],
    requests: [five_pages, Request { guest: 1, first_page: 0, page_count: 3, first_frame: 90 }],
    schedule: [
      :run(0, 2),
      :run(1, 1),
      :replay(Replay { guest: 1, call: 0, cookie_from: 0 }),
      :replay(Replay { guest: 1, call: 1, cookie_from: 0 }),
    ],
  }.run()

  expect report.refusals == [
    Refusal { guest: 1, call: 0, reason: :other_guest },
    Refusal { guest: 1, call: 1, reason: :other_guest },
  ]

  expect report.calls.map(call => call.slices) == [[2, 3], [1, 2]]
  expect report.page_tables == [[70, 71, 72, 73, 74], [90, 91, 92, 23, 24]]
}

test "a third guest's call is applied, and a replay by a guest with no table is refused" {
  report = Scenario {
    page_tables: [[10], [20], [30, 31, 32]],
    requests: [Request { guest: 2, first_page: 1, page_count: 2, first_frame: 70 }],
    schedule: [:run(0, 1), :replay(Replay { guest: 1000, call: 0, cookie_from: 0 })],
  }.run()

  expect report.refusals == [Refusal { guest: 1000, call: 0, reason: :other_guest }]
  expect report.page_tables == [[10], [20], [30, 70, 71]]
}

const own_cookie = Replay { guest: 0, call: 0, cookie_from: 0 }

fn reasons(take schedule: List<Step>) -> List<Reason> {
  play(schedule).refusals.map(refusal => refusal.reason)
}

test "a guest's own cookie is refused once it's used, dropped or its call has finished" {
  first_cookie = Replay { ..own_cookie, cookie_index: 0 }
  expect reasons([:run(0, 1), :run(0, 1), :replay(first_cookie)]) == [:stale_cookie]
  expect reasons([:run(0, 1), :drop(0), :replay(own_cookie)]) == [:call_abandoned]
  expect reasons([:run(0, 1), :run(0, 9), :replay(own_cookie)]) == [:call_finished]
}

test "a replay that's a valid resumption runs its slice" {
  report = play([:run(0, 2), :replay(own_cookie)])
  expect report.refusals.is_empty() and report.calls[0].slices == [2, 1, 2]
}

test "a replay with no cookie_index presents the latest cookie" {
  report = play([:run(0, 1), :run(0, 1), :run(0, 1), :replay(own_cookie)])
  expect report.refusals.is_empty() and report.calls[0].slices == [1, 1, 1, 1, 1]
}

test "a replay has to name real calls, and a cookie that was issued" {
  expect play([:replay(own_cookie)]) fails BadStep { step: 0, problem: :no_such_cookie }
  expect play([:run(0, 1), :replay(Replay { ..own_cookie, cookie_index: 1 })]) fails BadStep {
    step: 1,
    problem: :no_such_cookie,
  }

  unknown = each(Replay { ..own_cookie, call: 1 }, Replay { ..own_cookie, cookie_from: 1 })
  expect play([:run(0, 1), :replay(unknown)]) fails BadStep { step: 1, problem: :unknown_call }
}

test "a request for no pages is rejected when it runs, so it has ended and has no cookie" {
  run_once = Scenario {
    page_tables: [[10, 11, 12, 13]],
    requests: [Request { ..five_pages, page_count: 0 }],
    schedule: [:run(0, 1)],
  }

  expect run_once.run().calls[0].ending == :rejected(:no_pages)
  run_twice = Scenario { ..run_once, schedule: [:run(0, 1), :run(0, 1)] }
  expect run_twice.run() fails BadStep { step: 1, problem: :call_has_ended }
  replayed = Scenario { ..run_once, schedule: [:run(0, 1), :replay(own_cookie)] }
  expect replayed.run() fails BadStep { step: 1, problem: :no_such_cookie }
}
