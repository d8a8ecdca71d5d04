const five_pages = Request { first_page: 0, page_count: 5, first_frame: 70 }
const one_request = Scenario { page_tables: [[10, 11, 12, 13, 14]], requests: [five_pages] }

test "with no schedule, a request finishes in one slice" {
  report = one_request.run()
  expect report.page_tables == [[70, 71, 72, 73, 74]]
  expect report.calls[0].ending == :finished and report.calls[0].slices == [5]
}

test "the schedule sets the first slices, and the default budget the rest" {
  report = Scenario { ..one_request, schedule: [:run(0, 0), :run(0, 1)], default_budget: 2 }.run()
  expect report.calls[0].slices == [1, 1, 2, 1]
  expect report.calls[0].changes.map(change => change.page) == [0, 1, 2, 3, 4]
}

test "a resumed request doesn't undo one that ran while it was preempted" {
  overlapping = Request { first_page: 1, page_count: 2, first_frame: 90 }
  report = Scenario {
    ..one_request,
    requests: [five_pages, overlapping],
    schedule: [:run(0, 2), :run(1, 2)],
  }.run()

  // Page 1 was done before the preemption, and page 2 after it.
  expect report.page_tables == [[70, 90, 72, 73, 74]]
  expect report.calls[0].changes[2].old_frame == 91
}

test "a dropped cookie leaves the table as the last slice left it" {
  report = Scenario { ..one_request, schedule: [:run(0, 2), :drop(0)] }.run()
  expect report.calls[0].ending == :abandoned and report.page_tables == [[70, 71, 12, 13, 14]]
}

test "a rejected request doesn't hold up the batch" {
  report =
    Scenario { ..one_request, requests: [Request { ..five_pages, guest: 1 }, five_pages] }.run()
  expect report.calls.map(call => call.ending) == [:rejected(:unknown_guest), :finished]
}

test "an empty scenario has an empty report" {
  report = Scenario { page_tables: [], requests: [] }.run()
  expect report == Report { page_tables: [], calls: [], refusals: [] }
}

fn play(take schedule: List<Step>) -> Report { Scenario { ..one_request, schedule }.run() }

test "a step that can't be played is named, and isn't skipped" {
  expect play([:run(1, 1)]) fails BadStep { step: 0, problem: :unknown_call }
  expect play([:drop(0)]) fails BadStep { step: 0, problem: :no_such_cookie }
  expect play([:run(0, 5), :run(0, 1)]) fails BadStep { step: 1, problem: :call_has_ended }
  expect play([:run(0, 1), :drop(0), :drop(0)]) fails BadStep { step: 2, problem: :call_has_ended }
  expect "{BadStep { step: 1, problem: :call_has_ended }}"
    == "step 1 of the schedule names a call that has already ended"
}
