// Scenarios in which a guest cancels a call. Call 0 is A, and call 1 is B unless a test says so.

import hypercall { BadStep, Change, PageTable, Refusal, Replay, Report, Request, Scenario, Step }

const declared: List<PageTable> = [[10, 11, 12, 13, 14], [20, 21]]
const a = Request { first_page: 0, page_count: 4, first_frame: 70 }
const b = Request { first_page: 1, page_count: 4, first_frame: 90 }
const own_cookie = Replay { guest: 0, call: 0, cookie_from: 0 }

fn play(take requests: List<Request>, take schedule: List<Step>) -> Report {
  Scenario { page_tables: declared, requests, schedule }.run()
}

fn described(changes: [Change]) -> Text {
  changes.map(change => "{change.page}: {change.old_frame} to {change.new_frame}").join(", ")
}

test "a cancelled call lists its work in both directions, and leaves the table as declared" {
  report = play([a], [:run(0, 3), :cancel(0, 2)])
  call = report.calls[0]
  expect call.ending == :cancelled and call.slices == [3] and call.undo_slices == [2, 1]
  expect described(call.changes) == "0: 10 to 70, 1: 11 to 71, 2: 12 to 72"
  expect described(call.undos) == "2: 72 to 12, 1: 71 to 11, 0: 70 to 10"
  expect report.page_tables == declared and report.refusals.is_empty()
}

test "a cancel doesn't cost a later call its work" {
  report = play([a, b], [:run(0, 3), :run(1, 9), :cancel(0, 9)])
  expect report.calls.map(call => call.ending) == [:cancelled, :finished]
  expect described(report.calls[0].undos) == "2: 91 to 91, 1: 90 to 90, 0: 70 to 10"
  expect report.page_tables == [[10, 90, 91, 92, 93], [20, 21]]
}

test "two overlapping calls leave no trace, whichever is cancelled first" {
  a_first = play([a, b], [:run(0, 3), :run(1, 2), :cancel(0, 9), :cancel(1, 9)])
  expect described(a_first.calls[1].undos) == "2: 91 to 12, 1: 90 to 11"
  expect a_first.page_tables == declared

  b_first = play([a, b], [:run(0, 3), :run(1, 2), :cancel(1, 9), :cancel(0, 9)])
  expect described(b_first.calls[1].undos) == "2: 91 to 72, 1: 90 to 71"
  expect b_first.page_tables == declared
}

test "a later call keeps its work even if it wrote the very same frames" {
  report = play([a, a], [:run(0, 2), :run(1, 9), :cancel(0, 9)])
  expect described(report.calls[0].undos) == "1: 71 to 71, 0: 70 to 70"
  expect report.page_tables == [[70, 71, 72, 73, 14], [20, 21]]
}

test "the changes that a dropped call hadn't undone still stand" {
  report = play([a, b], [:run(0, 3), :cancel(0, 0), :drop(0), :run(1, 2), :cancel(1, 9)])
  expect report.calls[0].ending == :abandoned and report.calls[0].undo_slices == [1]
  expect described(report.calls[1].undos) == "2: 91 to 12, 1: 90 to 71"
  expect report.page_tables == [[70, 71, 12, 13, 14], [20, 21]]
}

test "a replay can ask to cancel, and undo slices carry on the numbering of cookies" {
  report = play(
    [a],
    [
      :run(0, 3),
      :replay(Replay { ..own_cookie, guest: 1, cancels: true }),
      :cancel(0, 1),
      :replay(Replay { ..own_cookie, cookie_index: 0 }),
      :replay(Replay { ..own_cookie, cookie_index: 1, budget: 2 }),
      :replay(Replay { ..own_cookie, cookie_index: 1, cancels: true }),
    ],
  )

  expect report.refusals == [
    Refusal { guest: 1, call: 0, reason: :other_guest },
    Refusal { guest: 0, call: 0, reason: :stale_cookie },
    Refusal { guest: 0, call: 0, reason: :call_cancelled },
  ]

  expect report.calls[0].ending == :cancelled and report.calls[0].undo_slices == [1, 2]
  expect report.page_tables == declared
}

test "a replay resumes, unless it asks to cancel" {
  expect play([a], [:run(0, 2), :replay(own_cookie)]).calls[0].ending == :finished
  cancelling = Replay { ..own_cookie, cancels: true }
  expect play([a], [:run(0, 2), :replay(cancelling)]).calls[0].undo_slices == [1, 1]
}

test "a cancel can't be played wherever a drop can't" {
  expect play([a], [:cancel(1, 1)]) fails BadStep { step: 0, problem: :unknown_call }
  expect play([a], [:cancel(0, 1)]) fails BadStep { step: 0, problem: :no_such_cookie }
  expect play([a], [:run(0, 9), :cancel(0, 1)]) fails BadStep { step: 1, problem: :call_has_ended }
}

test "a cancelled call has ended, and its last undo slice returned no cookie" {
  step: Step = each(Step.run(0, 1), Step.cancel(0, 1), Step.drop(0))
  expect play([a], [:run(0, 1), :cancel(0, 1), step]) fails BadStep {
    step: 2,
    problem: :call_has_ended,
  }

  expect play(
    [a],
    [:run(0, 1), :cancel(0, 1), :replay(Replay { ..own_cookie, cookie_index: 1 })],
  ) fails BadStep { step: 2, problem: :no_such_cookie }
}

test "a run step and the end of the schedule carry on undoing, in the batch's order" {
  report = Scenario {
    page_tables: declared,
    requests: [Request { ..a, page_count: 5 }, b],
    schedule: [:run(0, 4), :run(1, 3), :cancel(1, 1), :cancel(0, 1), :run(0, 1)],
    default_budget: 1,
  }.run()

  expect report.calls.map(call => call.undo_slices) == [[1, 1, 1, 1], [1, 1, 1]]
  expect described(report.calls[1].undos) == "3: 92 to 73, 2: 91 to 12, 1: 90 to 11"
  expect report.page_tables == declared
}
