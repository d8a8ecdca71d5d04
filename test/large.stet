// Runs large scenarios with a preemption after every page or two, so that any work that grows with
// the slices or calls so far would show.

import hypercall { CallId, Frame, PageTable, Replay, Request, Scenario, SlowPage, Step }

// This is 16 GiB in pages of 4 KiB.
const page_count = 1 << 22

fn identity_table() -> PageTable { List.filled_by(page_count, page => Frame(page)) }

fn one_long_request() -> Bool {
  request = Request { first_page: 0, page_count, first_frame: Frame(page_count) }
  report =
    Scenario { page_tables: [identity_table()], requests: [request], default_budget: 1 }.run()
  report.calls[0].slices.size == page_count
    and report.page_tables[0] == List.filled_by(page_count, page => Frame(page_count + page))
}

// Every request is preempted at the same time, and a second guest replays each one's cookie.
fn many_requests() -> Bool {
  request_count = page_count / 8
  var requests = List<Request>(), schedule = List<Step>()
  for index in 0..request_count {
    call = CallId(index)
    first_page = index * 8
    requests.push(Request {
      first_page,
      page_count: 8,
      first_frame: Frame(page_count + first_page),
    })

    schedule.extend([:run(call, 1), :replay(Replay { guest: 1, call, cookie_from: call })])
  }

  report =
    Scenario { page_tables: [identity_table(), []], requests, schedule, default_budget: 1 }.run()
  report.refusals.size == request_count
    and report.page_tables[0] == List.filled_by(page_count, page => Frame(page_count + page))
}

// A million pages are remapped, all but one, and then undone a page at a time.
fn one_long_cancel() -> Bool {
  declared = List.filled_by(1_000_000, page => Frame(page))
  report = Scenario {
    page_tables: [declared],
    requests: [Request { first_page: 0, page_count: 1_000_000, first_frame: 5_000_000 }],
    schedule: [:run(0, 999_999), :cancel(0, 1)],
    default_budget: 1,
  }.run()

  report.calls[0].ending == :cancelled
    and report.calls[0].undo_slices == List.filled(999_999, Size(1))
    and report.page_tables == [declared]
}

// Half a million calls change the same page, and are then all cancelled. Any search among a page's
// changes would show, from whichever end it began.
fn many_cancels(is_oldest_first: Bool) -> Bool {
  count = 500_000
  requests = List.filled_by(count, i => Request {
    first_page: 0,
    page_count: 2,
    first_frame: Frame(100 + i),
  })

  var schedule = List.filled_by(count, i => Step.run(CallId(i), 1))
  for i in 0..count {
    schedule.push(:cancel(CallId(if is_oldest_first { i } else { count - 1 - i }), 1))
  }

  report = Scenario { page_tables: [[10, 11]], requests, schedule }.run()
  report.calls.all(call => call.ending == :cancelled)
    and report.calls[1].undos[0].new_frame == Frame(if is_oldest_first { 99 + count } else { 100 })
    and report.page_tables == [[10, 11]]
}

// Each odd page of a million costs 3, so a budget of 4 pays for two pages, in either direction.
fn many_slow_pages() -> Bool {
  scenario = Scenario {
    page_tables: [List.filled_by(1_000_000, page => Frame(page))],
    requests: [Request { first_page: 0, page_count: 1_000_000, first_frame: 5_000_000 }],
    default_budget: 4,
    slow_pages: List.filled_by(500_000, i => SlowPage { page: 2 * i + 1, cost: 3 }),
  }

  forward = scenario.run().calls[0]
  undone = Scenario { ..scenario, schedule: [:run(0, 1_999_996), :cancel(0, 4)] }.run()
  forward.ending == :finished
    and forward.slices == List.filled(500_000, Size(2))
    and undone.calls[0].undo_slices == List.filled(499_999, Size(2))
    and undone.page_tables == scenario.page_tables
}

fn main() {
  if not one_long_request() { panic("the long request's report is wrong") }
  if not many_requests() { panic("the large batch's report is wrong") }
  if not one_long_cancel() { panic("the long cancel's report is wrong") }
  if not many_slow_pages() { panic("the report with many slow pages is wrong") }
  for is_oldest_first in [true, false] {
    if not many_cancels(is_oldest_first) { panic("the report of many cancels is wrong") }
  }
}
