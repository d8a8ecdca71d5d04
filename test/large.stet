// Runs large scenarios with a preemption after every page, so that any work that grows with the
// slices or calls so far would show.

import hypercall { CallId, Frame, PageTable, Replay, Request, Scenario, Step }

// This is 16 GiB in pages of 4 KiB.
const page_count = 1 << 22

fn identity_table() -> PageTable { List.filled_by(page_count, page => Frame(page)) }

fn one_long_request() -> Bool {
  request = Request { first_page: 0, page_count, first_frame: Frame(page_count) }
  report =
    Scenario { page_tables: [identity_table()], requests: [request], default_budget: 1 }.run()
  report.calls[0].slices.size == page_count
    and report.page_tables[0] == List.filled_by(page_count, page => Frame(page_count + page))
}

// Every request is preempted at the same time, and a second guest replays each one's cookie.
fn many_requests() -> Bool {
  request_count = page_count / 8
  var requests = List<Request>(), schedule = List<Step>()
  for index in 0..request_count {
    call = CallId(index)
    first_page = index * 8
    requests.push(Request {
      first_page,
      page_count: 8,
      first_frame: Frame(page_count + first_page),
    })

    schedule.extend([:run(call, 1), :replay(Replay { guest: 1, call, cookie_from: call })])
  }

  report =
    Scenario { page_tables: [identity_table(), []], requests, schedule, default_budget: 1 }.run()
  report.refusals.size == request_count
    and report.page_tables[0] == List.filled_by(page_count, page => Frame(page_count + page))
}

fn main() {
  if not one_long_request() { panic("the long request's report is wrong") }
  if not many_requests() { panic("the large batch's report is wrong") }
}
