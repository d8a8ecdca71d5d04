// Laws about several calls to a Host. This file is only here for its proofs, and the package's
// users can't import it.

import ./budget { cost_of, paid_for, slice_size }
import ./call as calls { Call, CallId }
import ./cookie as cookies { Cookie }
import ./costs { Direction, SlowPage }
import ./expected { Expected }
import ./host as hosts { Host, Outcome, Report }
import ./request as requests { GuestId, PageTable, Request }
import ./scenario { BadStep, Scenario }

// Everything that can be done to a Host, with any cookie at all.
pub type Action =
  | submit(Request)
  | start(CallId, Size)
  | resume(GuestId, CallId, Cookie, Size)
  | cancel(GuestId, CallId, Cookie, Size)
  | abandon(CallId)

// Returns what the guest gets back, if the action is a hypercall.
fn apply(edit host: Host, action: Action) -> Outcome? {
  match action {
    :submit(request) => _ = host.submit(request)
    :start(call, budget) => return host.start(call, budget)
    :resume(guest, call, cookie, budget) => return host.resume(guest, call, cookie, budget)
    :cancel(guest, call, cookie, budget) => return host.cancel(guest, call, cookie, budget)
    :abandon(call) => host.abandon(call)
  }

  none
}

// A guest presents a cookie, either to resume a call or to cancel it.
pub type Wish = resume | cancel

fn hand_back(
  edit host: Host,
  wish: Wish,
  guest: GuestId,
  call: CallId,
  cookie: Cookie,
  budget: Size,
) -> Outcome {
  match wish {
    :resume => host.resume(guest, call, cookie, budget)
    :cancel => host.cancel(guest, call, cookie, budget)
  }
}

// A cookie that has resumed or cancelled its call never does either again, whatever happens in
// between.
pub fn cookie_works_once(
  edit host: Host,
  wishes: (Wish, Wish),
  guest: GuestId,
  call: CallId,
  cookie: Cookie,
  budget: Size,
  later: [Action],
) -> Bool {
  claim result

  if hand_back(edit host, wishes.0, guest, call, cookie, budget) is :refused(_) { return true }
  for action in later {
    // The call has gone past the slice that the cookie names, and it never goes back.
    invariant Int(call) < host.calls.size
      and cookies.issued_after(cookie) < host.calls[Int(call)].slice_count()

    _ = apply(edit host, action)
  }

  hand_back(edit host, wishes.1, guest, call, cookie, budget) is :refused(_)
}

// Once `start` has been given a call, it never runs that call again, so there's no going on without
// a cookie. This doesn't use `Call.is_queued`, which `start` shares with its own claims.
pub fn call_starts_once(
  edit host: Host,
  call: CallId,
  budgets: (Size, Size),
  later: [Action],
) -> Bool {
  require Int(call) < host.calls.size

  claim result

  _ = host.start(call, budgets.0)
  for action in later {
    // The call has run a slice or has ended, and neither is ever undone.
    invariant Int(call) < host.calls.size
      and (host.calls[Int(call)].slices.size > 0 or not host.calls[Int(call)].is_open())

    _ = apply(edit host, action)
  }

  host.start(call, budgets.1) is :refused(_)
}

// Whatever happens after a request is preempted, its cookie works for no other call or guest.
pub fn cookie_is_only_for_its_call(
  edit host: Host,
  request: Request,
  budget: Size,
  later: [Action],
  wish: Wish,
  guest: GuestId,
  other: CallId,
) -> Bool {
  claim result

  call = host.submit(request)
  :preempted(cookie) = host.start(call, budget) else return true
  for action in later { _ = apply(edit host, action) }

  (guest == request.guest and other == call)
    or hand_back(edit host, wish, guest, other, cookie, budget) is :refused(_)
}

// A host refuses the cookie that a host with another key has just returned, whatever each of them
// has done since it was made.
pub fn cookie_is_only_for_its_host(
  keys: (Int, Int),
  page_tables: (List<PageTable>, List<PageTable>),
  slow_pages: (List<SlowPage>, List<SlowPage>),
  earlier: (List<Action>, List<Action>),
  issuing: Action,
  wish: Wish,
  guest: GuestId,
  call: CallId,
  budget: Size,
) -> Bool {
  require keys.0 != keys.1

  claim result

  var issuer = Host.new(keys.0, page_tables.0, slow_pages.0)
  for action in earlier.0 { _ = apply(edit issuer, action) }
  outcome = apply(edit issuer, issuing)
  _ = issuer.shut_down()
  some(:preempted(cookie)) = outcome else return true

  var host = Host.new(keys.1, page_tables.1, slow_pages.1)
  for action in earlier.1 { _ = apply(edit host, action) }
  is_refused = hand_back(edit host, wish, guest, call, cookie, budget) is :refused(_)
  _ = host.shut_down()
  is_refused
}

// A cookie only ever works for the pages and frames that it was returned for, on any host, even one
// with the same key.
pub fn cookie_is_only_for_its_request(
  edit issuer: Host,
  issuing: Action,
  edit host: Host,
  wish: Wish,
  guest: GuestId,
  call: CallId,
  budget: Size,
) -> Bool {
  claim result

  some(:preempted(cookie)) = apply(edit issuer, issuing) else return true
  (:start(preempted, _) | :resume(_, preempted, _, _) | :cancel(_, preempted, _, _)) =
    issuing else return true

  hand_back(edit host, wish, guest, call, cookie, budget) is :refused(_)
    or host.calls[Int(call)].request == issuer.calls[Int(preempted)].request
}

// Once a call has ended, no cookie resumes or cancels it, and its changes and undos are final.
pub fn ended_call_stays_ended(
  edit host: Host,
  call: CallId,
  later: [Action],
  wish: Wish,
  guest: GuestId,
  cookie: Cookie,
  budget: Size,
) -> Bool {
  require Int(call) < host.calls.size and host.calls[Int(call)].ending() is not none

  spec before = old host.calls[Int(call)]
  claim result
  claim host.calls[Int(call)].changes == before.changes
    and host.calls[Int(call)].undos == before.undos

  for action in later {
    invariant Int(call) < host.calls.size and host.calls[Int(call)].ending() == before.ending()
    invariant host.calls[Int(call)].changes == before.changes
      and host.calls[Int(call)].undos == before.undos

    _ = apply(edit host, action)
  }

  hand_back(edit host, wish, guest, call, cookie, budget) is :refused(_)
}

// Whatever is done to a host, its report's changes account for the tables that it ends with.
pub fn report_accounts_for_tables(
  key: Int,
  page_tables: List<PageTable>,
  slow_pages: [SlowPage],
  actions: [Action],
) -> Report {
  claim result.accounts_for(page_tables)

  var host = Host.new(key, page_tables, slow_pages)
  for action in actions { _ = apply(edit host, action) }
  host.shut_down()
}

// A guest that hands back each cookie gets just the range that it asked for, within one resumption
// fewer than it has pages, however the host slices it. Returns the number of resumptions.
pub fn guest_gets_its_range(edit host: Host, request: Request, budgets: [Size]) -> Int {
  proved require request.fits(host.page_tables)
  require budgets.size >= request.page_count

  spec guest = Int(request.guest)
  spec before = (old host.page_tables)[guest]
  claim terminates
  claim result < request.page_count
  claim has_remapped(request, request.page_count, before, host.page_tables[guest])

  call = host.submit(request)
  var outcome = host.start(call, budgets[0]), resumptions = 0
  while outcome is :preempted(cookie) {
    spec current = host.calls[Int(call)]

    invariant current.request == request
      and current.slices.size == resumptions + 1
      and current.undo_slices.is_empty()
    invariant has_remapped(request, current.changes.size, before, host.page_tables[guest])
    invariant match outcome {
      :preempted(latest) => host.accepts(request.guest, call, latest)
      else => current.changes.size == request.page_count
    }

    decreases request.page_count - resumptions

    resumptions += 1
    outcome = host.resume(request.guest, call, cookie, budgets[resumptions])
  }

  resumptions
}

// Whatever is done to a host, a call's undos are never taken back, and it only gains some when its
// own guest presents its latest cookie. The first of those times is a cancel.
pub fn only_its_guest_undoes_a_call(edit host: Host, call: CallId, action: Action) {
  require Int(call) < host.calls.size

  spec before = old host.calls[Int(call)]
  claim before.undos.is_prefix_of(host.calls[Int(call)].undos)
  claim host.calls[Int(call)].undos == before.undos or match action {
    :cancel(guest, named, cookie, _) | :resume(guest, named, cookie, _) => {
      guest == before.request.guest
        and named == call
        and (old host).is_issuer_of(cookie, before.request, Int(call))
        and cookies.issued_after(cookie) == before.slices.size + before.undo_slices.size
        and (action is :cancel(_, _, _, _) or not before.undo_slices.is_empty())
    }
    :submit(_) | :start(_, _) | :abandon(_) => false
  }

  _ = apply(edit host, action)
}

// Once a cancel has been accepted, the call never makes another change, and never finishes.
pub fn cancelled_call_never_goes_forward(
  edit host: Host,
  guest: GuestId,
  call: CallId,
  cookie: Cookie,
  budget: Size,
  later: [Action],
) {
  proved require host.accepts(guest, call, cookie)

  spec before = old host.calls[Int(call)]
  claim host.calls[Int(call)].changes == before.changes
  claim host.calls[Int(call)].ending() is not some(:finished)

  _ = host.cancel(guest, call, cookie, budget)
  for action in later {
    invariant Int(call) < host.calls.size and not host.calls[Int(call)].undo_slices.is_empty()
    invariant host.calls[Int(call)].changes == before.changes

    _ = apply(edit host, action)
  }
}

// A guest that cancels a preempted call, and hands back each cookie, gets the tables back just as
// they were before it started, whatever other calls had left in them. It takes no more undo slices
// than the call had done pages, however the host slices it.
pub fn guest_gets_its_table_back(
  edit host: Host,
  request: Request,
  budget: Size,
  undo_budgets: [Size],
) -> Outcome {
  proved require request.fits(host.page_tables)
  require undo_budgets.size >= request.page_count

  spec end = request.first_page + request.page_count
  spec done =
    slice_size(old host.costs.slow_pages, Int(request.guest), request.first_page, end, :up, budget)
  claim terminates
  claim if done < request.page_count {
    result is :cancelled and host.page_tables == old host.page_tables
  }

  claim host.calls[old host.calls.size].undo_slices.size <= done

  spec earlier = host.history.writes
  call = host.submit(request)
  var outcome = host.start(call, budget), undo_count = 0
  while outcome is :preempted(cookie) {
    spec current = host.calls[Int(call)]

    invariant current.changes.size == done and current.undo_slices.size == undo_count
    invariant earlier.is_prefix_of(host.history.writes)
      and every i, write in host.history.writes { (write.call == Int(call)) == (i >= earlier.size) }

    invariant match outcome {
      :preempted(latest) => host.accepts(request.guest, call, latest)
      :cancelled => current.ending() is some(:cancelled)
      else => done == request.page_count
    }

    decreases done - undo_count

    outcome = host.cancel(request.guest, call, cookie, undo_budgets[undo_count])
    undo_count += 1
  }

  outcome
}

// Whatever is done to a host, its pages keep the costs that it was given at the outset.
pub fn costs_never_change(edit host: Host, actions: [Action]) {
  claim host.costs.slow_pages == old host.costs.slow_pages

  for action in actions { _ = apply(edit host, action) }
}

// A slice neither stops early nor overspends, whichever call it's for and whichever way it goes.
// This adds up the costs of the pages that it did, so it doesn't rely on `slice_size` being right.
pub fn slice_spends_its_budget(
  edit host: Host,
  call: CallId,
  budget: Size,
  action: Action,
) -> Outcome? {
  require Int(call) < host.calls.size
  require action is :start(named, given) | :resume(_, named, _, given) | :cancel(_, named, _, given)
    and named == call
    and given == budget

  spec slow_pages = old host.costs.slow_pages
  spec before = old host.calls[Int(call)]
  claim spent_well(slow_pages, before, host.calls[Int(call)], budget, result is some(:preempted(_)))

  spec guest = Int(before.request.guest)
  spec first = before.request.first_page
  proof adds_up(
    slow_pages,
    guest,
    before.standing_end(),
    first + before.request.page_count,
    :up,
    budget,
  )
  proof adds_up(slow_pages, guest, first, before.standing_end(), :down, budget)
  apply(edit host, action)
}

spec fn spent_well(
  slow_pages: [SlowPage],
  before: Call,
  after: Call,
  budget: Int,
  was_preempted: Bool,
) -> Bool {
  guest = Int(before.request.guest)
  from = min(before.standing_end(), after.standing_end())
  to = max(before.standing_end(), after.standing_end())
  left = budget - total_cost(slow_pages, guest, from, to)
  next_cost = cost_of(slow_pages, guest, if after.undo_slices.is_empty() { to } else { from - 1 })

  (left >= 0 or to - from == 1 or budget == Size.largest())
    and (if was_preempted { from < to and left < next_cost and budget < Size.largest() })
    // With no slow pages, a budget is a number of pages.
    and (if slow_pages.is_empty() and was_preempted { to - from == max(budget, 1) })
}

spec fn total_cost(slow_pages: [SlowPage], guest: Int, from: Int, to: Int) -> Int {
  range_list(from, to).sum(page => cost_of(slow_pages, guest, page))
}

// The pages that a budget pays for cost no more than that in all, and one more page would.
proof fn adds_up(
  slow_pages: [SlowPage],
  guest: Int,
  from: Int,
  to: Int,
  direction: Direction,
  budget: Int,
) {
  require budget >= 0

  decreases max(to - from, 0)

  spec count = paid_for(slow_pages, guest, from, to, direction, budget)
  spec spent = if direction is :up {
    total_cost(slow_pages, guest, from, from + count)
  } else {
    total_cost(slow_pages, guest, to - count, to)
  }

  spec next_page = if direction is :up { from + count } else { to - 1 - count }
  claim spent <= budget
  claim count >= to - from or spent + cost_of(slow_pages, guest, next_page) > budget

  if count > 0 {
    match direction {
      :up => adds_up(
        slow_pages,
        guest,
        from + 1,
        to,
        :up,
        budget - cost_of(slow_pages, guest, from),
      )
      :down =>
        adds_up(slow_pages, guest, from, to - 1, :down, budget - cost_of(slow_pages, guest, to - 1))
    }
  }
}

// With no schedule and no default budget, no request is preempted, however long or slow it is.
pub fn nothing_is_preempted_by_default(
  page_tables: List<PageTable>,
  slow_pages: List<SlowPage>,
  batch: List<Request>,
) -> Report fails BadStep {
  claim succeeds and result.calls.size == batch.size
  claim succeeds and every call in result.calls { call.slices.size <= 1 }

  scenario = Scenario { page_tables, requests: batch, slow_pages }
  proof each_runs_once(expected.after_steps(scenario, 0), batch.size)
  scenario.run()
}

// With the largest budget, finishing the first `count` calls takes a slice each at most.
proof fn each_runs_once(queued: Expected, count: Int) {
  require 0 <= count <= queued.calls.size
  require every call in queued.calls { call.slices.is_empty() and call.undo_slices.is_empty() }

  spec finished = queued.after_finishing_first(count, Size.largest())
  claim finished.calls.size == queued.calls.size and every i, call in finished.calls {
    if i < count { call.slices.size <= 1 } else { call == queued.calls[i] }
  }

  if count > 0 { each_runs_once(queued, count - 1) }
}

// The request's first `done` pages have their new frames, and every other page is as it was.
spec fn has_remapped(request: Request, done: Int, before: PageTable, after: PageTable) -> Bool {
  after.size == before.size and every page, frame in after {
    offset = page - request.first_page
    if 0 <= offset < done { frame == request.first_frame + offset } else { frame == before[page] }
  }
}
