// The simulated hypervisor, which runs calls one slice at a time and decides who may resume them.

part agreement_weak

import ./agreement_exact { Write, after_undoing, agree_exactly, writes_of }
import ./call as calls { Call, CallId, CallReport, Change, Ending }
import ./cookie as cookies { Attempt, Cookie, Reason }
import ./costs as page_costs { Costs, SlowPage }
import ./history as histories { History, are_made_by }
import ./request as requests { GuestId, PageTable, Rejection, Request, have_same_sizes }

// What the guest gets back from a hypercall.
pub type Outcome = finished | cancelled | preempted(Cookie) | rejected(Rejection) | refused(Reason)

// A guest tried to run a slice of a call, and the host wouldn't.
pub data Refusal { guest: GuestId, call: CallId, reason: Reason }

// The page tables are listed by GuestId, the calls by CallId, and the refusals as they happened.
pub data Report { page_tables: List<PageTable>, calls: List<CallReport>, refusals: List<Refusal> }

// A Host holds its calls' progress, so it can't be dropped. End it with `shut_down`.
pub type Host {
  key: Int,
  pub readonly page_tables: List<PageTable>,
  pub readonly refusals: List<Refusal>,
  internal readonly calls: List<Call>,
  internal readonly history: History,
  internal readonly costs: Costs,
}
  claim every call in @calls { call.slices.is_empty() or call.request.fits(@page_tables) }
  claim every call in @calls {
    if call.ending() is some(:rejected(_)) { not call.request.fits(@page_tables) }
  }

  // However the calls take turns or overlap, the history has just their changes, and each page has
  // the frame of its latest change that still stands, or else its declared frame.
  claim are_made_by(@history.writes, @calls) and has_every_change(@history.writes, @calls)
  claim have_same_sizes(@history.declared, @page_tables)
  claim agree_exactly(@history.writes, @history.declared, @page_tables)

// Makes a host with one guest for each page table. It refuses the cookies of any host with another
// key, so keep the key from the guests, or one could get a matching cookie from a host of its own.
// Keys that are each drawn at random can be equal in a test, so choose them as README.md shows.
// A page that isn't among `slow_pages` takes 1 out of a slice's budget.
pub fn Host.new(key: Int, take page_tables: List<PageTable>, slow_pages: [SlowPage] = []) -> Host {
  claim result.key == key and result.page_tables == old page_tables
  claim result.history.declared == old page_tables and result.history.writes.is_empty()
  claim result.calls.is_empty() and result.refusals.is_empty()
  claim result.costs.slow_pages == slow_pages

  costs = Costs.new(slow_pages)
  Host { key, history: History.new(page_tables), costs, page_tables, refusals: [], calls: [] }
}

// Queues a request without running any of it. Ids count up from 0.
pub fn Host.submit(edit self, request: Request) -> CallId {
  claim Int(result) == old @calls.size and @calls.size == old @calls.size + 1
  claim @calls[Int(result)].request == request and @calls[Int(result)].is_queued()
  claim @changed_only(old self, call: result, pages_of: none, refused: [])

  id = CallId(@calls.size)
  @calls.push(Call.new(request))
  id
}

// Runs a call's first slice, which remaps the pages that `budget` pays for, and at least one.
pub fn Host.start(edit self, call: CallId, budget: Size) -> Outcome {
  require Int(call) < @calls.size

  spec before = old @calls[Int(call)]
  claim if not before.is_queued() {
    @refused(old self, before.request.guest, call, result)
  } else if before.request.fits(old @page_tables) {
    @ran_slice(old self, call, budget, result)
  } else {
    result is :rejected(rejection) and @ended(old self, call, :rejected(rejection))
  }

  claim if result is :refused(reason) {
    reason == if before.ending() is some(:abandoned) { :call_abandoned } else { :already_started }
  }

  claim if result is :rejected(rejection) { rejection == before.request.first_fault(@page_tables) }

  index = Int(call)
  request = @calls[index].request
  if not @calls[index].is_queued() {
    reason = if @calls[index].ending() is some(:abandoned) {
      Reason.call_abandoned
    } else {
      :already_started
    }

    return @refuse(request.guest, call, reason)
  }

  if request.rejection(@page_tables) is some(rejection) {
    @calls[index].reject(rejection)
    return :rejected(rejection)
  }

  @run_slice(call, budget)
}

// Runs a call's next slice, if `cookie` is the one that its last slice returned to this guest. Once
// a cancel has been accepted, that's an undo slice.
pub fn Host.resume(
  edit self,
  guest: GuestId,
  call: CallId,
  cookie: Cookie,
  budget: Size,
) -> Outcome {
  claim if not (old self).accepts(guest, call, cookie) {
    @refused(old self, guest, call, result)
  } else if (old @calls)[Int(call)].undo_slices.is_empty() {
    @ran_slice(old self, call, budget, result)
  } else {
    @undid_slice(old self, call, budget, result)
  }

  claim @answered_cookie(old self, guest, call, cookie, result)

  match @reason_to_refuse(guest, call, cookie) {
    some(reason) => @refuse(guest, call, reason)
    none if @calls[Int(call)].undo_slices.is_empty() => @run_slice(call, budget)
    none => @undo_slice(call, budget)
  }
}

// Checks `cookie` as `resume` does, and then runs an undo slice. That undoes the call's changes,
// last first, as many as `budget` pays for and always at least one.
pub fn Host.cancel(
  edit self,
  guest: GuestId,
  call: CallId,
  cookie: Cookie,
  budget: Size,
) -> Outcome {
  claim if (old self).accepts(guest, call, cookie) {
    @undid_slice(old self, call, budget, result)
  } else {
    @refused(old self, guest, call, result)
  }

  claim @answered_cookie(old self, guest, call, cookie, result)

  match @reason_to_refuse(guest, call, cookie) {
    some(reason) => @refuse(guest, call, reason)
    none => @undo_slice(call, budget)
  }
}

// Gives up on a call, as when its guest has dropped the cookie. The changes that it hasn't undone
// still stand, and a call that has already ended stays as it is.
pub fn Host.abandon(edit self, call: CallId) {
  require Int(call) < @calls.size

  claim @ended(old self, call, old @calls[Int(call)].ending() else :abandoned)

  @calls[Int(call)].abandon()
}

// Abandons each call that hasn't ended, and reports on them all.
pub fn Host.shut_down(take self) -> Report {
  claim result.page_tables == old @page_tables and result.refusals == old @refusals
  claim result.calls.size == old @calls.size
  claim every i, call in result.calls { call.describes((old @calls)[i]) }
  claim result.accounts_for(old @history.declared)

  Host { key: _, page_tables, refusals, calls: all_calls, history: _, costs: _ } = take self
  var reports = List<CallReport>()
  for call in take all_calls { reports.push(call.into_report()) }

  report = Report { page_tables, calls: reports, refusals }
  proof report_agrees_weakly(old self, report)
  report
}

fn Host.reason_to_refuse(self, guest: GuestId, call: CallId, cookie: Cookie) -> Reason? {
  cookies.refusal(cookie, Attempt { host_key: @key, guest, call }, @calls)
}

fn Host.refuse(edit self, guest: GuestId, call: CallId, reason: Reason) -> Outcome {
  @refusals.push(Refusal { guest, call, reason })
  :refused(reason)
}

fn Host.run_slice(edit self, id: CallId, budget: Size) -> Outcome {
  proved require Int(id) < @calls.size and @calls[Int(id)].is_open()
  proved require @calls[Int(id)].request.fits(@page_tables)
    and @calls[Int(id)].undo_slices.is_empty()

  claim @ran_slice(old self, id, budget, result)

  edit call = @calls[Int(id)]
  from = call.request.first_page + call.changes.size
  call.run_slice(edit @page_tables[Int(call.request.guest)], @costs, budget)
  @history.record(id, call.request, from, to: call.request.first_page + call.changes.size)
  if call.ending() is some(:finished) { return :finished }
  :preempted(cookies.issue(@key, id, call.request, call.slice_count()))
}

fn Host.undo_slice(edit self, id: CallId, budget: Size) -> Outcome {
  proved require Int(id) < @calls.size and @calls[Int(id)].is_open()
  proved require not @calls[Int(id)].slices.is_empty()

  claim @undid_slice(old self, id, budget, result)

  frames = @history.undo(id, @calls[Int(id)].next_to_undo(@costs, budget), @calls)
  edit call = @calls[Int(id)]
  call.undo_slice(edit @page_tables[Int(call.request.guest)], frames)
  if call.ending() is some(:cancelled) { return :cancelled }
  :preempted(cookies.issue(@key, id, call.request, call.slice_count()))
}

// No change that a call lists is missing from the writes.
spec fn has_every_change(writes: [Write], all_calls: [Call]) -> Bool {
  every i, call in all_calls {
    every change in call.changes {
      any write in writes { write.call == i and write.page == change.page }
    }
  }
}

// The code builds its own Attempt, so that one slip can't change both it and the claims.
spec fn Host.attempt(self, guest: GuestId, call: CallId) -> Attempt {
  Attempt { host_key: @key, guest, call }
}

// Whether this guest can resume or cancel this call with this cookie.
pub spec fn Host.accepts(self, guest: GuestId, call: CallId, cookie: Cookie) -> Bool {
  cookies.is_current(cookie, @attempt(guest, call), @calls)
}

// What resuming and cancelling both promise. A refusal gives the first reason that applies, and
// whatever cookie a guest holds, it can't change another guest's pages.
spec fn Host.answered_cookie(
  self,
  before: Host,
  guest: GuestId,
  call: CallId,
  cookie: Cookie,
  outcome: Outcome,
) -> Bool {
  @keeps_tables_but(before, guest)
    and if outcome is :refused(reason) {
      reason == cookies.first_true_reason(cookie, @attempt(guest, call), @calls)
    }
}

// Whether the cookie has this host's key, and was issued for this call and its request.
pub spec fn Host.is_issuer_of(self, cookie: Cookie, request: Request, call: Int) -> Bool {
  owner = cookies.issued_for(cookie)
  owner.host_key == @key and Int(owner.call) == call and cookies.request_in(cookie) == request
}

// All that has happened since `before` is one slice of this call, which returned `outcome`.
pub spec fn Host.ran_slice(self, before: Host, id: CallId, budget: Int, outcome: Outcome) -> Bool {
  if not @only_ran(before, id, outcome) { return false }
  call = @calls[Int(id)]
  earlier = before.calls[Int(id)]
  guest = Int(call.request.guest)
  size = earlier.next_slice_size(before.costs, budget)

  call.ran_slice(earlier, before.page_tables[guest], @page_tables[guest], size)
    and call.request.fits(@page_tables)
    and @history.writes
      == before.history.writes
        + writes_of(Int(id), call.request, earlier.standing_end(), call.standing_end())
}

// The same, for an undo slice. The Host's own claims say which frames that leaves in its pages.
pub spec fn Host.undid_slice(
  self,
  before: Host,
  id: CallId,
  budget: Int,
  outcome: Outcome,
) -> Bool {
  if not @only_ran(before, id, outcome) { return false }
  call = @calls[Int(id)]
  earlier = before.calls[Int(id)]
  guest = Int(call.request.guest)
  size = earlier.next_undo_size(before.costs, budget)

  call.undid_slice(earlier, before.page_tables[guest], @page_tables[guest], size)
    and @history.writes == after_undoing(before.history.writes, Int(id), call.standing_end())
}

// No other call or guest has changed since `before`, and `outcome` says where this call now is.
spec fn Host.only_ran(self, before: Host, id: CallId, outcome: Outcome) -> Bool {
  index = Int(id)
  if index >= @calls.size or @calls.size != before.calls.size { return false }
  call = @calls[index]

  Int(call.request.guest) < @page_tables.size
    and @changed_only(before, call: id, pages_of: call.request.guest, refused: [])
    and match outcome {
      :finished => call.ending() is some(:finished)
      :cancelled => call.ending() is some(:cancelled)
      :preempted(cookie) => @accepts(call.request.guest, id, cookie)
      :rejected(_) | :refused(_) => false
    }
}

// All that has happened since `before` is that this refusal was recorded.
pub spec fn Host.refused(
  self,
  before: Host,
  guest: GuestId,
  call: CallId,
  outcome: Outcome,
) -> Bool {
  :refused(reason) = outcome else return false
  @changed_only(before, call: none, pages_of: none, refused: [Refusal { guest, call, reason }])
}

// All that has happened since `before` is that this call was given this ending.
pub spec fn Host.ended(self, before: Host, id: CallId, ending: Ending) -> Bool {
  index = Int(id)
  index < @calls.size == before.calls.size
    and @calls[index].ending() == ending
    and @calls[index].request == before.calls[index].request
    and @calls[index].changes == before.calls[index].changes
    and @calls[index].slices == before.calls[index].slices
    and @calls[index].undos == before.calls[index].undos
    and @calls[index].undo_slices == before.calls[index].undo_slices
    and @changed_only(before, call: id, pages_of: none, refused: [])
}

// Nothing has changed since `before`, apart from what the caller names: one call, one guest's pages
// along with the history's writes, or refusals that were added. The claims only say "nothing else
// changed" through this, and it takes the Host apart so that no field can be missed.
spec fn Host.changed_only(
  self,
  before: Host,
  call: CallId?,
  pages_of: GuestId?,
  refused: [Refusal],
) -> Bool {
  Host { key, page_tables, refusals, calls: all_calls, history, costs } = self

  key == before.key
    and costs.slow_pages == before.costs.slow_pages
    and history.declared == before.history.declared
    and refusals == before.refusals + refused
    and match call {
      some(id) => @keeps_calls_but(before, id)
      none => identical(all_calls, before.calls)
    }
    and match pages_of {
      some(guest) => @keeps_tables_but(before, guest)
      none => page_tables == before.page_tables and history.writes == before.history.writes
    }
}

// Each call that `before` had is as it was, apart from this one.
pub spec fn Host.keeps_calls_but(self, before: Host, id: CallId) -> Bool {
  @calls.size >= before.calls.size
    and every i, call in before.calls { i == Int(id) or identical(@calls[i], call) }
}

// Each guest's page table is as it was, apart from this one's.
spec fn Host.keeps_tables_but(self, before: Host, guest: GuestId) -> Bool {
  @page_tables.size == before.page_tables.size and every other, page_table in @page_tables {
    other == Int(guest) or page_table == before.page_tables[other]
  }
}
