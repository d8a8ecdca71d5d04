// The simulated hypervisor, which runs calls one slice at a time and decides who may resume them.

import ./call as calls { Call, CallId, CallReport }
import ./cookie as cookies { Attempt, Cookie, Reason }
import ./request as requests { GuestId, PageTable, Rejection, Request }

// What the guest gets back from a hypercall.
pub type Outcome = finished | preempted(Cookie) | rejected(Rejection) | refused(Reason)

// A guest tried to run a slice of a call, and the host wouldn't.
pub data Refusal { guest: GuestId, call: CallId, reason: Reason }

// The page tables are listed by GuestId, the calls by CallId, and the refusals as they happened.
pub data Report { page_tables: List<PageTable>, calls: List<CallReport>, refusals: List<Refusal> }

// A Host holds its calls' progress, so it can't be dropped. End it with `shut_down`.
pub type Host {
  key: u64,
  pub readonly page_tables: List<PageTable>,
  pub readonly refusals: List<Refusal>,
  internal readonly calls: List<Call>,
}
  claim every call in @calls { call.slices.is_empty() or call.request.fits(@page_tables) }

// Makes a host with one guest for each page table. It refuses the cookies of any host with another
// key, so keep the key from the guests, or one could get a matching cookie from a host of its own.
pub fn Host.new(key: u64, take page_tables: List<PageTable>) -> Host {
  Host { key, page_tables, refusals: [], calls: [] }
}

// Queues a request without running any of it. Ids count up from 0.
pub fn Host.submit(edit self, request: Request) -> CallId {
  id = CallId(@calls.size)
  @calls.push(Call.new(request))
  id
}

// Runs a call's first slice, which remaps up to `budget` pages, and always at least one.
pub fn Host.start(edit self, call: CallId, budget: Size) -> Outcome {
  require Int(call) < @calls.size

  index = Int(call)
  request = @calls[index].request
  if not @calls[index].is_queued() {
    reason = if @calls[index].ending() is some(:abandoned) {
      Reason.call_abandoned
    } else {
      :already_started
    }

    return @refuse(request.guest, call, reason)
  }

  if request.rejection(@page_tables) is some(rejection) {
    @calls[index].reject(rejection)
    return :rejected(rejection)
  }

  @run_slice(call, budget)
}

// Runs a call's next slice, if `cookie` is the one that its last slice returned to this guest.
pub fn Host.resume(
  edit self,
  guest: GuestId,
  call: CallId,
  cookie: Cookie,
  budget: Size,
) -> Outcome {
  match cookies.refusal(cookie, Attempt { host_key: @key, guest, call }, @calls) {
    some(reason) => @refuse(guest, call, reason)
    none => @run_slice(call, budget)
  }
}

// Gives up on a call, as when its guest has dropped the cookie. The pages that it has done stay
// done, and a call that has already ended stays as it is.
pub fn Host.abandon(edit self, call: CallId) {
  require Int(call) < @calls.size

  @calls[Int(call)].abandon()
}

// Abandons each call that hasn't ended, and reports on them all.
pub fn Host.shut_down(take self) -> Report {
  Host { key: _, page_tables, refusals, calls: all_calls } = take self
  var reports = List<CallReport>()
  for call in take all_calls { reports.push(call.into_report()) }
  Report { page_tables, calls: reports, refusals }
}

fn Host.refuse(edit self, guest: GuestId, call: CallId, reason: Reason) -> Outcome {
  @refusals.push(Refusal { guest, call, reason })
  :refused(reason)
}

fn Host.run_slice(edit self, id: CallId, budget: Size) -> Outcome {
  edit call = @calls[Int(id)]
  guest = call.request.guest
  call.run_slice(edit @page_tables[Int(guest)], budget)
  if call.ending() is some(:finished) { return :finished }
  :preempted(cookies.issue(Attempt { host_key: @key, guest, call: id }, call.slices.size))
}
