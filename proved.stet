// Laws about hosts and scenarios that don't fit in one method's claims. Each is a function that
// calls the real code. They're in laws/, with a file for each heading of README.md's "What's
// proved", which names the claim behind each promise. This file has what they share.
//
// The module is only here for its proofs, and the package's users can't import it.

part laws/remapping, laws/costs, laws/cancelling, laws/cookies, laws/scenarios

import ./budget { cost_of, paid_for, slice_size }
import ./call as calls { Call, CallId }
import ./cookie as cookies { Cookie }
import ./costs { Direction, SlowPage }
import ./expected { Expected }
import ./host as hosts { Host, Outcome, Report }
import ./request as requests { GuestId, PageTable, Request }
import ./scenario { BadStep, Scenario }

// Everything that can be done to a Host, with any cookie at all.
pub type Action =
  | submit(Request)
  | start(CallId, Size)
  | resume(GuestId, CallId, Cookie, Size)
  | cancel(GuestId, CallId, Cookie, Size)
  | abandon(CallId)

// Returns what the guest gets back, if the action is a hypercall.
fn apply(edit host: Host, action: Action) -> Outcome? {
  match action {
    :submit(request) => _ = host.submit(request)
    :start(call, budget) => return host.start(call, budget)
    :resume(guest, call, cookie, budget) => return host.resume(guest, call, cookie, budget)
    :cancel(guest, call, cookie, budget) => return host.cancel(guest, call, cookie, budget)
    :abandon(call) => host.abandon(call)
  }

  none
}
