// The cookie that a preempted call returns, and the rule for taking one back. No other module can
// look inside a cookie, and the package's users can't import this one to make their own.

import ./call as calls { Call, CallId }
import ./request as requests { GuestId, Request }

sealed Seal

// A cookie only names a preemption. The host keeps the progress, so a cookie can't rewind a call.
// It has the whole request, since the same CallId means another request on another host.
type Contents { host_key: Int, call: CallId, request: Request, slice_count: Size }

pub type Cookie = Seal<Contents>

// Why the host wouldn't run a slice. If several reasons apply, it gives the first.
pub type Reason =
  | other_host
  | other_guest
  | other_request
  | call_finished
  | call_abandoned
  | call_cancelled
  | stale_cookie
  | already_started

// A guest's attempt to resume or cancel a call, at the host that has this key.
pub data Attempt { host_key: Int, guest: GuestId, call: CallId }

// Returns the cookie that lets a request's guest go on after the call's first `slice_count` slices.
pub fn issue(host_key: Int, call: CallId, request: Request, slice_count: Size) -> Cookie {
  claim issued_for(result) == Attempt { host_key, guest: request.guest, call }
  claim request_in(result) == request and issued_after(result) == slice_count

  Seal(Contents { host_key, call, request, slice_count })
}

// Returns none if the cookie may resume or cancel its call, which is one of `known_calls`.
pub fn refusal(cookie: Cookie, attempt: Attempt, known_calls: [Call]) -> Reason? {
  claim (result is none) == is_current(cookie, attempt, known_calls)
  claim result == first_true_reason(cookie, attempt, known_calls)

  contents = contents_of(cookie)
  if contents.host_key != attempt.host_key { return :other_host }

  // Two hosts can be given the same key, so the cookie may still name a preemption that never
  // happened here.
  index = Int(contents.call)
  if index >= known_calls.size { return :other_host }
  call = known_calls[index]
  if call.request != contents.request or not 0 < contents.slice_count <= call.slice_count() {
    return :other_host
  }

  if contents.request.guest != attempt.guest { return :other_guest }
  if contents.call != attempt.call { return :other_request }
  if call.ending() is some(:finished) { return :call_finished }
  if call.ending() is some(:abandoned) { return :call_abandoned }
  if call.ending() is some(:cancelled) { return :call_cancelled }
  if contents.slice_count < call.slice_count() { return :stale_cookie }
  none
}

fn contents_of(cookie: Cookie) -> Contents { reveal cookie }

pub spec fn issued_for(cookie: Cookie) -> Attempt {
  contents = contents_of(cookie)
  Attempt { host_key: contents.host_key, guest: contents.request.guest, call: contents.call }
}

pub spec fn request_in(cookie: Cookie) -> Request { contents_of(cookie).request }

pub spec fn issued_after(cookie: Cookie) -> Int { contents_of(cookie).slice_count }

// The cookie was issued for this very attempt, by the latest slice of a call that's still open.
pub spec fn is_current(cookie: Cookie, attempt: Attempt, known_calls: [Call]) -> Bool {
  index = Int(attempt.call)
  issued_for(cookie) == attempt
    and could_be_from(cookie, known_calls)
    and known_calls[index].is_open()
    and issued_after(cookie) == known_calls[index].slice_count()
}

// The cookie names a slice that one of these calls has run for the very same request.
spec fn could_be_from(cookie: Cookie, known_calls: [Call]) -> Bool {
  index = Int(issued_for(cookie).call)
  index < known_calls.size
    and known_calls[index].request == request_in(cookie)
    and 0 < issued_after(cookie) <= known_calls[index].slice_count()
}

// The reasons are tried in the order that README.md lists them.
pub spec fn first_true_reason(cookie: Cookie, attempt: Attempt, known_calls: [Call]) -> Reason? {
  in_order: [Reason] = [
    :other_host,
    :other_guest,
    :other_request,
    :call_finished,
    :call_abandoned,
    :call_cancelled,
    :stale_cookie,
  ]
  in_order.first_where(reason => is_true_reason(reason, cookie, attempt, known_calls))
}

spec fn is_true_reason(
  reason: Reason,
  cookie: Cookie,
  attempt: Attempt,
  known_calls: [Call],
) -> Bool {
  owner = issued_for(cookie)
  index = Int(attempt.call)
  is_own = owner == attempt and index < known_calls.size
  match reason {
    :other_host => owner.host_key != attempt.host_key or not could_be_from(cookie, known_calls)
    :other_guest => owner.guest != attempt.guest
    :other_request => owner.call != attempt.call
    :call_finished => is_own and known_calls[index].ending() is some(:finished)
    :call_abandoned => is_own and known_calls[index].ending() is some(:abandoned)
    :call_cancelled => is_own and known_calls[index].ending() is some(:cancelled)
    :stale_cookie => is_own and issued_after(cookie) < known_calls[index].slice_count()
    :already_started => false
  }
}
