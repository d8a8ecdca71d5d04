// Laws on what a cookie can never do. When one is accepted, and the reason for each refusal, are
// claimed by Host.resume and Host.cancel, in host.stet.

part of proved

// A guest presents a cookie, either to resume a call or to cancel it.
pub type Wish = resume | cancel

fn hand_back(
  edit host: Host,
  wish: Wish,
  guest: GuestId,
  call: CallId,
  cookie: Cookie,
  budget: Size,
) -> Outcome {
  match wish {
    :resume => host.resume(guest, call, cookie, budget)
    :cancel => host.cancel(guest, call, cookie, budget)
  }
}

// A cookie that has resumed or cancelled its call never does either again, whatever happens in
// between.
pub fn cookie_works_once(
  edit host: Host,
  wishes: (Wish, Wish),
  guest: GuestId,
  call: CallId,
  cookie: Cookie,
  budget: Size,
  later: [Action],
) -> Bool {
  claim result

  if hand_back(edit host, wishes.0, guest, call, cookie, budget) is :refused(_) { return true }
  for action in later {
    // The call has gone past the slice that the cookie names, and it never goes back.
    invariant Int(call) < host.calls.size
      and cookies.issued_after(cookie) < host.calls[Int(call)].slice_count()

    _ = apply(edit host, action)
  }

  hand_back(edit host, wishes.1, guest, call, cookie, budget) is :refused(_)
}

// Once `start` has been given a call, it never runs that call again, so there's no going on without
// a cookie. This doesn't use `Call.is_queued`, which `start` shares with its own claims.
pub fn call_starts_once(
  edit host: Host,
  call: CallId,
  budgets: (Size, Size),
  later: [Action],
) -> Bool {
  require Int(call) < host.calls.size

  claim result

  _ = host.start(call, budgets.0)
  for action in later {
    // The call has run a slice or has ended, and neither is ever undone.
    invariant Int(call) < host.calls.size
      and (host.calls[Int(call)].slices.size > 0 or not host.calls[Int(call)].is_open())

    _ = apply(edit host, action)
  }

  host.start(call, budgets.1) is :refused(_)
}

// Whatever happens after a request is preempted, its cookie works for no other call or guest.
pub fn cookie_is_only_for_its_call(
  edit host: Host,
  request: Request,
  budget: Size,
  later: [Action],
  wish: Wish,
  guest: GuestId,
  other: CallId,
) -> Bool {
  claim result

  call = host.submit(request)
  :preempted(cookie) = host.start(call, budget) else return true
  for action in later { _ = apply(edit host, action) }

  (guest == request.guest and other == call)
    or hand_back(edit host, wish, guest, other, cookie, budget) is :refused(_)
}

// A host refuses the cookie that a host with another key has just returned, whatever each of them
// has done since it was made.
pub fn cookie_is_only_for_its_host(
  keys: (Int, Int),
  page_tables: (List<PageTable>, List<PageTable>),
  slow_pages: (List<SlowPage>, List<SlowPage>),
  earlier: (List<Action>, List<Action>),
  issuing: Action,
  wish: Wish,
  guest: GuestId,
  call: CallId,
  budget: Size,
) -> Bool {
  require keys.0 != keys.1

  claim result

  var issuer = Host.new(keys.0, page_tables.0, slow_pages.0)
  for action in earlier.0 { _ = apply(edit issuer, action) }
  outcome = apply(edit issuer, issuing)
  _ = issuer.shut_down()
  some(:preempted(cookie)) = outcome else return true

  var host = Host.new(keys.1, page_tables.1, slow_pages.1)
  for action in earlier.1 { _ = apply(edit host, action) }
  is_refused = hand_back(edit host, wish, guest, call, cookie, budget) is :refused(_)
  _ = host.shut_down()
  is_refused
}

// A cookie only ever works for the pages and frames that it was returned for, on any host, even one
// with the same key.
pub fn cookie_is_only_for_its_request(
  edit issuer: Host,
  issuing: Action,
  edit host: Host,
  wish: Wish,
  guest: GuestId,
  call: CallId,
  budget: Size,
) -> Bool {
  claim result

  some(:preempted(cookie)) = apply(edit issuer, issuing) else return true
  (:start(preempted, _) | :resume(_, preempted, _, _) | :cancel(_, preempted, _, _)) =
    issuing else return true

  hand_back(edit host, wish, guest, call, cookie, budget) is :refused(_)
    or host.calls[Int(call)].request == issuer.calls[Int(preempted)].request
}

// Once a call has ended, no cookie resumes or cancels it, and its changes and undos are final.
pub fn ended_call_stays_ended(
  edit host: Host,
  call: CallId,
  later: [Action],
  wish: Wish,
  guest: GuestId,
  cookie: Cookie,
  budget: Size,
) -> Bool {
  require Int(call) < host.calls.size and host.calls[Int(call)].ending() is not none

  spec before = old host.calls[Int(call)]
  claim result
  claim host.calls[Int(call)].changes == before.changes
    and host.calls[Int(call)].undos == before.undos

  for action in later {
    invariant Int(call) < host.calls.size and host.calls[Int(call)].ending() == before.ending()
    invariant host.calls[Int(call)].changes == before.changes
      and host.calls[Int(call)].undos == before.undos

    _ = apply(edit host, action)
  }

  hand_back(edit host, wish, guest, call, cookie, budget) is :refused(_)
}
