// Laws on who can cancel a call, and on what that leaves behind. What one undo slice does is
// claimed by Host.cancel, in host.stet.

part of proved

// Whatever is done to a host, a call's undos are never taken back, and it only gains some when its
// own guest presents its latest cookie. The first of those times is a cancel.
pub fn only_its_guest_undoes_a_call(edit host: Host, call: CallId, action: Action) {
  require Int(call) < host.calls.size

  spec before = old host.calls[Int(call)]
  claim before.undos.is_prefix_of(host.calls[Int(call)].undos)
  claim host.calls[Int(call)].undos == before.undos or match action {
    :cancel(guest, named, cookie, _) | :resume(guest, named, cookie, _) => {
      guest == before.request.guest
        and named == call
        and (old host).is_issuer_of(cookie, before.request, Int(call))
        and cookies.issued_after(cookie) == before.slices.size + before.undo_slices.size
        and (action is :cancel(_, _, _, _) or not before.undo_slices.is_empty())
    }
    :submit(_) | :start(_, _) | :abandon(_) => false
  }

  _ = apply(edit host, action)
}

// Once a cancel has been accepted, the call never makes another change, and never finishes.
pub fn cancelled_call_never_goes_forward(
  edit host: Host,
  guest: GuestId,
  call: CallId,
  cookie: Cookie,
  budget: Size,
  later: [Action],
) {
  proved require host.accepts(guest, call, cookie)

  spec before = old host.calls[Int(call)]
  claim host.calls[Int(call)].changes == before.changes
  claim host.calls[Int(call)].ending() is not some(:finished)

  _ = host.cancel(guest, call, cookie, budget)
  for action in later {
    invariant Int(call) < host.calls.size and not host.calls[Int(call)].undo_slices.is_empty()
    invariant host.calls[Int(call)].changes == before.changes

    _ = apply(edit host, action)
  }
}

// A guest that cancels a preempted call, and hands back each cookie, gets the tables back just as
// they were before it started, whatever other calls had left in them. It takes no more undo slices
// than the call had done pages, however the host slices it.
pub fn guest_gets_its_table_back(
  edit host: Host,
  request: Request,
  budget: Size,
  undo_budgets: [Size],
) -> Outcome {
  proved require request.fits(host.page_tables)
  require undo_budgets.size >= request.page_count

  spec end = request.first_page + request.page_count
  spec done =
    slice_size(old host.costs.slow_pages, Int(request.guest), request.first_page, end, :up, budget)
  claim terminates
  claim if done < request.page_count {
    result is :cancelled and host.page_tables == old host.page_tables
  }

  claim host.calls[old host.calls.size].undo_slices.size <= done

  spec earlier = host.history.writes
  call = host.submit(request)
  var outcome = host.start(call, budget), undo_count = 0
  while outcome is :preempted(cookie) {
    spec current = host.calls[Int(call)]

    invariant current.changes.size == done and current.undo_slices.size == undo_count
    invariant earlier.is_prefix_of(host.history.writes)
      and every i, write in host.history.writes { (write.call == Int(call)) == (i >= earlier.size) }

    invariant match outcome {
      :preempted(latest) => host.accepts(request.guest, call, latest)
      :cancelled => current.ending() is some(:cancelled)
      else => done == request.page_count
    }

    decreases done - undo_count

    outcome = host.cancel(request.guest, call, cookie, undo_budgets[undo_count])
    undo_count += 1
  }

  outcome
}
