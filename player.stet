// Plays a scenario's steps on a Host, by acting as its guests.

part of scenario

// The host, and the cookies that each call has returned, oldest first.
type Player { host: Host, issued: List<List<Cookie>> }
  claim @issued.size == @host.calls.size

  // Each slice's cookie is kept, in order, apart from a slice that ended its call.
  claim every i, call in @host.calls {
    @issued[i].size == summary_of(call).cookie_count() and every n, cookie in @issued[i] {
      @host.is_issuer_of(cookie, call.request, i) and cookies.issued_after(cookie) == n + 1
    }
  }

  // Each open call can go on, whatever has been replayed.
  claim every i, call in @host.calls {
    if call.is_open() {
      match @issued[i].last() {
        some(cookie) => @host.accepts(call.request.guest, CallId(i), cookie)
        none => call.is_queued()
      }
    }
  }

fn Player.new(page_tables: [PageTable], slow_pages: [SlowPage], batch: [Request]) -> Player {
  claim result.host.page_tables == page_tables and result.host.calls.size == batch.size
  claim result.host.history.declared == page_tables and result.host.refusals.is_empty()
  claim result.host.history.writes.is_empty() and result.host.costs.slow_pages == slow_pages
  claim every i, call in result.host.calls { call.request == batch[i] and call.is_queued() }

  // No cookie enters or leaves a scenario, so any key will do.
  var host = Host.new(key: 0, copy page_tables, slow_pages)
  for request in batch { _ = host.submit(request) }

  Player { host, issued: List.filled_by(batch.size, _ => List<Cookie>()) }
}

fn Player.play(edit self, step: Step) fails Problem {
  spec before = (old self).so_far()
  claim if succeeds { @follows(old self, [step]) }
  claim if succeeds {
    before.problem(step) is none and @so_far() == before.after_step(step)
  }

  claim if fails Problem(problem) { before.problem(step) == problem }

  match step {
    :run(call, budget) => {
      @check_is_open(call)
      @run_slice(call, budget)
    }
    :drop(call) => {
      @check_is_open(call)
      if @issued[Int(call)].is_empty() { fail :no_such_cookie }
      @host.abandon(call)
    }
    :cancel(call, budget) => {
      @check_is_open(call)
      guest = @host.calls[Int(call)].request.guest
      @replay(Replay { guest, call, cookie_from: call, budget, cancels: true })
    }
    :replay(replay) => @replay(replay)
  }
}

fn Player.replay(edit self, replay: Replay) fails Problem {
  spec before = (old self).so_far()
  spec step = Step.replay(replay)
  claim @follows(old self, [step])
  claim if succeeds {
    before.problem(step) is none and @so_far() == before.after_step(step)
  }

  claim if fails Problem(problem) { before.problem(step) == problem }

  if Int(replay.call) >= @issued.size { fail :unknown_call }
  issued = @issued.get(Int(replay.cookie_from)) else fail :unknown_call
  cookie = issued.get(replay.cookie_index else (issued.size - 1)) else fail :no_such_cookie
  ask: Ask = if replay.cancels {
    :cancel(replay.guest, cookie)
  } else {
    :resume(replay.guest, cookie)
  }

  @ask_host(ask, replay.call, replay.budget)
}

fn Player.check_is_open(self, call: CallId) fails Problem {
  if Int(call) >= @host.calls.size { fail :unknown_call }
  if @host.calls[Int(call)].ending() is not none { fail :call_has_ended }
}

fn Player.finish(edit self, call: CallId, budget: Size) {
  proved require Int(call) < @host.calls.size

  spec finished = (old self).so_far().after_finishing(Int(call), budget)
  claim @follows(old self, []) and not @host.calls[Int(call)].is_open()
  claim @so_far() == finished and @host.refusals == old @host.refusals

  while @host.calls[Int(call)].ending() is none {
    invariant @so_far().after_finishing(Int(call), budget) == finished
    decreases slices_left(@host.calls[Int(call)])

    @run_slice(call, budget)
  }
}

// Does what a well-behaved guest would do next.
fn Player.run_slice(edit self, call: CallId, budget: Size) {
  proved require Int(call) < @host.calls.size and @host.calls[Int(call)].is_open()

  claim @follows(old self, [])
  claim @so_far() == (old self).so_far().after_slice(Int(call), budget)
  claim slices_left(@host.calls[Int(call)]) < slices_left(old @host.calls[Int(call)])

  index = Int(call)
  ask: Ask = match @issued[index].last() {
    some(cookie) => :resume(@host.calls[index].request.guest, cookie)
    none => :start
  }

  @ask_host(ask, call, budget)
}

// The three ways in which a guest can ask for a slice of a call.
type Ask = start | resume(GuestId, Cookie) | cancel(GuestId, Cookie)

// Asks for a slice, and keeps any cookie that it returns.
inline fn Player.ask_host(edit self, ask: Ask, call: CallId, budget: Size) {
  proved require Int(call) < @host.calls.size

  outcome = match ask {
    :start => @host.start(call, budget)
    :resume(guest, cookie) => @host.resume(guest, call, cookie, budget)
    :cancel(guest, cookie) => @host.cancel(guest, call, cookie, budget)
  }

  proof slice_is_as_expected(old @host, @host, call, budget, outcome)
  if outcome is :preempted(next) { @issued[Int(call)].push(next) }
}
