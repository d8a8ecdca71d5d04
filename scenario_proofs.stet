// The terms that the claims of Scenario.run and the Player use, and their one lemma. None of this
// runs. What a scenario should report is in expected.stet.

part of scenario

// The schedule's first `count` steps can all be played.
spec fn Scenario.can_play_first(self, count: Int) -> Bool {
  every position in 0..count { expected.problem_at(self, position) is none }
}

// Each replay of another guest's or another call's cookie is among the refusals, and there are no
// more refusals than replays.
spec fn Scenario.reports_misuse(self, played: [Step], refusals: [Refusal]) -> Bool {
  refusals.size <= played.count(step => step is :replay(_)) and every step in played {
    if step is :replay(replay) and @is_misuse(replay) {
      any refusal in refusals {
        refusal.guest == replay.guest and refusal.call == replay.call
      }
    }
  }
}

spec fn Scenario.is_misuse(self, replay: Replay) -> Bool {
  replay.call != replay.cookie_from or @requests.get(Int(replay.cookie_from))?.guest != replay.guest
}

spec fn drops(steps: [Step], index: Int) -> Bool {
  any step in steps { step is :drop(call) and Int(call) == index }
}

// Some step has the call's own guest ask to cancel it, with one of its own cookies.
spec fn cancels(steps: [Step], index: Int, request: Request) -> Bool {
  any step in steps {
    match step {
      :cancel(call, _) => Int(call) == index
      :replay(replay) => replay.cancels
        and replay.guest == request.guest
        and Int(replay.call) == index
        and replay.cookie_from == replay.call
      :run(_, _) | :drop(_) => false
    }
  }
}

// What the host has done, in the form that expected.stet uses.
spec fn Player.so_far(self) -> Expected { done_by(@host) }

spec fn done_by(host: Host) -> Expected {
  Expected {
    slow_pages: host.costs.slow_pages,
    declared: host.history.declared,
    writes: host.history.writes,
    page_tables: host.page_tables,
    calls: host.calls.map(call => summary_of(call)),
    refusals: host.refusals,
  }
}

// What the host claims of a slice, in each direction, is what expected.stet says of one.
proof fn slice_is_as_expected(
  before: Host,
  after: Host,
  id: CallId,
  budget: Int,
  outcome: Outcome,
) {
  claim if after.ran_slice(before, id, budget, outcome) {
    done_by(after) == done_by(before).after_forward_slice(Int(id), budget)
  }

  claim if after.undid_slice(before, id, budget, outcome) {
    done_by(after) == done_by(before).after_undo_slice(Int(id), budget)
  }
}

spec fn summary_of(call: Call) -> ExpectedCall {
  ExpectedCall {
    request: call.request,
    ending: call.ending(),
    slices: call.slices,
    old_frames: call.changes.map(change => change.old_frame),
    undo_slices: call.undo_slices,
    undos: call.undos.map(undo => (undo.old_frame, undo.new_frame)),
  }
}

spec fn is_abandoned(call: Call) -> Bool { call.ending() is some(:abandoned) }

// A limit on how often a call's guest still has to run it. The 1 is for a call that's rejected.
spec fn slices_left(call: Call) -> Int {
  if not call.is_open() { return 0 }
  if call.undo_slices.is_empty() {
    call.request.page_count - call.changes.size + 1
  } else {
    call.changes.size - call.undos.size
  }
}

// The host has the scenario's guests and requests, has abandoned just what `played` drops, and has
// only undone what it cancels.
spec fn Player.is_playing(self, scenario: Scenario, played: [Step]) -> Bool {
  have_same_sizes(@host.page_tables, scenario.page_tables)
    and @host.history.declared == scenario.page_tables
    and @host.calls.size == scenario.requests.size
    and every i, call in @host.calls {
      call.request == scenario.requests[i]
        and is_abandoned(call) == drops(played, i)
        and (call.undo_slices.is_empty() or cancels(played, i, call.request))
    }
}

// Since `before`, no call has been reopened, those that were abandoned are what `played` drops, and
// any that began undoing is one that it cancels.
spec fn Player.follows(self, before: Player, played: [Step]) -> Bool {
  have_same_sizes(@host.page_tables, before.host.page_tables)
    and @host.history.declared == before.host.history.declared
    and @host.calls.size == before.host.calls.size
    and every i, call in @host.calls {
      earlier = before.host.calls[i]
      call.request == earlier.request
        and (earlier.is_open() or not call.is_open())
        and is_abandoned(call) == (is_abandoned(earlier) or drops(played, i))
        and (call.undo_slices.is_empty()
          or not earlier.undo_slices.is_empty()
          or cancels(played, i, call.request))
    }
}
