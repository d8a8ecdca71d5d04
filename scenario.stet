// Plays a test that's written as data, by acting as its guests.

import ./call as calls { Call, CallId }
import ./cookie as cookies { Cookie }
import ./costs { SlowPage }
import ./expected { Expected, ExpectedCall }
import ./host as hosts { Host, Outcome, Refusal, Report }
import ./request as requests { GuestId, PageTable, Request, have_same_sizes }

// A guest's id is its position in `page_tables`, and a call's is its position in `requests`. After
// the schedule, each call that's still open runs to its end, in the batch's order, with
// `default_budget` for each slice. Without that field, those calls aren't preempted again. A page
// that isn't among `slow_pages` takes 1 out of a slice's budget.
pub data Scenario {
  page_tables: List<PageTable>,
  requests: List<Request>,
  schedule: List<Step> = [],
  default_budget: Size = Size.largest(),
  slow_pages: List<SlowPage> = [],
}

pub type Step =
  // The call's guest starts it, or resumes it with its latest cookie, and the host preempts it
  // after the pages that `budget` pays for. A call that has begun undoing goes on undoing.
  | run(call: CallId, budget: Size)
  // The call's guest drops its latest cookie, so the call is abandoned.
  | drop(call: CallId)
  // The call's guest cancels it with its latest cookie, and an undo slice runs with `budget`.
  | cancel(call: CallId, budget: Size)
  // Some guest presents a cookie that a call returned earlier. If the host happens to accept it,
  // the slice runs.
  | replay(Replay)

// `guest` tries to resume `call`, or to cancel it, with a cookie that `cookie_from` returned.
// That's its latest cookie, unless `cookie_index` picks one, counting from 0.
pub data Replay {
  guest: GuestId,
  call: CallId,
  cookie_from: CallId,
  cookie_index: Size? = none,
  budget: Size = 1,
  cancels: Bool = false,
}

// A step that can't be played. It's a mistake in the test, and not a guest's misbehavior.
pub data BadStep { step: Size, problem: Problem }

pub table Problem | description: Str {
  unknown_call    | "names a call that isn't in the batch"
  call_has_ended  | "names a call that has already ended"
  no_such_cookie  | "needs a cookie that hasn't been issued"
}

BadStep is Shown {
  fn text(self) -> Text { "step {@step} of the schedule {@problem.description}" }
}

pub fn Scenario.run(self) -> Report fails BadStep {
  claim terminates
  claim if @schedule.is_empty() { succeeds }
  claim if succeeds { result.calls.size == @requests.size }
  claim if succeeds {
    every i, call in result.calls { call.request == @requests[i] and call.is_sound() }
  }

  // The report is exactly the expected one: its tables, slices, old frames, endings and refusals.
  claim if succeeds { expected.at_end(self).is_reported(result) }

  // It fails exactly when a step can't be played, and names the first.
  claim if succeeds { @can_play_first(@schedule.size) }
  claim if fails BadStep { step, problem } {
    @can_play_first(step) and expected.problem_at(self, step) == problem
  }

  // No schedule or replay keeps a valid request from finishing, unless its guest drops the cookie
  // or cancels the call.
  claim if succeeds {
    every i, call in result.calls {
      match call.ending {
        :finished => call.request.fits(@page_tables) and not drops(@schedule, i)
        :cancelled => call.request.fits(@page_tables) and not drops(@schedule, i)
        :abandoned => drops(@schedule, i)
        :rejected(_) => not call.request.fits(@page_tables)
      }
    }
  }

  // Nothing is undone unless the call's own guest asked to cancel it, with one of its cookies.
  claim if succeeds {
    every i, call in result.calls { call.undos.is_empty() or cancels(@schedule, i, call.request) }
  }

  // No change that stands is missing from the tables, and no page has changed without being listed.
  claim if succeeds { result.accounts_for(@page_tables) }

  // A stolen or misdirected cookie never goes unreported, and only a replay is ever refused.
  claim if succeeds { @reports_misuse(@schedule, result.refusals) }

  var player = Player.new(@page_tables, @slow_pages, @requests)
  for index, step in @schedule {
    invariant player.is_playing(self, @schedule[..index])
    invariant player.so_far() == expected.after_steps(self, index) and @can_play_first(index)
    invariant @reports_misuse(@schedule[..index], player.host.refusals)

    player.play(step) catch problem {
      _ = player.host.shut_down()
      fail BadStep { step: index, problem }
    }
  }

  spec scheduled = player.so_far()
  for index in 0..@requests.size {
    invariant player.is_playing(self, @schedule)
    invariant player.so_far() == scheduled.after_finishing_first(index, @default_budget)
    invariant every i in 0..index { not player.host.calls[i].is_open() }

    player.finish(CallId(index), @default_budget)
  }

  player.host.shut_down()
}

// The host, and the cookies that each call has returned, oldest first.
type Player { host: Host, issued: List<List<Cookie>> }
  claim @issued.size == @host.calls.size

  // Each slice's cookie is kept, in order, apart from a slice that ended its call.
  claim every i, call in @host.calls {
    @issued[i].size == summary_of(call).cookie_count() and every n, cookie in @issued[i] {
      @host.is_issuer_of(cookie, call.request, i) and cookies.issued_after(cookie) == n + 1
    }
  }

  // Each open call can go on, whatever has been replayed.
  claim every i, call in @host.calls {
    if call.is_open() {
      match @issued[i].last() {
        some(cookie) => @host.accepts(call.request.guest, CallId(i), cookie)
        none => call.is_queued()
      }
    }
  }

fn Player.new(page_tables: [PageTable], slow_pages: [SlowPage], batch: [Request]) -> Player {
  claim result.host.page_tables == page_tables and result.host.calls.size == batch.size
  claim result.host.history.declared == page_tables and result.host.refusals.is_empty()
  claim result.host.history.writes.is_empty() and result.host.costs.slow_pages == slow_pages
  claim every i, call in result.host.calls { call.request == batch[i] and call.is_queued() }

  // No cookie enters or leaves a scenario, so any key will do.
  var host = Host.new(key: 0, copy page_tables, slow_pages)
  for request in batch { _ = host.submit(request) }

  Player { host, issued: List.filled_by(batch.size, _ => List<Cookie>()) }
}

fn Player.play(edit self, step: Step) fails Problem {
  spec before = (old self).so_far()
  claim if succeeds { @follows(old self, [step]) }
  claim if succeeds {
    before.problem(step) is none and @so_far() == before.after_step(step)
  }

  claim if fails Problem(problem) { before.problem(step) == problem }

  match step {
    :run(call, budget) => {
      @check_is_open(call)
      @run_slice(call, budget)
    }
    :drop(call) => {
      @check_is_open(call)
      if @issued[Int(call)].is_empty() { fail :no_such_cookie }
      @host.abandon(call)
    }
    :cancel(call, budget) => {
      @check_is_open(call)
      guest = @host.calls[Int(call)].request.guest
      @replay(Replay { guest, call, cookie_from: call, budget, cancels: true })
    }
    :replay(replay) => @replay(replay)
  }
}

fn Player.replay(edit self, replay: Replay) fails Problem {
  spec before = (old self).so_far()
  spec step = Step.replay(replay)
  claim @follows(old self, [step])
  claim if succeeds {
    before.problem(step) is none and @so_far() == before.after_step(step)
  }

  claim if fails Problem(problem) { before.problem(step) == problem }

  if Int(replay.call) >= @issued.size { fail :unknown_call }
  issued = @issued.get(Int(replay.cookie_from)) else fail :unknown_call
  cookie = issued.get(replay.cookie_index else (issued.size - 1)) else fail :no_such_cookie
  ask: Ask = if replay.cancels {
    :cancel(replay.guest, cookie)
  } else {
    :resume(replay.guest, cookie)
  }

  @ask_host(ask, replay.call, replay.budget)
}

fn Player.check_is_open(self, call: CallId) fails Problem {
  if Int(call) >= @host.calls.size { fail :unknown_call }
  if @host.calls[Int(call)].ending() is not none { fail :call_has_ended }
}

fn Player.finish(edit self, call: CallId, budget: Size) {
  proved require Int(call) < @host.calls.size

  spec finished = (old self).so_far().after_finishing(Int(call), budget)
  claim @follows(old self, []) and not @host.calls[Int(call)].is_open()
  claim @so_far() == finished and @host.refusals == old @host.refusals

  while @host.calls[Int(call)].ending() is none {
    invariant @so_far().after_finishing(Int(call), budget) == finished
    decreases slices_left(@host.calls[Int(call)])

    @run_slice(call, budget)
  }
}

// Does what a well-behaved guest would do next.
fn Player.run_slice(edit self, call: CallId, budget: Size) {
  proved require Int(call) < @host.calls.size and @host.calls[Int(call)].is_open()

  claim @follows(old self, [])
  claim @so_far() == (old self).so_far().after_slice(Int(call), budget)
  claim slices_left(@host.calls[Int(call)]) < slices_left(old @host.calls[Int(call)])

  index = Int(call)
  ask: Ask = match @issued[index].last() {
    some(cookie) => :resume(@host.calls[index].request.guest, cookie)
    none => :start
  }

  @ask_host(ask, call, budget)
}

// The three ways in which a guest can ask for a slice of a call.
type Ask = start | resume(GuestId, Cookie) | cancel(GuestId, Cookie)

// Asks for a slice, and keeps any cookie that it returns.
inline fn Player.ask_host(edit self, ask: Ask, call: CallId, budget: Size) {
  proved require Int(call) < @host.calls.size

  outcome = match ask {
    :start => @host.start(call, budget)
    :resume(guest, cookie) => @host.resume(guest, call, cookie, budget)
    :cancel(guest, cookie) => @host.cancel(guest, call, cookie, budget)
  }

  proof slice_is_as_expected(old @host, @host, call, budget, outcome)
  if outcome is :preempted(next) { @issued[Int(call)].push(next) }
}

spec fn Scenario.can_play_first(self, count: Int) -> Bool {
  every position in 0..count { expected.problem_at(self, position) is none }
}

// Each replay of another guest's or another call's cookie is among the refusals, and there are no
// more refusals than replays.
spec fn Scenario.reports_misuse(self, played: [Step], refusals: [Refusal]) -> Bool {
  refusals.size <= played.count(step => step is :replay(_)) and every step in played {
    if step is :replay(replay) and @is_misuse(replay) {
      any refusal in refusals {
        refusal.guest == replay.guest and refusal.call == replay.call
      }
    }
  }
}

spec fn Scenario.is_misuse(self, replay: Replay) -> Bool {
  replay.call != replay.cookie_from or @requests.get(Int(replay.cookie_from))?.guest != replay.guest
}

// What the host has done, in the form that expected.stet uses.
spec fn Player.so_far(self) -> Expected { done_by(@host) }

spec fn done_by(host: Host) -> Expected {
  Expected {
    slow_pages: host.costs.slow_pages,
    declared: host.history.declared,
    writes: host.history.writes,
    page_tables: host.page_tables,
    calls: host.calls.map(call => summary_of(call)),
    refusals: host.refusals,
  }
}

// What the host claims of a slice, in each direction, is what expected.stet says of one.
proof fn slice_is_as_expected(
  before: Host,
  after: Host,
  id: CallId,
  budget: Int,
  outcome: Outcome,
) {
  claim if after.ran_slice(before, id, budget, outcome) {
    done_by(after) == done_by(before).after_forward_slice(Int(id), budget)
  }

  claim if after.undid_slice(before, id, budget, outcome) {
    done_by(after) == done_by(before).after_undo_slice(Int(id), budget)
  }
}

spec fn summary_of(call: Call) -> ExpectedCall {
  ExpectedCall {
    request: call.request,
    ending: call.ending(),
    slices: call.slices,
    old_frames: call.changes.map(change => change.old_frame),
    undo_slices: call.undo_slices,
    undos: call.undos.map(undo => (undo.old_frame, undo.new_frame)),
  }
}

spec fn drops(steps: [Step], index: Int) -> Bool {
  any step in steps { step is :drop(call) and Int(call) == index }
}

// Some step has the call's own guest ask to cancel it, with one of its own cookies.
spec fn cancels(steps: [Step], index: Int, request: Request) -> Bool {
  any step in steps {
    match step {
      :cancel(call, _) => Int(call) == index
      :replay(replay) => replay.cancels
        and replay.guest == request.guest
        and Int(replay.call) == index
        and replay.cookie_from == replay.call
      :run(_, _) | :drop(_) => false
    }
  }
}

spec fn is_abandoned(call: Call) -> Bool { call.ending() is some(:abandoned) }

// A limit on how often a call's guest still has to run it. The 1 is for a call that's rejected.
spec fn slices_left(call: Call) -> Int {
  if not call.is_open() { return 0 }
  if call.undo_slices.is_empty() {
    call.request.page_count - call.changes.size + 1
  } else {
    call.changes.size - call.undos.size
  }
}

// The host has the scenario's guests and requests, has abandoned just what `played` drops, and has
// only undone what it cancels.
spec fn Player.is_playing(self, scenario: Scenario, played: [Step]) -> Bool {
  have_same_sizes(@host.page_tables, scenario.page_tables)
    and @host.history.declared == scenario.page_tables
    and @host.calls.size == scenario.requests.size
    and every i, call in @host.calls {
      call.request == scenario.requests[i]
        and is_abandoned(call) == drops(played, i)
        and (call.undo_slices.is_empty() or cancels(played, i, call.request))
    }
}

// Since `before`, no call has been reopened, those that were abandoned are what `played` drops, and
// any that began undoing is one that it cancels.
spec fn Player.follows(self, before: Player, played: [Step]) -> Bool {
  have_same_sizes(@host.page_tables, before.host.page_tables)
    and @host.history.declared == before.host.history.declared
    and @host.calls.size == before.host.calls.size
    and every i, call in @host.calls {
      earlier = before.host.calls[i]
      call.request == earlier.request
        and (earlier.is_open() or not call.is_open())
        and is_abandoned(call) == (is_abandoned(earlier) or drops(played, i))
        and (call.undo_slices.is_empty()
          or not earlier.undo_slices.is_empty()
          or cancels(played, i, call.request))
    }
}
