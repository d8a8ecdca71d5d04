// Plays a test that's written as data, by acting as its guests.

import ./call as calls { CallId }
import ./cookie as cookies { Cookie }
import ./host as hosts { Host, Outcome, Report }
import ./request as requests { GuestId, PageTable, Request }

// A guest's id is its position in `page_tables`, and a call's is its position in `requests`. After
// the schedule, each call that's still open runs to its end, in the batch's order, in slices of
// `default_budget` pages. Without that field, those calls aren't preempted again.
pub data Scenario {
  page_tables: List<PageTable>,
  requests: List<Request>,
  schedule: List<Step> = [],
  default_budget: Size = Size.largest(),
}

pub type Step =
  // The call's guest starts it, or resumes it with its latest cookie, and the host preempts it
  // after `budget` pages.
  | run(call: CallId, budget: Size)
  // The call's guest drops its latest cookie, so the call is abandoned.
  | drop(call: CallId)
  // Some guest presents a cookie that a call returned earlier. If that happens to be a valid
  // resumption, the slice runs.
  | replay(Replay)

// `guest` tries to resume `call` with a cookie that `cookie_from` returned. That's its latest
// cookie, unless `cookie_index` picks one, counting from 0.
pub data Replay {
  guest: GuestId,
  call: CallId,
  cookie_from: CallId,
  cookie_index: Size? = none,
  budget: Size = 1,
}

// A step that can't be played. It's a mistake in the test, and not a guest's misbehavior.
pub data BadStep { step: Size, problem: Problem }

pub table Problem | description: Str {
  unknown_call    | "names a call that isn't in the batch"
  call_has_ended  | "names a call that has already ended"
  no_such_cookie  | "needs a cookie that hasn't been issued"
}

BadStep is Shown {
  fn text(self) -> Text { "step {@step} of the schedule {@problem.description}" }
}

pub fn Scenario.run(self) -> Report fails BadStep {
  var player = Player.new(@page_tables, @requests)
  for index, step in @schedule {
    player.play(step) catch problem {
      _ = player.host.shut_down()
      fail BadStep { step: index, problem }
    }
  }

  for index in 0..@requests.size { player.finish(CallId(index), @default_budget) }
  player.host.shut_down()
}

// The host, and the cookies that each call has returned, oldest first.
type Player { host: Host, issued: List<List<Cookie>> }

fn Player.new(page_tables: [PageTable], batch: [Request]) -> Player {
  // No cookie enters or leaves a scenario, so any key will do.
  var host = Host.new(key: 0, copy page_tables)
  for request in batch { _ = host.submit(request) }
  Player { host, issued: List.filled_by(batch.size, _ => List<Cookie>()) }
}

fn Player.play(edit self, step: Step) fails Problem {
  match step {
    :run(call, budget) => {
      @check_is_open(call)
      @run_slice(call, budget)
    }
    :drop(call) => {
      @check_is_open(call)
      if @issued[Int(call)].is_empty() { fail :no_such_cookie }
      @host.abandon(call)
    }
    :replay(replay) => @replay(replay)
  }
}

fn Player.replay(edit self, replay: Replay) fails Problem {
  if Int(replay.call) >= @issued.size { fail :unknown_call }
  issued = @issued.get(Int(replay.cookie_from)) else fail :unknown_call
  cookie = issued.get(replay.cookie_index else (issued.size - 1)) else fail :no_such_cookie
  outcome = @host.resume(replay.guest, replay.call, cookie, replay.budget)
  if outcome is :preempted(next) { @issued[Int(replay.call)].push(next) }
}

fn Player.check_is_open(self, call: CallId) fails Problem {
  if Int(call) >= @host.calls.size { fail :unknown_call }
  if @host.calls[Int(call)].ending() is not none { fail :call_has_ended }
}

fn Player.finish(edit self, call: CallId, budget: Size) {
  while @host.calls[Int(call)].ending() is none { @run_slice(call, budget) }
}

// Does what a well-behaved guest would do next.
fn Player.run_slice(edit self, call: CallId, budget: Size) {
  index = Int(call)
  outcome = match @issued[index].last() {
    some(cookie) => @host.resume(@host.calls[index].request.guest, call, cookie, budget)
    none => @host.start(call, budget)
  }

  if outcome is :preempted(cookie) { @issued[index].push(cookie) }
}
