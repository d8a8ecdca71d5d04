// A test that's written as data, and what running it promises. player.stet plays its steps, and
// scenario_proofs.stet has the terms that the claims use.

part player, scenario_proofs

import ./call as calls { Call, CallId }
import ./cookie as cookies { Cookie }
import ./costs { SlowPage }
import ./expected { Expected, ExpectedCall }
import ./host as hosts { Host, Outcome, Refusal, Report }
import ./request as requests { GuestId, PageTable, Request, have_same_sizes }

// A guest's id is its position in `page_tables`, and a call's is its position in `requests`. After
// the schedule, each call that's still open runs to its end, in the batch's order, with
// `default_budget` for each slice. Without that field, those calls aren't preempted again. A page
// that isn't among `slow_pages` takes 1 out of a slice's budget.
pub data Scenario {
  page_tables: List<PageTable>,
  requests: List<Request>,
  schedule: List<Step> = [],
  default_budget: Size = Size.largest(),
  slow_pages: List<SlowPage> = [],
}

pub type Step =
  // The call's guest starts it, or resumes it with its latest cookie, and the host preempts it
  // after the pages that `budget` pays for. A call that has begun undoing goes on undoing.
  | run(call: CallId, budget: Size)
  // The call's guest drops its latest cookie, so the call is abandoned.
  | drop(call: CallId)
  // The call's guest cancels it with its latest cookie, and an undo slice runs with `budget`.
  | cancel(call: CallId, budget: Size)
  // Some guest presents a cookie that a call returned earlier. If the host happens to accept it,
  // the slice runs.
  | replay(Replay)

// `guest` tries to resume `call`, or to cancel it, with a cookie that `cookie_from` returned.
// That's its latest cookie, unless `cookie_index` picks one, counting from 0.
pub data Replay {
  guest: GuestId,
  call: CallId,
  cookie_from: CallId,
  cookie_index: Size? = none,
  budget: Size = 1,
  cancels: Bool = false,
}

// A step that can't be played. It's a mistake in the test, and not a guest's misbehavior.
pub data BadStep { step: Size, problem: Problem }

pub table Problem | description: Str {
  unknown_call    | "names a call that isn't in the batch"
  call_has_ended  | "names a call that has already ended"
  no_such_cookie  | "needs a cookie that hasn't been issued"
}

BadStep is Shown {
  fn text(self) -> Text { "step {@step} of the schedule {@problem.description}" }
}

pub fn Scenario.run(self) -> Report fails BadStep {
  claim terminates
  claim if @schedule.is_empty() { succeeds }
  claim if succeeds { result.calls.size == @requests.size }
  claim if succeeds {
    every i, call in result.calls { call.request == @requests[i] and call.is_sound() }
  }

  // The report is exactly the expected one: its tables, slices, old frames, endings and refusals.
  claim if succeeds { expected.at_end(self).is_reported(result) }

  // It fails exactly when a step can't be played, and names the first.
  claim if succeeds { @can_play_first(@schedule.size) }
  claim if fails BadStep { step, problem } {
    @can_play_first(step) and expected.problem_at(self, step) == problem
  }

  // No schedule or replay keeps a valid request from finishing, unless its guest drops the cookie
  // or cancels the call.
  claim if succeeds {
    every i, call in result.calls {
      match call.ending {
        :finished => call.request.fits(@page_tables) and not drops(@schedule, i)
        :cancelled => call.request.fits(@page_tables) and not drops(@schedule, i)
        :abandoned => drops(@schedule, i)
        :rejected(_) => not call.request.fits(@page_tables)
      }
    }
  }

  // Nothing is undone unless the call's own guest asked to cancel it, with one of its cookies.
  claim if succeeds {
    every i, call in result.calls { call.undos.is_empty() or cancels(@schedule, i, call.request) }
  }

  // No change that stands is missing from the tables, and no page has changed without being listed.
  claim if succeeds { result.accounts_for(@page_tables) }

  // A stolen or misdirected cookie never goes unreported, and only a replay is ever refused.
  claim if succeeds { @reports_misuse(@schedule, result.refusals) }

  var player = Player.new(@page_tables, @slow_pages, @requests)
  for index, step in @schedule {
    invariant player.is_playing(self, @schedule[..index])
    invariant player.so_far() == expected.after_steps(self, index) and @can_play_first(index)
    invariant @reports_misuse(@schedule[..index], player.host.refusals)

    player.play(step) catch problem {
      _ = player.host.shut_down()
      fail BadStep { step: index, problem }
    }
  }

  spec scheduled = player.so_far()
  for index in 0..@requests.size {
    invariant player.is_playing(self, @schedule)
    invariant player.so_far() == scheduled.after_finishing_first(index, @default_budget)
    invariant every i in 0..index { not player.host.calls[i].is_open() }

    player.finish(CallId(index), @default_budget)
  }

  player.host.shut_down()
}
