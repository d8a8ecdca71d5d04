// Exactly what a scenario should report, as README.md describes it. It's only for claims. There's
// no host and there are no cookies here, and a slice is one step, so it shares no logic with the
// code. Keep it that way, or one slip could change both.

import ./agreement_exact { Write, after_undoing, frame_of, writes_of }
import ./budget { slice_size }
import ./call as calls { Ending }
import ./cookie as cookies { Reason }
import ./costs { SlowPage }
import ./host as hosts { Refusal, Report }
import ./request as requests { Frame, PageTable, Request }
import ./scenario as scenarios { Problem, Replay, Scenario, Step }

// `old_frames` has what each remapped page held just before, from the request's first page on.
// `undos` has the frames that each undo's page held just before and just after.
pub spec data ExpectedCall {
  request: Request,
  ending: Ending? = none,
  slices: List<Int> = [],
  old_frames: List<Frame> = [],
  undo_slices: List<Int> = [],
  undos: List<(Frame, Frame)> = [],
}

// A scenario's report so far, and what its next slices go by: the slow pages, the declared tables
// and every change.
pub spec data Expected {
  slow_pages: List<SlowPage>,
  declared: List<PageTable>,
  writes: List<Write> = [],
  page_tables: List<PageTable>,
  calls: List<ExpectedCall>,
  refusals: List<Refusal> = [],
}

// The changes' pages and new frames, and the undos' pages, are left to `CallReport.is_sound`.
pub spec fn Expected.is_reported(self, report: Report) -> Bool {
  report.page_tables == @page_tables
    and report.refusals == @refusals
    and report.calls.size == @calls.size
    and every i, call in report.calls {
      call.request == @calls[i].request
        and call.ending == @calls[i].ending
        and call.slices == @calls[i].slices
        and call.changes.map(change => change.old_frame) == @calls[i].old_frames
        and call.undo_slices == @calls[i].undo_slices
        and call.undos.map(undo => (undo.old_frame, undo.new_frame)) == @calls[i].undos
    }
}

// After the whole schedule, each call runs to its end, in the batch's order.
pub spec fn at_end(scenario: Scenario) -> Expected {
  after_steps(scenario, scenario.schedule.size)
    .after_finishing_first(scenario.requests.size, scenario.default_budget)
}

// Why the step at this position can't be played, after those before it.
pub spec fn problem_at(scenario: Scenario, position: Int) -> Problem? {
  step = try scenario.schedule.get(position)
  after_steps(scenario, position).problem(step)
}

// What the schedule's first `count` steps lead to.
pub spec fn after_steps(scenario: Scenario, count: Int) -> Expected {
  decreases max(count, 0)

  if scenario.schedule.get(count - 1) is some(step) {
    after_steps(scenario, count - 1).after_step(step)
  } else {
    queued = scenario.requests.map(request => ExpectedCall { request })
    Expected {
      slow_pages: scenario.slow_pages,
      declared: scenario.page_tables,
      page_tables: scenario.page_tables,
      calls: queued,
    }
  }
}

pub spec fn Expected.problem(self, step: Step) -> Problem? {
  match step {
    :run(id, _) | :drop(id) | :cancel(id, _) => {
      call = @calls.get(Int(id)) else return :unknown_call
      if call.ending is not none { return :call_has_ended }
      if step is not :run(_, _) and call.cookie_count() == 0 { return :no_such_cookie }
    }
    :replay(replay) => {
      if Int(replay.call) >= @calls.size { return :unknown_call }
      owner = @calls.get(Int(replay.cookie_from)) else return :unknown_call
      if (replay.cookie_index else 0) >= owner.cookie_count() { return :no_such_cookie }
    }
  }

  none
}

pub spec fn Expected.after_step(self, step: Step) -> Expected {
  if @problem(step) is not none { return self }

  match step {
    :run(call, budget) => @after_slice(Int(call), budget)
    :drop(call) => @after_ending(Int(call), :abandoned)
    :cancel(call, budget) => @after_undo_slice(Int(call), budget)
    :replay(replay) => match refusal_of(replay, @calls[Int(replay.cookie_from)]) {
      some(reason) => Expected {
        ..self,
        refusals: @refusals + [Refusal { guest: replay.guest, call: replay.call, reason }],
      }
      none if replay.cancels => @after_undo_slice(Int(replay.call), replay.budget)
      none => @after_slice(Int(replay.call), replay.budget)
    }
  }
}

// Every slice returns a cookie, apart from the one that finishes its call or undoes its last
// change.
pub spec fn ExpectedCall.cookie_count(self) -> Int {
  slice_count = @slices.size + @undo_slices.size
  if @ending is some(:finished | :cancelled) { slice_count - 1 } else { slice_count }
}

// `owner` is the call that returned the cookie.
spec fn refusal_of(replay: Replay, owner: ExpectedCall) -> Reason? {
  if replay.guest != owner.request.guest { return :other_guest }
  if replay.call != replay.cookie_from { return :other_request }
  if owner.ending is some(:finished) { return :call_finished }
  if owner.ending is some(:abandoned) { return :call_abandoned }
  if owner.ending is some(:cancelled) { return :call_cancelled }
  if replay.cookie_index is some(index) and index < owner.cookie_count() - 1 {
    return :stale_cookie
  }

  none
}

spec fn Expected.after_ending(self, index: Int, ending: Ending) -> Expected {
  require 0 <= index < @calls.size

  Expected { ..self, calls: @calls.with_item_at(index, ExpectedCall { ..@calls[index], ending }) }
}

spec fn ExpectedCall.pages_left(self) -> Int { max(@request.page_count - @old_frames.size, 0) }

spec fn ExpectedCall.undos_left(self) -> Int {
  max(@request.page_count - @pages_left() - @undos.size, 0)
}

// Once a call has begun undoing, it never goes forward again.
pub spec fn Expected.after_slice(self, index: Int, budget: Int) -> Expected {
  require 0 <= index < @calls.size

  if @calls[index].undo_slices.is_empty() {
    @after_forward_slice(index, budget)
  } else {
    @after_undo_slice(index, budget)
  }
}

// A slice remaps the request's next pages, as many as its budget pays for and at least one.
pub spec fn Expected.after_forward_slice(self, index: Int, budget: Int) -> Expected {
  require 0 <= index < @calls.size

  call = @calls[index]
  request = call.request
  if request.first_fault(@page_tables) is some(fault) {
    return @after_ending(index, :rejected(fault))
  }

  guest = Int(request.guest)
  page_table = @page_tables[guest]
  from = request.first_page + request.page_count - call.pages_left()
  page_count = slice_size(@slow_pages, guest, from, from + call.pages_left(), :up, budget)
  to = from + page_count
  advanced = ExpectedCall {
    ..call,
    ending: if page_count == call.pages_left() { :finished } else { none },
    slices: call.slices + [page_count],
    old_frames: call.old_frames + page_table[from..to],
  }

  remapped = with_pages(page_table, request, from, to)
  Expected {
    ..self,
    writes: @writes + writes_of(index, request, from, to),
    page_tables: @page_tables.with_item_at(guest, remapped),
    calls: @calls.with_item_at(index, advanced),
  }
}

// An undo slice undoes the call's changes, last first, as many as its budget pays for and at least
// one. Each leaves its page with the frame of the latest change that still stands, or its declared
// frame.
pub spec fn Expected.after_undo_slice(self, index: Int, budget: Int) -> Expected {
  require 0 <= index < @calls.size

  call = @calls[index]
  if call.request.first_fault(@page_tables) is some(fault) {
    return @after_ending(index, :rejected(fault))
  }

  guest = Int(call.request.guest)
  page_table = @page_tables[guest]
  to = call.request.first_page + call.undos_left()
  count = slice_size(@slow_pages, guest, call.request.first_page, to, :down, budget)
  from = to - count
  writes = after_undoing(@writes, index, from)
  restored = range_list(0, page_table.size).map(page => if from <= page < to {
    frame_of(writes, @declared, guest, page)
  } else {
    page_table[page]
  })

  unwound = ExpectedCall {
    ..call,
    ending: if count == call.undos_left() { :cancelled } else { none },
    undo_slices: call.undo_slices + [count],
    undos: call.undos
      + range_list(0, count).map(i => (page_table[to - 1 - i], restored[to - 1 - i])),
  }

  Expected {
    ..self,
    writes,
    page_tables: @page_tables.with_item_at(guest, restored),
    calls: @calls.with_item_at(index, unwound),
  }
}

// The table, with the request's frames in the pages from `from` up to `to`.
spec fn with_pages(page_table: [Frame], request: Request, from: Int, to: Int) -> [Frame] {
  require request.fits_table(page_table.size)
  require request.first_page <= from <= to <= request.first_page + request.page_count

  range_list(0, page_table.size).map(page => if from <= page < to {
    Frame(request.first_frame + page - request.first_page)
  } else {
    page_table[page]
  })
}

// A limit on how often a call still has to run. The 1 is for a call that's rejected.
spec fn Expected.slices_left(self, index: Int) -> Int {
  call = @calls.get(index) else return 0
  if call.ending is not none { return 0 }
  if call.undo_slices.is_empty() { call.pages_left() + 1 } else { call.undos_left() + 1 }
}

pub spec fn Expected.after_finishing(self, index: Int, budget: Int) -> Expected {
  decreases @slices_left(index)

  if @slices_left(index) == 0 { return self }
  @after_slice(index, budget).after_finishing(index, budget)
}

// The batch's first `count` calls run to their ends, one after another.
pub spec fn Expected.after_finishing_first(self, count: Int, budget: Int) -> Expected {
  if count <= 0 { return self }
  @after_finishing_first(count - 1, budget).after_finishing(count - 1, budget)
}
