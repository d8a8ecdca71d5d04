// A law on a scenario's defaults. What holds for every scenario is claimed by Scenario.run, in
// scenario.stet.

part of proved

// With no schedule and no default budget, no request is preempted, however long or slow it is.
pub fn nothing_is_preempted_by_default(
  page_tables: List<PageTable>,
  slow_pages: List<SlowPage>,
  batch: List<Request>,
) -> Report fails BadStep {
  claim succeeds and result.calls.size == batch.size
  claim succeeds and every call in result.calls { call.slices.size <= 1 }

  scenario = Scenario { page_tables, requests: batch, slow_pages }
  proof each_runs_once(expected.after_steps(scenario, 0), batch.size)
  scenario.run()
}

// With the largest budget, finishing the first `count` calls takes a slice each at most.
proof fn each_runs_once(queued: Expected, count: Int) {
  require 0 <= count <= queued.calls.size
  require every call in queued.calls { call.slices.is_empty() and call.undo_slices.is_empty() }

  spec finished = queued.after_finishing_first(count, Size.largest())
  claim finished.calls.size == queued.calls.size and every i, call in finished.calls {
    if i < count { call.slices.size <= 1 } else { call == queued.calls[i] }
  }

  if count > 0 { each_runs_once(queued, count - 1) }
}
