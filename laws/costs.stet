// Laws on what pages cost, and on where a slice is preempted.

part of proved

// Whatever is done to a host, its pages keep the costs that it was given at the outset.
pub fn costs_never_change(edit host: Host, actions: [Action]) {
  claim host.costs.slow_pages == old host.costs.slow_pages

  for action in actions { _ = apply(edit host, action) }
}

// A slice neither stops early nor overspends, whichever call it's for and whichever way it goes.
// This adds up the costs of the pages that it did, so it doesn't rely on `slice_size` being right.
pub fn slice_spends_its_budget(
  edit host: Host,
  call: CallId,
  budget: Size,
  action: Action,
) -> Outcome? {
  require Int(call) < host.calls.size
  require action is :start(named, given) | :resume(_, named, _, given) | :cancel(_, named, _, given)
    and named == call
    and given == budget

  spec slow_pages = old host.costs.slow_pages
  spec before = old host.calls[Int(call)]
  claim spent_well(slow_pages, before, host.calls[Int(call)], budget, result is some(:preempted(_)))

  spec guest = Int(before.request.guest)
  spec first = before.request.first_page
  proof adds_up(
    slow_pages,
    guest,
    before.standing_end(),
    first + before.request.page_count,
    :up,
    budget,
  )
  proof adds_up(slow_pages, guest, first, before.standing_end(), :down, budget)
  apply(edit host, action)
}

spec fn spent_well(
  slow_pages: [SlowPage],
  before: Call,
  after: Call,
  budget: Int,
  was_preempted: Bool,
) -> Bool {
  guest = Int(before.request.guest)
  from = min(before.standing_end(), after.standing_end())
  to = max(before.standing_end(), after.standing_end())
  left = budget - total_cost(slow_pages, guest, from, to)
  next_cost = cost_of(slow_pages, guest, if after.undo_slices.is_empty() { to } else { from - 1 })

  (left >= 0 or to - from == 1 or budget == Size.largest())
    and (if was_preempted { from < to and left < next_cost and budget < Size.largest() })
    // With no slow pages, a budget is a number of pages.
    and (if slow_pages.is_empty() and was_preempted { to - from == max(budget, 1) })
}

spec fn total_cost(slow_pages: [SlowPage], guest: Int, from: Int, to: Int) -> Int {
  range_list(from, to).sum(page => cost_of(slow_pages, guest, page))
}

// The pages that a budget pays for cost no more than that in all, and one more page would.
proof fn adds_up(
  slow_pages: [SlowPage],
  guest: Int,
  from: Int,
  to: Int,
  direction: Direction,
  budget: Int,
) {
  require budget >= 0

  decreases max(to - from, 0)

  spec count = paid_for(slow_pages, guest, from, to, direction, budget)
  spec spent = if direction is :up {
    total_cost(slow_pages, guest, from, from + count)
  } else {
    total_cost(slow_pages, guest, to - count, to)
  }

  spec next_page = if direction is :up { from + count } else { to - 1 - count }
  claim spent <= budget
  claim count >= to - from or spent + cost_of(slow_pages, guest, next_page) > budget

  if count > 0 {
    match direction {
      :up => adds_up(
        slow_pages,
        guest,
        from + 1,
        to,
        :up,
        budget - cost_of(slow_pages, guest, from),
      )
      :down =>
        adds_up(slow_pages, guest, from, to - 1, :down, budget - cost_of(slow_pages, guest, to - 1))
    }
  }
}
