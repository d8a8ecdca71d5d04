// What each page takes out of a slice's budget, and so where the slice is preempted.

import ./budget as budgets { cost_of }
import ./request as requests { GuestId, Page }

// A page that takes `cost` out of a slice's budget, to remap or to undo. Other pages take 1.
pub data SlowPage { guest: GuestId = 0, page: Page, cost: Size }

// A call remaps its pages from the first one up, and undoes them from the last one down.
pub type Direction = up | down

// An entry for a guest or a page that doesn't exist is kept too, since no slice ever looks it up.
pub type Costs {
  pub readonly slow_pages: ProofOnly<List<SlowPage>>,
  by_page: Map<(GuestId, Page), Size>,
}
  claim has_costs_of(@by_page, @slow_pages)

pub fn Costs.new(slow_pages: [SlowPage]) -> Costs {
  claim result.slow_pages == slow_pages

  var by_page = Map<(GuestId, Page), Size>()
  for i, slow in slow_pages {
    invariant has_costs_of(by_page, slow_pages[..i])

    by_page[(slow.guest, slow.page)] = max(slow.cost, 1)
  }

  Costs { slow_pages: proof_only(slow_pages), by_page }
}

// The number of pages in a slice, when its call has the guest's pages from `from` up to `to` left.
// It's at least one, even if the budget won't pay for that, or the call might never end.
pub inline fn Costs.slice_size(
  self,
  guest: GuestId,
  from: Page,
  to: Page,
  direction: Direction,
  budget: Size,
) -> Size {
  proved require from < to

  claim result == budgets.slice_size(@slow_pages, Int(guest), from, to, direction, budget)

  if budget == Size.largest() { return to - from }

  // This is inline, so that a host with no slow pages doesn't pay for a call or a lookup.
  if @by_page.is_empty() { return min(max(budget, 1), to - from) }
  max(@paid_for(guest, from, to, direction, budget), 1)
}

// The number of pages before the first that costs more than the budget has left.
fn Costs.paid_for(
  self,
  guest: GuestId,
  from: Page,
  to: Page,
  direction: Direction,
  budget: Size,
) -> Size {
  proved require from < to

  spec in_all = budgets.paid_for(@slow_pages, Int(guest), from, to, direction, budget)
  claim result == in_all

  var budget_left = budget
  for taken in 0..to - from {
    invariant in_all
      == taken + match direction {
        :up => budgets.paid_for(@slow_pages, Int(guest), from + taken, to, :up, budget_left)
        :down => budgets.paid_for(@slow_pages, Int(guest), from, to - taken, :down, budget_left)
      }

    page = match direction {
      :up => from + taken
      :down => to - 1 - taken
    }

    cost = @by_page.get((guest, page)) else 1
    if cost > budget_left { return taken }
    budget_left -= cost
  }

  to - from
}

spec fn has_costs_of(by_page: Map<(GuestId, Page), Size>, slow_pages: [SlowPage]) -> Bool {
  by_page.is_empty() == slow_pages.is_empty() and every key: (GuestId, Page) {
    (by_page.get(key) else 1) == cost_of(slow_pages, Int(key.0), key.1)
  }
}
