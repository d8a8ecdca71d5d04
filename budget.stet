// What a page costs, and how many pages a budget pays for, as README.md describes it. It's only for
// claims. costs.stet has the code, and the two stay apart so that one slip can't change both.

import ./costs { Direction, SlowPage }

// A page's last entry gives its cost, and no page costs less than 1.
pub spec fn cost_of(slow_pages: [SlowPage], guest: Int, page: Int) -> Int {
  claim result >= 1

  match slow_pages.find_last_where(slow => Int(slow.guest) == guest and slow.page == page) {
    some(last) => max(slow_pages[last].cost, 1)
    none => 1
  }
}

// The number of pages in a slice, when its call has the guest's pages from `from` up to `to` left.
pub spec fn slice_size(
  slow_pages: [SlowPage],
  guest: Int,
  from: Int,
  to: Int,
  direction: Direction,
  budget: Int,
) -> Int {
  claim if from < to { 0 < result <= to - from } else { result == 0 }

  if from >= to { return 0 }
  if budget == Size.largest() { return to - from }
  max(paid_for(slow_pages, guest, from, to, direction, budget), 1)
}

// The number of those pages that come before the first that costs more than the budget has left.
pub spec fn paid_for(
  slow_pages: [SlowPage],
  guest: Int,
  from: Int,
  to: Int,
  direction: Direction,
  budget: Int,
) -> Int {
  decreases max(to - from, 0)

  claim 0 <= result <= max(min(to - from, budget), 0)
  claim if slow_pages.is_empty() { result == max(min(to - from, budget), 0) }

  left = budget - cost_of(slow_pages, guest, if direction is :up { from } else { to - 1 })
  if from >= to or left < 0 { return 0 }
  1 + match direction {
    :up => paid_for(slow_pages, guest, from + 1, to, direction, left)
    :down => paid_for(slow_pages, guest, from, to - 1, direction, left)
  }
}
