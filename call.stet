// One request's progress through its pages, slice by slice. Nothing else writes to a page table.

import ./budget as budgets
import ./costs as page_costs { Costs }
import ./request { Frame, Page, PageTable, Rejection, Request, largest_page }

// A request's position among those that the host has been given.
pub type CallId = distinct Int where it >= 0

// One write to a page table.
pub data Change { page: Page, old_frame: Frame, new_frame: Frame }

pub type Ending = finished | cancelled | abandoned | rejected(Rejection)

// What became of a request. `slices` has the number of pages that each slice remapped, and
// `undo_slices` the number of changes that each undid. A change is listed even if it was undone.
pub data CallReport {
  request: Request,
  ending: Ending,
  changes: List<Change>,
  slices: List<Size>,
  undos: List<Change> = [],
  undo_slices: List<Size> = [],
}

// Where a call goes on from. It can't be dropped, so each call has to be given an Ending.
unique type Progress { next_page: Page } must finish

type Stage = open(Progress) | ended(Ending)

// A call has begun undoing exactly when it has some `undo_slices`. There's no method for that,
// since a `proved require` has to say it too (see hypercall.stet).
pub type Call {
  pub readonly request: Request,
  pub readonly changes: List<Change>,
  pub readonly slices: List<Size>,
  pub readonly undos: List<Change> = [],
  pub readonly undo_slices: List<Size> = [],
  stage: Stage,
}
  claim is_in_order(@request, @changes) and is_last_first(@request, @changes, @undos)
  claim are_slices_of(@changes, @slices) and are_slices_of(@undos, @undo_slices)
  claim match @stage {
    :open(progress) => {
      progress.next_page == @request.first_page + @changes.size - @undos.size
        and has_work_left(@request, @changes, @undos)
    }
    :ended(ending) => is_honest(ending, @request, @changes, @undos)
  }

pub fn Call.new(request: Request) -> Call {
  stage = Stage.open(Progress { next_page: request.first_page })
  Call { request, changes: [], slices: [], stage }
}

// Returns none while the call is open, which means that it's yet to start or is preempted.
pub fn Call.ending(self) -> Ending? {
  match @stage {
    :open(_) => none
    :ended(ending) => ending
  }
}

// Claims say "open" this way, since a `proved require` can't call `ending` (see hypercall.stet).
// Code that runs, and that includes a plain `require`, can't call a spec function, so it says
// `ending() is none`. The two mean the same.
pub spec fn Call.is_open(self) -> Bool { @stage is :open(_) }

pub fn Call.is_queued(self) -> Bool { @ending() is none and @slices.is_empty() }

// The number of slices that the call has run, in both directions.
pub fn Call.slice_count(self) -> Size { @slices.size + @undo_slices.size }

// The changes that haven't been undone. They're the call's first ones.
pub fn Call.standing(self) -> [Change] { @changes[..@changes.size - @undos.size] }

// Remaps as many more pages as `budget` pays for, and at least one.
pub fn Call.run_slice(edit self, edit page_table: PageTable, costs: Costs, budget: Size) {
  proved require @is_open() and @undo_slices.is_empty() and @request.fits_table(page_table.size)

  claim @ran_slice(old self, old page_table, page_table, (old self).next_slice_size(costs, budget))

  if edit @stage is :open(progress) {
    pages_left = @request.page_count - @changes.size
    from = progress.next_page
    page_count = costs.slice_size(@request.guest, from, to: from + pages_left, :up, budget)
    for _ in 0..page_count {
      // The table and the list of changes stay in step, one page at a time.
      invariant wrote_only(@request, @changes, (old @changes).size, old page_table, page_table)

      page = progress.next_page
      new_frame = @request.first_frame + u64(page - @request.first_page)
      old_frame = replace(edit page_table[page], new_frame)
      @changes.push(Change { page, old_frame, new_frame })
      progress.next_page += 1
    }

    @slices.push(page_count)
    if page_count == pages_left { end(edit @stage, :finished) }
  }
}

// The changes that an undo slice takes back: the last ones that stand, as many as `budget` pays
// for, and at least one.
pub fn Call.next_to_undo(self, costs: Costs, budget: Size) -> [Change] {
  proved require @undos.size < @changes.size and @standing_end() <= largest_page

  claim result == @standing()[@standing().size - @next_undo_size(costs, budget)..]

  from = @request.first_page
  to = from + @standing().size
  @standing().last_items(costs.slice_size(@request.guest, from, to, :down, budget))
}

// Undoes the last changes that stand, last first. `frames` has what each of their pages is left
// with, in the pages' order. The call can't tell that by itself, since other calls may overlap it.
pub fn Call.undo_slice(edit self, edit page_table: PageTable, frames: [Frame]) {
  proved require @is_open() and @request.fits_table(page_table.size)
  proved require 0 < frames.size <= @changes.size - @undos.size

  claim @undid_slice(old self, old page_table, page_table, frames.size)
  claim every i, frame in frames { page_table[@standing_end() + i] == frame }

  if edit @stage is :open(progress) {
    spec undone = (old @undos).size
    spec top = progress.next_page
    for i, new_frame in reverse frames {
      invariant @undos.size == undone + frames.size - i
        and progress.next_page == top - frames.size + i
      invariant @undos[..undone] == old @undos and is_last_first(@request, @changes, @undos)
      invariant undid_only(@undos, undone, top, old page_table, page_table)
      invariant every k in i..frames.size { page_table[top - frames.size + k] == frames[k] }

      progress.next_page -= 1
      page = progress.next_page
      old_frame = replace(edit page_table[page], new_frame)
      @undos.push(Change { page, old_frame, new_frame })
    }

    @undo_slices.push(frames.size)
    if @undos.size == @changes.size { end(edit @stage, :cancelled) }
  }
}

// Gives up on the pages that are left. A call that has already ended stays as it is.
pub fn Call.abandon(edit self) { end(edit @stage, :abandoned) }

pub fn Call.reject(edit self, reason: Rejection) {
  proved require @changes.is_empty()

  end(edit @stage, :rejected(reason))
}

// Abandons the call if it hasn't ended.
pub fn Call.into_report(take self) -> CallReport {
  claim result.describes(old self)

  Call { request, changes, slices, undos, undo_slices, stage } = take self
  ending = settle(take stage, :abandoned)
  CallReport { request, ending, changes, slices, undos, undo_slices }
}

fn end(edit stage: Stage, ending: Ending) {
  if stage is :open(_) { _ = settle(replace(edit stage, :ended(ending)), ending) }
}

// Uses up a stage, and returns how its call ended, which is `otherwise` if it was still open.
fn settle(take stage: Stage, otherwise: Ending) -> Ending {
  match take stage {
    :open(progress) => {
      Progress { next_page: _ } = take progress
      otherwise
    }
    :ended(ending) => ending
  }
}

// The report says what the call did, and keeps the call's own rules.
internal spec fn CallReport.describes(self, call: Call) -> Bool {
  @request == call.request
    and @ending == (call.ending() else :abandoned)
    and @changes == call.changes
    and @slices == call.slices
    and @undos == call.undos
    and @undo_slices == call.undo_slices
    and @is_sound()
}

pub spec fn CallReport.is_sound(self) -> Bool {
  is_in_order(@request, @changes)
    and are_slices_of(@changes, @slices)
    and is_last_first(@request, @changes, @undos)
    and are_slices_of(@undos, @undo_slices)
    and is_honest(@ending, @request, @changes, @undos)
}

// The changes are the request's first pages, each once and to the frame that was asked for.
pub spec fn is_in_order(request: Request, changes: [Change]) -> Bool {
  changes.size <= request.page_count and every i, change in changes {
    change.page == request.first_page + i and change.new_frame == request.first_frame + i
  }
}

// The undos take back the changes from the last one down, each once at most.
pub spec fn is_last_first(request: Request, changes: [Change], undos: [Change]) -> Bool {
  undos.size <= changes.size
    and every i, undo in undos { undo.page == request.first_page + changes.size - 1 - i }
}

// Every change belongs to one slice, and no slice is empty.
pub spec fn are_slices_of(changes: [Change], slices: [Size]) -> Bool {
  slices.sum() == changes.size and slices.size <= changes.size and every size in slices { size > 0 }
}

// A call is reported as finished exactly when all of its pages are done, and as cancelled exactly
// when it made some changes and has undone them all.
pub spec fn is_honest(
  ending: Ending,
  request: Request,
  changes: [Change],
  undos: [Change],
) -> Bool {
  match ending {
    :finished => changes.size == request.page_count and changes.size > 0 and undos.is_empty()
    :cancelled => undos.size == changes.size and 0 < changes.size < request.page_count
    :abandoned => has_work_left(request, changes, undos)
    :rejected(_) => changes.is_empty()
  }
}

// The call hasn't started, or has stopped short of the end in both directions.
pub spec fn has_work_left(request: Request, changes: [Change], undos: [Change]) -> Bool {
  changes.is_empty() or undos.size < changes.size < request.page_count
}

// The number of pages that `budget` gets through, going up from the next one.
pub spec fn Call.next_slice_size(self, costs: Costs, budget: Int) -> Int {
  from = @request.first_page + @changes.size
  to = @request.first_page + @request.page_count
  budgets.slice_size(costs.slow_pages, Int(@request.guest), from, to, :up, budget)
}

// The same, going down from the last page whose change stands.
pub spec fn Call.next_undo_size(self, costs: Costs, budget: Int) -> Int {
  from = @request.first_page
  budgets.slice_size(costs.slow_pages, Int(@request.guest), from, @standing_end(), :down, budget)
}

// Whether this call is `before` after one more slice of `size` pages, which turned `old_table` into
// `new_table`.
pub spec fn Call.ran_slice(
  self,
  before: Call,
  old_table: [Frame],
  new_table: [Frame],
  size: Int,
) -> Bool {
  request = before.request
  done = before.changes.size
  now_done = done + size

  @request == request
    and @slices.size == before.slices.size + 1
    and @slices[..before.slices.size] == before.slices
    and @changes.size == now_done
    and now_done > done
    and @changes[..done] == before.changes
    and @undo_slices.is_empty()
    and before.undo_slices.is_empty()
    and (if now_done == request.page_count { @ending() is some(:finished) } else { @is_open() })
    and wrote_only(request, @changes, done, old_table, new_table)
}

// The table has been given the request's changes from number `done` on, and nothing else.
pub spec fn wrote_only(
  request: Request,
  changes: [Change],
  done: Int,
  old_table: [Frame],
  new_table: [Frame],
) -> Bool {
  new_table.size == old_table.size and every page, frame in new_table {
    offset = page - request.first_page
    if 0 <= done <= offset < changes.size {
      frame == request.first_frame + offset and changes[offset].old_frame == old_table[page]
    } else {
      frame == old_table[page]
    }
  }
}

// The page after the last one whose change stands.
pub spec fn Call.standing_end(self) -> Int { @request.first_page + @changes.size - @undos.size }

// Whether this call is `before` after one more undo slice of `size` changes, which turned
// `old_table` into `new_table`.
pub spec fn Call.undid_slice(
  self,
  before: Call,
  old_table: [Frame],
  new_table: [Frame],
  size: Int,
) -> Bool {
  undone = before.undos.size
  now_undone = undone + size

  @request == before.request
    and @changes == before.changes
    and @slices == before.slices
    and @undo_slices == before.undo_slices + [size]
    and @undos.size == now_undone
    and now_undone > undone
    and @undos[..undone] == before.undos
    and (if now_undone == @changes.size { @ending() is some(:cancelled) } else { @is_open() })
    and undid_only(@undos, undone, before.standing_end(), old_table, new_table)
}

// The table has been given the undos from number `undone` on, which are for the pages just below
// `top`, and nothing else.
pub spec fn undid_only(
  undos: [Change],
  undone: Int,
  top: Int,
  old_table: [Frame],
  new_table: [Frame],
) -> Bool {
  new_table.size == old_table.size and every page, frame in new_table {
    position = undone + top - 1 - page
    if 0 <= undone <= position < undos.size {
      undos[position].new_frame == frame and undos[position].old_frame == old_table[page]
    } else {
      frame == old_table[page]
    }
  }
}
