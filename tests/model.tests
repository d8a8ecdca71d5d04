// Compares the package with a slow model that's written from SPEC.md and NOTES.md, and shares none
// of its code. The model keeps a list of the pages that each call has left, and never works out a
// position. For each page, it keeps the changes that still stand, and an undo deletes one. It
// adds up what a slice has spent, and reads through the slow pages for each cost.

import hypercall {
  BadStep, CallId, CallReport, Change, Ending, Frame, GuestId, PageTable, Problem, Reason, Refusal,
  Rejection, Replay, Report, Request, Scenario, SlowPage, Step,
}
import random { Rng }

type ModelCall {
  request: Request,
  left: List<(Size, Frame)> = [],
  changes: List<Change> = [],
  slices: List<Size> = [],
  is_undoing: Bool = false,
  to_undo: List<Size> = [],
  undos: List<Change> = [],
  undo_slices: List<Size> = [],
  cookie_count: Size = 0,
  ending: Ending? = none,
}

type Standing { call: Int, frame: Frame }

type Model {
  declared: List<PageTable>,
  tables: List<PageTable>,
  slow_pages: List<SlowPage>,
  calls: List<ModelCall>,
  refusals: List<Refusal> = [],
  standing: Map<(GuestId, Size), List<Standing>> = Map(),
}

fn cost_in(slow_pages: [SlowPage], guest: GuestId, page: Size) -> i128 {
  var cost = 1
  for slow in slow_pages {
    if slow.guest == guest and slow.page == page { cost = slow.cost }
  }

  if cost == 0 { 1 } else { cost }
}

fn is_over(spent: i128, budget: Size) -> Bool { spent > budget and budget != Size.largest() }

fn Model.begin(edit self, index: Int) -> Rejection? {
  edit call = @calls[index]
  page_table = @tables.get(Int(call.request.guest)) else return :unknown_guest
  if call.request.page_count == 0 { return :no_pages }
  pages = List.filled_by(call.request.page_count, i => call.request.first_page + i)
  if pages.any(page => page_table.get(page) is none) { return :pages_out_of_range }
  for i, page in pages {
    frame = call.request.first_frame.checked_add(u64(i)) else return :frames_out_of_range
    call.left.push((page, frame))
  }

  none
}

fn Model.slice(edit self, index: Int, budget: Size) {
  if @calls[index].is_undoing {
    @undo_slice(index, budget)
    return
  }

  if @calls[index].slices.is_empty() and @begin(index) is some(rejection) {
    @calls[index].ending = :rejected(rejection)
    return
  }

  edit call = @calls[index]
  edit page_table = @tables[Int(call.request.guest)]
  var spent: i128 = 0, size = 0
  loop {
    (page, frame) = call.left.remove(0)
    call.changes.push(Change { page, old_frame: page_table[page], new_frame: frame })
    page_table[page] = frame
    call.to_undo.push(page)
    @standing.get_or_insert((call.request.guest, page), []).push(Standing { call: index, frame })
    size += 1
    spent += cost_in(@slow_pages, call.request.guest, page)
    (next, _) = call.left.first() else break
    if is_over(spent + cost_in(@slow_pages, call.request.guest, next), budget) { break }
  }

  call.slices.push(size)
  if call.left.is_empty() { call.ending = :finished } else { call.cookie_count += 1 }
}

fn Model.undo_slice(edit self, index: Int, budget: Size) {
  edit call = @calls[index]
  guest = call.request.guest
  edit page_table = @tables[Int(guest)]
  var spent: i128 = 0, size = 0
  while call.to_undo.pop() is some(page) {
    edit standing = @standing.get((guest, page)) else panic("the call changed this page")
    standing.retain(change => change.call != index)
    frame = standing.last()?.frame else @declared[Int(guest)][page]
    call.undos.push(Change { page, old_frame: page_table[page], new_frame: frame })
    page_table[page] = frame
    size += 1
    spent += cost_in(@slow_pages, guest, page)
    next = call.to_undo.last() else break
    if is_over(spent + cost_in(@slow_pages, guest, next), budget) { break }
  }

  call.undo_slices.push(size)
  if call.to_undo.is_empty() { call.ending = :cancelled } else { call.cookie_count += 1 }
}

fn Model.replay(edit self, replay: Replay) fails Problem {
  index = Int(replay.call)
  if max(index, Int(replay.cookie_from)) >= @calls.size { fail :unknown_call }
  owner = @calls[Int(replay.cookie_from)]
  if (replay.cookie_index else 0) >= owner.cookie_count { fail :no_such_cookie }

  reason: Reason = if replay.guest != owner.request.guest {
    :other_guest
  } else if replay.call != replay.cookie_from {
    :other_request
  } else if owner.ending == :finished {
    :call_finished
  } else if owner.ending == :abandoned {
    :call_abandoned
  } else if owner.ending == :cancelled {
    :call_cancelled
  } else if replay.cookie_index is some(n) and n + 1 != owner.cookie_count {
    :stale_cookie
  } else {
    if replay.cancels { @calls[index].is_undoing = true }
    @slice(index, replay.budget)
    return
  }

  @refusals.push(Refusal { guest: replay.guest, call: replay.call, reason })
}

fn Model.play(edit self, step: Step) fails Problem {
  if step is :replay(replay) {
    @replay(replay)
    return
  }

  (:run(id, _) | :drop(id) | :cancel(id, _)) = step else return
  edit call = @calls.get(Int(id)) else fail :unknown_call
  if call.ending is not none { fail :call_has_ended }
  if step is not :run(_, _) and call.cookie_count == 0 { fail :no_such_cookie }
  if step is :cancel(_, _) { call.is_undoing = true }
  if step is :run(_, budget) | :cancel(_, budget) {
    @slice(Int(id), budget)
  } else {
    call.ending = :abandoned
  }
}

fn Model.finish(edit self, budget: Size) -> Report {
  var calls = List<CallReport>()
  for index in 0..@calls.size {
    while @calls[index].ending is none { @slice(index, budget) }
    call = @calls[index]
    ending = call.ending else panic("the loop ran until the call ended")
    calls.push(CallReport {
      request: call.request,
      ending,
      changes: call.changes,
      slices: call.slices,
      undos: call.undos,
      undo_slices: call.undo_slices,
    })
  }

  Report { page_tables: @tables, calls, refusals: @refusals }
}

const two_guests: List<PageTable> = [[10, 11, 12, 13, 14, 15, 16, 17], [20, 21, 22, 23, 24, 25]]

fn bad_step_in(scenario: Scenario) -> BadStep? {
  _ = scenario.run() catch bad_step { return bad_step }
  none
}

// A step that the model can't play has to be the package's mistake too. It's then left out, so that
// the rest of the schedule is still tried.
fn compare(
  tables: List<PageTable>,
  requests: List<Request>,
  steps: [Step],
  default_budget: Size,
  slow_pages: [SlowPage] = [],
) {
  var model = Model {
    declared: tables,
    tables,
    slow_pages,
    calls: requests.map(request => ModelCall { request }),
  }

  var scenario = Scenario { page_tables: tables, requests, default_budget, slow_pages }
  for step in steps {
    scenario.schedule.push(step)
    model.play(step) catch problem {
      last = scenario.schedule.size - 1
      expect bad_step_in(scenario) == BadStep { step: last, problem }
      _ = scenario.schedule.pop()
    }
  }

  expect scenario.run() == model.finish(default_budget)
}

// The numbers are small, so that requests overlap and steps often name the same call.
type UpTo2 = Int where 0 <= it <= 2
type UpTo3 = Int where 0 <= it <= 3
type UpTo7 = Int where 0 <= it <= 7
type Draft { guest: UpTo2, first_page: UpTo3, page_count: UpTo7, first_frame: Frame }

type Move =
  | run(UpTo3, UpTo3)
  | drop(UpTo3)
  | cancel(UpTo3, UpTo3)
  | replay(UpTo2, UpTo3, UpTo3, UpTo2?, UpTo3, Bool)

fn Draft.request(self) -> Request {
  Draft { guest, first_page, page_count, first_frame } = self
  Request { guest: GuestId(guest), first_page, page_count, first_frame }
}

fn Move.step(self) -> Step {
  match self {
    :run(call, budget) => :run(CallId(call), budget)
    :drop(call) => :drop(CallId(call))
    :cancel(call, budget) => :cancel(CallId(call), budget)
    :replay(guest, call, from, cookie_index, budget, cancels) => :replay(Replay {
      guest: GuestId(guest),
      call: CallId(call),
      cookie_from: CallId(from),
      cookie_index,
      budget,
      cancels,
    })
  }
}

test "any batch agrees with the model" (
  drafts: List<Draft>,
  moves: List<Move>,
  budget: UpTo7,
  costs: List<(UpTo2, UpTo7, UpTo7)>,
) {
  requests = drafts.map(draft => draft.request())
  steps = moves.map(move => move.step())
  slow_pages = costs.map(((guest, page, cost)) => SlowPage { guest: GuestId(guest), page, cost })
  compare(two_guests, requests, steps, budget)
  compare(two_guests, requests, steps, budget, slow_pages)
}

// Generated schedules seldom present a call's own cookie, so this tries every short one.
test "every schedule of three steps agrees with the model" {
  requests: List<Request> = [
    Request { first_page: 0, page_count: 3, first_frame: 70 },
    Request { first_page: 1, page_count: 4, first_frame: 80 },
    Request { guest: 1, first_page: 0, page_count: 2, first_frame: 90 },
  ]

  var steps = List<Step>()
  for index in 0..3 {
    call = CallId(index)
    steps.extend([:run(call, 0), :run(call, 2), :drop(call), :cancel(call, 1)])
    for guest in 0..2 {
      replay = Replay { guest: GuestId(guest), call, cookie_from: 0 }
      steps.extend([:replay(replay), :replay(Replay { ..replay, cookie_index: 0 })])
      steps.push(:replay(Replay { ..replay, cancels: true }))
    }
  }

  for first in steps {
    for second in steps {
      for third in steps { compare(two_guests, requests, [first, second, third], 2) }
    }
  }
}

// Returns a number below `limit`, which is about as likely to be in the thousands as in the tens.
fn any_scale(edit rng: Rng, limit: Int) -> Size { rng.below(limit) >> rng.below(12) }

// Most of these requests fit, and the busy guests are few, so that their requests overlap.
fn random_request(edit rng: Rng, tables: [PageTable], busy: [Size]) -> Request {
  guest = busy[rng.below(busy.size)]
  first_page = any_scale(edit rng, tables[guest].size)
  page_count = 1 + rng.below(tables[guest].size - first_page + 1)
  Request { guest: GuestId(guest), first_page, page_count, first_frame: u64(rng.below(1 << 40)) }
}

fn random_step(edit rng: Rng, requests: [Request]) -> Step {
  index = rng.below(requests.size)
  call = CallId(index)
  budget = any_scale(edit rng, 2000)
  cancels = rng.below(4) == 0
  own = Replay { guest: requests[index].guest, call, cookie_from: call, budget, cancels }
  match rng.below(13) {
    0 => :drop(call)
    1 | 2 => :replay(own)
    3 => :replay(Replay { ..own, cookie_index: rng.below(4) })
    4 | 5 => :replay(Replay { ..own, guest: GuestId(any_scale(edit rng, 1000)) })
    6 => :replay(Replay { ..own, call: CallId(rng.below(requests.size)) })
    7 => :cancel(call, budget)
    else => :run(call, budget)
  }
}

// Generated values stay small, so this draws its own guests, tables and budgets.
test "scenarios with many guests, long requests and large budgets agree with the model" (
  seed: u64,
) {
  var rng = random.new(seed)
  var tables = List.filled_by(1 + rng.below(300), guest => List.filled(1, Frame(guest)))
  busy: List<Size> = List.filled_by(3, _ => rng.below(tables.size))
  for guest in busy {
    tables[guest] = List.filled_by(1 + rng.below(1500), page => Frame(guest * 10_000 + page))
  }

  requests = List.filled_by(1 + rng.below(6), _ => random_request(edit rng, tables, busy))
  steps = List.filled_by(rng.below(24), _ => random_step(edit rng, requests))
  default_budget = any_scale(edit rng, 2000)
  slow_pages = List.filled_by(rng.below(60), _ => SlowPage {
    guest: GuestId(busy[rng.below(busy.size)]),
    page: any_scale(edit rng, 1600),
    cost: any_scale(edit rng, 3000),
  })

  compare(tables, requests, steps, default_budget)
  compare(tables, requests, steps, default_budget, slow_pages)
}

// Many calls pile changes on the same few pages, while others are undoing theirs. The frames are
// few too, so that a page's frame doesn't tell which call wrote it.
test "calls that overlap deeply, and cancel in any order, agree with the model" (seed: u64) {
  var rng = random.new(seed)
  requests = List.filled_by(12, _ => Request {
    guest: GuestId(rng.below(2)),
    first_page: rng.below(2),
    page_count: 5,
    first_frame: Frame(10 + rng.below(4)),
  })

  steps = List.filled_by(48, _ => {
    call = CallId(rng.below(requests.size))
    match rng.below(10) {
      0 => Step.drop(call)
      1..=3 => :cancel(call, rng.below(3))
      else => :run(call, rng.below(4))
    }
  })

  compare(two_guests, requests, steps, rng.below(3))
}

// Half of these are small, and the rest are at or just below the largest or half of it.
fn small_or_huge(edit rng: Rng) -> Size {
  if rng.below(2) == 0 { rng.below(8) } else { (Size.largest() >> rng.below(2)) - rng.below(3) }
}

test "costs and budgets up to the largest agree with the model, in both directions" (seed: u64) {
  var rng = random.new(seed)
  slow_pages = List.filled_by(rng.below(12), _ => SlowPage {
    guest: GuestId(rng.below(3)),
    page: rng.below(9),
    cost: small_or_huge(edit rng),
  })

  requests = List.filled_by(8, _ => random_request(edit rng, two_guests, [0, 1]))
  steps = List.filled_by(24, _ => {
    call = CallId(rng.below(requests.size))
    budget = small_or_huge(edit rng)
    if rng.below(3) == 0 { Step.cancel(call, budget) } else { :run(call, budget) }
  })

  compare(two_guests, requests, steps, small_or_huge(edit rng), slow_pages)
}
