// The order in which calls have changed each page. An undo can't just put back the frame that its
// change replaced, since a later change may cover it, and an earlier one may have been undone.

import ./agreement_exact { Write, after_undoing, frame_of, writes_of }
import ./call as calls { Call, CallId, Change }
import ./request as requests { Frame, GuestId, Page, PageTable, Request }

// A call changed its guest's pages from `from` up to `to`, and no other call ran in between.
type Run { call: CallId, guest: GuestId, from: Page, to: Page }

// One change to a page. `covers` is the position of the change that was that page's latest before.
type Link { call: CallId, covers: Size? }

// Each page has a chain of links, latest first, and `heads` has where it starts, by guest and page.
// An undone change stays in its chain until it comes to the head, so an undo never has to search
// for its own link, and each link is only passed over once. Changes wait in `unlinked` until an
// undo needs them, so a host that never cancels doesn't pay for the chains.
pub type History {
  pub readonly declared: List<PageTable>,
  pub readonly writes: ProofOnly<List<Write>> = proof_only([]),
  unlinked: List<Run> = [],
  heads: List<List<Size?>> = [],
  links: List<Link> = [],
}
  claim every write in @writes { has_page(@declared, write.guest, write.page) }
  claim are_runs_from(@unlinked, @writes, @links.size) and @links.size <= @writes.size
  claim (@heads.is_empty() and @links.is_empty()) or are_chains(@heads, @links, @writes, @declared)

pub fn History.new(page_tables: [PageTable]) -> History {
  claim result.declared == page_tables and result.writes.is_empty()

  History { declared: page_tables }
}

// Notes that a slice of this call has just changed its pages from `from` up to `to`.
pub fn History.record(edit self, call: CallId, request: Request, from: Page, to: Page) {
  proved require request.fits(@declared)
  proved require request.first_page <= from <= to <= request.first_page + request.page_count

  spec added = writes_of(Int(call), request, from, to)
  claim @writes == old @writes + added and @declared == old @declared

  guest = request.guest
  proof runs_grow(@unlinked, @writes, @links.size, Run { call, guest, from, to }, added)
  @writes = proof_only(@writes + added)
  if edit @unlinked.last() is some(run)
      and run.call == call
      and run.guest == guest
      and run.to == from {
    run.to = to
  } else {
    @unlinked.push(Run { call, guest, from, to })
  }
}

// Notes that a call is undoing its last changes that stand, and returns the frames that their pages
// are left with.
pub fn History.undo(edit self, id: CallId, changes: [Change], known_calls: [Call]) -> List<Frame> {
  proved require Int(id) < known_calls.size and not changes.is_empty()
  proved require are_made_by(@writes, known_calls)
  proved require every change in changes {
    change.page >= changes[0].page
      and has_page(@declared, Int(known_calls[Int(id)].request.guest), change.page)
  }

  claim @writes == after_undoing(old @writes, Int(id), changes[0].page)
  claim @declared == old @declared
  claim result.size == changes.size and every i, frame in result {
    frame == frame_of(@writes, @declared, Int(known_calls[Int(id)].request.guest), changes[i].page)
  }

  @link_all()
  @writes = proof_only(after_undoing(@writes, Int(id), changes[0].page))
  guest = Int(known_calls[Int(id)].request.guest)
  var frames = List<Frame>()
  for change in changes { frames.push(@uncover(id, guest, change.page, known_calls)) }
  frames
}

fn History.link_all(edit self) {
  claim @is_linked() and @unlinked.is_empty()
  claim @writes == old @writes and @declared == old @declared

  if @heads.is_empty() {
    @heads = @declared.map(page_table => List<Size?>.filled(page_table.size, none))
  }

  for i, run in @unlinked {
    invariant are_runs_from(@unlinked[i..], @writes, @links.size)
    invariant are_chains(@heads, @links, @writes, @declared)

    for page in run.from..run.to {
      covers = replace(edit @heads[Int(run.guest)][page], @links.size)
      @links.push(Link { call: run.call, covers })
    }
  }

  @unlinked.clear()
}

// Returns the frame of the page's latest change that still stands, leaving out the call `undoing`.
fn History.uncover(
  edit self,
  undoing: CallId,
  guest: Int,
  page: Page,
  known_calls: [Call],
) -> Frame {
  proved require @is_linked() and has_page(@declared, guest, page)
  proved require every write in @writes {
    0 <= write.call < known_calls.size
      and if write.is_to(guest, page) {
        if write.call == Int(undoing) {
          not write.stands
        } else {
          is_made_by(write, known_calls[write.call])
        }
      }
  }

  claim result == frame_of(@writes, @declared, guest, page)
  claim @is_linked() and @writes == old @writes and @declared == old @declared

  while @heads[guest][page] is some(head) {
    invariant are_chains(@heads, @links, @writes, @declared)
    decreases (@heads[guest][page] else -1) + 1

    link = @links[head]
    call = known_calls[Int(link.call)]
    standing = call.standing().get(page - call.request.first_page)
    if link.call != undoing and standing is some(change) { return change.new_frame }
    @heads[guest][page] = link.covers
  }

  @declared[guest][page]
}

// Each write is a change that its call lists, and stands just if the call hasn't undone it.
pub spec fn are_made_by(writes: [Write], known_calls: [Call]) -> Bool {
  every write in writes {
    0 <= write.call < known_calls.size and is_made_by(write, known_calls[write.call])
  }
}

pub spec fn is_made_by(write: Write, call: Call) -> Bool {
  offset = write.page - call.request.first_page
  write.guest == Int(call.request.guest)
    and 0 <= offset < call.changes.size
    and write.frame == call.request.first_frame + offset
    and write.stands == (offset < call.changes.size - call.undos.size)
}

spec fn has_page(tables: [PageTable], guest: Int, page: Int) -> Bool {
  0 <= guest < tables.size and 0 <= page < tables[guest].size
}

spec fn History.is_linked(self) -> Bool {
  @links.size == @writes.size and are_chains(@heads, @links, @writes, @declared)
}

// The links are those of the first writes, and no chain skips one of those that stands.
spec fn are_chains(
  heads: [List<Size?>],
  links: [Link],
  writes: [Write],
  declared: [PageTable],
) -> Bool {
  links.size <= writes.size
    and heads.size == declared.size
    and (every guest, of_guest in heads {
      of_guest.size == declared[guest].size
        and every page, head in of_guest { skips_none(head, links.size, writes, guest, page) }
    })
    and every i, link in links {
      Int(link.call) == writes[i].call
        and skips_none(link.covers, i, writes, writes[i].guest, writes[i].page)
    }
}

// `next` is none or one of the page's writes before `end`, and none of those after it stands.
spec fn skips_none(next: Size?, end: Int, writes: [Write], guest: Int, page: Int) -> Bool {
  end <= writes.size
    and (if next is some(at) { at < end and writes[at].is_to(guest, page) })
    and every i, write in writes {
      if (next else -1) < i < end and write.is_to(guest, page) { not write.stands }
    }
}

// The runs are the writes from position `start` on.
spec fn are_runs_from(runs: [Run], writes: [Write], start: Int) -> Bool {
  decreases runs.size

  run = runs.first() else return start == writes.size
  is_run_at(run, writes, start) and are_runs_from(runs[1..], writes, start + run.to - run.from)
}

spec fn is_run_at(run: Run, writes: [Write], start: Int) -> Bool {
  end = start + run.to - run.from
  0 <= start <= end <= writes.size and every i in start..end {
    writes[i].call == Int(run.call) and writes[i].is_to(Int(run.guest), run.from + i - start)
  }
}

// New writes can be given a run of their own, or join the last run if they carry on from it.
proof fn runs_grow(runs: [Run], writes: [Write], start: Int, run: Run, added: [Write]) {
  require are_runs_from(runs, writes, start)
  require is_run_at(run, added, 0) and added.size == run.to - run.from

  claim are_runs_from(runs + [run], writes + added, start)
  claim if runs.last() is some(last)
      and last.call == run.call
      and last.guest == run.guest
      and last.to == run.from {
    are_runs_from(
      runs.with_item_at(runs.size - 1, Run { ..last, to: run.to }),
      writes + added,
      start,
    )
  }

  if runs.first() is some(first) {
    runs_grow(runs[1..], writes, start + first.to - first.from, run, added)
  }
}
