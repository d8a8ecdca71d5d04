// The order in which calls have changed each page. An undo can't just put back the frame that its
// change replaced, since a later change may cover it, and an earlier one may have been undone.

import ./call as calls { Call, CallId, Change }
import ./request as requests { Frame, GuestId, Page, PageTable }

// A call changed its guest's pages from `from` up to `to`, and no other call ran in between.
type Run { call: CallId, guest: GuestId, from: Page, to: Page }

// One change to a page. `covers` is the position of the change that was that page's latest before.
type Link { call: CallId, covers: Size? }

// Each page has a chain of links, latest first, and `heads` has where it starts, by guest and page.
// An undone change stays in its chain until it comes to the head, so an undo never has to search
// for its own link, and each link is only passed over once. Changes wait in `unlinked` until an
// undo needs them, so a host that never cancels doesn't pay for the chains.
pub type History {
  pub readonly declared: List<PageTable>,
  unlinked: List<Run> = [],
  heads: List<List<Size?>> = [],
  links: List<Link> = [],
}

pub fn History.new(page_tables: [PageTable]) -> History { History { declared: page_tables } }

// Notes the changes that a slice of this call has just made, to a run of pages.
pub fn History.record(edit self, call: CallId, guest: GuestId, changes: [Change]) {
  proved require not changes.is_empty()

  from = changes[0].page
  to = changes[changes.size - 1].page + 1
  if edit @unlinked.last() is some(run) and run.call == call {
    run.to = to
  } else {
    @unlinked.push(Run { call, guest, from, to })
  }
}

// Returns the frames that the changes' pages are left with, once this call has undone them.
pub fn History.undo(edit self, id: CallId, changes: [Change], known_calls: [Call]) -> List<Frame> {
  @link_all()
  guest = Int(known_calls[Int(id)].request.guest)
  var frames = List<Frame>()
  for change in changes { frames.push(@uncover(id, guest, change.page, known_calls)) }
  frames
}

fn History.link_all(edit self) {
  if @heads.is_empty() {
    @heads = @declared.map(page_table => List<Size?>.filled(page_table.size, none))
  }

  for run in @unlinked {
    for page in run.from..run.to {
      covers = replace(edit @heads[Int(run.guest)][page], @links.size)
      @links.push(Link { call: run.call, covers })
    }
  }

  @unlinked.clear()
}

// Returns the frame of the page's latest change that still stands, leaving out the call `undoing`.
fn History.uncover(
  edit self,
  undoing: CallId,
  guest: Int,
  page: Page,
  known_calls: [Call],
) -> Frame {
  while @heads[guest][page] is some(head) {
    link = @links[head]
    call = known_calls[Int(link.call)]
    standing = call.standing().get(page - call.request.first_page)
    if link.call != undoing and standing is some(change) { return change.new_frame }
    @heads[guest][page] = link.covers
  }

  @declared[guest][page]
}
