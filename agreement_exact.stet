// The exact form of "the tables agree with the changes": a page has the frame of its latest change
// that still stands. It's only for claims, which see a host's changes as one list of writes, in the
// order that they were made. agreement_weak.stet has the form that's claimed of a report.

import ./request as requests { Frame, PageTable, Request, largest_frame }

// A call mapped a guest's page to a frame. That stands until it's undone.
pub spec data Write { call: Int, guest: Int, page: Int, frame: Frame, stands: Bool = true }

pub spec fn Write.is_to(self, guest: Int, page: Int) -> Bool { @guest == guest and @page == page }

// The writes that a call makes to its pages from `from` up to `to`.
pub spec fn writes_of(call: Int, request: Request, from: Int, to: Int) -> [Write] {
  require request.first_page <= from <= to
  require request.first_frame + to - request.first_page - 1 <= largest_frame

  claim result.size == to - from and every i, write in result {
    write.call == call
      and write.is_to(Int(request.guest), from + i)
      and write.frame == request.first_frame + from + i - request.first_page
      and write.stands
  }

  range_list(from, to).map(page => Write {
    call,
    guest: Int(request.guest),
    page,
    frame: Frame(request.first_frame + page - request.first_page),
  })
}

// The writes, once a call has undone its own from the page `from` on.
pub spec fn after_undoing(writes: [Write], call: Int, from: Int) -> [Write] {
  writes.map(write => Write {
    ..write,
    stands: write.stands and not (write.call == call and write.page >= from),
  })
}

// The frame of a page's latest write that still stands, or its declared frame if none does. The 0
// is for a page that doesn't exist, which no claim asks about.
pub spec fn frame_of(writes: [Write], declared: [PageTable], guest: Int, page: Int) -> Frame {
  match writes.find_last_where(write => write.stands and write.is_to(guest, page)) {
    some(latest) => writes[latest].frame
    none => declared.get(guest)?.get(page) else 0
  }
}

// Every page has the frame that the writes leave it with.
pub spec fn agree_exactly(writes: [Write], declared: [PageTable], tables: [PageTable]) -> Bool {
  every guest, page_table in tables {
    every page, frame in page_table { frame == frame_of(writes, declared, guest, page) }
  }
}
