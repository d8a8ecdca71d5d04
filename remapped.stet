// What it means for page tables to agree with the changes that calls have reported. It's only for
// claims, and says nothing of slices or budgets, so it holds in whatever order the calls ran.

import ./call { Change }
import ./request as requests { GuestId, PageTable }

// The changes that one call has made to its guest's table, and hasn't undone.
pub spec data Remapped { guest: GuestId, changes: List<Change> }

// Whether one of the calls lists a change that maps this guest's page to this frame.
pub spec fn is_listed(calls: [Remapped], guest: Int, page: Int, frame: Int) -> Bool {
  any call in calls {
    Int(call.guest) == guest
      and any change in call.changes { change.page == page and change.new_frame == frame }
  }
}

// The calls' changes are what turned the tables from `first` into `last`.
pub spec fn accounts_for(calls: [Remapped], first: [PageTable], last: [PageTable]) -> Bool {
  have_same_sizes(first, last)
    and hides_no_write(calls, first, last)
    and loses_no_change(calls, last)
}

pub spec fn have_same_sizes(a: [PageTable], b: [PageTable]) -> Bool {
  a.size == b.size and every guest, page_table in a { page_table.size == b[guest].size }
}

// Each page has its first frame, or one that a call lists for it.
pub spec fn hides_no_write(calls: [Remapped], first: [PageTable], last: [PageTable]) -> Bool {
  require have_same_sizes(first, last)

  every guest, page_table in last {
    every page, frame in page_table {
      frame == first[guest][page] or is_listed(calls, guest, page, frame)
    }
  }
}

// Each page that a call has changed still has that frame, or one that another call lists for it.
pub spec fn loses_no_change(calls: [Remapped], last: [PageTable]) -> Bool {
  every call in calls {
    guest = Int(call.guest)
    every change in call.changes {
      guest < last.size
        and change.page < last[guest].size
        and is_listed(calls, guest, change.page, last[guest][change.page])
    }
  }
}
