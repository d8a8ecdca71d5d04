// The weaker form of "the tables agree with the changes": a page has the frame of some change that
// still stands there. agreement_exact.stet says which one, but that takes the order of all the
// calls' changes, and a report doesn't have it. So this is the form that's claimed of a report.
// It's only for claims, and the lemmas at the end show that it follows from the exact form.

part of host

// The report's changes that still stand are what turned `first_tables` into its page tables.
pub spec fn Report.accounts_for(self, first_tables: [PageTable]) -> Bool {
  have_same_sizes(first_tables, @page_tables)
    and @hides_no_write(first_tables)
    and @loses_no_change()
}

// Each page has its first frame, or one that a call lists for it.
spec fn Report.hides_no_write(self, first_tables: [PageTable]) -> Bool {
  require have_same_sizes(first_tables, @page_tables)

  every guest, page_table in @page_tables {
    every page, frame in page_table {
      frame == first_tables[guest][page] or @lists(guest, page, frame)
    }
  }
}

// Each page that a call has changed still has that frame, or one that another call lists for it.
spec fn Report.loses_no_change(self) -> Bool {
  every call in @calls {
    every change in standing_in(call) { @has_listed_frame(Int(call.request.guest), change.page) }
  }
}

spec fn Report.has_listed_frame(self, guest: Int, page: Int) -> Bool {
  @page_tables.get(guest)?.get(page) is some(frame) and @lists(guest, page, frame)
}

// Whether one of the calls lists a change that maps this guest's page to this frame, and stands.
spec fn Report.lists(self, guest: Int, page: Int, frame: Int) -> Bool {
  any call in @calls {
    Int(call.request.guest) == guest
      and any change in standing_in(call) { change.page == page and change.new_frame == frame }
  }
}

// The undos take back the last changes.
spec fn standing_in(call: CallReport) -> [Change] {
  call.changes[..max(call.changes.size - call.undos.size, 0)]
}

spec fn Report.is_of(self, host: Host) -> Bool {
  @page_tables == host.page_tables
    and @calls.size == host.calls.size
    and every i, call in @calls { call.describes(host.calls[i]) }
}

// Every Host keeps the exact form, so its report has the weaker one.
proof fn report_agrees_weakly(host: Host, report: Report) {
  require report.is_of(host)

  claim report.accounts_for(host.history.declared)

  prove every guest, page_table in report.page_tables {
    every page, frame in page_table {
      frame == host.history.declared[guest][page] or report.lists(guest, page, frame)
    }
  } by {
    latest_write_is_listed(host, report, guest, page)
  }

  prove every i, call in report.calls {
    every k, change in standing_in(call) {
      report.has_listed_frame(Int(call.request.guest), change.page)
    }
  } by {
    prove change == host.calls[i].changes[k]

    // The change has a write that stands, so its page has a latest one.
    latest_write_is_listed(host, report, Int(call.request.guest), change.page)
  }
}

proof fn latest_write_is_listed(host: Host, report: Report, guest: Int, page: Int) {
  require report.is_of(host)

  spec writes = host.history.writes
  claim if writes.any(write => write.stands and write.is_to(guest, page)) {
    report.has_listed_frame(guest, page)
  }

  if writes.find_last_where(write => write.stands and write.is_to(guest, page)) is some(latest) {
    write = writes[latest]
    call = report.calls[write.call]
    change = standing_in(call)[page - call.request.first_page]
    prove change.page == page and change.new_frame == write.frame
  }
}
