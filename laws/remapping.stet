// Laws on which pages a request remaps, and on the report's tables. What one slice does is
// claimed by Host.start and Host.resume, in host.stet.

part of proved

// A guest that hands back each cookie gets just the range that it asked for, within one resumption
// fewer than it has pages, however the host slices it. Returns the number of resumptions.
pub fn guest_gets_its_range(edit host: Host, request: Request, budgets: [Size]) -> Int {
  proved require request.fits(host.page_tables)
  require budgets.size >= request.page_count

  spec guest = Int(request.guest)
  spec before = (old host.page_tables)[guest]
  claim terminates
  claim result < request.page_count
  claim has_remapped(request, request.page_count, before, host.page_tables[guest])

  call = host.submit(request)
  var outcome = host.start(call, budgets[0]), resumptions = 0
  while outcome is :preempted(cookie) {
    spec current = host.calls[Int(call)]

    invariant current.request == request
      and current.slices.size == resumptions + 1
      and current.undo_slices.is_empty()
    invariant has_remapped(request, current.changes.size, before, host.page_tables[guest])
    invariant match outcome {
      :preempted(latest) => host.accepts(request.guest, call, latest)
      else => current.changes.size == request.page_count
    }

    decreases request.page_count - resumptions

    resumptions += 1
    outcome = host.resume(request.guest, call, cookie, budgets[resumptions])
  }

  resumptions
}

// The request's first `done` pages have their new frames, and every other page is as it was.
spec fn has_remapped(request: Request, done: Int, before: PageTable, after: PageTable) -> Bool {
  after.size == before.size and every page, frame in after {
    offset = page - request.first_page
    if 0 <= offset < done { frame == request.first_frame + offset } else { frame == before[page] }
  }
}

// Whatever is done to a host, its report's changes account for the tables that it ends with.
pub fn report_accounts_for_tables(
  key: Int,
  page_tables: List<PageTable>,
  slow_pages: [SlowPage],
  actions: [Action],
) -> Report {
  claim result.accounts_for(page_tables)

  var host = Host.new(key, page_tables, slow_pages)
  for action in actions { _ = apply(edit host, action) }
  host.shut_down()
}
