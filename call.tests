const pages_1_to_3 = Request { first_page: 1, page_count: 3, first_frame: 70 }
const no_slow_pages = Costs.new([])

test "each slice goes on where the last one stopped" {
  var page_table: PageTable = [10, 11, 12, 13, 14], call = Call.new(pages_1_to_3)
  call.run_slice(edit page_table, no_slow_pages, budget: 2)
  expect page_table == [10, 70, 71, 13, 14] and call.ending() is none

  // If the second slice redid page 1, it would overwrite this.
  page_table[1] = 99
  call.run_slice(edit page_table, no_slow_pages, budget: 2)
  expect page_table == [10, 99, 71, 72, 14]

  report = call.into_report()
  expect report.ending == :finished and report.slices == [2, 1]
  expect report.changes == [
    Change { page: 1, old_frame: 11, new_frame: 70 },
    Change { page: 2, old_frame: 12, new_frame: 71 },
    Change { page: 3, old_frame: 13, new_frame: 72 },
  ]
}

test "a slice with no time still does one page" {
  var page_table: PageTable = [10, 11, 12, 13], call = Call.new(pages_1_to_3)
  for _ in 0..3 { call.run_slice(edit page_table, no_slow_pages, budget: 0) }
  report = call.into_report()
  expect report.ending == :finished and report.slices == [1, 1, 1]
}

test "a call that's left open is reported as abandoned, with the pages that it did" {
  var page_table: PageTable = [10, 11, 12, 13], call = Call.new(pages_1_to_3)
  call.run_slice(edit page_table, no_slow_pages, budget: 1)
  report = call.into_report()
  expect report.ending == :abandoned and report.changes.map(change => change.page) == [1]
}

test "abandoning a finished call leaves it finished" {
  var page_table: PageTable = [10, 11, 12, 13], call = Call.new(pages_1_to_3)
  call.run_slice(edit page_table, no_slow_pages, budget: 3)
  call.abandon()
  expect call.into_report().ending == :finished
}

test "a request may end at the very last frame" {
  var page_table: PageTable = [10, 11, 12, 13]
  var call = Call.new(Request { ..pages_1_to_3, first_frame: Frame.max_value() - 2 })
  call.run_slice(edit page_table, no_slow_pages, budget: 9)
  expect call.into_report().ending == :finished and page_table[3] == Frame.max_value()
}

test "undo slices take the changes back last first, and the last one cancels the call" {
  var page_table: PageTable = [10, 11, 12, 13, 14]
  var call = Call.new(Request { ..pages_1_to_3, page_count: 4 })
  call.run_slice(edit page_table, no_slow_pages, budget: 3)
  expect call.next_to_undo(no_slow_pages, budget: 2).map(change => change.page) == [2, 3]
  call.undo_slice(edit page_table, [92, 93])
  expect page_table == [10, 70, 92, 93, 14] and call.ending() is none

  expect call.next_to_undo(no_slow_pages, budget: each(0, 1, 9)).map(change => change.page) == [1]
  call.undo_slice(edit page_table, [11])
  call.abandon()

  report = call.into_report()
  expect report.ending == :cancelled and report.slices == [3] and report.undo_slices == [2, 1]
  expect report.changes.map(change => change.page) == [1, 2, 3]
  expect report.undos == [
    Change { page: 3, old_frame: 72, new_frame: 93 },
    Change { page: 2, old_frame: 71, new_frame: 92 },
    Change { page: 1, old_frame: 70, new_frame: 11 },
  ]
}

test "a call that's left partway through its undoing is reported as abandoned" {
  var page_table: PageTable = [10, 11, 12, 13], call = Call.new(pages_1_to_3)
  call.run_slice(edit page_table, no_slow_pages, budget: 2)
  call.undo_slice(edit page_table, [12])
  expect call.standing().map(change => change.page) == [1]
  expect call.into_report().ending == :abandoned and page_table == [10, 70, 12, 13]
}
