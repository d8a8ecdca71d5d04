import ./costs { Costs }

// Three calls have each changed page 0, to frames 70, 80 and 90 in that order. Returns the page's
// frame after each of them undoes that, in the order given.
fn frames_after_undoing(order: [Size]) -> List<Frame> {
  var page_table: PageTable = [10, 11]
  var history = History.new([page_table]), all_calls = List<Call>()
  for index in 0..3 {
    var call =
      Call.new(Request { first_page: 0, page_count: 2, first_frame: Frame(70 + 10 * index) })
    call.run_slice(edit page_table, Costs.new([]), budget: 1)
    history.record(CallId(index), call.request, from: 0, to: 1)
    all_calls.push(call)
  }

  var seen = List<Frame>()
  for index in order {
    frames = history.undo(CallId(index), all_calls[index].standing(), all_calls)
    all_calls[index].undo_slice(edit page_table, frames)
    seen.push(page_table[0])
  }

  for call in take all_calls { _ = call.into_report() }
  seen
}

test "an undo leaves the latest change that still stands, in whatever order calls undo" {
  expect frames_after_undoing([0, 1, 2]) == [90, 90, 10]
  expect frames_after_undoing([0, 2, 1]) == [90, 80, 10]
  expect frames_after_undoing([1, 0, 2]) == [90, 90, 10]
  expect frames_after_undoing([1, 2, 0]) == [90, 70, 10]
  expect frames_after_undoing([2, 0, 1]) == [80, 80, 10]
  expect frames_after_undoing([2, 1, 0]) == [80, 70, 10]
}
