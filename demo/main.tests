import hypercall { Refusal }

test "the stolen cookie is refused, and the dropped one leaves its call partway" {
  report = declared_scenario()
  expect report.refusals == [Refusal { guest: 1, call: 1, reason: :other_guest }]
  expect report.calls.map(call => call.ending) == [:finished, :abandoned]
  expect report.page_tables == [[10, 70, 71, 72, 73], [90, 21, 22]]
}

test "the forgetful guest is stopped at its stale cookie" {
  report = forgetful_guest()
  expect report.refusals == [Refusal { guest: 0, call: 0, reason: :stale_cookie }]
  expect report.calls[0].ending == :abandoned and report.page_tables == [[70, 71, 72, 73, 14]]
}
