fn rejection_of(request: Request) -> Rejection? { request.rejection([[10, 11, 12], []]) }

test "a request has to name pages and frames that exist" {
  whole = Request { first_page: 0, page_count: 3, first_frame: 70 }
  expect rejection_of(whole) is none
  expect rejection_of(Request { ..whole, guest: 2 }) == :unknown_guest
  expect rejection_of(Request { ..whole, page_count: 0 }) == :no_pages
  expect rejection_of(Request { ..whole, first_page: 1 }) == :pages_out_of_range
  expect rejection_of(Request { ..whole, guest: 1 }) == :pages_out_of_range
  expect rejection_of(Request { ..whole, first_page: 1 << 56 }) == :pages_out_of_range
  expect rejection_of(Request { ..whole, first_frame: Frame.max_value() - 2 }) is none
  expect rejection_of(Request { ..whole, first_frame: Frame.max_value() - 1 })
    == :frames_out_of_range
}

test "a request that's wrong in several ways is rejected for the first" {
  all_wrong = Request { guest: 2, first_page: 9, page_count: 2, first_frame: Frame.max_value() }
  expect rejection_of(Request { ..all_wrong, page_count: each(0, 2) }) == :unknown_guest
  expect rejection_of(Request { ..all_wrong, guest: 0, page_count: 0 }) == :no_pages
  expect rejection_of(Request { ..all_wrong, guest: 0 }) == :pages_out_of_range
}
