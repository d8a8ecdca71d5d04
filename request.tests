fn rejection_of(request: Request) -> Rejection? { request.rejection([[10, 11, 12], []]) }

test "a request has to name pages and frames that exist" {
  whole = Request { first_page: 0, page_count: 3, first_frame: 70 }
  expect rejection_of(whole) is none
  expect rejection_of(Request { ..whole, guest: 2 }) == :unknown_guest
  expect rejection_of(Request { ..whole, page_count: 0 }) == :no_pages
  expect rejection_of(Request { ..whole, first_page: 1 }) == :pages_out_of_range
  expect rejection_of(Request { ..whole, guest: 1 }) == :pages_out_of_range
  expect rejection_of(Request { ..whole, first_page: 1 << 56 }) == :pages_out_of_range
  expect rejection_of(Request { ..whole, first_frame: Frame.max_value() - 2 }) is none
  expect rejection_of(Request { ..whole, first_frame: Frame.max_value() - 1 })
    == :frames_out_of_range
}
