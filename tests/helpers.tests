// What the tests that drive a host by hand share.

import hypercall { Cookie, Host, Outcome, Request }

pub const three_pages = Request { first_page: 0, page_count: 3, first_frame: 70 }

pub fn two_guests(key: Int = 1) -> Host { Host.new(key, [[10, 11, 12], [20, 21, 22]]) }

pub fn cookie_in(outcome: Outcome) -> Cookie {
  :preempted(cookie) = outcome else panic("the call should have been preempted")
  cookie
}

// Makes a host whose one call has done the first of its three pages.
pub fn preempted_host(key: Int) -> (Host, Cookie) {
  var host = Host.new(key, [[10, 11, 12]])
  cookie = cookie_in(host.start(host.submit(three_pages), budget: 1))
  (host, cookie)
}

// Returns the cookie of such a host, which is then thrown away.
pub fn cookie_from_elsewhere(key: Int) -> Cookie {
  (host, cookie) = preempted_host(key)
  _ = host.shut_down()
  cookie
}
