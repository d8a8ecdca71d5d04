# hypercall
This Stet package is for authors of hypervisors and guest kernels. It simulates a host that stops a long page-remapping hypercall partway, so that you can test what happens when a guest resumes it, cancels it or misbehaves.

Each guest has a *page table*, which maps each of its pages to a *frame*, a numbered piece of the host's memory. A *request* asks the host to map a run of a guest's pages to a run of frames. Once the host has been given a request, that's a *call*.

The host works through a call page by page, in turns that are called *slices*. Each slice has a *budget*, and each page normally takes 1 out of it. When the budget runs out, the host *preempts* the call and gives the guest a *cookie*, which the guest can't read or forge. The guest hands the cookie back to resume the call or to cancel it. At the end, a report says how each call ended, which pages it changed and undid, and which cookies were refused and why.

## Run your first scenario
Make a project and add the package, which needs no permissions:
```sh
stet new trial tool empty
cd trial
stet add PATH/TO/THIS/FOLDER local/hypercall
```
A *scenario* declares the page tables, the requests and a schedule of steps for the guests to take. Save this one as src/main.tests, and run `stet test`, which says that it passed. The examples in the next two sections run in the same way, each in place of the one before.
```stet
import local/hypercall { Replay, Request, Scenario }

test "a second guest can't use the first one's cookie" {
  report = Scenario {
    page_tables: [[10, 11, 12, 13], [20, 21]],  // Each guest's frames, from page 0 on.
    requests: [Request { guest: 0, first_page: 1, page_count: 3, first_frame: 70 }],
    schedule: [:run(call: 0, budget: 2), :replay(Replay { guest: 1, call: 0, cookie_from: 0 })],
  }.run()

  expect report.refusals[0].reason == :other_guest
  expect report.calls[0].ending == :finished and report.calls[0].slices == [2, 1]
  expect report.page_tables == [[10, 70, 71, 72], [20, 21]]
}
```
Guest 0's call is preempted after two of its three pages. Guest 1 then tries to resume it with guest 0's cookie, and is refused, and the call finishes in a second slice.

Guests and calls are numbered by their positions in `page_tables` and `requests`. A request that names no guest is guest 0's. A slice always does at least one page, even with a budget of 0. A schedule can have these steps:

| Step | What happens |
|-|-|
| `:run(call, budget)` | The call's guest starts it, or resumes it with its latest cookie. |
| `:drop(call)` | The guest drops its latest cookie, and the call is abandoned. |
| `:cancel(call, budget)` | The guest cancels the call with its latest cookie, and a slice of [undoing](#cancel-a-call) runs. |
| `:replay(Replay { guest, call, cookie_from })` | `guest` tries to resume `call` with the latest cookie that `cookie_from` returned. `cookie_index` picks an earlier one, counting from 0. With `cancels: true`, it tries to cancel instead. If the cookie is accepted, a slice runs with the replay's `budget`, by default 1. |

After the schedule, each call that hasn't ended runs to its end, in the order of `requests`. Set the scenario's `default_budget` to keep preempting those. `run` fails with a `BadStep` if a step names an unknown call, runs, drops or cancels one that has ended, or needs a cookie that wasn't issued.

For a longer example, run `stet run demo/main.stet` in this package's folder.

## Cancel a call
```stet
import local/hypercall { Request, Scenario }

test "a cancelled call leaves no trace, and another call keeps its work" {
  report = Scenario {
    page_tables: [[10, 11, 12, 13, 14]],
    requests: [
      Request { first_page: 0, page_count: 4, first_frame: 70 },
      Request { first_page: 2, page_count: 2, first_frame: 90 },
    ],
    schedule: [:run(call: 0, budget: 3), :run(call: 1, budget: 2), :cancel(call: 0, budget: 2)],
  }.run()

  expect report.calls[0].ending == :cancelled and report.calls[0].undo_slices == [2, 1]
  expect report.page_tables == [[10, 11, 90, 91, 14]]
}
```
A cancel's cookie is checked just as for resuming, so a finished call can't be cancelled. An accepted cancel runs an *undo slice* at once, which undoes the call's changes, last first, as many as the budget allows and at least one. If some are left, the guest gets a new cookie, which carries on the call's numbering. The call never goes forward again: resuming it, cancelling it, a `:run` step and the end of the schedule all go on undoing. When no change is left, the call is cancelled. If it's dropped, abandoned or shut down before that, it ends as abandoned.

A change *stands* until it's undone, even if its call is abandoned. An undo leaves its page with the frame of the latest change that still stands there, from any call, or with its declared frame if none does.

## Make some pages slow
```stet
import local/hypercall { Request, Scenario, SlowPage }

test "a slice stops before a page that it can't pay for" {
  report = Scenario {
    page_tables: [[10, 11, 12, 13, 14, 15]],
    slow_pages: [SlowPage { guest: 0, page: 2, cost: 3 }],
    requests: [Request { first_page: 0, page_count: 6, first_frame: 70 }],
    default_budget: 4,
  }.run()

  expect report.calls[0].slices == [2, 2, 2]  // These cost 1 + 1, 3 + 1 and 1 + 1.
}
```
A slice pays each page's cost out of its budget, and is preempted before a page that costs more than it has left. What's left over isn't carried to the next slice. A slice always does its first page, so one that costs more than the whole budget gets a slice to itself. Undoing a change costs the same as making it, and the report still counts slices in pages. The largest budget, `Size.largest()`, never preempts, whatever the costs, and it's what a scenario uses if it has no `default_budget`.

A page that isn't listed costs 1, and a cost of 0 counts as 1. If a page is listed twice, the later entry wins. An entry that names no guest is guest 0's, and one for a guest or a page that doesn't exist has no effect. To give slow pages to a host that you drive yourself, write `Host.new(key, page_tables, slow_pages)`.

## Write the guest yourself
To test your own guest code, drive a `Host` by hand. Save this program as src/main.stet, and run `stet run`, which prints what the last comment shows.
```stet
import local/hypercall { Host, Request }

// Different numbers give different keys.
fn host_key(number: u16) -> Int { Random.below(1 << 47) * (1 << 16) + number }

fn main() {
  var host = Host.new(key: host_key(1), [[10, 11, 12, 13]])
  call = host.submit(Request { first_page: 1, page_count: 3, first_frame: 70 })
  var outcome = host.start(call, budget: 2)
  while outcome is :preempted(cookie) { outcome = host.resume(guest: 0, call, cookie, budget: 2) }

  Console.print("{host.shut_down().page_tables}")  // [[10, 70, 71, 72]]
}
```
`host.cancel(guest, call, cookie, budget)` cancels a call. It, `start` and `resume` return `:finished`, `:cancelled`, `:preempted(cookie)`, `:rejected(why)` or `:refused(reason)`. `host.abandon(call)` gives up on a call, and `host.page_tables` and `host.refusals` can be read at any time. Every path has to end with `shut_down`, which abandons the calls that are left and returns the report.

The host believes the `guest` that `resume` or `cancel` is given, and lets any caller start or abandon a call. So to test a guest that may lie, keep the host in your own code, and make the guest's calls for it. A scenario does that for you.

### Give each host its own key
The key tells one host's cookies from another's, so give each host its own, and keep it from the guests. The package can't tell that two keys are equal. If they are, one host's cookie can resume or cancel an identical request on the other, just as the real cookie would. A scenario needs no key from you.

With the example's `host_key`, make a second host with `host_key(2)`, a third with `host_key(3)`, and so on. If a helper of yours makes the hosts, pass it the number. The number keeps the keys apart whatever is drawn, in a program or in any kind of test, and the random part keeps a guest from guessing one.

Don't rely on the draw alone. Keys that are each drawn at random can be equal in a test, since a test with generated inputs also generates what `Random` gives, and often gives 0 twice. The same goes for two calls of `host_key(1)`.

## The report
A report has the final `page_tables`, the `calls` and the `refusals`. Each call has its `request`, its `changes` (page, old frame and new frame), the pages in each of its `slices`, and an `ending`: `:finished`, `:cancelled`, `:abandoned` or `:rejected(why)`. The changes and slices list all of its forward work, even what it then undid. Its `undos` are listed in order, in the same form as changes, and `undo_slices` has the number in each undo slice.

A request is rejected before it changes anything, for the first of these that applies: `:unknown_guest`, `:no_pages`, `:pages_out_of_range` or `:frames_out_of_range`.

A refusal has the `guest`, the `call` and the first `reason` that applies:

| Reason | Meaning |
|-|-|
| `:other_host`, `:other_guest`, `:other_request` | The cookie was issued by another host, to another guest or for another request. |
| `:call_finished`, `:call_abandoned`, `:call_cancelled` | The cookie's call has ended, or `start` was given an abandoned call. |
| `:stale_cookie` | The cookie has already resumed or cancelled its call. |
| `:already_started` | `start` was given the same call again, even one that was rejected or cancelled. |

## What's proved
These hold for any number of guests, pages and calls, and for any budget and any slow pages. On a host that you drive by hand, a "guest" is whichever one you pass in, and the [keys](#give-each-host-its-own-key) are up to you.

Each promise names the function or type that has its claim. `Host`, `Call` and `Scenario` are in host.stet, call.stet and scenario.stet, and the other names are in laws/, in the file for their heading.

**Remapping**
- A forward slice remaps the request's next pages, as many as its budget allows and at least one. It writes no other page of any guest, so it never redoes a finished one (`Host.start`, `Host.resume`).
- A request's reported changes are its pages in order, each once, and it's reported as finished only if they're all there (`Host.shut_down`).
- A guest that resumes with each cookie ends up with exactly its range remapped, if nothing else runs meanwhile. That takes fewer resumptions than the request has pages (`guest_gets_its_range`).
- After every slice, each page has the frame of its latest change that still stands, or its declared frame if none does (`Host`). The report has those tables, and every call that was submitted (`Host.shut_down`).
- A report doesn't say which call's change came last, so a weaker form is proved of the report alone. Each page has the frame of some listed change that stands there, or its declared frame if none does (`report_accounts_for_tables`).

**Costs**
- A page keeps the cost that the host was given, for every call and in both directions (`Host.new`, `costs_never_change`).
- A slice is never preempted while what's left of its budget would pay for its next page, or if it has the largest budget. With any other, it only overspends when it does a single page. With no slow pages, a preempted slice has done as many pages as its budget, or one if that's 0 (`slice_spends_its_budget`).

**Cancelling**
- A call only begins undoing when its own guest cancels it with its latest cookie, and each later undo slice takes the latest cookie too (`only_its_guest_undoes_a_call`). It then never makes another change, and never finishes (`cancelled_call_never_goes_forward`).
- An undo slice undoes the call's last changes that stand, as many as its budget allows and at least one, and writes no other page (`Host.cancel`, `Host.resume`).
- Each change is undone once at most, so undoing n pages takes at most n slices. A call is reported as cancelled exactly when it has undone them all (`Call`).
- A guest that cancels after a call's first slice, and goes on cancelling with each new cookie, gets the tables back as they were before it started, if nothing else runs meanwhile (`guest_gets_its_table_back`).

**Cookies**
- A cookie is accepted exactly when it has this host's key, and is the latest one for that guest and a call that hasn't ended (`Host.resume`, `Host.cancel`).
- Whatever happens later, it works for no other guest or request (`cookie_is_only_for_its_call`), never works twice on one host (`cookie_works_once`) and never reopens a call (`ended_call_stays_ended`).
- Hosts with different keys refuse each other's cookies (`cookie_is_only_for_its_host`), and test/keys.sh proves that `host_key` gives different keys for different numbers. Whatever the keys, a cookie never works on a request for another guest, or for other pages or frames (`cookie_is_only_for_its_request`).
- A second `start` is always refused, so a call can't go on without a cookie (`call_starts_once`).
- Each refusal is recorded, and each refusal or rejection gets the [first reason](#the-report) that applies. Neither changes a page table, and nor does abandoning a call (`Host.start`, `Host.resume`, `Host.cancel`, `Host.abandon`).

**Scenarios** (`Scenario.run`)
- A scenario ends. It fails exactly when a step can't be played, and the `BadStep` names the first such step and its problem. Otherwise its report is exactly what the steps, the slow pages and the default budget call for.

That's proved against expected.stet, so read it to see just what's promised. The next three hold even if that file has a mistake:
- Each valid request has finished, unless the schedule dropped its cookie or had its own guest ask to cancel it. Nothing is undone unless that guest asked.
- If a guest replays another guest's or another call's cookie, the report has at least one refusal for that guest and the call that it named. There are no more refusals than replays.
- With no schedule and no `default_budget`, nothing is preempted (`nothing_is_preempted_by_default`).

Giving `start` or `abandon` a call that wasn't submitted panics. Nothing else does, short of running out of memory (`must not panic`, in hypercall.stet).

## What's only tested or checked
- The proofs rely on three definitions. expected.stet says what each step does, agreement_exact.stet what a page's latest standing change is, and budget.stet what a page costs and what a budget pays for. No proof can show that these say what SPEC.md and NOTES.md mean. As a second opinion, tests/model.tests compares scenarios with a slow model, using up to 300 guests, 1,500 pages each and budgets of up to 2,000, with and without slow pages. On small tables, it also tries costs and budgets up to the largest.
- Only tests cover what's assumed when you leave out a request's or a slow page's `guest`, a replay's `cookie_index`, `budget` or `cancels`, the `schedule` or the `slow_pages`, and the text of a `BadStep`.
- The compiler refuses a program that reads, saves or makes a cookie, copies a host, or forgets to shut one down, and test/misuse.sh tries those.
- Only tests show that an importing program can be released. test/release.sh releases one with each of the four `must` lines below, and one that calls every function. test/readme.sh runs every example on this page in a new project, and releases those that are programs.
- Speed and memory aren't proved. test/large.stet runs two scenarios of four million pages, preempted after every page. It also undoes a million pages one at a time, cancels half a million calls that changed the same page, and remaps and undoes a million pages of which half are slow.

## Use `must` lines in your own program
A program that adds the package can say `must not panic`, `must terminate`, `must only panic explicitly` or `must be proved`, and be released. That holds whether it runs scenarios or drives a host. `stet add` mentions two loops that may not terminate, and a release with `must terminate` proves that they do.

If you drive a host by hand, each of its methods is proved to end, but two things are left for your own code to prove.
- **Under `must not panic` or `must only panic explicitly`,** a call that you give to `start` or `abandon` has to be one that the host's `submit` returned. If a helper of yours takes that call as a parameter, make it an `inline fn`, so that the prover sees where the call came from.
- **Under `must terminate`,** your own loops have to end. The `while` loop [above](#write-the-guest-yourself) is refused, since your code can't name the host's progress. Neither finishing a request nor undoing it takes more slices than it has pages, so loop over those instead, as this src/main.stet does.

```stet
must not panic
must terminate

import local/hypercall { Host, Request }

fn host_key(number: u16) -> Int { Random.below(1 << 47) * (1 << 16) + number }

fn main() {
  var host = Host.new(key: host_key(1), [[10, 11, 12, 13]])
  request = Request { first_page: 1, page_count: 3, first_frame: 70 }
  call = host.submit(request)
  var outcome = host.start(call, budget: 1)
  for _ in 0..request.page_count {
    :preempted(cookie) = outcome else break
    outcome = host.resume(guest: 0, call, cookie, budget: 1)
  }

  Console.print("{host.shut_down().page_tables}")  // [[10, 70, 71, 72]]
}
```
