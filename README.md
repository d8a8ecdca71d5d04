# hypercall
A Stet package for testing how long page-remapping hypercalls behave when the host preempts them. A request runs page by page, and when its time slice runs out, the guest gets a cookie to hand back. The report gives each request's final state, the pages that it changed, and every refused resumption with its reason.

Add it to a program with `stet add PATH/TO/THIS/FOLDER local/hypercall`. It needs no permissions. To see a demo, run `stet build demo/main.stet -o tmp/demo && tmp/demo` here.

## Declare a scenario
```stet
import local/hypercall { Replay, Request, Scenario }

test "a second guest can't use the first one's cookie" {
  report = Scenario {
    page_tables: [[10, 11, 12, 13], [20, 21]],  // Each guest's frames, from page 0 on.
    requests: [Request { guest: 0, first_page: 1, page_count: 3, first_frame: 70 }],
    schedule: [:run(call: 0, budget: 2), :replay(Replay { guest: 1, call: 0, cookie_from: 0 })],
  }.run()

  expect report.refusals[0].reason == :other_guest
  expect report.calls[0].ending == :finished and report.calls[0].slices == [2, 1]
  expect report.page_tables == [[10, 70, 71, 72], [20, 21]]
}
```
Guests and calls are numbered by their positions in `page_tables` and `requests`. A slice's budget is counted in pages, and a budget of 0 still does one.

| Step | What happens |
|-|-|
| `:run(call, budget)` | The call's guest starts it, or resumes it with its latest cookie. |
| `:drop(call)` | The guest drops its latest cookie, and the call is abandoned. |
| `:replay(Replay { guest, call, cookie_from })` | `guest` tries to resume `call` with the latest cookie that `cookie_from` returned. `cookie_index` picks an earlier one, counting from 0. If it's a valid resumption, a slice of `budget` pages runs, by default 1. |

After the schedule, each call that's still open runs to its end, in the batch's order. Set the scenario's `default_budget` to keep preempting those. `run` fails with a `BadStep` if a step names an unknown call, runs or drops one that has ended, or needs a cookie that wasn't issued.

## Or write the guest yourself
```stet
import local/hypercall { Host, Request }

fn main() {
  var host = Host.new(key: Random.below(Int.max_value()), [[10, 11, 12, 13]])
  call = host.submit(Request { first_page: 1, page_count: 3, first_frame: 70 })
  var outcome = host.start(call, budget: 2)
  while outcome is :preempted(cookie) { outcome = host.resume(guest: 0, call, cookie, budget: 2) }

  Console.print("{host.shut_down().page_tables}")  // [[10, 70, 71, 72]]
}
```
`start` and `resume` return `:finished`, `:preempted(cookie)`, `:rejected(why)` or `:refused(reason)`. `host.abandon(call)` gives up on a call, and `host.page_tables` and `host.refusals` can be read at any time. Every path has to end with `shut_down`, which abandons the calls that are left and returns the report. The key tells one host's cookies from another's, so give each host its own, and keep it from the guests. The host believes the `guest` that `resume` is given, and lets any caller start or abandon a call. So to test a guest that may lie, keep the host in your own code, and make the guest's calls for it.

## The report
It has the final `page_tables`, the `calls` and the `refusals`. Each call has its `request`, its `changes` (page, old frame and new frame), the pages in each of its `slices`, and an `ending`: `:finished`, `:abandoned` or `:rejected(why)`. A request is rejected before it changes anything, for the first of these that applies: `:unknown_guest`, `:no_pages`, `:pages_out_of_range` or `:frames_out_of_range`.

A refusal has the `guest`, the `call` and the first `reason` that applies:

| Reason | Meaning |
|-|-|
| `:other_host`, `:other_guest`, `:other_request` | The cookie was issued by another host, to another guest or for another request. |
| `:call_finished`, `:call_abandoned` | The cookie's call has ended, or `start` was given an abandoned call. |
| `:stale_cookie` | The cookie has already resumed its call. |
| `:already_started` | `start` was given the same call again, even one that it rejected. |

## What's proved
These hold for any number of guests, pages and calls, and for any budget.

**For every host,** whether a scenario or your own guest drives it:
- A slice remaps the request's next pages, as many as its budget allows and at least one. It writes no other page of any guest, so it never redoes a finished one.
- A request's reported changes are its pages in order, each once, and it's reported as finished only if they're all there.
- A report's tables agree with its changes, however calls take turns or overlap. A page that no call lists is as it was declared, and any other has a frame that a call lists for it.
- A guest that hands back each cookie ends up with exactly its range remapped, if nothing else runs meanwhile, in fewer resumptions than it has pages.
- A cookie is accepted exactly when it has this host's key, and is the latest one for that guest and that open call. Whatever happens later, it works for no other guest or request, never works twice, and never reopens a call.
- A second `start` of a call is always refused, so a call can't go on without its cookie.
- Hosts that were made with different keys refuse each other's cookies. With the same key, a cookie still never resumes a request for another guest, or for other pages or frames, but it can resume an identical request on the other host. Choosing keys that differ, and keeping them from the guests, is up to you.
- A refused cookie, a second `start` and a rejected request each get the first reason above that applies. Each refusal is recorded. Refusing, rejecting or abandoning a call changes no page table.
- Nothing panics, short of running out of memory, or giving `start` or `abandon` a call that wasn't submitted, which is checked at run time.

**For every scenario:**
- It ends. It fails exactly when a step can't be played, and the `BadStep` names the first such step and its problem.
- Otherwise its report is exactly what the steps and the default budget call for: the final tables, the size of each slice, each change, each ending, and the refusals in order with their reasons. So where requests overlap, a page keeps the frame that was written last.
- Each valid request has finished, unless the schedule dropped its cookie.
- Each replay of another guest's or another call's cookie is among the refusals, and there are no more refusals than replays.
- With no schedule and no `default_budget`, nothing is preempted.

The first two of those are proved against expected.stet, which says what each step does, so read it to see just what they promise. The other three don't rely on its being right.

## What's only tested or checked
- That expected.stet says what SPEC.md means can't be proved. As a second opinion, tests/model.tests compares scenarios with a slow model, using up to 300 guests, 1,500 pages each and budgets of up to 2,000.
- Only tests cover what's assumed when you leave out a request's `guest`, a replay's `cookie_index` or `budget`, or the `schedule`, and the text of a `BadStep`.
- The compiler refuses a program that reads, saves or makes a cookie, copies a host, or forgets to shut one down, and test/misuse.sh tries those.
- Speed and memory aren't proved. test/large.stet runs two scenarios of four million pages, preempted after every page.
