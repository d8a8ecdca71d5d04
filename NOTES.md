# Notes

## Rules that must always hold
1. A resumed request never remaps a page that one of its earlier slices finished. Undoing a change doesn't count as remapping its page.
2. A finished request has remapped exactly the pages that it asked for, each once, and no page of another guest.
3. A cookie from another request, another guest or a finished or cancelled call is refused, and so is a used one, whether it's handed back to resume or to cancel. The report says why. A guest's own latest cookie is never refused while its call is waiting for it.
4. A refused or dropped cookie leaves every page table as the last slice left it.
5. Each slice does at least one page, whatever that page costs, and each direction is counted separately. So a request for n pages finishes within n - 1 resumptions, and a call that's cancelled after n pages needs at most n undo slices.
6. A guest can't read or forge a cookie.
7. No preempted call is forgotten. Each is reported as finished, cancelled or abandoned.
8. Page tables agree with the changes. A change stands until it's undone, even if its call is abandoned. After every slice, each page has the frame of its latest change that still stands, from any call, or its declared frame if none does. So a cancelled call leaves no trace in the tables, and never costs another call its work.
9. A host refuses every cookie from a host with another key, and whatever the keys, every cookie that was returned for a different guest, range of pages or range of frames.
10. Each change is undone once at most, and only after its own guest cancelled with a valid cookie. A call's changes are undone last first, and it never goes forward again.
11. A page's cost belongs to that guest's page. It's the same for every call, in both directions.
12. A slice is never preempted while what's left of its budget would pay for its next page. After its first page, it never takes one that it can't pay for, unless it has the largest budget, which never preempts.
13. A slice does its first page even if that costs more than its whole budget. It then does no other, and the next slice owes nothing.
14. Two hosts whose keys are chosen as README.md and the demo show refuse each other's cookies, whatever a random draw gives.
15. What README.md says that an importing program can have proved, a new program that adds the package can release.

## Other rules
- The caller chooses a host's key, and says which guest is calling. The host checks neither.
- A request or a slow page that names no guest is guest 0's.
- A request for no pages is rejected.
- Requests may overlap and take turns. "Each page once" holds for each request.
- A page table has no holes and never changes size. Several pages may map to one frame, even across guests.
- A page that already has the requested frame still counts as remapped, and is listed as a change. Likewise, an undo that leaves the frame as it was is listed. Both pay the page's full cost.
- A cost belongs to a page and not to its frame, so other pages that map to the same frame aren't slowed.
- An abandoned call isn't rolled back. One that's dropped, abandoned or shut down partway through its undoing ends as abandoned, and the changes that it hadn't undone still stand.
- Abandoning a call that has already finished, been cancelled or been rejected changes nothing.
- A refused attempt doesn't use up the cookie, so a thief can't stop its owner from resuming or cancelling.
- A refusal lists the guest and the call that were presented, even if the host has no such guest or call. It doesn't say whether the guest asked to resume or to cancel.
- A call is only cancelled once no change is left. Until then, its earlier cookies are refused as `:stale_cookie`, and not as `:call_cancelled`.
- A request is checked when it starts, so one that never starts is reported as abandoned, even if it's invalid.
- Two hosts with the same key can't tell their cookies apart if the call's position, its whole request and the number of slices match, counting undo slices with the rest. The call still goes on from its own progress, in its own direction. A cookie that names a request that never ran at that position on this host, or more slices than it has run, is refused as `:other_host`, whichever guest presents it and for whichever call.
