# Notes

## Rules that must always hold
1. **Pages.** A request never remaps a page that one of its own earlier slices finished, though requests may overlap and take turns. Undoing a change doesn't count as remapping its page. A finished request has remapped exactly the pages that it asked for, each once, and no page of another guest.
2. **Tables.** After every slice, each page has the frame of its latest change that still stands, from any call, or its declared frame if none does. A change stands until it's undone, even if its call is abandoned. So a cancelled call leaves no trace in the tables, and never costs another call its work. A refused or dropped cookie leaves every table as the last slice left it.
3. **Budgets.** A slice does its first page, even if that costs more than its whole budget. It then goes on for just as long as what's left of its budget pays for its next page, and the next slice owes nothing. The largest budget never preempts. So a request for n pages finishes within n - 1 resumptions, and a call that's cancelled after n pages needs at most n undo slices.
4. **Costs.** A cost belongs to one guest's page, and not to its frame, so other pages that map to that frame aren't slowed. It's the same for every call, in both directions.
5. **Cancelling.** Each change is undone once at most, and only after its own guest cancelled with a valid cookie. A call's changes are undone last first, and it never goes forward again.
6. **Cookies.** A guest can't read or forge a cookie. Its own latest cookie is never refused while its call is waiting for it, even after someone else was refused with it. These are refused, whether they're handed back to resume or to cancel, and the report says why:
   - a cookie that has been used, or is from another request, another guest or a finished or cancelled call
   - a cookie from a host with another key. Keys that are chosen as README.md and the demo show always differ, whatever a random draw gives
   - whatever the keys, a cookie that was returned for a different guest, range of pages or range of frames
7. **Endings.** No preempted call is forgotten. Each is reported as finished, cancelled or abandoned.
8. **Releases.** What README.md says that an importing program can have proved, a new program that adds the package can release.

## Other rules
- A page table has no holes and never changes size. Several pages may map to one frame, even across guests.
- A page that already has the requested frame still counts as remapped, and is listed as a change. Likewise, an undo that leaves the frame as it was is listed. Both pay the page's full cost.
- A request is checked when it starts, so one that never starts is reported as abandoned, even if it's invalid.
- Abandoning a call that has already finished, been cancelled or been rejected changes nothing.
- While a call is still undoing, its earlier cookies are refused as `:stale_cookie`, and not as `:call_cancelled`.
- A refusal lists the guest and the call that were presented, even if the host has no such guest or call. It doesn't say whether the guest asked to resume or to cancel.
- Two hosts with the same key can't tell their cookies apart if the call's position, its whole request and the number of slices match, counting undo slices with the rest. The call still goes on from its own progress, in its own direction. A cookie that names a request that never ran at that position on this host, or more slices than it has run, is refused as `:other_host`, whichever guest presents it and for whichever call.
