# Notes

## Open questions
- **Should a host choose its own key?** Its caller does, so the package needs no permissions. But two hosts with the same key accept each other's cookies for an identical request, even a cookie whose call has finished on the other host, and a guest that knows the key can get a working cookie from a host of its own. Drawing the key at random would stop both, but `Host.new` would lose its `key` and the package would use `Random`. Scenarios aren't affected.
- **Should a host check which guest is calling?** `resume` believes the `guest` that it's given, and `start` and `abandon` take none. So guest code that's handed the host itself can use a stolen cookie under its owner's id, or abandon another guest's call. Each guest could get a handle of its own instead. Scenarios aren't affected.
- **Is a request for no pages an error?** Each slice has to do at least one page, so it's rejected, as an `mmap` of length 0 is. It could finish at once instead.
- **May requests in a batch overlap, or take turns?** The spec doesn't say, so both are allowed. "Each page once" holds for each request, and a page keeps the frame that was written last.
- **May a cookie be used twice?** The spec lists only cookies from another request, another guest or a finished call. A call's own earlier cookie asks to go back over finished pages, so it's refused too.

## Rules that must always hold
1. A resumed request never remaps a page that one of its earlier slices finished.
2. A finished request has remapped exactly the pages that it asked for, each once, and no page of another guest.
3. A cookie from another request, another guest or a finished call is refused, and the report says why. A guest's own latest cookie is never refused while its call is waiting for it.
4. A refused or dropped cookie leaves every page table as the last slice left it.
5. Each slice does at least one page, so a request for n pages finishes within n - 1 resumptions.
6. A guest can't read or forge a cookie.
7. No preempted call is forgotten. Each is reported as finished or abandoned.
8. A report's page tables agree with its changes. No page changes without being listed, and no listed change is lost, unless a later one overwrites it.
9. A host refuses every cookie from a host with another key, and whatever the keys, every cookie that was returned for a different guest, range of pages or range of frames.

## Other rules
- A page table has no holes and never changes size. Several pages may map to one frame, even across guests.
- A page that already has the requested frame still counts as remapped, and is listed as a change.
- An abandoned call isn't rolled back. Abandoning a call that has already finished or been rejected changes nothing.
- A refused attempt doesn't use up the cookie, so a thief can't stop its owner from resuming.
- A refusal lists the guest and the call that were presented, even if the host has no such guest or call.
- A request is checked when it starts, so one that never starts is reported as abandoned, even if it's invalid.
- Two hosts with the same key can't tell their cookies apart if the call's position, its whole request and the number of slices match. The call still goes on from its own progress. A cookie that names a request or a slice that never ran at that position on this host is refused as `:other_host`, whichever guest presents it and for whichever call.
