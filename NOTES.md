# Notes

## Open questions
- **Is a request for no pages an error?** Each slice has to do at least one page, so it's rejected, as an `mmap` of length 0 is. It could finish at once instead.
- **May requests in a batch overlap, or take turns?** The spec doesn't say, so both are allowed. "Each page once" holds for each request, and a page keeps the frame that was written last.
- **May a cookie be used twice?** The spec lists only cookies from another request, another guest or a finished call. A call's own earlier cookie asks to go back over finished pages, so it's refused too.

## Rules that must always hold
1. A resumed request never remaps a page that one of its earlier slices finished.
2. A finished request has remapped exactly the pages that it asked for, each once, and no page of another guest.
3. A cookie from another request, another guest or a finished call is refused, and the report says why. A guest's own latest cookie is never refused while its call is waiting for it.
4. A refused or dropped cookie leaves every page table as the last slice left it.
5. Each slice does at least one page, so a request for n pages finishes within n - 1 resumptions.
6. A guest can't read or forge a cookie.
7. No preempted call is forgotten. Each is reported as finished or abandoned.
