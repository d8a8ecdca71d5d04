# Reviews

## 2027-01-07, at 1107d54
**No bug found.**

### What I tried
All of it was from a separate project that imports the package.
- 20,000 hosts driven by hand and 20,000 scenarios, compared with a new model in Python. They had overlapping calls, cancels, drops, stolen and used cookies, bad requests and bad steps, the last frames, and costs and budgets from 0 to the largest. Every outcome, table, report and `BadStep` problem agreed.
- Nine loads, each at a size of 250,000 and of a million. They include the ticket's case 8, two million replays on one call, one call undoing while another goes forward over the same pages, a million guests that each cancel, and slow pages that repeat or are far apart. Each took under a second, and those that I also ran inside a test took under two, apart from compiling.
- About 30 ways to read, compare or forge a cookie, or to change or lose a host. The compiler refused them, or they showed nothing.
- The README's four examples and the demo, which work as written.

### For the owner to decide
README.md or NOTES.md gives each of these, so I don't count them as bugs. But each could mislead a test's author.
1. **A guest that knows the key can make a cookie that works.** I started pages 0 to 2 with a budget of 1 on a host with key 4242, and did the same on a second host with that key. The second host's cookie cancelled the first host's call, and no refusal was recorded for it. SPEC.md says that guests can't forge a cookie, and that holds only while keys differ and are kept from them. Should a host choose its own key? Scenarios aren't affected.
2. **The host believes whoever calls it.** Guest 1 is refused with guest 0's cookie, but the same cookie cancels the call if the caller passes `guest: 0`. `abandon` takes no guest or cookie, so any code that has the host can end any call, and `start` or `abandon` with a call that wasn't submitted panics. Should guest code get something narrower than the host? Scenarios aren't affected.
3. **A slice can overspend on its first page.** With three pages, page 1 at a cost of 100 and a default budget of 2, the slices are [1, 1, 1]. The ticket has a slice stop before such a page, and SPEC.md has it do at least one. This is the open question in NOTES.md. I'd keep it as it is, since the call would otherwise never end.
4. **A slow page that names no guest is silently guest 0's.** With a request for three pages of guest 1, a budget of 3 and `SlowPage { page: 1, cost: 3 }`, the slices are [3], so the test passes without the preemption that its author meant. The ticket says that each entry has a guest. Should `guest` be required?
5. **A refusal doesn't say whether the guest asked to resume or to cancel.** Guest 1's two attempts with guest 0's cookie, one of each, give identical entries, so a test can only tell them apart by their order.
