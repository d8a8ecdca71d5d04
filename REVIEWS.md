# Reviews

## 2027-01-07, at 1107d54
**No bug found.**

### What I tried
All of it was from a separate project that imports the package.
- 20,000 hosts driven by hand and 20,000 scenarios, compared with a new model in Python. They had overlapping calls, cancels, drops, stolen and used cookies, bad requests and bad steps, the last frames, and costs and budgets from 0 to the largest. Every outcome, table, report and `BadStep` problem agreed.
- Nine loads, each at a size of 250,000 and of a million. They include the ticket's case 8, two million replays on one call, one call undoing while another goes forward over the same pages, a million guests that each cancel, and slow pages that repeat or are far apart. Each took under a second, and those that I also ran inside a test took under two, apart from compiling.
- About 30 ways to read, compare or forge a cookie, or to change or lose a host. The compiler refused them, or they showed nothing.
- The README's four examples and the demo, which work as written.

### For the owner to decide
README.md or NOTES.md gives each of these, so I don't count them as bugs. But each could mislead a test's author.
1. **A guest that knows the key can make a cookie that works.** I started pages 0 to 2 with a budget of 1 on a host with key 4242, and did the same on a second host with that key. The second host's cookie cancelled the first host's call, and no refusal was recorded for it. SPEC.md says that guests can't forge a cookie, and that holds only while keys differ and are kept from them. Should a host choose its own key? Scenarios aren't affected.
2. **The host believes whoever calls it.** Guest 1 is refused with guest 0's cookie, but the same cookie cancels the call if the caller passes `guest: 0`. `abandon` takes no guest or cookie, so any code that has the host can end any call, and `start` or `abandon` with a call that wasn't submitted panics. Should guest code get something narrower than the host? Scenarios aren't affected.
3. **A slice can overspend on its first page.** With three pages, page 1 at a cost of 100 and a default budget of 2, the slices are [1, 1, 1]. The ticket has a slice stop before such a page, and SPEC.md has it do at least one. This is the open question in NOTES.md. I'd keep it as it is, since the call would otherwise never end.
4. **A slow page that names no guest is silently guest 0's.** With a request for three pages of guest 1, a budget of 3 and `SlowPage { page: 1, cost: 3 }`, the slices are [3], so the test passes without the preemption that its author meant. The ticket says that each entry has a guest. Should `guest` be required?
5. **A refusal doesn't say whether the guest asked to resume or to cancel.** Guest 1's two attempts with guest 0's cookie, one of each, give identical entries, so a test can only tell them apart by their order.

## 2027-01-07, a second review, at 5fe00d4
**No bug found.** The last review covered the answers, so this one looked at the places where a user would run the package.

### What I tried
- The package's 77 tests as JavaScript, as Wasm and optimized. They all pass.
- Generated scenarios with one thing changed: costs and budgets multiplied by 2^53 + 1, the pages moved to another guest and offset, or a thief's cancels added after every step. The slices, endings and frames stayed the same. The largest guest, page, count and frame also gave the right answers.
- Three tasks that hand back one cookie at once, to cancel or to resume. In every simulated order, one was accepted and two were refused.
- 15 loads, at a size of 250,000 and of a million, in plain and development builds. They include a guest that reads the tables between slices, six patterns of slow pages chosen to collide in a hash table, a host that's given a million calls one at a time, and a thousand calls that take turns on the same thousand pages and are then cancelled. Each took under a second and at most 430 MB.
- 19 ways to read, compare, copy or lose a cookie or a host from test code, which has more rights than a program. None showed what's in a cookie. `trace(host)` does print the key, so code that has the host can see it.
- Releasing a program that imports the package, under each of four `must` lines, and choosing keys in each kind of test. Those gave the two points below.

### For the owner to decide
Neither breaks a rule in README.md or NOTES.md, so I don't count them as bugs. The five points above still stand.
1. **In a test with generated inputs, the README's way to choose a key can give two hosts the same one.** Stet generates `Random`'s results there too, and they can be small and equal. This test fails under a plain `stet test`:
   ```stet
   import local/hypercall { Host, Request }

   test "a host refuses another host's cookie" (_n: Int) {
     var a = Host.new(key: Random.below(Int.max_value()), [[10, 11, 12]])
     var b = Host.new(key: Random.below(Int.max_value()), [[10, 11, 12]])
     request = Request { first_page: 0, page_count: 3, first_frame: 70 }
     call = a.submit(request)
     _ = b.start(b.submit(request), budget: 1)
     if a.start(call, budget: 1) is :preempted(cookie) { _ = b.cancel(guest: 0, call, cookie, 1) }
     _ = a.shut_down()
     expect b.shut_down().calls[0].ending == :abandoned
   }
   ```
   Its author would expect a refusal, as `:other_host`. But both keys are the same, so `a`'s cookie cancels `b`'s call. That's what NOTES.md says of equal keys, but the last review's point 1 needed a guest that knew the key, and this only needs an author who copies the README's line into a test. It passes without the parameter, with the keys 1 and 2, or with `FakeRandom`. Scenarios aren't affected. Should the README warn of it? If a host chose its own key by `Random`, it would presumably have the same trouble.
2. **A program that says `must not panic` or `must terminate` can't be released with the package.** README.md calls both things proved, so a user may well try. After `stet add`, I put each line above this:
   ```stet
   import local/hypercall { Scenario }

   fn main() { _ = Scenario { page_tables: [], requests: [] }.run() }
   ```
   With the first, `stet release` says that "`run` may panic", at call.stet:70 and 30 other places. It says the like of `start` and `resume`. With the second, it can't prove that the loops at history.stet:124 and scenario.stet:222 end, and that the package's "author needs to fix it". I saw no panic and no hang, and `stet prove deps` proves all 134 claims there. The same program is proved with both lines in a subfolder of the package, so this may be the toolchain's limit, though a tiny package of my own did pass under `must not panic`. Programs that say `must only panic explicitly` or `must be proved` release and run. Should the package support the other two lines, or the README say that it doesn't?
