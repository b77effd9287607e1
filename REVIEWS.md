# Reviews

## 2027-01-08, of 86a631e
I called the package from a separate, built program. Options and limits are the defaults unless given.

**Tried, and found right:** endless recursion, huge allocations, 29,000 panics in one search; texts with control characters, or that look like a result's name, printed and through JSON; how floats, Maps and lists of texts print; suites that are cut short, doubled or malformed; `max_length` from 0 to 3, no turns, no operations, a `max_value_size` of 0, and the lowest random seed.

### Bugs, worst first
**1. A correct operation with a large result is reported as running out of memory.**
- **Input:** Values are `number(Int) | bytes(List<u8>)`, which print in the default way. The only seed is `number(4096)`, a "size". `white(size)` gives a "buffer", the image `List.filled(n * n * 4, u8(255))`, and `count(buffer)` gives its size.
- **Right:** No failure. The call takes 64 MiB and at most 0.15 s, and passes in a `tasks.isolated` with the default limits. README.md allows each call 256 MiB, and says that a result over `max_value_size` is checked, and reused if it's the first of its kind. Rule 4 says that I'm never sent after a bug that isn't there.
- **Seen,** in each of four runs: the report below. Its suite rechecks as `1 still failing`. The same goes for a list of the first 10,000,000 square roots, which takes 80 MB. With a seed of 3000, `white` passes.
  ```text
  white runs out of memory (the interface's limits.memory):
    v0 = white(number(4096))
  white: 0 passed, 0 rejected, 1 failed (1 toward max_runaways)
  count: never supplied, for lack of buffer
  0 regression tests
  ```

**2. A steady operation can get no rejection tests because another one is flaky, so the ticket's slip rechecks as clean.**
- **Input:** Values are Ints. The "key" seeds are 1, 2, 3 and 4. In this order, `empty()` gives the "cache" 0, `salted(key)` gives a "cache" of `1 + Random.below(1_000_000_000)`, and `get(cache, key)` gives the "value" 7 for the key 1, and rejects any other. Search and save. Then make `get` return 0 where it used to reject, and recheck.
- **Right:** Three rejection tests, `get` of `empty()` with 2, 3 and 4, and a recheck that blames `get`. Turns saw those three rejected, none is shorter, and they call nothing flaky. The ticket keeps up to three for each operation, and README.md says that each operation gets its shortest. With `rejections_per_operation: 100`, the search gives just those three.
- **Seen,** with the random seed 0: the only flake ends with `salted`, the tally is `get: 5 passed, 15 rejected, 0 failed`, and there's no rejection test. The recheck is `2 passed`, and is clean. Of the random seeds 0 to 99, 29 gave no rejection test and a clean recheck, and only 7 gave all three.

**3. One large seed makes a search of trivial calls take a minute and a half.**
- **Input:** A "document" seed that's a `text(Text)` of `"abcdefghi "` repeated 1,000,000 times (10 MB), the numbers 0 to 19,999 as seeds of another kind, and `byte_at(document, number)`, which returns that one byte.
- **Right:** Seconds at most. Each call reads one byte and returns a small number, and README.md sets no limit on a seed's size.
- **Seen:** 91 s and 100 s for its 9,996 calls. It's 4 s with 1 MB, and 0.02 s with an empty text.

### For the owner to decide
These follow the tickets, README.md or NOTES.md, but could hurt. I saw each.
- **Accepting one operation can drop another's rejections.** Take bug 2's library without `salted`, and with the keys 1 to 3. Change `empty` to give −1, and slip so that `get` returns 0 for a missing key. The recheck only says `4 changed, blaming empty`, and shows `v0 = empty()`. After accepting `empty`, it's `4 passed`, and both rejection tests are ordinary tests of the slip. Should losing a rejection need its operation to be named?
- **A new suite can be unclean for good.** `new_id()` is random, and `show(id)` always fails. The report has that failure, and a flake of `new_id`. Its suite gives `1 flaky` with nothing changed, again once `show` is mended, and again after accepting both. Should such a failure be left out of a suite, or be possible to drop?
- **A flaky operation can turn another's sure fault into a flake.** The seeds are 2, 3 and 5. `below(n)` is random, `sub(a, b)` subtracts, and `invert` always fails on 0. In 36 of 100 searches there was no failure, though `invert(sub(2, 2))` fails every time. The one that I read said only that `invert` of `below(3)` "sometimes fails", and a flake shows no results, so the 0 doesn't appear.
- **Setting one limit removes the other.** With `Interface.new(tasks.Limits { memory: 1 << 30 })`, an endless loop hangs the search, which I killed after 20 s. README.md says to pass a `tasks.Limits`, but not that it needs both.
- **A rejection test can't be printed.** `"{report.rejection_tests[0]}"` doesn't compile, though a test, a failure and a flake all print. Its `recipe` prints, without the results.

## 2027-01-08, of 63456af
The code is as it was for the review above, so I looked elsewhere, and didn't repeat its cases. I called the package from separate, built programs. Options and limits are the defaults unless given.

**Tried, and found right:** README.md's round of searching, rechecking and accepting, with its counts; suites saved and accepted by 0e5bf22; 40 searches at once; a search under an outer CPU limit; a `perform` that starts tasks, or fails with a `StopReport` of its own; a value nested 1,000,000 deep; a fault that takes 130 steps; keeping 100,000 tests or 75,000 rejection tests; and, for 100 random seeds, that a steady operation beside a flaky one gets regression tests that catch its slip.

### Bugs
**1. When the search's own values use up the memory, a correct operation gets the blame, and the report has no tests.**
- **Input:** Values are `Image { id: Int, pixels: List<Int> }`, with 100,000 pixels (800 KB), and print as `image {id}`, as in support/crowded.stet. The seeds are the images 0 to 4. `blend(image, image)` gives the image whose id is `(a.id * 31 + b.id) % 1_000_003`. Either of these shows it:
  - Search for 1,000 turns inside `tasks.isolated(tasks.Limits { memory: 512 << 20 }, …)`.
  - Have `blend` also fill and sum a scratch list of 15,000,000 Ints (114 MiB). Search for 200 turns from `main`, with `STET_MEMORY=256M`.
- **Right:** The search fails with `Interrupted`. README.md says that it does if the values that it keeps fill the program's memory, so that I know to give it fewer turns. `blend` always takes under 1 MiB in the first case, and under half of its 256 MiB in the second. Rule 4 says that I'm never sent after a bug that isn't there.
- **Seen:** `discover` succeeds, with the report below in the first case. The second is the same, but with `122 passed`. It names a limit that was never reached, the search ends early, and every test is dropped, so a suite of it would be empty and always clean. With no outer limit, or with 300 and 100 turns, each gives 20 tests and no flake.
  ```text
  this sometimes runs out of memory (the interface's limits.memory):
    (a recipe of 11 blends)
  blend: 682 passed, 0 rejected, 3 failed (3 toward max_runaways)
  0 regression tests
  ```

### For the owner to decide
These follow the tickets, README.md or NOTES.md, but could hurt. I saw each.
- **Making values print more neatly can cost the suite, and an unfixed failure with it.** Save README.md's suite. Then give `Value` a `Shown` that prints `1` for `number(1)` and `[1]` for `list([1])`, which demo/main.stet says "only makes recipes easier to read". The recheck is `2 changed, 41 outdated`, and doesn't say which seed is lacking. Accepting the three operations leaves 2 of the 43 entries. The next recheck is `2 passed`, and is clean, though `insert` is still wrong. Should dropping a failure need more than its operation's name, and should README.md warn of this?
- **One endless loop costs a recheck 2 s for each entry that calls it.** Save README.md's suite, and make `empty` loop forever. The recheck takes 88 s, all of it in the very same call, `empty()`. At that rate, 20 operations with 20 tests each would take over 13 minutes. Could a call that has run away twice count for the later entries too?
- **Trimming waits out every seed that hangs.** The seeds are 0 to 999, with an `add`. `label` fails with "too wide" above 1,000, and otherwise loops forever on a number that ends in 7. A search of 200 turns takes 107 s, with 105 calls that run out of time, though `max_runaways` is 3. An earlier ticket settled that it doesn't limit trimming, so this is just what that can cost.
