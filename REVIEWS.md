# Reviews

## 2027-01-08, of 86a631e
I called the package from a separate, built program. Options and limits are the defaults unless given.

**Tried, and found right:** endless recursion, huge allocations, 29,000 panics in one search; texts with control characters, or that look like a result's name, printed and through JSON; how floats, Maps and lists of texts print; suites that are cut short, doubled or malformed; `max_length` from 0 to 3, no turns, no operations, a `max_value_size` of 0, and the lowest random seed.

### Bugs, worst first
**1. A correct operation with a large result is reported as running out of memory.**
- **Input:** Values are `number(Int) | bytes(List<u8>)`, which print in the default way. The only seed is `number(4096)`, a "size". `white(size)` gives a "buffer", the image `List.filled(n * n * 4, u8(255))`, and `count(buffer)` gives its size.
- **Right:** No failure. The call takes 64 MiB and at most 0.15 s, and passes in a `tasks.isolated` with the default limits. README.md allows each call 256 MiB, and says that a result over `max_value_size` is checked, and reused if it's the first of its kind. Rule 4 says that I'm never sent after a bug that isn't there.
- **Seen,** in each of four runs: the report below. Its suite rechecks as `1 still failing`. The same goes for a list of the first 10,000,000 square roots, which takes 80 MB. With a seed of 3000, `white` passes.
  ```text
  white runs out of memory (the interface's limits.memory):
    v0 = white(number(4096))
  white: 0 passed, 0 rejected, 1 failed (1 toward max_runaways)
  count: never supplied, for lack of buffer
  0 regression tests
  ```

**2. A steady operation can get no rejection tests because another one is flaky, so the ticket's slip rechecks as clean.**
- **Input:** Values are Ints. The "key" seeds are 1, 2, 3 and 4. In this order, `empty()` gives the "cache" 0, `salted(key)` gives a "cache" of `1 + Random.below(1_000_000_000)`, and `get(cache, key)` gives the "value" 7 for the key 1, and rejects any other. Search and save. Then make `get` return 0 where it used to reject, and recheck.
- **Right:** Three rejection tests, `get` of `empty()` with 2, 3 and 4, and a recheck that blames `get`. Turns saw those three rejected, none is shorter, and they call nothing flaky. The ticket keeps up to three for each operation, and README.md says that each operation gets its shortest. With `rejections_per_operation: 100`, the search gives just those three.
- **Seen,** with the random seed 0: the only flake ends with `salted`, the tally is `get: 5 passed, 15 rejected, 0 failed`, and there's no rejection test. The recheck is `2 passed`, and is clean. Of the random seeds 0 to 99, 29 gave no rejection test and a clean recheck, and only 7 gave all three.

**3. One large seed makes a search of trivial calls take a minute and a half.**
- **Input:** A "document" seed that's a `text(Text)` of `"abcdefghi "` repeated 1,000,000 times (10 MB), the numbers 0 to 19,999 as seeds of another kind, and `byte_at(document, number)`, which returns that one byte.
- **Right:** Seconds at most. Each call reads one byte and returns a small number, and README.md sets no limit on a seed's size.
- **Seen:** 91 s and 100 s for its 9,996 calls. It's 4 s with 1 MB, and 0.02 s with an empty text.

### For the owner to decide
These follow the tickets, README.md or NOTES.md, but could hurt. I saw each.
- **Accepting one operation can drop another's rejections.** Take bug 2's library without `salted`, and with the keys 1 to 3. Change `empty` to give −1, and slip so that `get` returns 0 for a missing key. The recheck only says `4 changed, blaming empty`, and shows `v0 = empty()`. After accepting `empty`, it's `4 passed`, and both rejection tests are ordinary tests of the slip. Should losing a rejection need its operation to be named?
- **A new suite can be unclean for good.** `new_id()` is random, and `show(id)` always fails. The report has that failure, and a flake of `new_id`. Its suite gives `1 flaky` with nothing changed, again once `show` is mended, and again after accepting both. Should such a failure be left out of a suite, or be possible to drop?
- **A flaky operation can turn another's sure fault into a flake.** The seeds are 2, 3 and 5. `below(n)` is random, `sub(a, b)` subtracts, and `invert` always fails on 0. In 36 of 100 searches there was no failure, though `invert(sub(2, 2))` fails every time. The one that I read said only that `invert` of `below(3)` "sometimes fails", and a flake shows no results, so the 0 doesn't appear.
- **Setting one limit removes the other.** With `Interface.new(tasks.Limits { memory: 1 << 30 })`, an endless loop hangs the search, which I killed after 20 s. README.md says to pass a `tasks.Limits`, but not that it needs both.
- **A rejection test can't be printed.** `"{report.rejection_tests[0]}"` doesn't compile, though a test, a failure and a flake all print. Its `recipe` prints, without the results.
