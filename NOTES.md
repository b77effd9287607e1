# Notes

## Open questions
- Should a flaky operation be able to hide a steady recipe from the turns? The search keeps one recipe for each value. If a flaky operation happens to give `empty()`'s very value first, and in as few steps, then no turn tries `get` on `empty()`, and there's no such rejection to make a test of. I read rule 17 as being about the rejections that turns saw, since anything more would change the turns.

## Rules that must always hold
1. Every argument in a recipe is a seed or the result of an earlier call, and is of the kind that its operation asks for.
2. A sequence that was rejected or failed is never extended.
3. A trimmed recipe still fails the same check, at the same operation, and is never longer than it was.
4. I'm never sent after a bug that isn't there: a failing recipe fails when I run it again, and a regression test or a rejection test passes until the library changes.
5. A regression test never passes once one of its recorded results has changed.
6. An operation is reported as never supplied exactly when it needs a kind that no seed or successful call gave. A call that only passes during trimming is in no tally, and supplies no kind.
7. The same library, interface and options give me the same report.
8. A fault that a turn or trimming meets is in the report, as a failure or a flake of that operation, apart from the limit on reasons.
9. No test calls an operation that repeated its results fewer than ten times. For a rejection test's last step, the result is the rejection.
10. No seed, result, reason or check's name splits a printed line, and no seed prints as a result's name.
11. Accepting never records a fault as right, or a step that differs in an operation that I didn't name.
12. A failure is only called fixed if the very call that failed was made again, with arguments that print the same, and had no fault.
13. An entry that accepting renewed passes until the library changes again.
14. A rejection test never passes once its last call is no longer rejected.
15. `rejections_per_operation` never changes the calls that the turns make, or the tallies.
16. An operation is never blamed for a limit that its call didn't exceed.
17. A flaky operation never costs a steady one a rejection test that calls nothing flaky.

## Other rules
- "The same check still fails" means the same check at the same operation. All of an operation's panics count as one check, since a package can't read a panic's message.
- A recipe is only a failure if it has its fault in ten runs in a row, or in two if it runs out of time or memory. That goes for a trimmed one too.
- A reason only counts toward trimming's limit of ten if the operation has no failure or flake with it yet. A reason that's known can still get a shorter recipe, or go from a flake to a failure.
- A run that only confirms a fault isn't a turn or trimming. If it has some other fault, the report just has a flake for the one that was being confirmed.
- Only the first flake is reported for each operation and fault, except that one which the operation caused itself replaces one that another caused.
- A repeat only counts if its test passed that run. A test is dropped if any of its runs doesn't pass.
- No regression test calls an operation that a flake ends with, even if an earlier step was the cause. A rejection test only avoids the cause, which is the first step that did something else. A flake that ran out of time or memory doesn't count, since a call near a limit may land on either side of it.
- A rejection test's runs don't count as repeats for any other test. If one of them does something else, that's a flake like any other, so it costs the operation its regression tests too.
- A rejection test that doesn't pass gives its place to the next shortest. Once an operation has run away `max_runaways` times in those runs, the remaining candidates that call it are skipped. If a chosen test turns out to call something flaky, they're all chosen and run afresh.
- Rejection tests are told apart by how the values of their last arguments print, whether those are seeds or results. A shorter recipe for the same arguments replaces the longer one, and counts as found then.
- A call that breaks several checks is a failure of each. A check that panics is broken. Seeds aren't checked.
- A value is new if none of its kind prints the same. A shorter recipe for a known value replaces the longer one.
- The tests are chosen for a mix of results and lengths, so a rare result isn't sure of one, least of all with a `tests_per_operation` of 1 or 2.
- Half of the turns favor operations that have rarely succeeded, and half are shared evenly, so one that never succeeds can't starve the rest.
- The search tries no recipe twice, so a small interface gets fewer calls than turns.
- An operation that had arguments isn't unsupplied, even if it was always rejected or never got a turn. Its tally shows that.
- For quoting, a space and a digit are the ASCII ones, and a control character is one of Unicode's category Cc. So the line separator U+2028 prints bare.
- A comma in a seed is only inside brackets if a pair of one shape encloses it, so `(a, b` and `[1, 2)` are quoted.
- Whether a call had its whole allowance of memory is measured just after it's stopped. So memory that another task frees at that very moment counts as having been there.
- A result whose printing panics is a panic of its operation.
- Results that are too large to record all count as printing the same. So a test that accepting makes through one can't see it change.
- An interface whose `tasks.Limits` sets neither time nor memory gets both defaults.
- Two operations or checks with one name are refused, and so are two seeds of one kind that print alike.
- A saved test names a seed by its kind and text. It fails as outdated if that seed or one of its operations has gone, or the operation's kinds have changed.
- A failure's fault names a check if it broke that check or made it run away. The failure is outdated once no check has that name, so renaming a check outdates it too.
- A suite's entry is malformed if an argument isn't a seed or an earlier result of the right kind, if it has the wrong number of results, or if a part is missing or unknown in kind. A test of no steps isn't, just as it isn't for `verify`, and always passes.
- An entry's repeats stop at the first run that disagrees. A flaky entry has the blame and the faults of both that run and its first, and the new results of its first.
- A check that runs out of time or memory, or printing that runs out of time, counts as its run doing so, which then has to repeat only once.
- The faults that a recheck groups by are those that it saw. So a fixed failure has none, and two failures of one call that breaks two checks are in one group.
- Groups are printed in the order of their first entries. Blamed operations and faults are sorted, so their order never splits a group. An entry's length is that of its saved recipe.
- A test that accepting ends at a rejection keeps every step before it, even one that the rejected call doesn't use.
