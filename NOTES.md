# Notes

## Open questions
There are none.

## Rules that must always hold
1. Every argument in a recipe is a seed or the result of an earlier call, and is of the kind that its operation asks for.
2. A sequence that was rejected or failed is never extended.
3. A trimmed recipe still has the same fault, at the same operation, and is never longer than it was.
4. I'm never sent after a bug that isn't there. A failing recipe fails when I run it again, and an operation is never blamed for a limit that its call didn't exceed. A test passes until the library changes, whether a search made it or accepting did.
5. A test never passes once one of its recorded results has changed, or once a call that it records as rejected no longer is.
6. An operation is reported as never supplied exactly when it needs a kind that no seed or successful call gave. A call that only passes during trimming is in no tally, and supplies no kind.
7. The same library, interface and options give me the same report.
8. A fault that a turn or trimming meets is in the report, as a failure or a flake of that operation, apart from the limit on reasons.
9. No test calls an operation that repeated its results fewer than ten times. For a rejection test's last step, the result is the rejection.
10. No seed, result, reason or check's name splits a printed line, and no seed prints as a result's name.
11. Accepting never records a fault as right, or a step that differs in an operation that I didn't name.
12. A failure is only called fixed if the very call that failed was made again, with arguments that print the same, and had no fault.
13. `rejections_per_operation` never changes the calls that the turns make, or the tallies.
14. Among the rejections that turns saw, a flaky operation never costs a steady one a test that calls nothing flaky.

## Other rules
**Interfaces and calls**
- Two operations or checks with one name are refused, and so are two seeds of one kind that print alike.
- A call that breaks several checks is a failure of each. Seeds aren't checked.
- A check that panics is broken. A result whose printing panics is a panic of its operation.
- Whether a call had its whole allowance of memory is measured just after it's stopped. So memory that another task frees at that very moment counts as having been there.

**Turns**
- Half of the turns favor operations that have rarely succeeded, and half are shared evenly, so one that never succeeds can't starve the rest.
- A value is new if none of its kind prints the same. A shorter recipe for a known value replaces the longer one.

**Failures and flakes**
- A recipe, trimmed or not, is only a failure if it has its fault in ten runs in a row, or in two if it runs out of time or memory.
- A run that only confirms a fault isn't a turn or trimming. If it has some other fault, the report just has a flake for the one that was being confirmed.
- A reason only counts toward trimming's limit of ten if the operation has no failure or flake with it yet. A reason that's known can still get a shorter recipe, or go from a flake to a failure.
- A flake's cause is the first step that did something else. Only the first flake is reported for each operation and fault, except that one which the operation caused itself replaces one that another caused.
- A check that runs out of time or memory, or printing that runs out of time, counts as its run doing so.

**Choosing tests**
- The regression tests are chosen for a mix of results and lengths, so a rare result isn't sure of one, least of all with a `tests_per_operation` of 1 or 2.
- A test of either kind is dropped if any of its runs doesn't pass. That's a flake like any other, so one from a rejection test costs the operation its regression tests too.
- A repeat only counts if its test passed that run, and a rejection test's runs count for no other test.
- A rejection test that's dropped gives its place to the next shortest. Once an operation has run away `max_runaways` times in those runs, the remaining candidates that call it are skipped. If a chosen test turns out to call something flaky, they're all chosen and run afresh.
- Rejection tests are told apart by how their last arguments print, whether those are seeds or results. A shorter recipe for the same arguments replaces the longer one, and counts as found then.

**Suites**
- A saved entry names a seed by its kind and text, and a check by its name, so changing one of those outdates it. A fault names a check if it broke that check or made it run away.
- An entry is refused if a part of it is missing or of an unknown kind. A test of no steps is allowed, in a suite or for `verify`, and always passes.
- An entry's repeats stop at the first run that disagrees. A flaky entry has the blame and the faults of both that run and its first, and the new results of its first.
- The faults that a recheck groups by are those that it saw. So a fixed failure has none, and two failures of one call that breaks two checks are in one group.
- Groups are printed in the order of their first entries. Blamed operations and faults are sorted, so their order never splits a group. An entry's length is that of its saved recipe.
- A test that accepting ends at a rejection keeps every step before it, even one that the rejected call doesn't use.
