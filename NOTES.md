# Notes

## Rules that must always hold
1. Every argument in a recipe is a seed or the result of an earlier call, and is of the kind that its operation asks for.
2. A sequence that was rejected or failed is never extended.
3. A trimmed recipe still fails the same check, at the same operation, and is never longer than it was.
4. I'm never sent after a bug that isn't there: a failing recipe fails when I run it again, and a regression test passes until the library changes.
5. A regression test never passes once one of its recorded results has changed.
6. An operation is reported as never supplied exactly when it needs a kind that no seed or successful call gave.
7. The same library, interface and options give me the same report.
