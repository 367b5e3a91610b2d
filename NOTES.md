# Notes

## Open questions about the spec
None.

## Rules that must always hold
These are for both the full search and the search that explains a red run, unless they name one.

1. Nobody is blamed without evidence. Each dependency, whatever its role, comes with two runs that I really reported, in which the affected test had different results, and which differ only by the tests that are blamed. No one of those can be left out. Each of the two orders has been run both before and after a run of the other.
2. A test that I saw pass and fail in an identical order is called flaky, and blames nobody. No other test is called flaky.
3. I'm never asked to run a test twice in one order, or to run a test that isn't mine.
4. In a full search, each pair of my tests runs in both orders before anything is narrowed.
5. No failure is dropped. The search ends, and each test that failed in any run then has a dependency, or is listed as flaky, never passed or not looked into. That last list only has tests that I didn't ask about, so a full search leaves it empty. In a full search, if I saw a test's polluter or setup run to no effect, it has a cleaner or a setup spoiler too, and if I saw it pass in spite of a spoiler, it has a cleaner or another setup.
6. An order that's called safe has all my tests, and I saw it work. Only flaky tests, and those that I never saw pass, may have failed in it, and the report lists them all. Tests that I didn't ask about count too. I'm never given a doubtful order if a safe one that isn't doubtful was run. An order is doubtful if it has a flaky test that I never saw pass after the same tests as there.
7. Where my tests only provide setup and need it, and some order passes them all, a full search gets me such an order. A test only needs setup if it fails without it.
8. No test is listed as never passed until I've seen it fail after each other test alone, unless the report says that it wasn't tried. One that I asked about has also failed in my usual order, and after all the other tests.
9. What's blamed accounts for my red run. Each test that I ask about is flaky, never passed, or has its polluters or one setup named. If that setup had run before it in the red run, it has spoilers named too. A test's polluters or spoilers ran before it there, and I've seen it pass after the same tests as there, in the same order, less those. No cleaner is named.
10. A test that I didn't ask about gets no dependency, unless I turn on `name_other_victims`. Then it gets each polluter that's named for one that I did ask about, if it failed after that in the red run (a group, in its order), as far as rules 1, 2 and 9 allow. It gets nothing else, and uses none of `try_limit`. The option changes nothing in a full search, or if I ask about every test that failed. Where each test always gives the same result after the same tests, it takes no dependency away from a test that I asked about.
11. A run that only checks whether a test has changed can show that it's flaky, and steers the search in no other way.

## Other rules that a user would notice
- A test's result when it's first in a run counts as its result alone.
- An order is identical to another, for a test, if the same tests ran before it in the same order, whatever came later. So a test that's changed by one which is merely loaded, and runs later, is called flaky.
- A flaky test is still named if it reliably changes another test's result.
- "Both before and after a run of the other" means on both sides of one and the same run, for each of the two orders. So they take at least four turns, as in A, B, A, B. Three would let one outage cover every run of B.
- No order is repeated for the sake of a test that has shown only one result, so a flaky test that never happened to vary isn't reported.
- A cleaner or a setup spoiler is named once for each affected test, with the first cause, or spoiled setup, that it was seen to cancel.
- Where tests only have an effect together, the groups that are named for one test in one role don't overlap. So a leak that any ten tests can cause is reported as a few groups of ten. The exception is a test that I didn't ask about, which can get overlapping groups from two that I did. A test can be named in two roles, though, as a cleaner and as a polluter of the same test.
- A planned order puts victims before their polluters, and only relies on a cleaner where that can't be done. It never relies on a cleaner of spoiled setup.
- If a test has never passed, or a plan leaves one without its setup, a full search runs the whole suite again with such tests at the end, for as long as that can help. So one broken test can cost a run or two of the suite.
- A test counts toward `try_limit` once its tries begin, even if one of them lets it pass. In a full search they begin after the suite has been reordered, so a plain chain of setup uses none of the limit.
- Of equally good orders, the caller's own is suggested, and otherwise the one that was run last. Doubt only ranks safe orders, and has no say in which is the best found.
- An empty suite needs no runs, and its safe order is empty.
- A red run with several faults is refused for the first of these: duplicate test names, its earliest test that's unknown or repeated, the count of outcomes, having no failure, and the first test that I ask about which didn't fail.
- Asking about a test twice, or in another order, changes nothing. Asking about a name that isn't in my suite is refused as a test that didn't fail.
- When a red run is explained, a test's setup is taken from the first run in which it passed. "After all the other tests" has them in my usual order.
- A polluter that's named for several tests that I asked about is passed on once. A test's passed-on polluters are in the order in which the report first names them for those tests.
- If a test that I asked about turns out to be flaky, even late in the search, its polluters aren't passed on, unless they're named for another that I asked about.
