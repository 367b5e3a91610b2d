# Notes

## Open questions about the spec
None.

## Rules that must always hold
These are for both the full search and the search that explains a red run, unless they name one.

1. Nobody is blamed without evidence. Each dependency, whatever its role, comes with two runs that I really reported, in which the affected test had different results, and which differ only by the tests that are blamed. No one of those can be left out. Each of the two orders has been run both before and after a run of the other.
2. A test that I saw pass and fail in an identical order is called flaky, and blames nobody. No other test is called flaky.
3. I'm never asked to run a test twice in one order, or to run a test that isn't mine.
4. In a full search, each pair of my tests runs in both orders before anything is narrowed.
5. No failure is dropped. The search ends, and each test that failed in any run then has a dependency, or is listed as flaky, never passed or not looked into. That last list only has tests that I didn't ask about, so a full search leaves it empty. In a full search, if I saw a test's polluter or setup run to no effect, it has a cleaner or a setup spoiler too, and if I saw it pass in spite of a spoiler, it has a cleaner or another setup.
6. An order that's called safe has all my tests, and I saw it work. Only flaky tests, and those that I never saw pass, may have failed in it, and the report lists them all. Tests that I didn't ask about count too. I'm never given a doubtful order if a safe one that isn't doubtful was run. An order is doubtful if it has a flaky test that I never saw pass after the same tests as there.
7. Where my tests only provide setup and need it, and some order passes them all, a full search gets me such an order. A test only needs setup if it fails without it.
8. No test is listed as never passed until I've seen it fail after each other test alone, unless the report says that it wasn't tried. One that I asked about has also failed in my usual order, and after all the other tests.
9. What's blamed accounts for my red run. Each test that I ask about is flaky, never passed, or has its polluters or one setup named. If that setup had run before it in the red run, it has spoilers named too. A test's polluters or spoilers ran before it there, and I've seen it pass after the same tests as there, in the same order, less those. No cleaner is named.
10. A test that I didn't ask about gets no dependency, unless I turn on `name_other_victims`. Then it gets each polluter that's named for one that I did ask about, if it failed after that in the red run (a group, in its order), as far as rules 1, 2 and 9 allow. It gets nothing else, and uses none of `try_limit`. The option changes nothing in a full search, or if I ask about every test that failed. Where each test always gives the same result after the same tests, it takes no dependency away from a test that I asked about.
11. A run that only checks whether a test has changed can show that it's flaky, and steers the search in no other way.

## Other rules that a user would notice
For both kinds of search:
- A test's result when it's first in a run counts as its result alone.
- What runs after a test has no say in whether it's flaky. So a test that's changed by one which is merely loaded, and runs later, is called flaky.
- A flaky test is still named if it reliably changes another test's result.
- No order is repeated for the sake of a test that has shown only one result, so a flaky test that never happened to vary isn't reported.
- Once one failure of a run has turned out to be flaky, that whole run is tried again, once, before its others are looked into.
- "Both before and after a run of the other" means on both sides of one and the same run, for each of the two orders. So they take at least four turns, as in A, B, A, B. Three would let one outage cover every run of B.
- `dependencies` and `flaky` go by the usual order of their tests.
- A test counts toward `try_limit` once its tries begin, even if one of them lets it pass.
- A planned order puts each test after its setup, and before its polluters and setup spoilers. Where those rules go round in a circle, it only tries moving one test at a time, with its setup or a cleaner. It never relies on a cleaner of spoiled setup.
- If no order is safe, a tie for the best goes to the usual order, and otherwise to the one that was run last. Doubt has no say in that, and no run is made just to remove a doubt.

For a full search:
- A result isn't looked into if a test that's already named for that result ran before it, even as one of a group. So a leak that any ten tests can cause is reported as a few groups of ten.
- A cleaner can run after the polluter, get in first, or come between the tests of a group. A test that's a setup by itself is named as that, and never as a cleaner of spoiled setup.
- A cleaner or a setup spoiler is named with the first cause, or spoiled setup, that it was seen to cancel. A test can be named in two roles, as a cleaner and as a polluter of the same test.
- If a test has never passed, or a plan leaves one without its setup, the whole suite is run again with such tests at the end, for as long as that can help. So one broken test can cost a run or two of the suite. The tries come after that, so a plain chain of setup uses none of `try_limit`.

For explaining a red run:
- The red run counts like any other, as a repeat and as a turn.
- A red run with several faults is refused for the first of these: duplicate test names, its earliest test that's unknown or repeated, the count of outcomes, having no failure, and the first test that I ask about which didn't fail.
- Asking about a test twice, or in another order, changes nothing. Asking about a name that isn't in my suite is refused as a test that didn't fail.
- A test's setup can be anywhere in my suite, and is taken from the first run in which it passed. "After all the other tests" has them in my usual order.
- A polluter that's named for several tests that I asked about is passed on once. A test's passed-on polluters are in the order in which the report first names them for those tests.
- If a test that I asked about turns out to be flaky, even late in the search, its polluters aren't passed on, unless they're named for another that I asked about.
- A test that's seen to pass while a polluter is tried on it counts against an order, even if it gets no polluter. So an order that was safe without `name_other_victims` may only be the best found with it.
