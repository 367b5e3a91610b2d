# Notes

## Open questions about the spec
- **Does a test "need" setup if it passes without it, and only then provides nothing?** It's taken not to, so rule 7 is for suites in which a test that passes provides its setup. No result shows that such a test came too early, so a chain of them could only be put in order by trying every arrangement. tests/limits.tests has an example.

## Rules that must always hold
1. Nobody is blamed without evidence. Each dependency comes with two runs that I really reported, in which the affected test had different results, and which differ only by the tests that are blamed. No one of those can be left out.
2. A test that I saw pass and fail in an identical order is called flaky, and blames nobody. No other test is called flaky.
3. I'm never asked to run a test twice in one order, or to run a test that isn't mine.
4. Each pair of my tests runs in both orders before anything is narrowed.
5. No affected test is dropped. The search ends, and each test that both passed and failed is then either flaky or has a dependency. If I saw its polluter or setup run to no effect, it has a cleaner or a setup spoiler too. If I saw it pass in spite of a spoiler, it has a cleaner or another setup.
6. An order that's called safe has all my tests, and I saw it work. Only flaky tests, and those that I never saw pass, may have failed in it, and the report lists them all.
7. Where my tests only provide setup and need it, and some order passes them all, I get such an order.
8. No test is listed as never passed until I've seen it fail after each other test alone, unless the report says that it wasn't tried.
9. A cleaner of spoiled setup comes with two runs that I really reported, which differ only by it, and in which the affected test had different results.

## Other rules that a user would notice
- A test's result when it's first in a run counts as its result alone.
- An order is identical to another, for a test, if the same tests ran before it in the same order, whatever came later. So a test that's changed by one which is merely loaded, and runs later, is called flaky.
- A flaky test is still named if it reliably changes another test's result.
- No order is repeated for a test that has shown only one result, so a flaky test that never happened to vary isn't reported.
- A cleaner or a setup spoiler is named once for each affected test, with the first cause, or spoiled setup, that it was seen to cancel.
- Where tests only have an effect together, the groups that are named for one test in one role don't overlap. So a leak that any ten tests can cause is reported as a few groups of ten. A test can be named in two roles, though, as a cleaner and as a polluter of the same test.
- A planned order puts victims before their polluters, and only relies on a cleaner where that can't be done. It never relies on a cleaner of spoiled setup.
- If a test has never passed, or a plan leaves one without its setup, the whole suite is run again with such tests at the end, for as long as that can help. So one broken test can cost a run or two of the suite.
- A test counts toward `try_limit` once its tries begin, even if one of them lets it pass. They begin after the suite has been reordered, so a plain chain of setup uses none of the limit.
- Of equally good orders, the caller's own is suggested, and otherwise the one that was run last.
- An empty suite needs no runs, and its safe order is empty.
