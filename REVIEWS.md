# Reviews

## 2027-01-07, at 8670b3e
I drove the package from a caller of my own, against a separate model: 30,000 full searches of drawn suites of up to 9 tests, and 18,000 red runs, each with `name_other_victims` on and off. The dependencies always matched, and the option never took one away or gave an order that fails more tests. I also tried rarely flaky tests, runs in which everything fails once, tests that pollute each other, leaks that take 250 tests, and suites of up to 100,000. I found no wrong blame. The three bugs are all about cost.

### Bugs
1. **A rarely flaky test can cost thousands of runs of the suite.**
   - Input: 2,000 independent tests. The red run is the usual order, and only the last test fails in it. Whatever ran before it, that test fails the 1st and 3rd times that it's run, counting the red run, and every 20th time. The options are the defaults.
   - Right answer: it's flaky, within a few runs. It takes 3 if the test passes that 3rd time, and README.md gives 30 for a real polluter in a suite of this size. It warns of no such cost.
   - What it did: it said flaky after **28,421 runs, as long as running the suite 10,400 times**. That's a week for a suite that takes a minute.
   - It doesn't take much bad luck. Where the test fails at random one time in 20, 51 of 1,000 searches took more than 100 suites, and the worst took 13,935. At one time in 10, it was 87 of 1,000.
   - It happens to a test in the middle too (the 1,001st, failing the 1st, 3rd, 4th and every 20th times: 14,741 runs). So it does in a full search with `:any_distance` (the last test, failing the 1st, 4th and every 20th times: 30,380 runs, against 2,003).
2. **After a run in which many tests failed once, `report()` takes gigabytes.**
   - Input: the red run is the usual order, and all of it failed, as when the database was down. Each test passes from then on. I ask about the last one.
   - Right answer: all are flaky, in a few megabytes. The search has just 3 runs, and README.md gives about 12 bytes for each result, and suites of up to a million.
   - What it did: the answer was right, but took 318 MB for 2,000 tests, 1.3 GB for 4,000, 5.0 GB for 8,000 and **7.9 GB for 10,000**. At that rate 20,000 need 32 GB, which I didn't try. With 50,000 tests, of which only the last 500 failed, it took 2.0 GB.
3. **With `name_other_victims`, the search's own time also grows with the number of polluters.** This is minor, since it takes very many.
   - Input: `bench/red_run.stet 1 2000 3000 15000 one`, which is one victim, 2,000 polluters and 3,000 broken tests, in a suite of 20,001.
   - Right answer: about 10 seconds. It takes 9 if the broken tests pass instead, and they add only 3,000 runs of one test each. README.md says that this time goes by the other failures times the red run's length, which here is under a fortieth of its 9-second example.
   - What it did: it took 71 seconds.

### For the owner to decide
README.md or NOTES.md allows each of these, but they could hurt a user.
- **One bad run can wipe out a real dependency, and make a red order "safe".** Take `sale, a, b, total`, where `sale` always pollutes `total`. If everything fails in run 2 of a full search, as after a crash, all four are flaky, and it prints "Safe order: sale, a, b, total". That order always fails `total`. With 2,000 tests and `:any_distance`, such a run also adds 2,000 runs, as long as 1,000 suites.
- **A victim with a second polluter gets neither** (open question 1 in NOTES.md). With the usual order and red run `sale, total, promo, vat`, the option on, and `total` asked about, `vat` is seen to fail after just `sale`, five times. It's still "not looked into", and the best order leaves it red, though the ticket says that it gets `sale`. A victim of a part of a group fares the same (open question 2).
- **A "safe" order can leave a victim red, even with the option on.** With the usual order `sale, total, tax`, and a red run of only `sale, total`, it lists `tax` as never passed, and prints "Safe order: total, sale, tax". A full search can do so too, for a test that needs two others and has a spoiler (tests/limits.tests).
- **The option can take more runs than asking about every failure,** though the ticket wants it far cheaper. One victim of 100 polluters is asked about, and 100 other failures come from one more polluter. That takes 11,231 runs and names nothing for them, where asking about all takes 3,442 and explains them. It does take under half the results. For 20 victims of a leak that takes 250 of 600 tests, it only halves the cost.
- **A safe order can be missed in a tiny suite.** Of the drawn suites of up to 6 tests, 21 had one that a full search didn't find. In the one that I read, two tests pollute each other, and a cleaner has to go between them.
- **Planning is slow for the largest suites.** One polluter in a red usual order of 100,000 tests took 10 seconds, and 20 with the option on. That's four times as long as for 50,000, so the million tests in README.md's table would take a quarter to half an hour.

## 2027-01-07, at 2ad3e65
I looked where the last review didn't, from a project that imports the package. The code hasn't changed since, so I didn't try its bugs again. I found one more, which is wrong blame.

These were all fine:
- With `name_other_victims` off, 25,000 drawn searches of both kinds, with flaky and crashing tests, proposed and printed exactly what they did before the ticket (6414713). None named a test twice in one role, and a fifth of them were replayed with the same report.
- 34,000 drawn chains of setup, beside polluters, cleaners and broken tests, all got an order that passes every test that can pass.
- A polluter that makes its victim crash the rest of the run, a copied `Search`, an empty name, and `sh slow/readme.sh`.

### Bugs
1. **If a victim's behavior changes during a search, innocent tests are blamed, up to the whole suite, with no warning.** That happens when a service that it uses goes down for a while, or when it's fixed before a saved search is resumed.
   - Input: the usual order is `total, sale, a, b`, and the red run is `a, b, sale, total`. `total` fails if `sale` has run, and `a` and `b` do nothing. From run 14 on, counting the red run, `total` fails whatever ran before it. The options are the defaults.
   - Right answer: `total` is flaky, or else only `sale` is named. It now fails alone too, and SPEC.md says that a test which varies under an identical order blames nobody. It is called flaky if the change comes one run sooner.
   - What it did: beside `sale`, it printed **"Polluter: b makes total fail" and "Polluter: a makes total fail"**, each with "passed in run 3: total" as its evidence. Nothing was flaky.
   - It doesn't take exact timing. Take 200 tests, in the order `total`, its 5 polluters, and 194 that do nothing. The red run has 97 of those, the polluters, the other 97 and `total`, and takes 89 runs to explain. If the change comes at any run from 27 to 89, **193 or all 194 of the innocent tests are named as polluters**.
   - A short outage is enough. In a full search of that suite, `total` fails in runs 223 to 242, and is as before afterward. That names 2 false polluters and **192 false cleaners**, and takes 3,335 runs in place of 304. An outage of just 10 runs gave 194 false dependencies at 31 of the 104 runs where it could start after the opening orders.
   - So is a fix. In a full search of `total, sale, a, b`, let `total` always pass from any of runs 14 to 21 on. Then `a` and `b` are both named as cleaners.
   - What's proved still holds, since the runs were really recorded. README.md only warns that a flaky test can pass for a dependent one "by luck", in 1 of 2,000 searches, and that more `repeats` make that rarer. Here they don't help: with 50, and the change at run 104, the first input blames the same tests.

### For the owner to decide
README.md or NOTES.md allows each of these, but they could hurt a user.
- **A test that depends on a shared counter or random seed can blame the whole suite, after thousands of suite runs.** Each of 1,980 tests adds a row, and the last fails if the count before it is 19, 39, 59 and so on. Explaining the red usual order takes as long as 3,955 suites, and names one polluter made of all 1,979 other tests, though any 19 would do. With 2,000 tests that draw from one seeded generator, and a victim that fails for one state in 20, four searches took 756 to 3,159 suites, and named groups of 867 to 1,775. In one of those, a single test was enough. Nothing here is flaky, so this isn't the last review's first bug. README.md only says that a group needn't be the smallest.
- **Explaining a build that failed throughout, just once, takes half as many suite runs as there are tests.** With 2,000 tests, `asked` left out and a red run in the usual order, it takes 4,000 runs, as long as 1,002 suites, to call them all flaky. Running the suite once more would show that, and a shuffled red run takes 16 runs.
- **Printed names aren't quoted.** A test named `adds 1 + 2` prints as if it were a group, `sum(1, 2)` reads as two tests in an order, and a name with a line break splits its line. The report's fields are right.
- **Planning is slow where many tests pollute each other.** With 150 of those and 150 cleaners, one call of `record` took 30 seconds, and the search took a minute of its own. That's small beside its 620,147 runs.
