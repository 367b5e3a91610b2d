# spoilers
Finds tests whose results depend on what ran before them. It proposes orders to run your tests in, you tell it how they did, and it names the tests that are responsible. It runs nothing itself, so it works with any test runner that can follow an order. A *full search* looks at your whole suite. If you already have a failed build, [explaining just that red run](#explaining-a-red-run) takes far fewer runs.

Add it to a Stet project with `stet add PATH/TO/THIS/FOLDER local/spoilers`, and then:

```stet
import local/spoilers { Outcome, Search }

// Replace this with your test runner. Here, "total" fails if "sale" ran before it.
fn run_in_order(order: [Text]) -> List<Outcome> {
  var is_on_sale = false
  order.map(name => {
    if name == "sale" { is_on_sale = true }
    if name == "total" and is_on_sale { :failed } else { :passed }
  })
}

fn main() {
  var search = Search.new(["sale", "login", "total"])
  while search.next_order() is some(order) { search.record(order, run_in_order(order)) }
  if search.report() is some(report) { Console.print("{report}") }
}
```
```
Polluter: sale makes total fail
  passed in run 5: total
  failed in run 8: sale, total
Safe order: login, total, sale
```

Your runner has to run just the tests of each order, one at a time, and **from a clean start**, such as a new process and an empty database. Record a crash or a timeout as `:failed`. demo/main.stet is a fuller example, with a cleaner, hidden setup and a flaky test.

## Explaining a red run
Give your tests in their usual order, and then the red run's order and outcomes. It may hold only some of your tests. `asked` has the failures to look into, and if you leave it out, that's all of them.

```stet
import local/spoilers { Outcome, Search }

// Replace this with your test runner. Here, "total" and "tax" fail if "sale" ran before them.
fn run_in_order(order: [Text]) -> List<Outcome> {
  var is_on_sale = false
  order.map(name => {
    if name == "sale" { is_on_sale = true }
    if name is "total" | "tax" and is_on_sale { :failed } else { :passed }
  })
}

fn main() {
  var search = Search.for_red_run(
    ["total", "tax", "login", "sale"],
    order: ["login", "sale", "tax", "total"],
    outcomes: [:passed, :passed, :failed, :failed],
    asked: ["total"],
  )

  while search.next_order() is some(order) { search.record(order, run_in_order(order)) }
  if search.report() is some(report) { Console.print("{report}") }
}
```
```
Polluter: sale makes total fail
  passed in run 3: total
  failed in run 7: sale, total
Not looked into: tax
Safe order: total, tax, login, sale
```

The red run is run 1, and counts like any other. Your usual order is run next, unless the red run was that. Each test that you ask about turns out to be flaky, or else:
- **If it passes alone,** its polluters are named from the tests before it in the red run, until it has passed after those same tests less the ones that are blamed.
- **If it fails alone,** one setup is named, from anywhere in your suite. If that had run before it in the red run (a group, in its order), its spoilers are named in the same way as polluters.
- **If it never passes,** it has failed in your usual order, after all the other tests, and, within `try_limit`, after each of them alone.

By default, the other tests can be blamed, but get no dependencies. Any that failed is listed as flaky, never passed or not looked into. If your usual order doesn't work, one is planned from what was found, and tried.

### Naming a polluter's other victims
Pass `options: Options { name_other_victims: true }` to have each polluter of a test that you asked about named for the other tests that failed after it in the red run (a group, after all of its tests, in its order). Above, that puts "Polluter: sale makes tax fail" in place of "Not looked into: tax". These are ordinary dependencies, so a planned order takes them into account. Setups and their spoilers aren't passed on.

They need the same evidence as any other. So a test only gets a polluter if it passes alone, fails after just that polluter, and passes with any one test of a group left out. It also has to pass after the same tests as in the red run, less all the polluters that it gets, or else it gets none. That keeps a polluter from being blamed for a test that's broken, or that would have failed anyway. Such a test is listed like any other that you didn't ask about.

## The calls
| Call | What it does |
|-|-|
| `Search.new(tests, options)` | Starts a full search. Give the names in their usual order. It fails with `DuplicateTest` if two are the same. |
| `Search.for_red_run(tests, order, outcomes, asked, options)` | Starts a search that explains a red run. It fails in the same way, or with a `RedRunError`: `:unknown_test(name)`, `:repeated_test(name)`, `:wrong_outcome_count(tests, outcomes)`, `:no_failure`, or `:did_not_fail(name)` for a test in `asked`. |
| `next_order()` | Returns the tests to run next, or none once the search has finished. |
| `record(order, outcomes)` | Takes `:passed` or `:failed` for each test. It fails, and changes nothing, if that isn't the proposed order or the counts differ. |
| `report()` | Returns the report, or none until the search has finished. |

The same results always lead to the same proposals. To resume a long search, save what you record, and record it again in a new `Search` that's started in the same way.

| Option | Default | Meaning |
|-|-|-|
| `pairing` | `:back_to_back` | Each test runs directly after each other one, which takes about one run of the suite for each test. `:any_distance` only runs the suite forward and backward, and each test alone. That's far cheaper, but misses a problem that neither direction shows. It makes no difference to explaining a red run. |
| `repeats` | 5 | How many times each of a dependency's two orders has to give the same result. It's at least 2. An order can be run more often, to [see whether a test has changed](#if-a-test-changes-during-a-search). |
| `try_limit` | 10 | Before a test is listed as never passed, it's tried after each other test, in an order of just those two, until it passes. This is how many tests get those tries, earliest in your order first. For a red run, it only counts those that you ask about. It's 0 for none, and can't be negative. |
| `name_other_victims` | `false` | For a red run, a polluter of a test that you ask about is also named for [its other victims](#naming-a-polluters-other-victims). That takes about a dozen short runs for each, and one long run that they share. It makes no difference to a full search, or if you ask about every test that failed. |

## The report
It prints as text, and has these fields:
- `dependencies`: each has the affected `test`, its `culprits`, their `role`, and a `passing` and a `failing` run that differ only by the culprits.
- `flaky`: tests that passed and failed after the very same tests, with those two runs. They blame nobody. Tests share a run, so `passing` and `failing` are each a `Frozen<Run>`: read its fields as usual, or all of it as `.value`.
- `never_passed`: tests that failed in every order that was tried. They may pass in some other order (see below).
- `not_tried`: the never-passed tests that `try_limit` left out, or that you didn't ask about, in your order. They print as `Not tried after each test: x, y`.
- `not_looked_into`: the tests that passed and failed, and aren't flaky, but that you didn't ask about and that have no dependency, in your order. They print as `Not looked into: x, y`. A full search has none.
- `suggestion`: `:safe(order)`, or `:best_found(order, still_failing)` if no order that was tried worked. Neither counts flaky tests or those that never passed, so those can still fail in a safe order. If your own order works, it's kept, unless it's [doubtful](#doubtful-orders) and another safe order isn't.
- `run_count`: how many runs the search took.

| Role | What the culprits do |
|-|-|
| `:polluter` | The test passes alone, and fails after them. |
| `:setup` | The test fails alone, and passes after them. |
| `:cleaner` | They hide the harm of the polluter in `cancels`, by running after it, by getting in first, or by coming between its tests. Or they repair spoiled setup, and then `cancels` has both the setup and its spoiler, in the order that they ran. A test that's a setup by itself stays just that. |
| `:setup_spoiler` | They undo the setup in `cancels`. |

Where your tests only provide setup and need it, and some order passes them all, a full search gets you such an order. A test only needs setup if it fails without it. That holds with either pairing, for a chain of any length, and whether or not a failing test still provides its setup. An unrelated polluter and its victim don't get in the way, and nor does a broken test that touches nothing.

### Doubtful orders
One crashed run can make every test flaky, and so every order safe. An order is *doubtful* if it has a flaky test that was never seen to pass after the same tests as there. If any safe order that was run isn't doubtful, you get one of those: your usual order if it's among them, and otherwise the one that was run last.

If they're all doubtful, you get your usual order if it's safe, and otherwise the last safe one, and no more runs are made to find a better one. The report doesn't mark that order, and a flaky test may fail in it every time. So read `flaky` before you trust a safe order.

## If a test changes during a search
A service that a test uses can go down, or you can fix the test before you resume a saved search. So nobody is blamed until each of a dependency's two orders has been run both before and after a run of the other. That's for every role, and for other victims too. A lasting change, or one outage of any length, then can't pass for a dependency. If it shows in those runs, the test is called flaky.

No search can see every such change. These can still mislead it:
- **A test that changes back and forth in step with those runs,** as with outages that cover every run of one order and none of the other, can blame an innocent test.
- **A group can include an innocent test.** The run that shows that a culprit is needed is made just once, and a short change can cover it.
- **A change that no repeated order shows isn't noticed.** What was found before it is still reported, though it may no longer hold, and a culprit that it hid is missed. A safe order may only have been run before it.

## What a full search costs, and what it can miss
bench/main.stet searches a pretend suite. These are for 1,000 tests, of which 20 are affected, each by two others:

| Pairing | Runs | As long as running the suite | Dependencies found |
|-|-|-|-|
| `:back_to_back` | 2,068 | 1,268 times | 40 of 40 |
| `:any_distance` | 2,032 | 233 times | 32 of 40 |

The search keeps every run, at about 12 bytes for each result. For 5,000 tests back to back, it took under 4 seconds of its own and about 310 MB. The report holds each run once for all the flaky tests that it shows, at about 40 bytes for each result.

In a large suite, each dependency takes about 15 to 35 runs, and each affected test has its own. So a suite of 251 tests in which one pollutes 50, and the other 200 all clean up, has 10,050 dependencies and takes 156,924 runs (bench/crowded.stet). A group takes about three more runs for each of its tests, so a chain of 200, in which each test needs all the ones before it, takes 61,000 to 89,000 (bench/chain.stet).

A test that fails by bad luck is soon called flaky, because the failing order is run again whenever several parts of it all seem to be needed. In either kind of search, that typically takes as long as running the suite 3 to 7 times, and seldom over 30. Once one failure of a run has turned out to be flaky, that whole run is tried again before its others are looked into. So a build in which 2,000 tests failed just once is explained in 3 runs.

A broken test costs a run of two tests for each other test, until `try_limit` is reached. So 10,000 tests that all fail take about 100,000 such runs (bench/broken.stet). The search's own time for those grows with the square of the suite, from 2 seconds there to about a minute for 50,000 tests.

- **A test that never passed isn't always broken.** It has failed after each other test alone, unless it's in `not_tried`. But one that needs two tests together, and also has a spoiler, can pass in none of the orders that are tried. So read `never_passed` before you trust a safe order. If you know an order in which it passes, give that as your own.
- A problem that takes several tests together is only found if some order happens to show it. That includes a chain of setup in which a test that runs too early provides nothing, and passes all the same.
- Where a test depends on several pieces of state, one culprit can hide another. A result isn't looked into if a test that's already named for that result ran before it, even as one of a group. So of `cache_on + edit` and `cache_on + delete`, only one is named. Search again after you fix the first.
- A repair of spoiled setup is looked for among the tests that have no role yet for the affected test, all at once. So it can be missed if others undo it, or if it only works along with a second setup.
- A flaky test can pass for a dependent one by luck. One that fails half the time did so in 1 of 2,000 small searches, and more `repeats` make that rarer.
- Where setup is also undone, or tests pollute each other, a safe order can exist and not be found. A plan puts each test after its setup, and before its polluters and setup spoilers. Where those rules go round in a circle, as they do if a spoiler has to run before the setup, it only tries moving one test at a time, with its setup or a cleaner, and moving the tests that lacked setup to the end.

## What explaining a red run costs, and what it can miss
bench/red_run.stet explains a shuffled run of a pretend suite, whose victims ran last. The counts include the red run.

| Tests | What's wrong | Runs | As long as running the suite |
|-|-|-|-|
| 2,000 | 1 polluter, 1 victim | 31 | 6 times |
| 1,000,000 | 1 polluter, 1 victim | 44 | 6 times |
| 200 | 1 polluter, 20 victims | 507 | 95 times |
| 2,000 | 20 polluters, 1 victim | 469 | 70 times |
| 2,000 | 1 broken test | 2,003 | 5 times |

Each test that you ask about has its own runs, so if hundreds failed, ask about one first, with `name_other_victims`. One that never passes costs a run of the whole suite, which `try_limit` doesn't cover, and then its tries. A `try_limit` of 0 saves those tries, which are nearly all the runs in the last row. Planning an order takes the search's own time, which grows with the square of the suite, to about 12 seconds for 100,000 tests.

- **It only explains that run.** It names no cleaner, and no polluter or spoiler that wasn't before the test there. So a planned order can fail because of one of those, and then a safe order may be missed. It doesn't reorder the suite to follow a chain of setup, either.
- **A test that you didn't ask about may be listed as never passed, though it isn't broken.** That happens to a second victim that failed in each order that it was in. It's in `not_tried`, and a safe order may still fail it. `name_other_victims` mends that for the victims of a polluter that's named.
- Only one setup is named, from the first run in which the test passed. If the red run had another one, what spoiled that isn't named.
- What's blamed accounts for the failure all together. If you fix just one test of a group, its others may still pollute along with a test that wasn't named.
- As in a full search, a test that needs two others and has a spoiler can be listed as never passed, and a flaky test can pass for a dependent one by luck.

### What naming the other victims costs
Here every polluter makes every victim fail. The counts are for the whole search, with the default `repeats`.

| Tests | What's wrong | Asking about all | Asking about one, with `name_other_victims` |
|-|-|-|-|
| 200 | 1 polluter, 20 victims | 507 runs, 18,949 results | 237 runs, 1,812 results |
| 2,000 | 20 polluters, 20 victims | 9,418 runs, 2,753,926 results | 2,844 runs, 148,098 results |
| 2,001 | 1 polluter, 2,000 victims | 65,904 runs, 10,085,991 results | 22,002 runs, 38,002 results |

The search first makes the same runs as it does without the option, and then adds these:
- A victim is run `repeats` times alone, and `repeats` times after each of its polluters, with one more run for each so that the two take turns. A group takes one more run for each of its tests.
- A test that fails alone takes one run. Any other takes one for each named polluter that it failed after, even if that turns out not to be its own.
- The red run is run again without the polluters, as far as their last victim. Victims of the same polluters share that run, and each different set of polluters can take another.
- If your usual order doesn't work, a second plan is tried.

The search's own time grows with the number of other failures times the length of the red run, to about 9 seconds for 50,000 victims.

A victim that also has a polluter which isn't named, or that needs only a part of a group, gets nothing and is listed as not looked into. Ask about it to find its cause. It has now been seen to pass alone, so it counts against an order, and one that was called safe without the option may only be the best found.

## What's proved
These hold for any suite, and whatever results you record. A test counts as running *alone* whenever it's first in a run. The *opening orders* are the ones that a full search starts with, as `pairing` describes.

For both kinds of search:
- No proposed order has a test twice, or a test that you didn't give.
- The search ends, and each of the five calls returns without a panic, unless memory runs out. That allows a huge number of runs, so nothing is proved about a search being quick or small.
- No failure is dropped. Each test that failed in any run has a dependency, or is listed as flaky, never passed or not looked into. `not_looked_into` has exactly the tests that you didn't ask about which passed and failed, aren't flaky and have no dependency, in your order. A full search asks about every test.
- Each dependency has two runs that you recorded, and each of their orders was run at least `repeats` times, and both before and after a run of the other. The affected test passed in one and failed in the other, and the orders differ only by the culprits, in the way that the role says.
- If a test had just one result throughout a stretch of runs, as in an outage, each of its dependencies was also seen outside that stretch, in both orders.
- What a cleaner or a setup spoiler `cancels` is in the report too, for the same test. For a cleaner, it's a polluter, or a setup along with its spoiler, and for a setup spoiler, it's a setup.
- No single culprit of a dependency can be left out: for each one, you recorded a run without it in which the effect was gone. That doesn't make the group the smallest, since leaving out several at once might keep the effect.
- A test is reported as flaky exactly when two recorded runs gave it different results after the same tests, in the same order. It then has no dependencies.
- `never_passed` has exactly the tests that passed in no recorded run, in your order. You recorded each of them failing after each other test, in an order of just those two, unless it's in `not_tried`.
- At most `try_limit` tests get those tries, and only ones that you asked about. `not_tried` has just the never-passed tests that you didn't ask about, or that come after the last one that got tries. It has none that you asked about unless the limit was reached.
- An order that's called safe has each test once, and you recorded a run of it in which only flaky tests, and those that never passed, failed. If any recorded run of the whole suite was like that, you get `:safe`. Only an empty suite is called safe without a run.
- If any safe order that was run isn't doubtful, you get one that isn't: your usual order if it's among them, and otherwise the one that was run last. If they're all doubtful, and your usual order is safe, you get that.
- If no order is safe, `:best_found` has the order of a recorded run of the whole suite, and exactly the other tests that failed in it. No such run had fewer of those.
- `record` accepts exactly the proposed order with one outcome for each test, and a refusal changes nothing.

For a full search:
- Before anything but an opening order is proposed, each pair of tests has been recorded in both orders. Back to back, each has run directly after each other one.
- Each test that both passed and failed is flaky or has a dependency.
- For a test that isn't flaky, the report names a possible reason for each result below. That's a test which ran before it in that run, though it needn't be the one that made the difference there.
  - If its result wasn't the one that it has alone, one of the earlier tests is named as its polluter or setup.
  - If it passed after a named polluter, one is named as its cleaner. If it failed after a named setup, one is named as its setup spoiler. A group only counts as having run if all its tests did, in their order.
  - If it passed after a named setup and its spoiler, in their order, one of the other earlier tests is named as its setup or cleaner.
- Tests that only provide setup and need it, and that have an order which works, all pass together in one recorded run of the whole suite. If they're your whole suite, or the rest never passed, you get a safe order in which they all pass. This assumes that your results fit that working order: none of these tests is flaky, none that passes alone ever fails, and none fails once those ahead of it in that order have passed.

For explaining a red run:
- It's refused exactly when it has one of the faults in the table of calls. Otherwise it's run 1, and your usual order is run 2 unless the red run was that.
- No dependency is a cleaner. A test that you didn't ask about only has one if `name_other_victims` is on. Then it's a polluter that the report also names for a test that you did ask about, and the test failed after it in the red run (a group, in its order).
- With that option, a test that you didn't ask about does get such a polluter if it failed after it in the red run. The proof leaves out a test that's flaky, that passed after just that polluter, or that failed in any run where the polluter, or one of its group, hadn't run before it. So if two separate polluters each make a test fail, and both ran before it in the red run, that it gets either one is only tested.
- Each test that you asked about is flaky, or else:
  - If it passes alone, it has a polluter.
  - If it fails alone but passed in some run, it has just one setup. If that had run before it in the red run (a group, in its order), it has a spoiler too.
  - If it passed in no run, it was run alone, in your usual order, and after all the other tests.
- Where a test has polluters or spoilers named, they all ran before it in the red run, and you recorded it passing after the same tests as there, in the same order, less those.

The proofs are about the runs that you recorded. They don't say that those runs show every problem that your suite has, and nothing checks that your runner followed the order from a clean start.

The rest is only tested, on pretend suites of up to 50 tests that are drawn at random (400 for costs), on arbitrary results for up to 7, and on examples of up to 50,000:
- In a full search with back-to-back pairing, if each affected test reads one piece of shared state, each test that sets or clears it is named, and no other. That includes the cleaners and setup spoilers, even those that no opening order shows.
- Nobody is named twice in one role for the same test, except in two different groups that are passed on to it.
- In a full search, a repair of spoiled setup is found even if no opening order shows it, and a test that's a setup by itself isn't named as one.
- In a full search, a chain of setup gets a safe order beside unrelated polluters and their victims.
- A full search finds a safe order where the rules of a plan have no circle, and in a few cases where they do.
- For a red run, which reason a refusal gives, that an order is planned and tried if the usual one fails, and that the pairing changes nothing.
- With `name_other_victims`, a test gets the same polluters as in a plain model, even in the cases that the proof leaves out.
- That the option only adds runs at the end of a search, and adds none to a full search or if you ask about every failure. Where each test always gives the same result after the same tests, it takes no dependency away.
- That the runs which only check for a change or a fluke don't alter what's found, where each test always gives the same result after the same tests. That's two examples.
- What a flaky test or a crashed run costs, how much memory a report takes, and that the last safe order is suggested if they're all doubtful and yours isn't safe.
- The number of runs, the same proposals from the same results, the order of `dependencies` and `flaky`, and the printed text.
- In a project that imports this package, both examples above print what's shown, and pass `stet prove`.
- Examples of the misses that are described above, in tests/limits.tests, tests/changing.tests, tests/red_run_limits.tests and tests/other_victims_evidence.tests.
- Twenty searches, of up to a million runs or tests, each take less than a minute of their own, in test/scale.sh.
