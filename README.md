# spoilers
Sometimes a test passes alone and fails in the whole suite, or the other way around. This package finds such tests, names the earlier tests that are responsible, and suggests a safe order. It runs nothing itself. It proposes orders and you tell it how the tests did, so it works with any test runner that can follow an order.

Add it to a Stet project with `stet add PATH/TO/THIS/FOLDER local/spoilers`. Your runner has to run just the tests of each order, one at a time, and **from a clean start**, such as a new process and an empty database. Record a crash or a timeout as `:failed`.

## Searching a whole suite
A *full search* takes your tests in their *usual order*. It runs each pair of them in both orders, and then narrows each difference to the tests that cause it.

```stet
import local/spoilers { Outcome, Search }

// Replace this with your test runner. Here, "total" fails if "sale" ran before it.
fn run_in_order(order: [Text]) -> List<Outcome> {
  var is_on_sale = false
  order.map(name => {
    if name == "sale" { is_on_sale = true }
    if name == "total" and is_on_sale { :failed } else { :passed }
  })
}

fn main() {
  var search = Search.new(["sale", "login", "total"])
  while search.next_order() is some(order) { search.record(order, run_in_order(order)) }
  if search.report() is some(report) { Console.print("{report}") }
}
```
```
Polluter: sale makes total fail
  passed in run 5: total
  failed in run 8: sale, total
Safe order: login, total, sale
```

demo/main.stet is a fuller example, with a cleaner, hidden setup and a flaky test.

## Explaining a red run
If you already have a failed build, explaining just that *red run* takes far fewer runs. Give your usual order, and then the red run's order and outcomes, which may hold only some of your tests. `asked` has the failures to look into, and if you leave it out, that's all of them.

```stet
import local/spoilers { Outcome, Search }

// Replace this with your test runner. Here, "total" and "tax" fail if "sale" ran before them.
fn run_in_order(order: [Text]) -> List<Outcome> {
  var is_on_sale = false
  order.map(name => {
    if name == "sale" { is_on_sale = true }
    if name is "total" | "tax" and is_on_sale { :failed } else { :passed }
  })
}

fn main() {
  var search = Search.for_red_run(
    ["total", "tax", "login", "sale"],
    order: ["login", "sale", "tax", "total"],
    outcomes: [:passed, :passed, :failed, :failed],
    asked: ["total"],
  )

  while search.next_order() is some(order) { search.record(order, run_in_order(order)) }
  if search.report() is some(report) { Console.print("{report}") }
}
```
```
Polluter: sale makes total fail
  passed in run 3: total
  failed in run 7: sale, total
Not looked into: tax
Safe order: total, tax, login, sale
```

Each test that you ask about has its own runs. So if hundreds failed, ask about one, and pass `options: Options { name_other_victims: true }`. Its polluters are then tried on the other tests that failed after them. Above, that puts "Polluter: sale makes tax fail" in place of "Not looked into: tax".

**With that option, ask about the last failure in the red run,** because only the polluters that ran before the test that you ask about can be found. Say that the red run is `sale, total, promo, tax, vat`, and that `sale` and `promo` each pollute the other three. Asking about `vat` explains them all. Asking about `total` only finds `sale`, and leaves `tax` and `vat` not looked into, since they would have failed without it.

## The calls
| Call | What it does |
|-|-|
| `Search.new(tests, options)` | It starts a full search, or fails with `DuplicateTest` if two names are the same. |
| `Search.for_red_run(tests, order, outcomes, asked, options)` | It starts a search that explains a red run. It fails in the same way, or with a `RedRunError`: `:unknown_test(name)`, `:repeated_test(name)`, `:wrong_outcome_count(tests, outcomes)`, `:no_failure`, or `:did_not_fail(name)` for a test in `asked`. |
| `next_order()` | It returns the tests to run next, or none once the search has finished. |
| `record(order, outcomes)` | It takes `:passed` or `:failed` for each test of the proposed order, or fails with a `RecordError`. |
| `report()` | It returns the report, or none until the search has finished. |

The same results always lead to the same proposals. To resume a long search, save what you record, and record it again in a new `Search` that's started in the same way.

| Option | Default | Meaning |
|-|-|-|
| `pairing` | `:back_to_back` | This sets a full search's *opening orders*. By default, each test runs directly after each other one, which takes about one run of the suite for each test. `:any_distance` only runs the suite forward and backward, and each test alone. That's far cheaper, but misses a problem that neither direction shows. |
| `repeats` | 5 | Each of a dependency's two orders has to give the same result this many times. It's at least 2. |
| `try_limit` | 10 | A test that hasn't passed gets *tries* after each other test, in orders of just those two, until it does. This many tests get them, earliest in your usual order first. It's 0 or more. |
| `name_other_victims` | `false` | It passes a red run's polluters on to their other victims, as described above. |

## The report
The report prints as text for people. **A program should read its fields,** because printed names aren't quoted, and so a test named `adds 1 + 2` looks like a group of two.

- `dependencies` has what was found. Each has the affected `test`, its `culprits`, their `role`, what they cancel (`cancels`), and a `passing` and a `failing` run as evidence. Several culprits are a *group*, which only has its effect together and in that order.
- `flaky` has each `test` that gave different results after the very same tests, with a `passing` and a `failing` run.
- `never_passed` has the tests that failed in every order that was tried, and `not_tried` has those of them that got no tries.
- `not_looked_into` has the tests that you didn't ask about which both passed and failed, aren't flaky and have no dependency.
- `suggestion` is `:safe(order)`, or `:best_found(order, still_failing)` if no order worked. **Flaky tests and those that never passed can still fail in a safe order,** so read those two lists before you trust one.
- `run_count` is the number of runs, counting any red run.

| Role | What the culprits do |
|-|-|
| `:polluter` | The test passes alone, and fails after them. |
| `:setup` | The test fails alone, and passes after them. |
| `:cleaner` | They hide the harm of the polluter in `cancels`. Or they repair spoiled setup, and then `cancels` has the setup and its spoiler, in the order that they ran. |
| `:setup_spoiler` | They undo the setup in `cancels`. |

A `Run` holds its `number`, which counts from 1, its `order` of test names, and their `outcomes` in the same order. `run.outcome_of(name)` gives one test's outcome, or none if that test wasn't in the run. Flaky tests share their runs, so theirs are each a `Frozen<Run>`, which you can read in the same way, or as a whole by `.value`.

## What it costs
These figures come from the pretend suites in bench/. The first two rows are for 20 affected tests, each with two culprits.

| Search | Tests | What's wrong | Runs | As long as running the suite |
|-|-|-|-|-|
| Full, back to back | 1,000 | 40 dependencies, all found | 2,068 | 1,268 times |
| Full, any distance | 1,000 | 40 dependencies, 32 found | 2,032 | 233 times |
| Red run | 2,000 | 1 polluter, 1 victim | 31 | 6 times |
| Red run | 1,000,000 | 1 polluter, 1 victim | 44 | 6 times |
| Red run | 2,000 | 1 broken test | 2,003 | 5 times |
| Red run, asking about all | 2,000 | 20 polluters, 20 victims | 9,418 | 1,377 times |
| Red run, naming other victims | 2,000 | 20 polluters, 20 victims | 2,844 | 74 times |

- A dependency takes about 15 to 35 runs, and a group about three more for each of its tests. Passing a polluter on to another victim takes about a dozen short runs.
- `name_other_victims` can take more runs than asking about every failure, if the others have another cause. Each is tried after each polluter, in vain.
- A test that fails by bad luck typically costs 3 to 7 runs of the suite, and seldom over 30.
- **A test that depends on a shared counter or random seed can get a group of nearly the whole suite,** and that can take thousands of runs of the suite. If the last of 1,980 tests fails when the count before it is 19, 39, 59 and so on, all 1,979 others are blamed, after about 4,000 suites.

The search keeps every run, at about 12 bytes for each test in it, and its own time is usually a few seconds. Some of that time grows with the square of the suite, so it takes about 12 seconds to plan an order of 100,000 tests, and a minute to try 50,000 broken ones. Planning is also slow where over a hundred tests pollute each other. With `name_other_victims`, the time grows with the number of other failures, the length of the red run and the number of polluters. It's a minute or two for 3,000 other failures and 2,000 polluters among 20,000 tests.

## What it can miss
Either kind of search can be misled:
- A test that never passed isn't always broken. One that needs two tests together, and also has a spoiler, may pass in none of the orders that are tried. If you know an order in which it passes, give that as your usual one.
- A flaky test can pass for a dependent one by luck. One that fails half the time did so in 1 of 2,000 small searches, and more `repeats` make that rarer.
- A test can change during a search, as when a service goes down. If it changes back and forth in step with the runs, an innocent test can be blamed. Even one short change can leave an innocent test in a group. A change that no repeated order shows isn't noticed, so what was found before it is still reported.
- One crashed run can make every test flaky, and so every order safe. An order is *doubtful* if it has a flaky test that was never seen to pass after the same tests as there. If every safe order is doubtful, you get one of them, and the report doesn't mark it.
- Where setup is also undone, or tests pollute each other, a safe order can exist and not be found.

A full search has these limits too:
- A problem that takes several tests together is only found if some order happens to show it. That includes a chain of setup whose tests pass when they run too early, and then provide nothing.
- Where a test depends on several pieces of state, one culprit can hide another. Of the groups `cache_on + edit` and `cache_on + delete`, only one is named, so search again after you fix it.
- A repair of spoiled setup can be missed if other tests undo it, or if it only works along with a second setup.

Explaining a red run has these:
- It only explains that run. A planned order can fail because of a polluter that wasn't before the test there, and the suite isn't reordered to follow a chain of setup.
- A second victim that you didn't ask about may be listed as never passed, though it isn't broken.
- If the red run had another setup than the one that's named, what spoiled that isn't named.
- If you fix just one test of a group, its others may still pollute along with a test that wasn't named.
- With `name_other_victims`, a victim that also has a polluter which isn't named, or that needs only a part of a group, gets nothing. Ask about it to find its cause.

## What's proved
These hold for any suite, and whatever results you record. They're about the runs that you recorded, so they don't say that those show every problem, or that your runner followed the order. promises.stet has their exact terms.

For both kinds of search:
- No proposed order has a test twice, or a test that you didn't give.
- `record` accepts exactly the proposed order with one outcome for each test, and a refusal changes nothing.
- The search ends, and each call returns without a panic, unless memory runs out. Nothing is proved about a search being quick or small.
- Each dependency has two runs that you recorded. The affected test passed in one and failed in the other, and they differ only by the culprits, in the way that the role says.
- Each of those two orders was run at least `repeats` times, and both before and after a run of the other. So if one outage or fix gave a test the same result throughout a stretch of runs, each of its dependencies was also seen outside that stretch.
- For each culprit, you recorded a run without it in which the effect was gone. That doesn't make a group the smallest, since leaving out several at once might keep the effect.
- What a cleaner or a setup spoiler cancels is in the report too, for the same test.
- A test is called flaky exactly when two recorded runs gave it different results after the same tests, in the same order. It then has no dependencies.
- Each test that failed in any run has a dependency, or is listed as flaky, never passed or not looked into. `never_passed` and `not_looked_into` have exactly the tests that are described above, in your usual order. A full search asks about every test.
- A test that never passed has failed after each other test alone, unless it's in `not_tried`. At most `try_limit` tests get tries, and only ones that you asked about. None of those is left out unless the limit was reached.
- A safe order has each test once, and you recorded a run of it in which only flaky and never-passed tests failed. Only an empty suite needs no run. If no run was safe, `:best_found` has a run of the whole suite with the fewest other failures, and lists exactly those.
- If any safe order that was run isn't doubtful, you get one that isn't: your usual order if it's among them, and otherwise the last. If they're all doubtful, you still get a safe one, which is your usual order if that's safe.

For a full search:
- Each pair of tests is recorded in both orders before anything but an opening order is proposed. Back to back, each has run directly after each other one.
- For a test that isn't flaky, each result has a possible reason in the report, though that needn't be what made the difference in that run:
  - If the result wasn't the one that it has alone, one of the earlier tests is named as its polluter or setup.
  - If it passed after a named polluter, one is named as its cleaner. If it failed after a named setup, one is named as its setup spoiler.
  - If it passed after a named setup and its spoiler, one of the other earlier tests is named as its setup or cleaner.
- If your tests only provide setup and need it, and some order passes them all, you get a safe order in which they all pass. That also holds beside tests that never passed. It assumes that none of those working tests is flaky, fails though it passes alone, or fails once the ones ahead of it in that order have passed.

For explaining a red run:
- It's refused exactly when it has one of the faults in the table of calls. Otherwise it's run 1, and your usual order is run 2 unless the red run was that.
- Each test that you asked about is flaky, or else:
  - If it passes alone, it has a polluter.
  - If it fails alone but passed in some run, it has just one setup. If that had run before it in the red run, it has a spoiler too.
  - If it passed in no run, it was run alone, in your usual order, and after all the other tests.
- No cleaner is named. A test's polluters or spoilers all ran before it in the red run, and you recorded it passing after the same tests as there, in the same order, less those.
- A test that you didn't ask about only has a dependency with `name_other_victims`. That's a polluter which it failed after in the red run, and which is also named for a test that you did ask about.
- With that option, it does get each such polluter, unless it's flaky, passed after just that polluter, or failed in some run without it, or without one of its group. So if two separate polluters each make it fail, that it gets either is only tested.

## What's only tested
The tests use drawn suites of up to 50 tests (400 for costs), arbitrary results for up to 7, and examples of up to 50,000. The scripts in test/ go up to a million. They cover these:
- With back-to-back pairing, if each affected test reads one piece of shared state, a full search names each test that sets or clears it, and no other.
- A full search finds a repair of spoiled setup even if no opening order shows it.
- A full search finds a safe order for a chain of setup beside unrelated polluters, and wherever each test can go after its setup and before all that pollute or spoil it. Explaining a red run plans and tries an order if the usual one fails.
- Nobody is named twice in one role for the same test, except in two groups that are passed on to it.
- `name_other_victims` gives a test the same polluters as a plain model does. It only adds runs at the end of a search, and takes no dependency away where no test is flaky.
- The runs that only check whether a test has changed don't alter what's found where none has. That's two examples.
- The same results lead to the same proposals, and the last safe order is suggested if they're all doubtful and yours isn't safe.
- Which reason a refusal gives, the order of `dependencies` and `flaky`, the printed text and `outcome_of` are all only tested.
- So are the table of costs, the cost of a flaky test or a crashed run, a report's memory, and examples of most of the misses. The other figures are estimates, or were measured by hand.
- In a project that imports this package, both examples above print what's shown, and pass `stet prove`.
