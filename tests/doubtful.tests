// The order that's suggested when a flaky test failed in some of those that were run.
import random
import spoilers { Options, Outcome, Pairing }
import ./support/drawing { draw_suite }
import ./support/searching { checked_explanation, checked_search, culprits }
import ./support/suites { named, names_of, run_shop, run_steadily }

type TestCount = Int where 1 <= it <= 8

test "one crashed run doesn't make a red order safe" {
  names: List<Text> = ["sale", "a", "b", "total"]
  crash = each(1..26)
  var run_count = 0
  report = checked_search(names, Options {}, order => {
    run_count += 1
    if run_count == crash { return order.map(_ => Outcome.failed) }
    run_shop(order)
  })

  :safe(order) = report.suggestion else panic("no safe order was found")
  expect order.filter(name => name is "sale" | "total") == ["total", "sale"]
}

test "the usual order is kept if the test that failed in it has also passed there" {
  var run_count = 0
  report = checked_search(["a", "b", "c"], Options {}, order => {
    run_count += 1
    order.map(name => if name == "b" and run_count == 1 { :failed } else { :passed })
  })

  expect report.flaky.map(flaky => flaky.test) == ["b"]
  expect "{report}".ends_with("\nSafe order: a, b, c")
}

test "whichever runs crash, if one passed the whole suite, the suggested order really does" (
  seed: u64,
  size: TestCount,
  pairing: Pairing,
) {
  var rng = random.new(seed), has_passed_all = false
  suite = draw_suite(edit rng, size, most_steps: 2, is_steady: true)
  report = checked_search(names_of(suite), Options { pairing }, order => {
    var outcomes = run_steadily(suite, order)
    if rng.below(5) == 0 {
      for at in rng.below(order.size)..order.size { outcomes[at] = :failed }
    }

    if order.size == size and not outcomes.has(:failed) { has_passed_all = true }
    outcomes
  })

  if not has_passed_all { return }
  :safe(order) = report.suggestion else panic("no safe order was found")
  expect not run_steadily(suite, order).has(:failed)
}

// README.md gives this limit. `total` crashed in the red run, and always fails in the usual order.
test "if each safe order that was run is doubtful, the usual one is kept" {
  names: List<Text> = ["sale", "a", "total"]
  explained =
    checked_explanation(names, ["a", "total"], [:passed, :failed], [], Options {}, run_shop)

  expect explained.report.flaky.map(flaky => flaky.test) == ["total"]
  expect explained.report.suggestion == :safe(names)
}

// README.md gives this limit too. `vat` failed in the red run by bad luck.
test "if the only safe order that was run is doubtful, it's suggested, though it always fails" {
  suite = [
    named("sale", [:sets(0)]),
    named("total", [:needs_clear(0)]),
    named("promo", [:sets(1)]),
    named("vat", [:needs_clear(1)]),
  ]

  report = checked_explanation(
    names_of(suite),
    ["vat", "sale", "total"],
    [:failed, :passed, :failed],
    [],
    Options {},
    order => run_steadily(suite, order),
  ).report

  expect culprits(report, "total", :polluter) == ["sale"] and report.dependencies.size == 1
  expect report.flaky.map(flaky => flaky.test) == ["vat"]
  expect "{report}".ends_with("\nSafe order: total, sale, promo, vat")
  expect run_steadily(suite, ["total", "sale", "promo", "vat"]).last() == :failed
}
