// Tests that failed in a red run, and pass alone.
import spoilers { Options, Outcome }
import ./support/searching { checked_explanation, culprits, explain_suite }
import ./support/suites { named, run_shop, shop }

const usual: List<Text> = ["total", "a", "sale", "promo", "reset"]

test "just the polluter that was in the red run is named" {
  explained = explain_suite(shop(usual), ["a", "sale", "total"])
  expect explained.headlines() == """
    Polluter: sale makes total fail
    Safe order: total, a, sale, promo, reset
    """
  [found] = explained.report.dependencies else panic("there should be one dependency")
  expect found.passing.order == ["total"] and found.failing.order == ["sale", "total"]
}

test "polluters are named until they account for the failure" {
  explained = explain_suite(shop(usual), ["sale", "a", "promo", "total", "reset"])
  expect culprits(explained.report, "total", :polluter) == ["promo", "sale"]
  expect explained.report.dependencies.size == 2
  expect explained.has_run_that_began(["a", "total"])
}

test "a polluter that's cleaned up, in front of the only one that isn't, needn't be named" {
  explained = explain_suite(shop(usual), ["sale", "reset", "a", "promo", "total"])
  expect culprits(explained.report, "total", :polluter) == ["promo"]
}

test "tests that only pollute together are named together" {
  suite = [
    named("victim", [:needs_clear(1)]),
    named("a"),
    named("cache_on", [:sets(0)]),
    named("edit", [:copies(0, 1)]),
  ]

  explained = explain_suite(suite, ["cache_on", "a", "edit", "victim"])
  expect culprits(explained.report, "victim", :polluter) == ["cache_on+edit"]
}

test "a test that only failed in the red run is flaky" {
  names: List<Text> = ["a", "b"]
  explained = checked_explanation(names, names, [:passed, :failed], [], Options {}, order => {
    order.map(_ => Outcome.passed)
  })

  [flaky] = explained.report.flaky else panic("one test should be flaky")
  expect flaky.test == "b" and flaky.failing.number == 1
  expect explained.report.dependencies.is_empty() and explained.report.suggestion == :safe(names)
}

test "a test that varies once a polluter has been found for it blames nobody" {
  red: List<Text> = ["sale", "a", "promo", "total"]
  var flip = false
  explained = checked_explanation(
    usual,
    red,
    [:passed, :passed, :passed, :failed],
    [],
    Options {},
    order => {
      if order.has("sale") and not order.has("promo") { flip = not flip }
      is_spoiled = order.has("promo") or (order.has("sale") and flip)
      List.filled_by(order.size, at => if at > 0 and order[at] == "total" and is_spoiled {
        :failed
      } else {
        :passed
      })
    },
  )

  expect explained.runs.count(run => run.order == ["promo", "total"]) == 5 + 1
  expect explained.report.flaky.map(flaky => flaky.test) == ["total"]
  expect explained.report.dependencies.is_empty()
}

test "only the test that's asked about gets a dependency" {
  suite = shop(["total", "tax", "sale", "broken"])
  expect explain_suite(suite, ["sale", "tax", "total", "broken"], ["total"]).headlines() == """
    Polluter: sale makes total fail
    Never passed: broken
    Not tried after each test: broken
    Not looked into: tax
    Safe order: total, tax, sale, broken
    """
}

test "a real polluter is still named if the red run crashed, and the other failures are flaky" {
  names: List<Text> = ["total", "sale", "a", "b"]
  red: List<Text> = ["a", "sale", "total", "b"]
  report =
    checked_explanation(names, red, red.map(_ => Outcome.failed), [], Options {}, run_shop).report

  expect culprits(report, "total", :polluter) == ["sale"] and report.dependencies.size == 1
  expect report.flaky.map(flaky => flaky.test) == ["sale", "a", "b"]
  expect report.suggestion == :safe(names) and report.run_count == 17
}
