// Failing after a polluter isn't enough for a test to get it. It needs the same evidence as any
// other dependency.
import spoilers { Options, Outcome, Report }
import ./support/searching { checked_explanation, culprits, explain_suite }
import ./support/suites { named, shop }

const option_on = Options { name_other_victims: true }

test "a broken test that ran after the polluter blames nobody, and gets no tries" {
  names: List<Text> = ["sale", "broken", "total"]
  explained = explain_suite(shop(names), names, ["total"], option_on)
  expect explained.headlines() == """
    Polluter: sale makes total fail
    Never passed: broken
    Not tried after each test: broken
    Safe order: broken, total, sale
    """
  expect explained.runs.size == explain_suite(shop(names), names, ["total"]).runs.size + 1
}

test "the victim of a polluter that isn't named doesn't get the one that is" {
  suite = shop(["view", "total", "sale", "cache", "edit"])
  red: List<Text> = ["sale", "cache", "edit", "view", "total"]
  report = explain_suite(suite, red, ["total"], option_on).report
  expect report.dependencies.size == 1 and report.not_looked_into == ["view"]
}

test "a test only gets those of several polluters that make it fail" {
  suite = shop(["total", "view", "tax", "list", "sale", "cache", "edit"])
  red: List<Text> = ["cache", "sale", "edit", "tax", "list", "view", "total"]
  expect explain_suite(suite, red, ["total", "view"], option_on).headlines() == """
    Polluter: sale makes total fail
    Polluter: cache + edit makes view fail
    Polluter: sale makes tax fail
    Polluter: cache + edit makes list fail
    Safe order: total, view, tax, list, sale, cache, edit
    """
}

test "a victim that would still have failed without the polluter isn't looked into" {
  suite = shop(["total", "tax", "vat", "sale", "promo"])
  red: List<Text> = ["sale", "tax", "total", "promo", "vat"]
  expect explain_suite(suite, red, ["total"], option_on).headlines() == """
    Polluter: sale makes total fail
    Polluter: sale makes tax fail
    Not looked into: vat
    Safe order: total, tax, vat, sale, promo
    """
}

test "a victim that needs only a part of a group isn't looked into" {
  suite = [named("stale", [:needs_clear(3)])] + shop(["view", "cache", "edit"])
  red = each(["cache", "edit", "stale", "view"], ["cache", "stale", "edit", "view"])
  report = explain_suite(suite, red.map(name => "{name}"), ["view"], option_on).report
  expect report.dependencies.size == 1 and report.not_looked_into == ["stale"]
}

test "a test gets both of two groups that overlap" {
  suite = shop(["view", "cache", "edit"]) + [
    named("delete", [:sets(5)]),
    named("count", [:needs_either_clear(3, 5)]),
    named("both", [:needs_either_clear(3, 4), :needs_either_clear(3, 5)]),
  ]

  red: List<Text> = ["cache", "edit", "delete", "both", "count", "view"]
  report = explain_suite(suite, red, ["view", "count"], option_on).report
  expect culprits(report, "both", :polluter) == ["cache+delete", "cache+edit"]
}

// Each test fails after `sale`, but `varied` has its other result the `nth` time that `fluke` is
// run.
fn with_fluke(varied: Str, fluke: [Text], nth: Int) -> Report {
  var count = 0
  explained = checked_explanation(
    ["sale", "total", "a", "tax"],
    ["sale", "a", "total", "tax"],
    [:passed, :passed, :failed, :failed],
    ["total"],
    option_on,
    order => {
      if order == fluke { count += 1 }
      List.filled_by(order.size, at => {
        is_polluted = order[at] != "a" and order[..at].has("sale")
        is_fluke = order == fluke and count == nth and order[at] == varied
        if is_polluted != is_fluke { Outcome.failed } else { Outcome.passed }
      })
    },
  )

  explained.report
}

test "a victim that varies while it's judged is flaky, and blames nobody" {
  report = with_fluke("tax", ["sale", "tax"], 3)
  expect report.flaky.map(flaky => flaky.test) == ["tax"]
  expect report.dependencies.map(found => found.test) == ["total"]
}

test "a polluter is taken back if the test that it was named for turns out to be flaky" {
  report = if each(true, false) {
    with_fluke("total", ["a", "total", "tax"], 1)  // The red run without its polluter.
  } else {
    with_fluke("total", ["total", "a", "tax", "sale"], 1)  // The second plan.
  }

  expect report.flaky.map(flaky => flaky.test) == ["total"]
  expect report.dependencies.is_empty() and report.not_looked_into == ["tax"]
}

test "a victim that's seen to pass counts against an order, even if it gets no polluter" {
  names: List<Text> = ["sale", "total", "cache", "edit", "view"]
  expect explain_suite(shop(names), names, ["total"], option_on).headlines() == """
    Polluter: sale makes total fail
    Not looked into: view
    No safe order was found. The best was: total, sale, cache, edit, view
      It still fails: view
    """
}
