// The tests that aren't asked about when a red run is explained.
import spoilers { Options, Outcome }
import ./support/searching { checked_explanation, explain_suite }
import ./support/suites { shop }

test "the tests that aren't looked into are listed in the usual order, just before the suggestion" {
  suite = shop(["total", "tax", "sale", "broken"])
  report = explain_suite(suite, ["sale", "tax", "total", "broken"], ["broken"]).report
  expect report.not_looked_into == ["total", "tax"]
  expect "{report}".ends_with("\nNot looked into: total, tax\nSafe order: total, tax, sale, broken")
}

test "a test that only failed outside the red run isn't looked into, and counts against an order" {
  report = explain_suite(shop(["broken", "sale", "total"]), ["total", "broken"]).report
  expect report.not_looked_into == ["total"]
  expect report.suggestion == :best_found(["broken", "sale", "total"], ["total"])
}

test "a test that varied is listed only as flaky, even if it wasn't asked about" {
  names: List<Text> = ["a", "b", "c"]
  explained = checked_explanation(
    names,
    ["a", "b"],
    [:failed, :failed],
    ["b"],
    Options {},
    order => { order.map(_ => Outcome.passed) },
  )

  expect explained.report.flaky.map(flaky => flaky.test) == ["a", "b"]
  expect explained.report.not_looked_into.is_empty()
}
