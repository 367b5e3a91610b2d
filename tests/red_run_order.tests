// The order that's suggested once a red run has been explained.
import spoilers { Options }
import ./support/searching { culprits, explain_suite }
import ./support/suites { named, shop }

test "an order is planned around a polluter and a missing setup, with no tries" {
  names: List<Text> = ["sale", "total", "profile", "login"]
  expect explain_suite(shop(names), names, [], Options { try_limit: 0 }).headlines() == """
    Polluter: sale makes total fail
    Missing setup: profile fails alone, and passes after login
    Safe order: total, sale, login, profile
    """
}

test "no run is spent on a plan if the usual order works" {
  names: List<Text> = ["sale", "reset", "total", "a"]
  explained = explain_suite(shop(names), ["sale", "total"])
  expect explained.report.suggestion == :safe(names)
  expect explained.runs.count(run => run.order.size == names.size) == 1
}

test "a test that wasn't asked about can keep the planned order from being safe" {
  names: List<Text> = ["sale", "total", "tax"]
  expect explain_suite(shop(names), ["tax", "sale", "total"]).report.suggestion
    == :best_found(["total", "sale", "tax"], ["tax"])
  expect explain_suite(shop(names), names).report.suggestion == :safe(["total", "tax", "sale"])
}

test "a test that wasn't asked about and never passed is listed, and leaves the plan safe" {
  names: List<Text> = ["sale", "total", "tax"]
  expect explain_suite(shop(names), names, ["total"]).headlines() == """
    Polluter: sale makes total fail
    Never passed: tax
    Not tried after each test: tax
    Safe order: total, sale, tax
    """
}

test "a plan that's no better than the usual order isn't suggested" {
  suite = [
    named("x", [:needs_clear(0), :sets(0)]),
    named("y", [:needs_clear(0), :sets(0)]),
    named("a"),
  ]

  explained = explain_suite(suite, ["x", "a", "y"])
  expect explained.has_run_that_began(["y", "x", "a"])
  expect explained.report.suggestion == :best_found(["x", "y", "a"], ["y"])
}

// The plan moves `sale` behind `total`, which is the first time that `profile` has just its setup.
test "a test that first passes in the planned order gets its setup" {
  suite = [
    named("sale", [:sets(0)]),
    named("login", [:sets(1)]),
    named("profile", [:needs_set(1), :needs_clear(0)]),
    named("total", [:needs_clear(0)]),
  ]

  report = explain_suite(suite, ["profile", "sale", "total"], [], Options { try_limit: 0 }).report
  expect culprits(report, "profile", :setup) == ["login"] and report.never_passed.is_empty()
  expect report.suggestion == :safe(["login", "profile", "total", "sale"])
}
