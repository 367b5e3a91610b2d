// Tests of a red run that fail alone, in the usual order and after all the others.
import spoilers { Options }
import ./support/searching { culprits, explain_suite }
import ./support/suites { shop }

test "a broken test is tried after each other one before it's listed" {
  suite = shop(["total", "tax", "sale", "broken"])
  explained = explain_suite(suite, ["sale", "tax", "total", "broken"])
  expect explained.headlines() == """
    Polluter: sale makes total fail
    Polluter: sale makes tax fail
    Never passed: broken
    Safe order: total, tax, sale, broken
    """
  for other in ["total", "tax", "sale"] {
    expect explained.runs.any(run => run.order == [other, "broken"])
  }
}

test "a setup that's spoiled in each long order is found by the tries, and so is its spoiler" {
  suite = shop(["login", "logout", "profile", "a"])
  report = explain_suite(suite, ["a", "login", "logout", "profile"]).report
  expect culprits(report, "profile", :setup) == ["login"]
  expect culprits(report, "profile", :setup_spoiler) == ["logout"]
  expect explain_suite(suite, ["profile"], [], Options { try_limit: 0 }).report.not_tried
    == ["profile"]
}

test "the limit only counts the tests that are asked about, earliest in the usual order first" {
  names: List<Text> = ["broken_1", "broken_2", "broken_3", "broken_4", "a"]
  asked: List<Text> = ["broken_4", "broken_2"]
  explained = explain_suite(shop(names), names.reversed(), asked, Options { try_limit: 1 })
  expect explained.report.not_tried == ["broken_1", "broken_3", "broken_4"]
  tries = explained.runs.filter(run => run.order.size == 2)
  expect tries.size == 4 and tries.all(run => run.order[1] == "broken_2")
}

test "a test that passes after all the others uses none of the limit" {
  suite = shop(["profile", "broken", "login"])
  report = explain_suite(suite, ["broken", "profile"], [], Options { try_limit: 1 }).report
  expect report.never_passed == ["broken"] and report.not_tried.is_empty()
}
