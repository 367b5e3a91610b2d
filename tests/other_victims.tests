// With `name_other_victims`, a polluter is also named for the other tests that failed after it.
import spoilers { Options }
import ./support/searching { Explained, explain_suite, search_suite }
import ./support/suites { named, shop }

const option_on = Options { name_other_victims: true }

fn explain_shop(usual: [Text], red: [Text], asked: [Text]) -> Explained {
  explain_suite(shop(usual), red, asked, option_on)
}

test "a second victim of the usual order gets the polluter, and a place in the plan" {
  names: List<Text> = ["sale", "total", "tax"]
  expect explain_shop(names, names, ["total"]).headlines() == """
    Polluter: sale makes total fail
    Polluter: sale makes tax fail
    Safe order: total, tax, sale
    """
  expect explain_suite(shop(names), names, ["total"]).headlines() == """
    Polluter: sale makes total fail
    Never passed: tax
    Not tried after each test: tax
    Safe order: total, sale, tax
    """
}

test "victims are listed in the usual order, and a test that failed earlier is left alone" {
  explained =
    explain_shop(["tax", "total", "sale", "broken"], ["broken", "sale", "tax", "total"], ["total"])
  expect explained.headlines() == """
    Polluter: sale makes tax fail
    Polluter: sale makes total fail
    Never passed: broken
    Not tried after each test: broken
    Safe order: tax, total, sale, broken
    """
  expect not explained.runs.any(run => run.order == ["broken"])
}

test "a test gets each polluter that it failed after" {
  usual: List<Text> = ["total", "tax", "vat", "sale", "promo"]
  expect explain_shop(usual, ["sale", "tax", "promo", "vat", "total"], ["total"]).headlines() == """
    Polluter: promo makes total fail
    Polluter: sale makes total fail
    Polluter: sale makes tax fail
    Polluter: promo makes vat fail
    Polluter: sale makes vat fail
    Safe order: total, tax, vat, sale, promo
    """
}

test "a group is passed on whole" {
  usual: List<Text> = ["view", "list", "a", "cache", "edit"]
  expect explain_shop(usual, ["cache", "a", "edit", "list", "view"], ["view"]).headlines() == """
    Polluter: cache + edit makes view fail
    Polluter: cache + edit makes list fail
    Safe order: view, list, a, cache, edit
    """
}

test "a test that passed in the red run gets nothing" {
  usual: List<Text> = ["total", "tax", "sale", "reset"]
  expect explain_shop(usual, ["sale", "total", "reset", "tax"], ["total"]).headlines() == """
    Polluter: sale makes total fail
    Safe order: total, tax, sale, reset
    """
}

test "a setup isn't passed on" {
  usual: List<Text> = ["login", "profile", "orders"]
  expect explain_shop(usual, ["profile", "orders", "login"], ["profile"]).headlines() == """
    Missing setup: profile fails alone, and passes after login
    Not looked into: orders
    Safe order: login, profile, orders
    """
}

test "a setup spoiler isn't passed on" {
  usual: List<Text> = ["login", "profile", "orders", "logout"]
  red: List<Text> = ["login", "logout", "profile", "orders"]
  explained = explain_shop(usual, red, ["profile"])
  expect explained.report.not_looked_into == ["orders"]
  expect explained == explain_suite(shop(usual), red, ["profile"])
}

test "the option makes no difference to a full search, or if each failure is asked about" {
  suite = shop(["total", "tax", "sale"])
  expect search_suite(suite, option_on) == search_suite(suite)
  red: List<Text> = ["sale", "tax", "total"]
  expect explain_suite(suite, red, [], option_on) == explain_suite(suite, red)
  expect explain_suite(suite, red, ["tax", "total"], option_on) == explain_suite(suite, red)
}

test "a polluter that's named for two tests is passed on once" {
  names: List<Text> = ["sale", "total", "tax", "vat"]
  expect explain_shop(names, names, ["total", "vat"]).headlines() == """
    Polluter: sale makes total fail
    Polluter: sale makes tax fail
    Polluter: sale makes vat fail
    Safe order: total, tax, vat, sale
    """
}

test "asking about the last failure of the red run names more than asking about the first" {
  usual: List<Text> = ["total", "tax", "vat", "sale", "promo"]
  red: List<Text> = ["sale", "total", "promo", "tax", "vat"]
  expect explain_shop(usual, red, ["total"]).headlines() == """
    Polluter: sale makes total fail
    Not looked into: tax, vat
    Safe order: total, tax, vat, sale, promo
    """
  expect explain_shop(usual, red, ["vat"]).headlines() == """
    Polluter: sale makes total fail
    Polluter: promo makes tax fail
    Polluter: sale makes tax fail
    Polluter: promo makes vat fail
    Polluter: sale makes vat fail
    Safe order: total, tax, vat, sale, promo
    """
}

// `profile` only passes straight after `sale`, as it is in the plan that knows nothing of `tax`.
test "a test that first passes in the plan still gets its setup" {
  suite = [
    named("sale", [:sets(0)]),
    named("total", [:needs_clear(0), :clears(0)]),
    named("profile", [:needs_set(0)]),
    named("tax", [:needs_clear(0)]),
  ]

  red: List<Text> = ["sale", "tax", "total", "profile"]
  options = Options { ..option_on, try_limit: 0 }
  expect explain_suite(suite, red, ["total", "profile"], options).headlines() == """
    Polluter: sale makes total fail
    Missing setup: profile fails alone, and passes after sale
    Spoiled setup: total undoes what sale does for profile
    Polluter: sale makes tax fail
    Safe order: total, tax, sale, profile
    """
}

test "the other tests use none of the try limit" {
  names: List<Text> = ["sale", "tax", "broken_1", "broken_2", "total"]
  options = Options { ..option_on, try_limit: 1 }
  report = explain_suite(shop(names), names, ["total", "broken_2"], options).report
  expect report.never_passed == ["broken_1", "broken_2"] and report.not_tried == ["broken_1"]
}
