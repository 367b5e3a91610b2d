// Tests that failed in a red run, and fail alone.
import spoilers { Options }
import ./support/searching { culprits, explain_suite }
import ./support/suites { named, shop }

const usual: List<Text> = ["login", "profile", "logout", "a"]

test "a setup that came too late in the red run is named, and nothing else" {
  expect explain_suite(shop(usual), ["a", "profile", "login", "logout"]).headlines() == """
    Missing setup: profile fails alone, and passes after login
    Safe order: login, profile, logout, a
    """
}

test "just one setup is named, and it needn't have been in the red run" {
  report = explain_suite(shop(["login", "login_2", "profile"]), ["profile"]).report
  expect report.dependencies.size == 1 and culprits(report, "profile", :setup) == ["login_2"]
}

test "a test that fails in the usual order too is run after all the others" {
  explained = explain_suite(shop(["a", "profile", "login", "b"]), ["b", "profile"])
  expect explained.has_run_that_began(["a", "login", "b", "profile"])
  expect culprits(explained.report, "profile", :setup) == ["login"]
}

// `profile` fails in the usual order, and after all the others, since both have `dirty` before it.
test "a test that first passes while another is looked into gets its setup" {
  suite = [
    named("login", [:sets(0)]),
    named("dirty", [:sets(1)]),
    named("profile", [:needs_set(0), :needs_clear(1)]),
    named("victim", [:needs_clear(1)]),
  ]

  options = Options { try_limit: 0 }
  report = explain_suite(suite, ["login", "dirty", "profile", "victim"], [], options).report
  expect report.never_passed.is_empty() and culprits(report, "profile", :setup) == ["login"]
}

test "a setup that had run in the red run is named with its spoiler" {
  explained = explain_suite(shop(usual), ["login", "a", "logout", "profile"])
  expect explained.headlines() == """
    Missing setup: profile fails alone, and passes after login
    Spoiled setup: logout undoes what login does for profile
    Safe order: login, profile, logout, a
    """
  expect explained.has_run_that_began(["login", "a", "profile"])
}

test "spoilers are named until they account for the failure, even one ahead of the setup" {
  suite = [
    named("login", [:sets(0)]),
    named("profile", [:needs_set(0), :needs_clear(1)]),
    named("logout", [:clears(0)]),
    named("dirty", [:sets(1)]),
    named("expire", [:clears(0)]),
    named("a"),
  ]

  explained = explain_suite(suite, ["dirty", "login", "a", "logout", "profile", "expire"])
  expect culprits(explained.report, "profile", :setup_spoiler) == ["dirty", "logout"]
  expect explained.has_run_that_began(["login", "a", "profile"])
}

test "a group only counts as having run if all of it did, in its order" {
  suite = [
    named("signup", [:sets(0)]),
    named("login", [:copies(0, 1)]),
    named("profile", [:needs_set(1)]),
    named("logout", [:clears(1)]),
  ]

  (red, spoiling) = each(
    ("signup login logout profile", "logout"),
    ("login signup logout profile", ""),
    ("login logout profile signup", ""),
  )

  report = explain_suite(suite, red.words().map(name => "{name}")).report
  expect culprits(report, "profile", :setup) == ["signup+login"]
  expect culprits(report, "profile", :setup_spoiler).join(" ") == spoiling
}
