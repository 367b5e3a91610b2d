// What README.md says that a search can miss. If one of these starts to be found, change it there.
import spoilers { Options, Pairing }
import ./suites { Test, culprits, named, search_suite }

// No opening order of these four runs `profile` after `login` and before `dirty`.
fn suite_with_hidden_setup() -> List<Test> {
  [
    named("login", [:sets(0)]),
    named("dirty", [:sets(1)]),
    named("profile", [:needs_set(0), :needs_clear(1)]),
    named("a"),
  ]
}

test "a test that needs setup and has a polluter can be reported as never passing" {
  report = search_suite(suite_with_hidden_setup(), Options { pairing: each(Pairing.all) })
  expect "{report}" == """
    No dependencies were found.
    Never passed: profile
    Safe order: login, dirty, profile, a
    """
}

test "a search of just that test and its setup finds the dependency" {
  suite =
    suite_with_hidden_setup().filter(other => other.name == "login" or other.name == "profile")
  report = search_suite(suite)
  expect culprits(report, "profile", :setup) == ["login"] and report.never_passed.is_empty()
}

test "once one order lets that test pass, its setup and what spoils it are both named" {
  var suite = suite_with_hidden_setup()
  suite.swap(1, 2)
  report = search_suite(suite, Options { pairing: each(Pairing.all) })
  expect culprits(report, "profile", :setup) == ["login"]
  expect culprits(report, "profile", :setup_spoiler) == ["dirty"]
  expect report.suggestion == :safe(["login", "profile", "dirty", "a"])
}
