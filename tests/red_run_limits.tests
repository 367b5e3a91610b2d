// What README.md says that explaining a red run can miss. If one of these starts to be found,
// change it there.
import spoilers { Options, Outcome }
import ./support/searching { checked_explanation, culprits, explain_suite }
import ./support/suites { named, shop }

test "a polluter that wasn't in the red run can spoil the planned order" {
  names: List<Text> = ["promo", "sale", "total"]
  expect explain_suite(shop(names), ["sale", "total"]).headlines() == """
    Polluter: sale makes total fail
    No safe order was found. The best was: promo, sale, total
      It still fails: total
    """
}

test "what spoiled a second setup in the red run isn't named" {
  suite = shop(["login", "profile", "login_2", "logout"])
  expect explain_suite(suite, ["login_2", "logout", "profile"]).headlines() == """
    Missing setup: profile fails alone, and passes after login
    Safe order: login, profile, login_2, logout
    """
}

test "the rest of a group can still pollute along with a test that wasn't named" {
  var suite = [
    named("victim", [:needs_clear(1)]),
    named("cache_on", [:sets(0)]),
    named("edit", [:copies(0, 1)]),
    named("delete", [:copies(0, 1)]),
  ]

  red: List<Text> = ["cache_on", "edit", "delete", "victim"]
  expect culprits(explain_suite(suite, red).report, "victim", :polluter) == ["cache_on+edit"]
  suite[2] = named("edit")
  expect culprits(explain_suite(suite, red).report, "victim", :polluter) == ["cache_on+delete"]
}

// The last test fails if the number of tests before it is 19, 39, 59 and so on, so any 19 would do.
fn run_counting(order: [Text], last: Str) -> List<Outcome> {
  List.filled_by(order.size, at => if order[at] == last and at % 20 == 19 {
    :failed
  } else {
    :passed
  })
}

test "a test that depends on a shared counter can get a group of nearly the whole suite" {
  (test_count, first_blamed) = each((100, 1), (40, 21))
  names = List.filled_by(test_count, at => "t{at + 1}")
  last = names[test_count - 1]
  explained = checked_explanation(
    names,
    names,
    run_counting(names, last),
    [],
    Options {},
    order => { run_counting(order, last) },
  )

  [found] = explained.report.dependencies else panic("there should be one dependency")
  expect found.test == last and found.role == :polluter
  expect found.culprits == names[first_blamed - 1..test_count - 1]
}
