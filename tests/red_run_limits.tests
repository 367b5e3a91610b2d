// What README.md says that explaining a red run can miss. If one of these starts to be found,
// change it there.
import ./explaining { explain_suite, shop }
import ./suites { culprits, named }

test "a polluter that wasn't in the red run can spoil the planned order" {
  names: List<Text> = ["promo", "sale", "total"]
  expect explain_suite(shop(names), ["sale", "total"]).headlines() == """
    Polluter: sale makes total fail
    No safe order was found. The best was: promo, sale, total
      It still fails: total
    """
}

test "what spoiled a second setup in the red run isn't named" {
  suite = shop(["login", "profile", "login_2", "logout"])
  expect explain_suite(suite, ["login_2", "logout", "profile"]).headlines() == """
    Missing setup: profile fails alone, and passes after login
    Safe order: login, profile, login_2, logout
    """
}

test "the rest of a group can still pollute along with a test that wasn't named" {
  var suite = [
    named("victim", [:needs_clear(1)]),
    named("cache_on", [:sets(0)]),
    named("edit", [:copies(0, 1)]),
    named("delete", [:copies(0, 1)]),
  ]

  red: List<Text> = ["cache_on", "edit", "delete", "victim"]
  expect culprits(explain_suite(suite, red).report, "victim", :polluter) == ["cache_on+edit"]
  suite[2] = named("edit")
  expect culprits(explain_suite(suite, red).report, "victim", :polluter) == ["cache_on+delete"]
}
