// Tests that fail in all the opening orders, and are then tried after each other test.
import spoilers { Options, Pairing }
import ./suites { Test, culprits, named, search_suite }

// No opening order of these four runs `profile` after `login` and before `dirty`.
fn suite_with_hidden_setup() -> List<Test> {
  [
    named("login", [:sets(0)]),
    named("dirty", [:sets(1)]),
    named("profile", [:needs_set(0), :needs_clear(1)]),
    named("a"),
  ]
}

test "a test whose setup is spoiled in every opening order has both named" {
  report = search_suite(suite_with_hidden_setup(), Options { pairing: each(Pairing.all) })
  expect culprits(report, "profile", :setup) == ["login"]
  expect culprits(report, "profile", :setup_spoiler) == ["dirty"]
  expect report.never_passed.is_empty()
  :safe(order) = report.suggestion else panic("no safe order was found")
  expect order.filter(name => name != "a") == ["login", "profile", "dirty"]
}
