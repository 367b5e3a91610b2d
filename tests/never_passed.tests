// Tests that fail in all the opening orders, and are then tried after each other test.
import random
import spoilers { Options, Pairing }
import ./suites { Test, bystanders, culprits, named, search_suite }

// No opening order of these four runs `profile` after `login` and before `dirty`.
fn suite_with_hidden_setup() -> List<Test> {
  [
    named("login", [:sets(0)]),
    named("dirty", [:sets(1)]),
    named("profile", [:needs_set(0), :needs_clear(1)]),
    named("a"),
  ]
}

test "a test whose setup is spoiled in every opening order has both named" {
  report = search_suite(suite_with_hidden_setup(), Options { pairing: each(Pairing.all) })
  expect culprits(report, "profile", :setup) == ["login"]
  expect culprits(report, "profile", :setup_spoiler) == ["dirty"]
  expect report.never_passed.is_empty()
  :safe(order) = report.suggestion else panic("no safe order was found")
  expect order.filter(name => name != "a") == ["login", "profile", "dirty"]
}

type SpoilerCount = Int where 1 <= it <= 8

test "however many spoilers it has among fifty tests, a test's setup is found" (
  seed: u64,
  spoiler_count: SpoilerCount,
  pairing: Pairing,
) {
  set_time_limit(120s)
  spoiling = List.filled_by(spoiler_count, number => named("dirty{number}", [:sets(1)]))
  var suite = [named("login", [:sets(0)]), named("profile", [:needs_set(0), :needs_clear(1)])]
    + spoiling
    + bystanders("t", 48 - spoiler_count)
  var rng = random.new(seed)
  rng.shuffle(edit suite)
  report = search_suite(suite, Options { pairing, repeats: 2 })
  expect culprits(report, "profile", :setup) == ["login"]
  expect culprits(report, "profile", :setup_spoiler) == spoiling.map(other => other.name)
  expect report.never_passed.is_empty() and report.suggestion is :safe(_)
}
