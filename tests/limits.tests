// What README.md says that a search can miss. If one of these starts to be found, change it there.
import spoilers { Options, Pairing }
import ./support/searching { culprits, search_suite }
import ./support/suites { named, names_of }

// No order that's tried has `profile` after both parts of its setup, and before `dirty`.
test "a test that needs two others and has a spoiler can be reported as never passing" {
  suite = [
    named("dirty", [:sets(1)]),
    named("signup", [:sets(0)]),
    named("login", [:sets(2)]),
    named("profile", [:needs_set(0), :needs_set(2), :needs_clear(1)]),
  ]

  expect "{search_suite(suite, Options { pairing: each(Pairing.all) })}" == """
    No dependencies were found.
    Never passed: profile
    Safe order: dirty, signup, login, profile
    """
}

// `view` passes in the order `user, order, pay, view`, but no result says how close an order came.
test "a chain can be missed if its tests pass without their setup, and then provide nothing" {
  suite = [
    named("pay", [:copies(1, 2)]),
    named("user", [:sets(0)]),
    named("order", [:copies(0, 1)]),
    named("view", [:needs_set(2)]),
  ]

  expect search_suite(suite, Options { pairing: each(Pairing.all) }).never_passed == ["view"]
}

// `profile` has to follow `login`, which has to follow the two tests that would undo it.
test "a safe order can be missed where a setup spoiler has to run before the setup" {
  suite = [
    named("guest", [:needs_clear(0), :clears(0)]),
    named("dirty", [:sets(1)]),
    named("login", [:needs_clear(2), :sets(0)]),
    named("profile", [:needs_set(0), :needs_clear(1), :clears(2)]),
    named("lock", [:sets(2)]),
    named("signup", [:needs_clear(0), :clears(0)]),
  ]

  expect search_suite(suite).suggestion
    == :best_found(["signup", "guest", "dirty", "login", "lock", "profile"], ["profile"])
  working = [0, 5, 2, 3, 1, 4].map(at => suite[at])
  expect search_suite(working).suggestion == :safe(names_of(working))
}

test "of two groups of polluters that share a test, one is named only once the other is gone" {
  var suite = [
    named("cache_on", [:sets(0)]),
    named("edit", [:copies(0, 1)]),
    named("delete", [:copies(0, 1)]),
    named("victim", [:needs_clear(1)]),
  ]

  expect culprits(search_suite(suite), "victim", :polluter) == ["cache_on+edit"]
  suite[1] = named("edit")
  expect culprits(search_suite(suite), "victim", :polluter) == ["cache_on+delete"]
}

test "a polluter with a cleaner on each side can be hidden by another polluter" {
  var suite = [
    named("dirty", [:sets(0)]),
    named("tidy", [:clears(1)]),
    named("messy", [:sets(1)]),
    named("neat", [:clears(1)]),
    named("victim", [:needs_clear(0), :needs_clear(1)]),
  ]

  expect culprits(search_suite(suite), "victim", :polluter) == ["dirty"]
  suite[0] = named("dirty")
  expect culprits(search_suite(suite), "victim", :polluter) == ["messy"]
}

test "a repair that only works along with a second setup isn't named" {
  suite = [
    named("login", [:sets(0)]),
    named("wreck", [:clears(0), :sets(1)]),
    named("relogin", [:sets(0)]),
    named("tidy", [:clears(1)]),
    named("profile", [:needs_set(0), :needs_clear(1)]),
  ]

  expect search_suite(suite).dependencies.all(found => found.role != :cleaner)
}
