import spoilers { Options, Pairing }
import ./support/searching { search_suite }
import ./support/suites { Test, bystanders, named }

fn safe_order(suite: [Test], pairing: Pairing = :back_to_back) -> Text? {
  :safe(order) = search_suite(suite, Options { pairing }).suggestion else return none
  order.join(" ")
}

test "an order that already works is kept" {
  suite = [
    named("dirty", [:sets(0)]),
    named("tidy", [:clears(0)]),
    named("victim", [:needs_clear(0)]),
  ]
  expect safe_order(suite) == "dirty tidy victim"
}

test "only the tests that have to move are moved" {
  suite = [
    named("a"),
    named("dirty", [:sets(0)]),
    named("b"),
    named("victim", [:needs_clear(0)]),
    named("profile", [:needs_set(1)]),
    named("c"),
    named("login", [:sets(1)]),
    named("d"),
  ]
  expect safe_order(suite, each(Pairing.all)) == "a b victim dirty c login profile d"
}

test "a chain of polluters is put in the one order that works" {
  suite = [3, 0, 5, 1, 6, 4, 2].map(link => named("t{link}", [:needs_clear(link), :sets(link + 1)]))
  expect safe_order(suite, each(Pairing.all)) == "t6 t5 t4 t3 t2 t1 t0"
}

test "tests that spoil each other are kept apart by cleaners" {
  suite = ["x", "y", "z"].map(name => named(name, [:needs_clear(0), :sets(0)]))
    + bystanders(4)
    + [named("tidy", [:clears(0)]), named("neat", [:clears(0)])]
  expect safe_order(suite) is not none
}

test "with no cleaner between two tests that spoil each other, no order is called safe" {
  suite = ["x", "y"].map(name => named(name, [:needs_clear(0), :sets(0)]))
  expect search_suite(suite).suggestion == :best_found(["x", "y"], ["y"])
}

test "flaky and broken tests don't stand in the way of a safe order" {
  suite = [
    named("dice", [:fails_one_time_in(2)]),
    named("dirty", [:sets(0)]),
    named("broken", [:needs_set(1)]),
    named("victim", [:needs_clear(0)]),
  ]

  expect safe_order(suite) == "dice broken victim dirty"
}
