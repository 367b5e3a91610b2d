import spoilers { DuplicateTest, Options, Pairing, Search }
import ./support/searching { checked_search, search_suite }
import ./support/suites { bystanders, named }

expect Search.new(["a", "b", "a"]) fails DuplicateTest { name: "a" }

test "a healthy suite only needs its opening orders" {
  expect search_suite(bystanders(6)).run_count == 6
  expect search_suite(bystanders(6), Options { pairing: :any_distance }).run_count == 8
  expect search_suite(bystanders(1)).run_count == 1
  expect search_suite([]).run_count == 0
}

test "a run that doesn't fit the proposal is refused, and changes nothing" {
  var search = Search.new(["a", "b"])
  expect search.record(["b", "a"], [:passed, :passed]) fails :not_the_proposed_order
  expect search.record(["a"], [:passed]) fails :not_the_proposed_order
  expect search.record(["a", "b"], [:failed]) fails :wrong_outcome_count(2, 1)
  expect search.next_order() == ["a", "b"]
  search.record(["a", "b"], [:passed, :passed])
  search.record(["b", "a"], [:passed, :passed])
  expect search.record(["b", "a"], [:passed, :passed]) fails :already_finished
  expect search.report()?.run_count == 2
}

test "a test that fails in every order is listed as never passed" {
  suite = [named("a"), named("broken", [:needs_set(0)]), named("b")]
  report = search_suite(suite, Options { pairing: each(Pairing.all) })
  expect report.never_passed == ["broken"] and report.flaky.is_empty()
}

test "a test that varies when it runs first is flaky" {
  var run_count = 0
  report = checked_search(["a", "b"], Options { pairing: :any_distance }, order => {
    run_count += 1
    order.map(name => if name == "a" and run_count == 1 { :failed } else { :passed })
  })

  expect report.flaky.map(flaky => flaky.test) == ["a"]
}
