import spoilers { Options, Pairing }
import ./suites { bystanders, checked_search, culprits, named, search_suite }

test "a polluter is named, wherever it is in the suite" {
  var suite = [named("victim", [:needs_clear(0)])] + bystanders("t", 6)
  suite.insert(each(0..=7), named("dirty", [:sets(0)]))
  report = search_suite(suite, Options { pairing: each(Pairing.all) })
  expect culprits(report, "victim", :polluter) == ["dirty"] and report.dependencies.size == 1
}

test "a test that secretly provides setup is named" {
  suite = [named("login", [:sets(0)])] + bystanders("t", 5) + [named("profile", [:needs_set(0)])]
  report = search_suite(suite, Options { pairing: each(Pairing.all) })
  expect culprits(report, "profile", :setup) == ["login"] and report.dependencies.size == 1
}

test "setup that takes two tests is one dependency" {
  suite = [named("a", [:sets(0)]), named("b", [:sets(1)])]
    + bystanders("t", 5)
    + [named("both", [:needs_set(0), :needs_set(1)])]
  expect culprits(search_suite(suite), "both", :setup) == ["a+b"]
}

test "a flaky test blames nobody" {
  suite = bystanders("t", 11) + [named("dice", [:fails_one_time_in(each(2, 3, 5))])]
  report = search_suite(suite, seed: u64(each(0..20)))
  expect report.dependencies.is_empty()
}

test "a flaky test can still be a polluter" {
  suite = [named("dice", [:fails_one_time_in(2), :sets(0)]), named("victim", [:needs_clear(0)])]
  report = search_suite(suite)
  expect report.flaky.map(flaky => flaky.test) == ["dice"]
  expect culprits(report, "victim", :polluter) == ["dice"]
}

test "a test that turns out to be flaky takes back the blame that it gave" {
  // The first victim's cause is settled before the second is looked into. That starts with a run of
  // the caller's order, in which the first now passes.
  var has_seen_given_order = false
  report = checked_search(["dirty", "first", "second"], Options {}, order => {
    is_repeat = order == ["dirty", "first", "second"] and replace(edit has_seen_given_order, true)
    dirty_at = order.find("dirty") else order.size
    List.filled_by(order.size, at => {
      if at <= dirty_at or (is_repeat and order[at] == "first") { :passed } else { :failed }
    })
  })

  expect report.flaky.map(flaky => flaky.test) == ["first"]
  expect report.dependencies.map(found => found.test) == ["second"]
}
