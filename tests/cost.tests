// Each run costs the caller a process, so these tests keep the number of them in check.
import spoilers { Options }
import ./support/searching { checked_search, culprits, search_suite }
import ./support/suites { bystanders, named, names_of, numbered, run_steadily }

test "a polluter and its cleaner among a hundred tests take few runs beyond the opening ones" {
  var suite = bystanders(97)
  suite.insert(10, named("dirty", [:sets(0)]))
  suite.insert(40, named("victim", [:needs_clear(0)]))
  suite.insert(70, named("tidy", [:clears(0)]))
  report = search_suite(suite)
  expect report.dependencies.size == 2 and report.run_count <= 100 + 50
}

test "no run is spent on a plan if the usual order works" {
  suite = [
    named("dirty", [:sets(0)]),
    named("tidy", [:clears(0)]),
    named("victim", [:needs_clear(0)]),
  ] + bystanders(5)
  var whole_runs = 0
  _ = checked_search(names_of(suite), Options {}, order => {
    // A trial ends with the affected test, and a plan would put that ahead of its polluter.
    if order.size == suite.size and order.last() != "victim" { whole_runs += 1 }
    run_steadily(suite, order)
  })

  expect whole_runs == 7  // One of the eight opening orders ends with it too.
}

test "a leak that any ten tests can cause is reported in groups, and not as every combination" {
  names = numbered("t", 35) + ["victim"]
  report = checked_search(names, Options {}, order => {
    List.filled_by(order.size, at => if order[at] == "victim" and at >= 10 {
      :failed
    } else {
      :passed
    })
  })

  expect culprits(report, "victim", :polluter).size == 3
  expect report.dependencies.all(found => found.culprits.size == 10)
  expect report.suggestion is :safe(_) and report.run_count <= 200
}
