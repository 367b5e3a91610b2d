// The order that's suggested when a flaky test failed in some of those that were run.
import random
import spoilers { Options, Outcome }
import ./explaining { shop }
import ./suites { checked_search, run_suite }

test "one crashed run doesn't make a red order safe" {
  names: List<Text> = ["sale", "a", "b", "total"]
  crash = each(1..26)
  var rng = random.new(1), run_count = 0
  report = checked_search(names, Options {}, order => {
    run_count += 1
    if run_count == crash { return order.map(_ => Outcome.failed) }
    run_suite(shop(names), order, edit rng)
  })

  :safe(order) = report.suggestion else panic("no safe order was found")
  expect order.filter(name => name is "sale" | "total") == ["total", "sale"]
}

test "the usual order is kept if the test that failed in it has also passed there" {
  var run_count = 0
  report = checked_search(["a", "b", "c"], Options {}, order => {
    run_count += 1
    order.map(name => if name == "b" and run_count == 1 { :failed } else { :passed })
  })

  expect report.flaky.map(flaky => flaky.test) == ["b"]
  expect "{report}".ends_with("\nSafe order: a, b, c")
}
