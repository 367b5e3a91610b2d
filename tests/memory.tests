// A report's memory goes by the results that were recorded, however many tests are flaky.
import spoilers { Outcome, Search }
import tasks
import ./suites { finish_unchecked, numbered }

test "after an outage, the search and a report of each flaky test's two runs take under 200 MB" {
  set_time_limit(120s)
  (test_count, failed_count) = each((10_000, 10_000), (50_000, 500))
  tasks.isolated(limits: tasks.Limits { memory: 200_000_000 }, () => {
    names = numbered("t", test_count)
    first_failed = test_count - failed_count
    outcomes =
      List.filled_by(test_count, at => if at < first_failed { Outcome.passed } else { :failed })
    search = Search.for_red_run(names, names, outcomes, asked: names.last_items(1))
    report = finish_unchecked(search, order => order.map(_ => Outcome.passed))
    expect report.run_count == 3 and report.flaky.size == failed_count
    for number, flaky in report.flaky {
      at = first_failed + number
      expect flaky.test == names[at]
      expect flaky.failing.number == 1 and flaky.passing.number == 3
      expect flaky.failing.order[at] == flaky.test and flaky.failing.outcomes[at] == :failed
      expect flaky.passing.order[at] == flaky.test and flaky.passing.outcomes[at] == :passed
    }
  })
}
