// A report's memory goes by the results that were recorded, however many tests are flaky.
import random
import spoilers { Options, Outcome, Search }
import tasks
import ./support/searching { finish_unchecked }
import ./support/suites { numbered, run_shop }

test "after an outage, the search and a report of each flaky test's two runs take under 200 MB" {
  set_time_limit(120s)
  (test_count, failed_count) = each((10_000, 10_000), (50_000, 500))
  tasks.isolated(limits: tasks.Limits { memory: 200_000_000 }, () => {
    names = numbered("t", test_count)
    first_failed = test_count - failed_count
    outcomes =
      List.filled_by(test_count, at => if at < first_failed { Outcome.passed } else { :failed })
    search = Search.for_red_run(names, names, outcomes, asked: names.last_items(1))
    report = finish_unchecked(search, order => order.map(_ => Outcome.passed))
    expect report.run_count == 3 and report.flaky.size == failed_count
    for number, flaky in report.flaky {
      at = first_failed + number
      expect flaky.test == names[at]
      expect flaky.failing.number == 1 and flaky.passing.number == 3
      expect flaky.failing.order[at] == flaky.test and flaky.failing.outcomes[at] == :failed
      expect flaky.passing.order[at] == flaky.test and flaky.passing.outcomes[at] == :passed
    }
  })
}

// Ten tests have a real polluter, and in one of the first runs, a stretch of tests all fail.
test "whichever tests crash in whichever run, the report takes at most 200 bytes for each result" (
  seed: u64,
) {
  set_time_limit(120s)
  names = numbered("idle", 189) + numbered("total", 10) + ["sale"]
  var rng = random.new(seed), run_count = 0, result_count = 0
  (crash, start) = (1 + rng.below(3), rng.below(names.size))
  var search = Search.new(names, Options { pairing: :any_distance, repeats: 2 })
  if each(true, false) {
    var red = copy names
    if rng.below(2) == 0 { rng.shuffle(edit red) }
    search = Search.for_red_run(names, red, run_with_crash(red, start), asked: red.last_items(1))
    result_count = red.size
  }

  while search.next_order() is some(order) {
    run_count += 1
    result_count += order.size
    search.record(order, run_with_crash(order, if run_count == crash { start } else { order.size }))
  }

  tasks.isolated(limits: tasks.Limits { memory: 200 * result_count + 100_000 }, () => {
    expect search.report() is not none
  })
}

// The tests from `crash_at` on all fail.
fn run_with_crash(order: [Text], crash_at: Int) -> List<Outcome> {
  var outcomes = run_shop(order)
  for at in crash_at..order.size { outcomes[at] = :failed }
  outcomes
}
