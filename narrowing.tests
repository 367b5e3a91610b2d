import ./history { Run }

const victim = 5000

// Narrows the tests 0..suspect_count, and returns the culprits and the number of new runs.
fn narrow(suspect_count: Size, fails_after: fn([Int]) -> Bool) -> (List<Int>, Int) {
  trial = Trial.new(List.filled_by(suspect_count, test => test), victim)
  var history = History.new()
  history.add(run_of(trial.order_without(), fails_after))
  history.add(run_of(trial.order_with(), fails_after))
  var narrowing = Narrowing.new(Finding { trial, outcome: :failed, run_with: 1, run_without: 0 })
  while narrowing.advance(history, 1) is some(next) {
    history.add(Run { ..run_of(next.order, fails_after), is_check: next.is_check })
  }

  (narrowing.finding.trial.suspects, history.runs.size - 2)
}

fn run_of(order: [Int], fails_after: fn([Int]) -> Bool) -> Run {
  has_failed = fails_after(order[..order.size - 1])
  outcomes = order.map(test => if test == victim and has_failed { Outcome.failed } else { :passed })
  Run { order: order.list(), outcomes }
}

test "one culprit among a thousand takes at most twenty runs, and two to take turns" {
  culprit = each(0, 1, 333, 499, 500, 998, 999)
  (culprits, run_count) = narrow(1000, earlier => earlier.has(culprit))
  expect culprits == [culprit] and run_count <= 20 + 2
}

test "tests that only do harm together are all kept" {
  expect narrow(100, earlier => [3, 50, 97].all(test => earlier.has(test))).0 == [3, 50, 97]
}

// Each bit of `answers` says whether one of the 32 subsets of five tests spoils the victim.
test "whatever the suspects do, each one that's kept is needed" (answers: u32) {
  (culprits, _) = narrow(5, earlier => spoils(answers, earlier))
  expect spoils(answers, culprits)
  expect culprits.all(dropped => not spoils(answers, culprits.filter(test => test != dropped)))
}

fn spoils(answers: u32, earlier: [Int]) -> Bool {
  subset = earlier.sum(test => 1 << test)
  subset == 31 or (subset != 0 and ((answers >> subset) & 1) == 1)
}
