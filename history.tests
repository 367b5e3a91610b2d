fn history_of(runs: [Run]) -> History {
  var history = History.new()
  for run in runs { history.add(run) }
  history
}

test "a test that varies after the same tests is flaky, however the orders go on" {
  history = history_of([
    Run { order: [0, 1, 2], outcomes: [:passed, :failed, :passed] },
    Run { order: [0, 1, 3], outcomes: [:passed, :passed, :failed] },
  ])

  expect history.flakes == Map.of_pairs([(1, Flake { passing_run: 1, failing_run: 0, at: 1 })])
}

test "a test that varies after different tests isn't flaky" {
  history = history_of([
    Run { order: [0, 1, 2], outcomes: [:passed, :passed, :passed] },
    Run { order: [1, 0, 2], outcomes: [:failed, :failed, :failed] },
  ])

  expect history.flakes.is_empty()
  expect history.outcome_alone(0) == :passed and history.outcome_alone(1) == :failed
}

test "runs are looked up by their whole order" {
  long = Run { order: [0, 1], outcomes: [:passed, :failed] }
  short = Run { order: [0], outcomes: [:passed] }
  history = history_of([long, short, short])
  expect history.find([0]) == 1 and history.counted_runs([0]) == 2
  expect history.find([1]) is none and history.counted_runs([1]) == 0
  expect history.has_passed(0) and not history.has_passed(1)
}

test "a check can show a flake, but doesn't count toward its order's repeats" {
  history = history_of([
    Run { order: [0], outcomes: [:passed] },
    Run { order: [0], outcomes: [:failed], is_check: true },
  ])

  expect history.is_flaky(0) and history.counted_runs([0]) == 1
}

test "a result is looked up by the tests before it, however the run went on" {
  history = history_of([
    Run { order: [1, 0], outcomes: [:passed, :passed] },
    Run { order: [0, 2, 1], outcomes: [:passed, :failed, :passed] },
    Run { order: [0], outcomes: [:passed] },
  ])

  expect history.outcome_after([0], 2) == :failed and history.outcome_after([0, 2], 1) == :passed
  expect history.outcome_after([], 1) == :passed
  expect history.outcome_after([0], 1) is none and history.outcome_after([], 2) is none
  expect history.outcome_after([1, 0], 2) is none
}

test "a test's first pass is remembered, with what ran before it" {
  history = history_of([
    Run { order: [0, 1, 2], outcomes: [:passed, :failed, :failed] },
    Run { order: [2, 1, 0], outcomes: [:failed, :passed, :passed] },
    Run { order: [2, 0, 1], outcomes: [:failed, :passed, :passed] },
  ])

  expect history.before_first_pass(0) == [] and history.before_first_pass(1) == [2]
  expect history.before_first_pass(2) is none
}
