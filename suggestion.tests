import ./history { Outcome }

fn best_of(runs: [Run], test_count: Size) -> Size {
  var history = History.new()
  for run in runs { history.add(run) }
  best_run(history, test_count)
}

test "of equally good runs, the one in the usual order is best, wherever it comes" {
  second: Outcome = each(:passed, :failed)
  usual = Run { order: [0, 1], outcomes: [:passed, second] }
  backward = Run { order: [1, 0], outcomes: [:passed, second] }
  partial = Run { order: [1], outcomes: [:passed] }
  expect best_of([usual, backward], 2) == 0
  expect best_of([partial, backward, usual, backward], 2) == 2
}

test "of equally good runs that beat the usual order, the latest is best" {
  last: Outcome = each(:passed, :failed)
  runs: List<Run> = [
    Run { order: [0, 1, 2], outcomes: [:passed, :failed, :failed] },
    Run { order: [1, 2, 0], outcomes: [:passed, :passed, last] },
    Run { order: [2, 1, 0], outcomes: [:passed, :passed, last] },
    Run { order: [0, 2, 1], outcomes: [:passed, :failed, :failed] },
  ]

  expect best_of(runs, 3) == 2
}
