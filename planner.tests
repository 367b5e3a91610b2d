import ./history { Outcome }
import ./narrowing { Trial }

fn found(trial: Trial, outcome: Outcome) -> Finding {
  Finding { trial, outcome, run_with: 0, run_without: 0 }
}

fn polluter(culprit: Int, test: Int) -> Finding { found(Trial.new([culprit], test), :failed) }

fn setup(culprit: Int, test: Int) -> Finding { found(Trial.new([culprit], test), :passed) }

test "of two tests that spoil each other, the one that has no cleaner is moved to the start" {
  cleaner = found(Trial.new([1, 2], 0, cause: [1]), :passed)
  expect plan([[polluter(1, 0), cleaner], [polluter(0, 1)], []]) == [1, 2, 0]
}

test "where two tests set each other up, a second provider is moved in front of them" {
  // Tests 2 and 3 spoil each other, so one of those fails in any order.
  findings: List<List<Finding>> = [
    [setup(1, 0), setup(2, 0)],
    [setup(0, 1)],
    [polluter(3, 2)],
    [polluter(2, 3)],
  ]
  expect plan(findings) == [2, 0, 1, 3]
}
