// Explains why some tests failed in a red run, which is the first run of the history. Unlike an
// investigation, it leaves every other result unexplained.
import ./history { History, usual_order }
import ./narrowing { Finding, Narrowing, Trial, leave_out }

pub type Explanation {
  // The tests that failed in the red run and are asked about, in their usual order.
  pub readonly asked: List<Int>,
  // For each test of the suite, what has been found to change its result.
  pub readonly findings: List<List<Finding>>,
  // For each test of the suite, how far that has come.
  stages: List<Stage>,
}

type Stage = starting | looking | narrowing(Narrowing) | explained

pub fn Explanation.new(test_count: Size, asked: [Int]) -> Explanation {
  Explanation {
    asked: asked.list(),
    findings: List.filled_by(test_count, _ => List<Finding>()),
    stages: List.filled_by(test_count, _ => Stage.starting),
  }
}

pub fn Explanation.other_tests(self) -> List<Int> { leave_out(usual_order(@findings.size), @asked) }

// Goes as far as the history allows, and returns the order that it needs next. Returns none when
// each test that's asked about is explained, is flaky, or has never passed.
pub fn Explanation.advance(edit self, history: History, repeats: Int) -> List<Int>? {
  test_count = @findings.size
  for test in @asked {
    next = explain(test, edit @stages[test], edit @findings[test], history, test_count, repeats)
    if next is some(order) { return order }
  }

  none
}

// Does the same for one test.
fn explain(
  test: Int,
  edit stage: Stage,
  edit found: List<Finding>,
  history: History,
  test_count: Size,
  repeats: Int,
) -> List<Int>? {
  while not history.is_flaky(test) {
    match edit stage {
      :starting => {
        if history.find([test]) is none { return [test] }
        if not history.has_passed(test) {
          order = after_all_others(test, test_count)
          if history.find(order) is none { return order }
        }

        stage = :looking
      }
      :looking => {
        // A test that has never passed stays at this stage, since any later run may show its setup.
        passed_after = try history.before_first_pass(test)
        trial = next_trial(test, found, passed_after, history) else {
          stage = :explained
          continue
        }

        run_with = history.find(trial.order_with()) else return trial.order_with()
        run_without = history.find(trial.order_without()) else return trial.order_without()
        outcome = history.last_outcome(run_with)
        if outcome == history.last_outcome(run_without) {
          stage = :explained
          continue
        }

        // Narrowing a fluke would try each suspect in vain, so the difference has to show twice.
        if history.times_run(trial.order_with()) < 2 { return trial.order_with() }
        stage = :narrowing(Narrowing.new(Finding { trial, outcome, run_with, run_without }))
      }
      :narrowing(narrowing) => {
        if narrowing.advance(history, repeats) is some(order) { return order }
        found.push(narrowing.finding)
        stage = :looking
      }
      :explained => break
    }
  }

  none
}

fn after_all_others(test: Int, test_count: Size) -> List<Int> {
  leave_out(usual_order(test_count), [test]) + [test]
}

// A test that fails alone first gets one setup, from among the tests that it `passed_after`. Then
// any test is tried after the same tests as in the red run, less those that have been blamed. If it
// passes there, they account for its failure, and otherwise there's another to find. Returns none
// if its setup hadn't run, since that's reason enough.
fn next_trial(test: Int, found: [Finding], passed_after: [Int], history: History) -> Trial? {
  if found.is_empty() and history.outcome_alone(test) == :failed {
    return Trial.new(passed_after, test)
  }

  before = history.runs[0].tests_before(test)
  setup = setup_of(found)
  if not are_in_order(before, setup) { return none }
  Trial.new(leave_out(before, blamed(found)), test, setup)
}

// It's empty for a test that passes alone.
fn setup_of(found: [Finding]) -> [Int] {
  if found.first() is some(first) and first.outcome == :passed { first.trial.suspects } else { [] }
}

// A test's polluters, or the spoilers of its setup.
fn blamed(found: [Finding]) -> List<Int> {
  found.filter(finding => finding.outcome == :failed).flat_map(finding => finding.trial.suspects)
}

fn are_in_order(tests: [Int], group: [Int]) -> Bool {
  lookup = Set.of(group)
  tests.filter(test => lookup.has(test)) == group
}
