// Passes polluters on to the other tests that failed after them in a red run. Failing after one
// doesn't show that it was the cause, so each is checked, but nothing is narrowed.
import ./explanation { are_in_order, blamed }
import ./history { History }
import ./narrowing { Finding, Trial, leave_out }

pub type Victims {
  // Each is a test, or a group of them.
  pub readonly polluters: List<List<Int>>,
  // The tests that are yet to be checked, in the red run's order. The last goes first, because the
  // one long run that it needs then serves the earlier victims of the same polluters too.
  waiting: List<Int>,
  current: Check?,
}

// How far one test has come.
type Check {
  test: Int,
  // The polluters that ran before it in the red run, and the place of the one that's being tried.
  polluters: List<List<Int>>,
  at: Size = 0,
  // How many of that one's tests have been seen to be needed.
  needed: Size = 0,
  found: List<Finding> = [],
}

type Verdict = needs_run(List<Int>) | pollutes(Finding) | ruled_out

pub fn Victims.new(polluters: [List<Int>] = [], failed: [Int] = []) -> Victims {
  Victims { polluters: polluters.list(), waiting: failed.list(), current: none }
}

// Goes as far as the history allows, and returns the order that it needs next. Returns none when
// each test has been checked, and has its polluters in `findings`.
pub fn Victims.advance(
  edit self,
  edit findings: List<List<Finding>>,
  history: History,
  repeats: Int,
) -> List<Int>? {
  loop {
    if edit @current is some(check) and not history.is_flaky(check.test) {
      if check.advance(history, repeats) is some(order) { return order }
      findings[check.test] = check.found
    }

    @current = none
    test = try @waiting.pop()
    before = history.runs[0].tests_before(test)
    @current = Check { test, polluters: @polluters.filter(group => are_in_order(before, group)) }
  }
}

// Does the same for one test. It keeps what's found only if that accounts for its failure.
fn Check.advance(edit self, history: History, repeats: Int) -> List<Int>? {
  while @at < @polluters.size {
    match judge(Trial.new(@polluters[@at], @test), edit @needed, history, repeats) {
      :needs_run(order) => return order
      :pollutes(finding) => @found.push(finding)
      :ruled_out => {}
    }

    @at += 1
    @needed = 0
  }

  if @found.is_empty() { return none }
  rest = leave_out(history.runs[0].tests_before(@test), blamed(@found))
  outcome = history.outcome_after(rest, @test) else return rest + [@test]
  if outcome == :failed { @found.clear() }
  none
}

// The suspects pollute the test if it passes alone, fails after just them, and passes with any one
// of them left out. The first `needed` of them have been left out already.
fn judge(trial: Trial, edit needed: Size, history: History, repeats: Int) -> Verdict {
  run_without = history.find(trial.order_without()) else return :needs_run(trial.order_without())
  if history.last_outcome(run_without) == :failed { return :ruled_out }
  run_with = history.find(trial.order_with()) else return :needs_run(trial.order_with())
  if history.last_outcome(run_with) == :passed { return :ruled_out }
  while needed < trial.suspects.size {
    order = leave_out(trial.earlier, [trial.suspects[needed]]) + [trial.test]
    place = history.find(order) else return :needs_run(order)
    if history.last_outcome(place) == :failed { return :ruled_out }
    needed += 1
  }

  for order in [trial.order_with(), trial.order_without()] {
    if history.times_run(order) < repeats { return :needs_run(order) }
  }

  :pollutes(Finding { trial, outcome: :failed, run_with, run_without })
}
