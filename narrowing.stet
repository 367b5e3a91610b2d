// Narrows a difference between two runs to the earlier tests that are responsible for it.
import ./history { History, Outcome, Run, is_order, times_in }

// An experiment on a test: does it matter whether the suspects run? Either way, the tests that are
// ahead of and behind them do.
pub data Trial { ahead: List<Int> = [], suspects: List<Int>, behind: List<Int> = [], test: Int }

pub fn Trial.order_with(self) -> List<Int> {
  claim result == @tests_with()

  @ahead + @suspects + @behind + [@test]
}

pub fn Trial.order_without(self) -> List<Int> {
  claim result == @tests_without()

  @ahead + @behind + [@test]
}

pub fn Trial.is_for_cause(self) -> Bool { @ahead.is_empty() and @behind.is_empty() }

// A trial whose suspects did matter, with the places in the history of the two runs that show it.
// `outcome` is how the test did with the suspects.
pub data Finding { trial: Trial, outcome: Outcome, run_with: Size, run_without: Size }

// A cause changes the test's result by itself. Any other finding cancels the cause that ran with
// it.
pub fn Finding.is_cause(self) -> Bool { @trial.is_for_cause() }

// It goes through the suspects in passes, and drops each chunk of them that the difference survives
// without. Each pass halves the chunks, so one culprit among n takes about 1.5 log2(n) runs.
pub type Narrowing {
  pub readonly finding: Finding,
  chunk_size: Size,
  at: Size = 0,
  has_dropped_any: Bool = false,
}

pub fn Narrowing.new(take finding: Finding) -> Narrowing {
  claim result.finding == old finding and result.is_on_track([])

  Narrowing { chunk_size: finding.trial.suspects.size.ceil_div(2), finding }
}

// Goes as far as the history allows, and returns the order that it needs next. Returns none when no
// suspect can be dropped, and both sides of the finding have been run `repeats` times.
pub fn Narrowing.advance(edit self, history: History, repeats: Int) -> List<Int>? {
  proved require @finding.is_shown_by(history.runs) and @is_on_track(history.runs)
  proved require not history.is_flaky(@finding.trial.test)
  claim terminates
  claim never panics
  claim @finding.is_shown_by(history.runs) and @finding.trial.is_part_of(old @finding.trial)
  claim every test_count: Size {
    if (old @finding).trial.fits(test_count) {
      @finding.trial.fits(test_count) and if result is some(order) { is_order(order, test_count) }
    }
  }

  claim if result is some(order) { times_in(history.runs, order) < max(repeats, 1) }
  claim @is_on_track(history.runs)
  claim result is not none or @finding.is_settled(history.runs, repeats)

  while @at < @finding.trial.suspects.size or @start_pass() {
    invariant @is_on_track(history.runs)
    invariant @finding.is_shown_by(history.runs) and @finding.trial.is_part_of(old @finding.trial)
    decreases (
      @finding.trial.suspects.size,
      @chunk_size,
      if @has_dropped_any { 1 } else { 0 },
      max(@finding.trial.suspects.size - @at, 0),
    )

    // Each step drops a suspect or moves past one, which it couldn't if there were none.
    proof has_suspects(@finding, history)
    suspects = @finding.trial.suspects
    end = min(@at + @chunk_size, suspects.size)
    smaller = Trial { ..@finding.trial, suspects: suspects[..@at] + suspects[end..] }
    proof dropping_suspects_fits(@finding.trial, smaller, @at, end)
    order = smaller.order_with()
    run_with = history.find(order) else return order
    if history.last_outcome(run_with) == @finding.outcome {
      @finding = Finding { ..@finding, trial: smaller, run_with }
      @has_dropped_any = true
    } else {
      @at = end
    }
  }

  for order in [@finding.trial.order_with(), @finding.trial.order_without()] {
    if history.times_run(order) < repeats { return order }
  }

  none
}

// Returns false if there's no need for another pass. Dropping a suspect can make an earlier one
// needless, so the last pass has to be one that tries each suspect by itself and drops none.
fn Narrowing.start_pass(edit self) -> Bool {
  if @chunk_size <= 1 and not @has_dropped_any { return false }
  @chunk_size = min(@chunk_size, @finding.trial.suspects.size).ceil_div(2)
  @at = 0
  @has_dropped_any = false
  true
}

// The rest of this file is only for proofs.

pub spec fn Trial.tests_with(self) -> [Int] { @ahead + @suspects + @behind + [@test] }

pub spec fn Trial.tests_without(self) -> [Int] { @ahead + @behind + [@test] }

// Whether a trial can be run in a suite of this size. It has other tests on at most one side.
pub spec fn Trial.fits(self, test_count: Int) -> Bool {
  is_order(@tests_with(), test_count) and (@ahead.is_empty() or @behind.is_empty())
}

// Whether each test's findings are its own, name someone, and can be run in this suite.
pub spec fn are_runnable(findings: [List<Finding>]) -> Bool {
  every test, found in findings {
    every finding in found {
      finding.trial.test == test
        and finding.trial.fits(findings.size)
        and not finding.trial.suspects.is_empty()
    }
  }
}

// Whether this is the same trial, perhaps with fewer suspects.
pub spec fn Trial.is_part_of(self, whole: Trial) -> Bool {
  @test == whole.test
    and @ahead == whole.ahead
    and @behind == whole.behind
    and every suspect in @suspects { whole.suspects.has(suspect) }
}

// Whether the finding's two runs are of its trial, and the test's results in them differ.
pub spec fn Finding.is_shown_by(self, runs: [Run]) -> Bool {
  present = runs.get(@run_with) else return false
  absent = runs.get(@run_without) else return false
  present.order == @trial.tests_with()
    and absent.order == @trial.tests_without()
    and present.outcomes[present.outcomes.size - 1] == @outcome
    and absent.outcomes[absent.outcomes.size - 1] != @outcome
}

// Whether each suspect is needed, and both orders have been run often enough.
pub spec fn Finding.is_settled(self, runs: [Run], repeats: Int) -> Bool {
  (every at in 0..@trial.suspects.size { @needs_suspect(runs, at) })
    and times_in(runs, @trial.tests_with()) >= repeats
    and times_in(runs, @trial.tests_without()) >= repeats
}

// Whether a run without just this suspect gave the test its other result.
pub spec fn Finding.needs_suspect(self, runs: [Run], at: Int) -> Bool {
  0 <= at < @trial.suspects.size and any run in runs {
    run.order == @trial.ahead + @trial.suspects.without(at) + @trial.behind + [@trial.test]
      and run.outcomes.last() != @outcome
  }
}

// In a pass that may turn out to be the last, each suspect that has been tried is needed.
pub spec fn Narrowing.is_on_track(self, runs: [Run]) -> Bool {
  (@chunk_size >= 1 or @finding.trial.suspects.is_empty())
    and if @chunk_size <= 1 and not @has_dropped_any {
      every at in 0..@at { @finding.needs_suspect(runs, at) }
    }
}

// With no suspects, the two orders would be the same, and the test would be flaky.
pub proof fn has_suspects(finding: Finding, history: History) {
  require finding.is_shown_by(history.runs), not history.is_flaky(finding.trial.test)
  claim not finding.trial.suspects.is_empty()
}

proof fn dropping_suspects_fits(trial: Trial, smaller: Trial, start: Int, end: Int) {
  require 0 <= start <= end <= trial.suspects.size
  require smaller.suspects == trial.suspects[..start] + trial.suspects[end..]
  require smaller.ahead == trial.ahead, smaller.behind == trial.behind, smaller.test == trial.test
  claim every test_count: Size {
    if trial.fits(test_count) { smaller.fits(test_count) }
  }
}
