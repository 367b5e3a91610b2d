// Narrows a difference between two runs to the earlier tests that are responsible for it.
import ./history { History, Outcome, Run, counted_in, is_order, took_turns }
import ./proposal { Proposal }

// An experiment on a test: does it matter whether the suspects run? Either way, the cause does, if
// there is one. `earlier` has the tests of both, in the order that they run in.
pub data Trial {
  earlier: List<Int>,
  suspects: List<Int>,
  cause: List<Int>,
  test: Int,
  // Whether `cause` is a setup along with its spoiler.
  is_spoiled: Bool,
}

// What a trial's suspects do, if they matter.
pub type TrialKind =
  | cause     // They change the test's result by themselves.
  | canceler  // They take away the effect of a cause.
  | repair    // They bring back the effect of a setup that was spoiled.

// The suspects are the earlier tests that aren't part of the cause.
pub fn Trial.new(earlier: [Int], test: Int, cause: [Int] = [], is_spoiled: Bool = false) -> Trial {
  claim result.earlier == earlier and result.cause == cause and result.test == test
  claim result.suspects == all_but(earlier, cause) and result.is_spoiled == is_spoiled

  suspects = leave_out(earlier, cause)
  Trial { earlier: earlier.list(), suspects, cause: cause.list(), test, is_spoiled }
}

pub fn Trial.order_with(self) -> List<Int> {
  claim result == @tests_with()

  @earlier + [@test]
}

pub fn Trial.order_without(self) -> List<Int> {
  claim result == @tests_without()

  @cause + [@test]
}

pub fn Trial.kind(self) -> TrialKind {
  if @cause.is_empty() { :cause } else if @is_spoiled { :repair } else { :canceler }
}

pub fn leave_out(tests: [Int], unwanted: [Int]) -> List<Int> {
  claim result == all_but(tests, unwanted)

  lookup = Set.of(unwanted)
  tests.filter(test => not lookup.has(test))
}

pub fn are_in_order(tests: [Int], group: [Int]) -> Bool {
  claim result == has_in_order(tests, group)

  lookup = Set.of(group)
  tests.filter(test => lookup.has(test)) == group
}

// A trial whose suspects did matter, with the places in the history of the two runs that show it.
// `outcome` is how the test did with the suspects.
pub data Finding { trial: Trial, outcome: Outcome, run_with: Size, run_without: Size }

pub fn Finding.is_cause(self) -> Bool { @trial.kind() == :cause }

pub fn Finding.is_canceler(self) -> Bool { @trial.kind() == :canceler }

pub fn Finding.is_repair(self) -> Bool { @trial.kind() == :repair }

pub fn Finding.is_polluter(self) -> Bool { @is_cause() and @outcome == :failed }

pub fn Finding.is_spoiler(self) -> Bool { @is_canceler() and @outcome == :failed }

// What the runs so far say about a trial.
pub type Comparison = needs_run(List<Int>) | no_difference | difference(Finding)

// Compares the test's results with and without the suspects, once both orders have been run.
pub fn Trial.compare(self, history: History) -> Comparison {
  claim never panics
  claim match result {
    :needs_run(order) =>
      counted_in(history.runs, order) < 2 and (order == @tests_with() or order == @tests_without())
    :no_difference => @ends_alike(history.runs)
    :difference(finding) => finding.trial == self
      and if @is_whole() { finding.is_shown_by(history.runs) }
  }

  run_with = history.find(@order_with()) else return :needs_run(@order_with())
  run_without = history.find(@order_without()) else return :needs_run(@order_without())
  outcome = history.last_outcome(run_with)
  if outcome == history.last_outcome(run_without) { return :no_difference }

  // Narrowing a fluke would try each suspect in vain, so the difference has to show twice.
  if history.counted_runs(@order_with()) < 2 { return :needs_run(@order_with()) }
  :difference(Finding { trial: self, outcome, run_with, run_without })
}

// Returns whichever of the finding's two orders has to be run again before anyone is blamed. Each
// is run `repeats` times, and both before and after a run of the other. Otherwise a test that
// changed between them, as when a service went down, would seem to depend on the suspects.
pub fn Finding.confirm(self, history: History, repeats: Int) -> Proposal? {
  proved require @is_shown_by(history.runs)
  claim never panics
  claim result is not none or @is_confirmed(history.runs, repeats)
  claim if result is some(next) {
    next.is_called_for(history.runs, repeats)
      and (next.order == @trial.tests_with() or next.order == @trial.tests_without())
  }

  (present, absent) = (@trial.order_with(), @trial.order_without())
  is_absent_repeated = history.counted_runs(absent) >= repeats

  // Where several findings share this order, its turn goes among the other's repeats, to save a
  // run.
  if is_absent_repeated and history.needs_turn(absent, present) { return Proposal.check(absent) }
  if history.counted_runs(present) < repeats { return Proposal { order: present } }
  if not is_absent_repeated { return Proposal { order: absent } }
  if history.needs_turn(present, absent) { return Proposal.check(present) }
  none
}

// The findings for each test. A flaky test has none, even if it had some before it was seen to
// vary.
pub fn steady_findings(findings: [List<Finding>], history: History) -> List<List<Finding>> {
  claim result.size == findings.size
  claim every test, found in result {
    found == if history.is_flaky(test) { [] } else { findings[test] }
  }

  List.filled_by(findings.size, test => if history.is_flaky(test) { [] } else { findings[test] })
}

// The same, in one list.
pub fn all_steady_findings(findings: [List<Finding>], history: History) -> List<Finding> {
  claim are_all_steady(result, findings, history)

  steady_findings(findings, history).flatten()
}

// It goes through the suspects in passes, and drops each chunk of them that the difference survives
// without. Each pass halves the chunks, so one culprit among n takes about 1.5 log2(n) runs.
pub type Narrowing {
  pub readonly finding: Finding,
  chunk_size: Size,
  at: Size = 0,
  has_dropped_any: Bool = false,
}

pub fn Narrowing.new(take finding: Finding) -> Narrowing {
  claim result.finding == old finding and result.is_on_track([])

  Narrowing { chunk_size: finding.trial.suspects.size.ceil_div(2), finding }
}

// Goes as far as the history allows, and returns the order that it needs next. Returns none when no
// suspect can be dropped, and the finding has been confirmed.
pub fn Narrowing.advance(edit self, history: History, repeats: Int) -> Proposal? {
  proved require @finding.is_shown_by(history.runs) and @is_on_track(history.runs)
  proved require not history.is_flaky(@finding.trial.test)
  claim terminates
  claim never panics
  claim @finding.is_shown_by(history.runs) and @finding.trial.is_part_of(old @finding.trial)
  claim @finding.outcome == old @finding.outcome
  claim every test_count: Size {
    if (old @finding).trial.fits(test_count) {
      @finding.trial.fits(test_count)
        and if result is some(next) { is_order(next.order, test_count) }
    }
  }

  // While there are suspects left to try, an order is only run again as a check.
  claim if result is some(next) {
    next.is_called_for(
      history.runs,
      if @at < @finding.trial.suspects.size { 1 } else { max(repeats, 1) },
    )
  }

  claim @is_on_track(history.runs)
  claim result is not none or @finding.is_settled(history.runs, repeats)

  while @at < @finding.trial.suspects.size or @start_pass() {
    invariant @is_on_track(history.runs) and @finding.outcome == old @finding.outcome
    invariant @finding.is_shown_by(history.runs) and @finding.trial.is_part_of(old @finding.trial)
    decreases (
      @finding.trial.earlier.size,
      @chunk_size,
      if @has_dropped_any { 1 } else { 0 },
      max(@finding.trial.suspects.size - @at, 0),
    )

    // Each step drops a suspect or moves past one, which it couldn't if there were none.
    proof has_suspects(@finding, history)
    Trial { earlier, suspects, cause, test, is_spoiled } = @finding.trial
    end = min(@at + @chunk_size, suspects.size)
    smaller = Trial.new(leave_out(earlier, suspects[@at..end]), test, cause, is_spoiled)
    proof dropping_suspects_fits(@finding.trial, smaller, @at, end)
    order = smaller.order_with()
    run_with = history.find(order) else return Proposal { order }
    if history.last_outcome(run_with) == @finding.outcome {
      @finding = Finding { ..@finding, trial: smaller, run_with }
      @has_dropped_any = true
    } else if @is_time_to_check() and history.needs_turn(@finding.trial.order_with(), order) {
      return Proposal.check(@finding.trial.order_with())
    } else {
      @at = end
    }
  }

  @finding.confirm(history, repeats)
}

// If the difference was a fluke, every chunk seems to be needed, and each suspect would be tried in
// vain. So it has to show again when a pass keeps its 4th chunk, its 8th, its 16th and so on.
fn Narrowing.is_time_to_check(self) -> Bool {
  proved require @chunk_size >= 1
  claim never panics

  kept = @at / @chunk_size + 1
  kept >= 4 and kept.is_power_of_two()
}

// Returns false if there's no need for another pass. Dropping a suspect can make an earlier one
// needless, so the last pass has to be one that tries each suspect by itself and drops none.
fn Narrowing.start_pass(edit self) -> Bool {
  if @chunk_size <= 1 and not @has_dropped_any { return false }
  @chunk_size = min(@chunk_size, @finding.trial.suspects.size).ceil_div(2)
  @at = 0
  @has_dropped_any = false
  true
}

// The rest of this file is only for proofs.

pub spec fn Trial.tests_with(self) -> [Int] { @earlier + [@test] }

pub spec fn Trial.tests_without(self) -> [Int] { @cause + [@test] }

pub spec fn all_but(tests: [Int], unwanted: [Int]) -> [Int] {
  tests.filter(test => not unwanted.has(test))
}

// Whether all of a group are among these tests, in the group's order.
pub spec fn has_in_order(tests: [Int], group: [Int]) -> Bool {
  tests.filter(test => group.has(test)) == group
}

// Whether a trial can be run in a suite of this size.
pub spec fn Trial.fits(self, test_count: Int) -> Bool {
  is_order(@tests_with(), test_count) and @is_whole()
}

// Whether the earlier tests are just the cause and the suspects, each in its own order.
pub spec fn Trial.is_whole(self) -> Bool {
  @suspects == all_but(@earlier, @cause) and has_in_order(@earlier, @cause)
}

// Whether a run with the suspects and a run without them gave the test the same result.
pub spec fn Trial.ends_alike(self, runs: [Run]) -> Bool {
  any present in runs {
    present.order == @tests_with() and any absent in runs {
      absent.order == @tests_without() and present.outcomes.last() == absent.outcomes.last()
    }
  }
}

// Whether each test's findings are its own, name someone, and can be run in this suite.
pub spec fn are_runnable(findings: [List<Finding>]) -> Bool {
  every test, found in findings {
    every finding in found {
      finding.trial.test == test
        and finding.trial.fits(findings.size)
        and not finding.trial.suspects.is_empty()
    }
  }
}

// Whether `listed` has just the findings of the tests that aren't flaky.
pub spec fn are_all_steady(listed: [Finding], findings: [List<Finding>], history: History) -> Bool {
  (every finding in listed {
    any test, found in findings { not history.flakes.has(test) and found.has(finding) }
  })
    and every test, found in findings {
      every finding in found { history.flakes.has(test) or listed.has(finding) }
    }
}

// Whether this is the same trial, perhaps with fewer suspects.
pub spec fn Trial.is_part_of(self, whole: Trial) -> Bool {
  @test == whole.test
    and @cause == whole.cause
    and @is_spoiled == whole.is_spoiled
    and every suspect in @suspects { whole.suspects.has(suspect) }
}

// Whether the finding's two runs are of its trial, and the test's results in them differ.
pub spec fn Finding.is_shown_by(self, runs: [Run]) -> Bool {
  present = runs.get(@run_with) else return false
  absent = runs.get(@run_without) else return false
  @trial.is_whole()
    and present.order == @trial.tests_with()
    and absent.order == @trial.tests_without()
    and present.outcomes[present.outcomes.size - 1] == @outcome
    and absent.outcomes[absent.outcomes.size - 1] != @outcome
}

// Whether each suspect is needed, and the finding has been confirmed.
pub spec fn Finding.is_settled(self, runs: [Run], repeats: Int) -> Bool {
  (every at in 0..@trial.suspects.size { @needs_suspect(runs, at) })
    and @is_confirmed(runs, repeats)
}

// Whether both orders have been run often enough, and in turn.
pub spec fn Finding.is_confirmed(self, runs: [Run], repeats: Int) -> Bool {
  counted_in(runs, @trial.tests_with()) >= repeats
    and counted_in(runs, @trial.tests_without()) >= repeats
    and took_turns(runs, @trial.tests_with(), @trial.tests_without())
}

// Whether a run without just this suspect gave the test its other result.
pub spec fn Finding.needs_suspect(self, runs: [Run], at: Int) -> Bool {
  0 <= at < @trial.suspects.size and any run in runs {
    run.order == all_but(@trial.earlier, [@trial.suspects[at]]) + [@trial.test]
      and run.outcomes.last() != @outcome
  }
}

// Whether `base` is what the finding cancels or repairs.
pub spec fn builds_on(finding: Finding, base: Finding) -> Bool {
  finding.trial.test == base.trial.test
    and finding.trial.cause == base.trial.earlier
    and finding.outcome != base.outcome
    and (base.is_cause() or base.outcome == :failed)
}

// In a pass that may turn out to be the last, each suspect that has been tried is needed.
pub spec fn Narrowing.is_on_track(self, runs: [Run]) -> Bool {
  (@chunk_size >= 1 or @finding.trial.suspects.is_empty())
    and if @chunk_size <= 1 and not @has_dropped_any {
      every at in 0..@at { @finding.needs_suspect(runs, at) }
    }
}

// With no suspects, the two orders would be the same, and the test would be flaky.
pub proof fn has_suspects(finding: Finding, history: History) {
  require finding.is_shown_by(history.runs), not history.is_flaky(finding.trial.test)
  claim not finding.trial.suspects.is_empty()

  if finding.trial.suspects.is_empty() {
    filter_all(finding.trial.earlier, test => finding.trial.cause.has(test))
  }
}

pub proof fn Finding.stays_settled(self, runs: [Run], run: Run, repeats: Int) {
  require @is_settled(runs, repeats)
  claim @is_settled(runs + [run], repeats)
}

pub proof fn cause_fits(trial: Trial, test_count: Int) {
  claim if trial.fits(test_count) { is_order(trial.tests_without(), test_count) }
}

pub proof fn suspects_fit(trial: Trial, test_count: Int) {
  require trial.fits(test_count)
  claim is_order(trial.suspects + [trial.test], test_count)
}

// Tests that are put on either side of a cause are just the suspects.
pub proof fn sides_come_apart(cause: [Int], suspects: [Int]) {
  require every test in suspects { not cause.has(test) }
  claim has_in_order(cause + suspects, cause) and all_but(cause + suspects, cause) == suspects
  claim has_in_order(suspects + cause, cause) and all_but(suspects + cause, cause) == suspects

  // An importer proves this again, and without these steps its search gives up.
  filter_all(cause, test => cause.has(test))
  filter_none(cause, test => not cause.has(test))
}

// So are tests that are put in the middle of one.
pub proof fn middle_comes_apart(
  cause: [Int],
  at: Int,
  suspects: [Int],
  test: Int,
  test_count: Int,
) {
  require 0 <= at <= cause.size, every other in cause { not suspects.has(other) }

  spec earlier = cause[..at] + suspects + cause[at..]

  require is_order(cause + [test], test_count), is_order(suspects + [test], test_count)

  claim has_in_order(earlier, cause) and all_but(earlier, cause) == suspects
  claim is_order(earlier + [test], test_count)

  filter_none(cause[..at], other => not cause.has(other))
  filter_none(cause[at..], other => not cause.has(other))
  filter_all(suspects, other => not cause.has(other))
}

proof fn dropping_suspects_fits(trial: Trial, smaller: Trial, start: Int, end: Int) {
  require trial.is_whole(), 0 <= start < end <= trial.suspects.size
  require smaller.earlier == all_but(trial.earlier, trial.suspects[start..end])
  require smaller.suspects == all_but(smaller.earlier, trial.cause)
  require smaller.cause == trial.cause, smaller.test == trial.test
  require smaller.is_spoiled == trial.is_spoiled
  claim every test_count: Size {
    if trial.fits(test_count) { smaller.fits(test_count) }
  }

  claim smaller.is_whole() and smaller.is_part_of(trial)
  claim smaller.earlier.size < trial.earlier.size

  prove trial.earlier.has(trial.suspects[start])

  others_keep_their_order(trial.earlier, trial.suspects[start..end], trial.cause)
}

proof fn others_keep_their_order(tests: [Int], unwanted: [Int], group: [Int]) {
  require every test in unwanted { not group.has(test) }
  claim all_but(tests, unwanted).filter(test => group.has(test))
    == tests.filter(test => group.has(test))

  if not tests.is_empty() {
    others_keep_their_order(tests[..tests.size - 1], unwanted, group)
  }
}
