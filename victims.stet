// Passes polluters on to the other tests that failed after them in a red run. Failing after one
// doesn't show that it was the cause, so a few runs judge each, but nothing is narrowed.
import ./blame { accounts_for_failure, is_blamed, leave_out_blamed }
import ./history { History, Run, did_after, did_alone, is_order }
import ./narrowing { Finding, Trial, all_but, are_in_order, has_in_order, has_suspects, leave_out }
import ./proposal { Proposal }
import ./red_run { failed_in_red_run, red_run_before, red_run_order }

pub type Victims {
  // Each is a test, or a group of them.
  pub readonly polluters: List<List<Int>>,
  // The tests that are yet to be judged, in the red run's order. The last goes first, because the
  // one long run that it needs then serves the earlier victims of the same polluters too.
  waiting: List<Int>,
  current: Candidate?,
}

// A test that may be a victim, and how far its judging has come.
type Candidate {
  test: Int,
  // The polluters that ran before it in the red run, and the place of the one that's being tried.
  polluters: List<List<Int>>,
  at: Size = 0,
  // How many of that one's tests have been seen to be needed.
  needed: Size = 0,
  found: List<Finding> = [],
}

type Verdict = needs_run(Proposal) | pollutes(Finding) | ruled_out

pub fn Victims.new(polluters: [List<Int>] = [], failed: [Int] = []) -> Victims {
  claim result.polluters == polluters and result.waiting == failed and result.current is none

  Victims { polluters: polluters.list(), waiting: failed.list(), current: none }
}

// Goes as far as the history allows, and returns the order that it needs next. Returns none when
// each test has been judged, and has its polluters in `findings`.
pub fn Victims.advance(
  edit self,
  edit findings: List<List<Finding>>,
  history: History,
  repeats: Int,
) -> Proposal? {
  proved require @is_sound(history.runs, findings.size, repeats)
  proved require every run in history.runs { is_order(run.order, findings.size) }
  claim terminates
  claim never panics
  claim findings.size == old findings.size and @polluters == old @polluters
  claim @is_sound(history.runs, findings.size, repeats)
  claim if result is some(next) {
    is_order(next.order, findings.size) and next.is_called_for(history.runs, max(repeats, 1))
  }

  claim every test: Int {
    if @has_left(test) { result is not none and (old self).has_left(test) }
  }

  claim every test, found in findings {
    if (old self).has_come_to(test, (old findings)[test], history) {
      @has_come_to(test, found, history)
    }
  }

  claim every test, found in findings {
    found == (old findings)[test]
      or ((old self).has_left(test)
        and @has_passed_on(test, found, history.runs, findings.size, repeats))
  }

  loop {
    invariant findings.size == old findings.size and @polluters == old @polluters
    invariant @is_sound(history.runs, findings.size, repeats)
    invariant every test: Int {
      if @has_left(test) { (old self).has_left(test) }
    }

    invariant every test, found in findings {
      found == (old findings)[test]
        or ((old self).has_left(test)
          and @has_passed_on(test, found, history.runs, findings.size, repeats))
    }

    invariant every test, found in findings {
      if (old self).has_come_to(test, (old findings)[test], history) {
        @has_come_to(test, found, history)
      }
    }

    decreases @waiting.size

    if edit @current is some(candidate) and not history.is_flaky(candidate.test) {
      if candidate.advance(history, repeats) is some(next) { return next }
      proof candidate.has_fitting_findings(history.runs, findings.size, repeats)
      findings[candidate.test] = candidate.found
    }

    @current = none
    test = try @waiting.pop()
    before = red_run.tests_before(test, history)
    @current = Candidate {
      test,
      polluters: @polluters.filter(group => are_in_order(before, group)),
    }
  }
}

// Goes as far with one test as the history allows. It keeps what's found only if that accounts for
// the test's failure.
fn Candidate.advance(edit self, history: History, repeats: Int) -> Proposal? {
  proved require @is_sound(history.runs, repeats) and not history.is_flaky(@test)
  claim terminates
  claim never panics
  claim @test == old @test and @polluters == old @polluters and @is_sound(history.runs, repeats)
  claim if result is some(next) {
    next.is_called_for(history.runs, max(repeats, 1)) and every test_count: Size {
      if is_order(red_run_order(history.runs), test_count) { is_order(next.order, test_count) }
    }
  }

  claim result is not none
    or (@at >= @polluters.size and accounts_for_failure(@test, @found, history.runs))

  while @at < @polluters.size {
    invariant @test == old @test
      and @polluters == old @polluters
      and @is_sound(history.runs, repeats)
    decreases @polluters.size - @at

    trial = Trial.new(@polluters[@at], @test)
    proof filter_all(trial.earlier, other => not trial.cause.has(other))
    proof group_fits(trial.earlier, @test, history.runs)
    match judge(trial, edit @needed, history, repeats) {
      :needs_run(next) => return next
      :pollutes(finding) => {
        proof has_suspects(finding, history)
        @found.push(finding)
      }
      :ruled_out => {}
    }

    @at += 1
    @needed = 0
  }

  if @found.is_empty() { return none }
  rest = leave_out_blamed(red_run.tests_before(@test, history), @found)
  outcome = history.outcome_after(rest, @test) else return Proposal { order: rest + [@test] }
  if outcome == :failed {
    proof each_has_counterexample(@found, rest, @test, history.runs)
    @found.clear()
  }

  none
}

// The suspects pollute the test if it passes alone, fails after just them, and passes with any one
// of them left out. The first `needed` of them have been left out already.
fn judge(trial: Trial, edit needed: Size, history: History, repeats: Int) -> Verdict {
  proved require trial.cause.is_empty() and trial.suspects == trial.earlier and trial.is_whole()
  proved require are_needed(trial.suspects, needed, trial.test, history.runs)
  claim terminates
  claim never panics
  claim are_needed(trial.suspects, needed, trial.test, history.runs)
  claim if result is :needs_run(next) {
    next.is_called_for(history.runs, max(repeats, 1)) and every test_count: Size {
      if trial.fits(test_count) { is_order(next.order, test_count) }
    }
  }

  claim if result is :ruled_out { has_counterexample(trial.suspects, trial.test, history.runs) }
  claim if result is :pollutes(finding) {
    finding.trial == trial
      and finding.outcome == :failed
      and finding.is_shown_by(history.runs)
      and finding.is_settled(history.runs, repeats)
  }

  run_without = history.find(trial.order_without())
    else return :needs_run(Proposal { order: trial.order_without() })
  if history.last_outcome(run_without) == :failed { return :ruled_out }
  run_with =
    history.find(trial.order_with()) else return :needs_run(Proposal { order: trial.order_with() })
  if history.last_outcome(run_with) == :passed { return :ruled_out }
  while needed < trial.suspects.size {
    invariant are_needed(trial.suspects, needed, trial.test, history.runs)
    decreases trial.suspects.size - needed

    order = leave_out(trial.earlier, [trial.suspects[needed]]) + [trial.test]
    place = history.find(order) else return :needs_run(Proposal { order })
    if history.last_outcome(place) == :failed { return :ruled_out }
    needed += 1
  }

  finding = Finding { trial, outcome: :failed, run_with, run_without }
  if finding.confirm(history, repeats) is some(next) { return :needs_run(next) }
  :pollutes(finding)
}

// The rest of this file is only for proofs.

// Whether the tests that are left all failed in the red run, and the runs bear out the current one.
pub spec fn Victims.is_sound(self, runs: [Run], test_count: Int, repeats: Int) -> Bool {
  (every test in @waiting { 0 <= test < test_count and failed_in_red_run(test, runs) })
    and if @current is some(candidate) {
      0 <= candidate.test < test_count
        and candidate.is_sound(runs, repeats)
        and (every group in candidate.polluters { @polluters.has(group) })
        and every group in @polluters {
          if has_in_order(red_run_before(candidate.test, runs), group) {
            candidate.polluters.has(group)
          }
        }
    }
}

pub spec fn Victims.has_left(self, test: Int) -> Bool {
  @waiting.has(test) or (@current is some(candidate) and candidate.test == test)
}

// Whether a test is flaky, is still to be judged, or has each polluter that it should.
pub spec fn Victims.has_come_to(self, test: Int, found: [Finding], history: History) -> Bool {
  history.flakes.has(test) or @has_left(test) or @has_judged(test, found, history.runs)
}

pub spec fn Victims.has_judged(self, test: Int, found: [Finding], runs: [Run]) -> Bool {
  every group in @polluters {
    if has_in_order(red_run_before(test, runs), group) { is_decided(group, test, found, runs) }
  }
}

spec fn is_decided(group: [Int], test: Int, found: [Finding], runs: [Run]) -> Bool {
  has_counterexample(group, test, runs) or any finding in found { finding.trial.suspects == group }
}

// Whether the test has passed after just this group, or has failed without all of it.
pub spec fn has_counterexample(group: [Int], test: Int, runs: [Run]) -> Bool {
  did_after(runs, group, test, :passed)
    or did_alone(runs, test, :failed)
    or any culprit in group { has_failed_without(culprit, test, runs) }
}

spec fn has_failed_without(culprit: Int, test: Int, runs: [Run]) -> Bool {
  any run in runs {
    any at, same in run.order {
      same == test and run.outcomes[at] == :failed and not run.order[..at].has(culprit)
    }
  }
}

// Whether a test's findings are only polluters that are being passed on, which the runs bear out.
pub spec fn Victims.has_passed_on(
  self,
  test: Int,
  found: [Finding],
  runs: [Run],
  test_count: Int,
  repeats: Int,
) -> Bool {
  accounts_for_failure(test, found, runs) and every finding in found {
    is_polluter_of(test, finding, runs, repeats)
      and finding.trial.fits(test_count)
      and @polluters.has(finding.trial.suspects)
  }
}

spec fn Candidate.is_sound(self, runs: [Run], repeats: Int) -> Bool {
  failed_in_red_run(@test, runs)
    and (every group in @polluters { has_in_order(red_run_before(@test, runs), group) })
    and (every at, group in @polluters { at >= @at or is_decided(group, @test, @found, runs) })
    and (if @polluters.get(@at) is some(group) { are_needed(group, @needed, @test, runs) })
    and every finding in @found {
      is_polluter_of(@test, finding, runs, repeats) and @polluters.has(finding.trial.suspects)
    }
}

// Whether the runs show that this pollutes the test, which failed after it in the red run.
spec fn is_polluter_of(test: Int, finding: Finding, runs: [Run], repeats: Int) -> Bool {
  Trial { earlier, suspects, cause, is_spoiled, .. } = finding.trial
  finding.trial.test == test
    and finding.outcome == :failed
    and cause.is_empty()
    and not is_spoiled
    and earlier == suspects
    and not suspects.is_empty()
    and finding.is_shown_by(runs)
    and finding.is_settled(runs, repeats)
    and failed_in_red_run(test, runs)
    and has_in_order(red_run_before(test, runs), suspects)
}

// Whether the test has passed without each of the first `count` tests of a group.
spec fn are_needed(group: [Int], count: Int, test: Int, runs: [Run]) -> Bool {
  every at, culprit in group {
    at >= count or any run in runs {
      run.order == all_but(group, [culprit]) + [test] and run.outcomes.last() != :failed
    }
  }
}

// A group that ran before a test in the red run can be run with just that test.
proof fn group_fits(group: [Int], test: Int, runs: [Run]) {
  require failed_in_red_run(test, runs), has_in_order(red_run_before(test, runs), group)
  claim every test_count: Size {
    if is_order(red_run_order(runs), test_count) { is_order(group + [test], test_count) }
  }
}

// A test that fails without all that's blamed has failed without each of them.
proof fn each_has_counterexample(found: [Finding], rest: [Int], test: Int, runs: [Run]) {
  require did_after(runs, rest, test, :failed), every other in rest { not is_blamed(found, other) }
  require every finding in found {
    finding.outcome == :failed and not finding.trial.suspects.is_empty()
  }

  claim every finding in found { has_counterexample(finding.trial.suspects, test, runs) }
}

proof fn Candidate.has_fitting_findings(self, runs: [Run], test_count: Size, repeats: Int) {
  require @is_sound(runs, repeats), is_order(red_run_order(runs), test_count)
  claim every finding in @found { finding.trial.fits(test_count) } by {
    group_fits(finding.trial.suspects, @test, runs)
  }
}

// What the runs bear out, they still do when there's one more.
pub proof fn Victims.stays_sound(self, runs: [Run], run: Run, test_count: Int, repeats: Int) {
  require @is_sound(runs, test_count, repeats), not runs.is_empty()
  claim @is_sound(runs + [run], test_count, repeats)
}

pub proof fn Victims.stays_passed_on(
  self,
  test: Int,
  found: [Finding],
  runs: [Run],
  run: Run,
  test_count: Int,
  repeats: Int,
) {
  require @has_passed_on(test, found, runs, test_count, repeats), not runs.is_empty()
  claim @has_passed_on(test, found, runs + [run], test_count, repeats)
}
