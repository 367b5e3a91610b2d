// Looks through the history for results that nothing explains yet, and finds their causes, for one
// test at a time.
import ./follow_up { FollowUp, are_runnable_for, can_add, follow_ups, is_grounded }
import ./history {
  History, Outcome, Run, counted_in, did_after, did_alone, has_flakes_of, has_led, is_order,
}
import ./narrowing {
  Finding, Narrowing, Trial, TrialKind, builds_on, cause_fits, has_in_order, has_suspects,
  suspects_fit,
}
import ./proposal { Proposal }

pub type Investigation {
  // For each test, what has been found to change its result.
  pub readonly findings: List<List<Finding>>,
  // How far the current pass over the runs has come.
  next_run: Size = 0,
  // A new cause may have had no effect in a run that was already passed over, so the last pass has
  // to be one that finds nothing.
  has_found_any: Bool = false,
  stage: Stage = :looking,
}

type Stage =
  | looking
  // With the follow-ups to go on to if this shows nothing. A trial that comes from a recorded
  // difference has none, since that either shows again or makes the test flaky.
  | trying(Trial, List<FollowUp>)
  | narrowing(Narrowing)

pub fn Investigation.new(test_count: Size) -> Investigation {
  claim result.findings.size == test_count and result.is_sound([]) and result.names_each_once()
  claim every history: History { result.has_kept_up(history) }
  claim every repeats: Int { result.is_settled([], repeats) }

  Investigation { findings: List.filled_by(test_count, _ => List<Finding>()) }
}

// Goes as far as the history allows, and returns the order that it needs next. Returns none when
// every result so far is explained.
pub fn Investigation.advance(edit self, history: History, repeats: Int) -> Proposal? {
  proved require @is_sound(history.runs)
  proved require every run in history.runs { is_order(run.order, @findings.size) }
  proved require @has_kept_up(history) and @is_settled(history.runs, repeats)
  proved require @names_each_once()
  proved require every test in 0..@findings.size { has_led(history.runs, test) }
  claim terminates
  claim never panics
  claim @names_each_once()
  claim @findings.size == old @findings.size and @is_sound(history.runs)
  claim if result is some(next) { is_order(next.order, @findings.size) }
  claim @has_kept_up(history) and (result is not none or @is_done(history))
  claim @is_settled(history.runs, repeats)
  claim if result is some(next) { next.is_called_for(history.runs, max(repeats, 2)) }

  loop {
    invariant @findings.size == old @findings.size and @is_sound(history.runs)
    invariant @names_each_once()
    decreases (
      room_for(@findings),
      if @has_found_any { 1 } else { 0 },
      history.runs.size - @next_run,
      @steps_before_finding(history),
    )

    if @current_test() is some(test) and history.is_flaky(test) { @stage = :looking }
    match edit @stage {
      :looking if @next_run == history.runs.size and @has_found_any => {
        @next_run = 0
        @has_found_any = false
      }
      :looking => {
        run = try history.runs.get(@next_run)
        if not run.is_check and @unexplained(history, run) is some(trial) {
          if history.order_to_retry(@next_run) is some(order) { return Proposal { order } }
          @stage = :trying(trial, [])
        } else {
          prove @has_found_any or explain_run(@findings, history, run) by {
            if run.is_check and not @has_found_any {
              check_is_explained(@findings, history, @next_run)
            }
          }

          @next_run += 1
        }
      }
      :trying(trial, left) => {
        // Without this, the proof takes a long search.
        proof cause_fits(trial, @findings.size)
        @stage = match trial.compare(history) {
          :needs_run(order) => return Proposal { order }
          :no_difference => @follow_up_stage(trial.test, left)
          :difference(finding) => :narrowing(Narrowing.new(finding))
        }
      }
      :narrowing(narrowing) => {
        if narrowing.advance(history, repeats) is some(next) { return next }
        finding = narrowing.finding

        // A test that's a setup by itself is named as that, and not as a repair.
        if finding.is_repair() and possible_setup(finding.trial, history) is some(trial) {
          if history.find(trial.order_with()) is none {
            return Proposal { order: trial.order_with() }
          }

          @stage = :trying(trial, [])
          continue
        }

        // Each finding names a new culprit, so there's only room for so many.
        proof has_suspects(finding, history)
        proof findings_are_limited(@findings[finding.trial.test] + [finding], @findings.size)
        @findings[finding.trial.test].push(finding)
        @has_found_any = true

        // The follow-ups start over, since the test that's now left out may have hidden another.
        @stage = @follow_up_stage(finding.trial.test, follow_ups(@findings[finding.trial.test]))
      }
    }
  }
}

// Returns a trial of one of a repair's suspects by itself, or of them all, unless each of those has
// been seen to make no difference.
fn possible_setup(repair: Trial, history: History) -> Trial? {
  proved require has_led(history.runs, repair.test) and not history.is_flaky(repair.test)
  claim never panics
  claim if result is some(trial) {
    trial.kind() == :cause
      and trial.test == repair.test
      and (every suspect in trial.suspects { repair.suspects.has(suspect) })
      and (counted_in(history.runs, trial.tests_with()) == 0 or will_differ(trial, history.runs))
  }

  claim every test_count: Size {
    if repair.fits(test_count) and result is some(trial) { trial.fits(test_count) }
  }

  prove every test_count: Size {
    if repair.fits(test_count) { is_order(repair.suspects + [repair.test], test_count) }
  } by {
    if repair.fits(test_count) { suspects_fit(repair, test_count) }
  }

  for suspect in repair.suspects {
    if possible_cause([suspect], repair.test, history) is some(trial) { return trial }
  }

  possible_cause(repair.suspects, repair.test, history)
}

// Returns a trial of these suspects by themselves, unless that's been seen to make no difference.
fn possible_cause(suspects: [Int], test: Int, history: History) -> Trial? {
  proved require has_led(history.runs, test) and not history.is_flaky(test)
  claim never panics
  claim if result is some(trial) {
    trial.kind() == :cause
      and trial.test == test
      and trial.earlier == suspects
      and trial.suspects == suspects
      and trial.is_whole()
      and (counted_in(history.runs, trial.tests_with()) == 0 or will_differ(trial, history.runs))
  }

  trial = Trial.new(suspects, test)
  place = history.find(trial.order_with()) else return trial
  alone = history.outcome_alone(test)
  if history.last_outcome(place) == alone { return none }
  proof difference_shows_again(history, history.runs[place], suspects.size, trial)
  trial
}

// Goes on to the first of these follow-ups, or else back to looking through the runs.
fn Investigation.follow_up_stage(self, test: Int, left: [FollowUp]) -> Stage {
  proved require 0 <= test < @findings.size
    and are_runnable_for(@findings[test], test, @findings.size)
    and every follow_up in left { follow_up.applies_to(@findings[test]) }

  claim never panics
  claim result is :looking or (result is :trying(trial, _) and trial.fits(@findings.size))
  claim if result is :trying(trial, rest) {
    trial.test == test
      and can_add(trial, @findings[test])
      and rest.size < left.size
      and every follow_up in rest { follow_up.applies_to(@findings[test]) }
  }

  next = left.first() else return :looking
  :trying(next.trial(test, @findings[test], @findings.size), left[1..].list())
}

fn Investigation.current_test(self) -> Int? {
  match @stage {
    :looking => none
    :trying(trial, _) => trial.test
    :narrowing(narrowing) => narrowing.finding.trial.test
  }
}

// Finds a result in this run that the test's findings don't account for. Each trial that's returned
// ends with a new finding, or shows that the test is flaky.
fn Investigation.unexplained(self, history: History, run: Run) -> Trial? {
  proved require history.runs.has(run) and is_order(run.order, @findings.size)
  proved require @is_sound(history.runs) and @names_each_once()
  proved require every test in 0..@findings.size { has_led(history.runs, test) }
  claim never panics
  claim if result is some(trial) { trial.fits(@findings.size) }
  claim if result is some(trial) {
    can_add(trial, @findings[trial.test])
      and not history.is_flaky(trial.test)
      and will_differ(trial, history.runs)
  }

  claim if result is none { explain_run(@findings, history, run) }

  // Each test may have been run by itself, which mustn't cost a list as long as the suite.
  if run.order is [only] {
    prove every finding in @findings[only] {
      history.is_flaky(only) or not finding.trial.suspects.is_empty()
    } by {
      if not history.is_flaky(only) { has_suspects(finding, history) }
    }

    return none
  }

  var ran_at: List<Int?> = List.filled(@findings.size, none)
  for at, test in run.order {
    // Just the tests so far have positions.
    invariant are_positions(ran_at, run.order[..at]) and ran_at.size == @findings.size

    if @trial_for_result(history, run, at, ran_at) is some(trial) { return trial }
    ran_at[test] = at
  }

  none
}

// `ran_at` has the position of each test that ran before the one at `at`.
fn Investigation.trial_for_result(
  self,
  history: History,
  run: Run,
  at: Size,
  ran_at: [Int?],
) -> Trial? {
  proved require history.runs.has(run) and is_order(run.order, @findings.size)
  proved require at < run.order.size and has_led(history.runs, run.order[at])
  proved require are_positions(ran_at, run.order[..at]) and ran_at.size == @findings.size
  proved require @is_sound(history.runs) and @names_each_once()
  claim never panics
  claim if result is some(trial) { trial.fits(@findings.size) }
  claim if result is some(trial) {
    can_add(trial, @findings[trial.test])
      and not history.is_flaky(trial.test)
      and will_differ(trial, history.runs)
  }

  claim if result is none { explain_result(@findings, history, run, at) }
  claim if result is none { explain_lost_effect(@findings, history, run, at) }
  claim if result is none { explain_repair(@findings, history, run, at) }

  test = run.order[at]
  if history.is_flaky(test) { return none }

  trial = try if run.outcomes[at] == history.outcome_alone(test) {
    trial_for_canceler(@findings[test], run.order[..at], ran_at, test)
  } else {
    trial_for_cause(@findings[test], run.order[..at], ran_at, test)
      else trial_for_repair(@findings[test], run.order[..at], ran_at, test)
  }

  proof @other_side_differs(history, trial, run.outcomes[at])
  proof difference_shows_again(history, run, at, trial)
  trial
}

// A test didn't do as it does alone. That needs a trial if no culprit of its causes had run.
fn trial_for_cause(found: [Finding], earlier: [Int], ran_at: [Int?], test: Int) -> Trial? {
  proved require every finding in found { finding.trial.fits(ran_at.size) }
  proved require are_positions(ran_at, earlier)
  claim (result is none) == has_cause(found, earlier)
  claim if result is some(trial) {
    trial.earlier == earlier
      and trial.test == test
      and trial.is_whole()
      and trial.kind() == :cause
      and can_add(trial, found)
  }

  if found.any(finding => finding.is_cause() and has_any_run(finding, ran_at)) { return none }
  Trial.new(earlier, test)
}

// A test did as it does alone. That needs a trial if one of its causes had run, and no test that's
// known to cancel one.
fn trial_for_canceler(found: [Finding], earlier: [Int], ran_at: [Int?], test: Int) -> Trial? {
  proved require are_positions(ran_at, earlier)
  proved require every finding in found {
    finding.trial.fits(ran_at.size) and not finding.trial.suspects.is_empty()
  }

  claim (result is not none) == lacks_canceler(found, earlier)
  claim if result is some(trial) {
    trial.earlier == earlier
      and trial.test == test
      and trial.is_whole()
      and can_add(trial, found)
      and trial.kind() == :canceler
  }

  if found.any(finding => finding.is_canceler() and has_any_run(finding, ran_at)) { return none }
  prove every finding in found {
    rise(ran_at, finding.trial.suspects) == has_in_order(earlier, finding.trial.suspects)
  } by {
    rising_is_in_order(ran_at, earlier, finding.trial.suspects, earlier.size)
  }

  cause = try found.first_where(
    finding => finding.is_cause() and have_all_run(finding.trial.suspects, ran_at)
  )
  Trial.new(earlier, test, cause.trial.suspects)
}

// A test didn't do as it does alone. That also needs a trial if one of its setups had been spoiled,
// and no other test that's known as a setup or a repair had run.
fn trial_for_repair(found: [Finding], earlier: [Int], ran_at: [Int?], test: Int) -> Trial? {
  proved require are_positions(ran_at, earlier)
  proved require every finding in found {
    finding.trial.fits(ran_at.size) and not finding.trial.suspects.is_empty()
  }

  claim never panics
  claim (result is not none) == lacks_repair(found, earlier)
  claim if result is some(trial) {
    trial.earlier == earlier
      and trial.test == test
      and trial.is_whole()
      and trial.kind() == :repair
      and can_add(trial, found)
  }

  if not found.any(finding => finding.is_spoiler()) { return none }
  prove every finding in found {
    rise(ran_at, finding.trial.earlier) == has_in_order(earlier, finding.trial.earlier)
  } by {
    rising_is_in_order(ran_at, earlier, finding.trial.earlier, earlier.size)
  }

  helpers = helpers_that_ran(found, ran_at)
  spoiler = try found.first_where(finding => {
    finding.is_spoiler()
      and have_all_run(finding.trial.earlier, ran_at)
      and helpers.all(helper => finding.trial.earlier.has(helper))
  })

  Trial.new(earlier, test, spoiler.trial.earlier, is_spoiled: true)
}

// The culprits of a test's causes and repairs, as far as they have run.
fn helpers_that_ran(found: [Finding], ran_at: [Int?]) -> List<Int> {
  proved require every finding in found { finding.trial.fits(ran_at.size) }
  claim never panics
  claim every helper in result { 0 <= helper < ran_at.size and ran_at[helper] is not none }
  claim every helper in result {
    any finding in found {
      not finding.is_canceler() and finding.trial.suspects.has(helper)
    }
  }

  claim every finding in found {
    finding.is_canceler() or every culprit in finding.trial.suspects {
      position_of(ran_at, culprit) < 0 or result.has(culprit)
    }
  }

  var helpers = List<Int>()
  for finding in found {
    if finding.is_canceler() { continue }
    helpers.extend(finding.trial.suspects.filter(culprit => ran_at[culprit] is not none))
  }

  helpers
}

fn has_any_run(finding: Finding, ran_at: [Int?]) -> Bool {
  proved require finding.trial.fits(ran_at.size)
  claim never panics

  finding.trial.suspects.any(culprit => ran_at[culprit] is not none)
}

// The culprits only count if they ran in the order that's known to have an effect.
fn have_all_run(culprits: [Int], ran_at: [Int?]) -> Bool {
  claim result == rise(ran_at, culprits)

  var last = -1
  for culprit in culprits {
    at = ran_at[culprit] else return false
    if at <= last { return false }
    last = at
  }

  true
}

// The rest of this file is only for proofs.

spec fn are_positions(ran_at: [Int?], earlier: [Int]) -> Bool {
  (every at, test in earlier { 0 <= test < ran_at.size and ran_at[test] == at })
    and every test, position in ran_at {
      if position is some(at) { earlier.get(at) == test }
    }
}

spec fn position_of(ran_at: [Int?], test: Int) -> Int {
  if 0 <= test < ran_at.size and ran_at[test] is some(at) { at } else { -1 }
}

// Whether each of a group has a position, which is later than those of the ones before it.
spec fn rise(ran_at: [Int?], group: [Int]) -> Bool {
  every at, test in group {
    position_of(ran_at, test) >= 0
      and every i in 0..at { position_of(ran_at, group[i]) < position_of(ran_at, test) }
  }
}

proof fn rising_is_in_order(ran_at: [Int?], earlier: [Int], group: [Int], end: Int) {
  require are_positions(ran_at, earlier), 0 <= end <= earlier.size
  claim has_in_order(earlier[..end], group)
    == (rise(ran_at, group) and every test in group { position_of(ran_at, test) < end })

  if end == 0 or group.is_empty() { return }
  (rest, last) = (earlier[..end - 1], earlier[end - 1])
  shorter = group[..group.size - 1]
  if not group.has(last) {
    rising_is_in_order(ran_at, earlier, group, end - 1)
  } else if not shorter.has(last) {
    rising_is_in_order(ran_at, earlier, shorter, end - 1)
    filter_same(rest, test => group.has(test), test => shorter.has(test))
  } else {
    // The last test to run isn't the last of the group, so neither side holds.
    prove not has_in_order(earlier[..end], group)
    prove not rise(ran_at, group) or position_of(ran_at, group[group.size - 1]) >= end
  }
}

pub spec fn Investigation.is_done(self, history: History) -> Bool {
  @next_run == history.runs.size and not @has_found_any
}

// In a pass that may turn out to be the last, no run so far has a result left to explain.
pub spec fn Investigation.has_kept_up(self, history: History) -> Bool {
  @next_run <= history.runs.size
    and (@has_found_any
      or every place in 0..@next_run { explain_run(@findings, history, history.runs[place]) })
}

pub spec fn explain_run(findings: [List<Finding>], history: History, run: Run) -> Bool {
  every at in 0..run.order.size {
    explain_result(findings, history, run, at)
      and explain_lost_effect(findings, history, run, at)
      and explain_repair(findings, history, run, at)
  }
}

// Whether the test at `at` is flaky, did as it does alone, or ran after a culprit of one of its
// causes.
pub spec fn explain_result(findings: [List<Finding>], history: History, run: Run, at: Int) -> Bool {
  test = run.order.get(at) else return false
  found = findings.get(test) else return false
  history.flakes.has(test)
    or did_alone(history.runs, test, run.outcomes[at])
    or has_cause(found, run.order[..at])
}

pub spec fn has_cause(found: [Finding], earlier: [Int]) -> Bool {
  any finding in found {
    finding.is_cause() and any culprit in finding.trial.suspects { earlier.has(culprit) }
  }
}

// Whether, if the test at `at` did as it does alone although a cause had run, so had a canceler.
pub spec fn explain_lost_effect(
  findings: [List<Finding>],
  history: History,
  run: Run,
  at: Int,
) -> Bool {
  test = run.order.get(at) else return false
  found = findings.get(test) else return false
  history.flakes.has(test)
    or did_alone(history.runs, test, opposite(run.outcomes[at]))
    or not lacks_canceler(found, run.order[..at])
}

// Whether, if the test at `at` didn't do as it does alone although a setup had been spoiled,
// another setup or a repair had run.
pub spec fn explain_repair(findings: [List<Finding>], history: History, run: Run, at: Int) -> Bool {
  test = run.order.get(at) else return false
  found = findings.get(test) else return false
  history.flakes.has(test)
    or did_alone(history.runs, test, run.outcomes[at])
    or not lacks_repair(found, run.order[..at])
}

spec fn opposite(outcome: Outcome) -> Outcome {
  if outcome == :passed { :failed } else { :passed }
}

pub spec fn lacks_canceler(found: [Finding], earlier: [Int]) -> Bool {
  (any finding in found {
    finding.is_cause() and has_in_order(earlier, finding.trial.suspects)
  })
    and every finding in found {
      not finding.is_canceler()
        or every culprit in finding.trial.suspects { not earlier.has(culprit) }
    }
}

// Whether a setup and its spoiler had run, and no other test that's known as a setup or a repair.
pub spec fn lacks_repair(found: [Finding], earlier: [Int]) -> Bool {
  any spoiler in found {
    spoiler.is_spoiler()
      and has_in_order(earlier, spoiler.trial.earlier)
      and every finding in found {
        finding.is_canceler() or every culprit in finding.trial.suspects {
          not earlier.has(culprit) or spoiler.trial.earlier.has(culprit)
        }
      }
  }
}

// Whether each finding has been narrowed all the way, and confirmed.
pub spec fn Investigation.is_settled(self, runs: [Run], repeats: Int) -> Bool {
  (every found in @findings {
    every finding in found { finding.is_settled(runs, repeats) }
  }) and if @stage is :narrowing(narrowing) { narrowing.is_on_track(runs) }
}

// Whether the runs bear out each finding, and each trial can be run in this suite.
pub spec fn Investigation.is_sound(self, runs: [Run]) -> Bool {
  (every test, found in @findings {
    every finding in found {
      finding.trial.test == test
        and finding.trial.fits(@findings.size)
        and finding.is_shown_by(runs)
    }
  })
    and match @stage {
      :looking => true
      :trying(trial, _) => trial.fits(@findings.size)
      :narrowing(narrowing) =>
        narrowing.finding.trial.fits(@findings.size) and narrowing.finding.is_shown_by(runs)
    }
}

// Whether no test is named twice in the same way for the same test, each finding builds on an
// earlier one or is a cause, and the trial that's under way can't change that.
pub spec fn Investigation.names_each_once(self) -> Bool {
  (every found in @findings {
    are_well_formed(found) and found.size <= most_findings(@findings.size)
  })
    and match @stage {
      :looking => true
      :trying(trial, left) => @findings.get(trial.test) is some(found)
        and can_add(trial, found)
        and every follow_up in left { follow_up.applies_to(found) }
      :narrowing(narrowing) => @findings.get(narrowing.finding.trial.test) is some(found)
        and can_add(narrowing.finding.trial, found)
    }
}

spec fn are_well_formed(found: [Finding]) -> Bool {
  every at, finding in found {
    not finding.trial.suspects.is_empty() and can_add(finding.trial, found[..at])
  }
}

// The most that one test can have, since no culprit is named twice by the same kind of trial.
spec fn most_findings(test_count: Int) -> Int { TrialKind.all.size * test_count }

// How many more findings there could be.
spec fn room_for(findings: [List<Finding>]) -> Int {
  findings.sum(found => max(most_findings(findings.size) - found.size, 0))
}

// The steps that `advance` can take on its way to a finding, from the last to the first. A repair's
// suspects may go on to be tried as a setup, so its steps come before those of any other trial.
spec type Rank = narrowing | trying | narrowing_repair | trying_repair | looking | following_up

// A number that falls with each step of `advance` that neither makes a finding nor passes a run.
spec fn Investigation.steps_before_finding(self, history: History) -> Int {
  if @current_test() is some(test) and history.is_flaky(test) { return Int(Rank.looking) }
  match @stage {
    :narrowing(narrowing) if narrowing.finding.is_repair() => Int(Rank.narrowing_repair)
    :narrowing(_) => Int(Rank.narrowing)
    :trying(trial, left) if not will_differ(trial, history.runs) =>
      Int(Rank.following_up) + left.size
    :trying(trial, _) if trial.kind() == :repair => Int(Rank.trying_repair)
    :trying(_, _) => Int(Rank.trying)
    :looking => Int(Rank.looking)
  }
}

// Whether any two runs of a trial's orders give its test different results.
spec fn will_differ(trial: Trial, runs: [Run]) -> Bool {
  every present in runs {
    every absent in runs {
      if present.order == trial.tests_with() and absent.order == trial.tests_without() {
        present.outcomes.last() != absent.outcomes.last()
      }
    }
  }
}

// What the runs have settled, they still have when there's one more.
pub proof fn Investigation.stays_settled(self, runs: [Run], run: Run, repeats: Int) {
  require @is_settled(runs, repeats)
  claim @is_settled(runs + [run], repeats)

  prove every found in @findings {
    every finding in found { finding.is_settled(runs + [run], repeats) }
  } by {
    finding.stays_settled(runs, run, repeats)
  }
}

// After a canceler, a test does as it does alone. After a cause or a repair, it doesn't.
pub proof fn Investigation.kinds_decide_outcomes(self, history: History, test: Int) {
  require @is_sound(history.runs), @names_each_once()
  require 0 <= test < @findings.size, not history.is_flaky(test)
  claim every finding in @findings[test] {
    did_after(history.runs, finding.trial.earlier, test, finding.outcome)
      and did_alone(history.runs, test, finding.outcome) == finding.is_canceler()
      and did_alone(history.runs, test, opposite(finding.outcome)) != finding.is_canceler()
  }

  found = @findings[test]
  history.is_steady_alone(test)
  prove every finding in found { is_grounded(finding.trial, found) }
  prove every finding in found {
    if finding.is_cause() {
      finding.trial.earlier == finding.trial.suspects
        and did_alone(history.runs, test, opposite(finding.outcome))
    }
  }

  prove every finding in found {
    every base in found {
      if finding.trial.cause == base.trial.earlier { finding.outcome != base.outcome }
    }
  } by {
    if finding.trial.cause == base.trial.earlier {
      history.is_steady_at(
        history.runs[finding.run_without],
        history.runs[base.run_with],
        base.trial.earlier.size,
      )
    }
  }
}

pub proof fn Investigation.base_was_found(self, history: History, test: Int, finding: Finding) {
  require @is_sound(history.runs), @names_each_once()
  require 0 <= test < @findings.size, not history.is_flaky(test), @findings[test].has(finding)
  claim finding.is_cause() or any base in @findings[test] { builds_on(finding, base) }

  @kinds_decide_outcomes(history, test)
  prove is_grounded(finding.trial, @findings[test])
  prove every cause in @findings[test] {
    if cause.is_cause() { cause.trial.earlier == cause.trial.suspects }
  }
}

// A trial's test has been seen without the suspects, and then didn't do as the trial's kind
// expects.
proof fn Investigation.other_side_differs(self, history: History, trial: Trial, outcome: Outcome) {
  require @is_sound(history.runs), @names_each_once()
  require 0 <= trial.test < @findings.size, not history.is_flaky(trial.test)
  require is_grounded(trial, @findings[trial.test])
  require did_alone(
    history.runs,
    trial.test,
    if trial.kind() == :canceler { outcome } else { opposite(outcome) },
  )
  claim did_after(history.runs, trial.cause, trial.test, opposite(outcome))

  @kinds_decide_outcomes(history, trial.test)
  prove every cause in @findings[trial.test] {
    if cause.is_cause() { cause.trial.earlier == cause.trial.suspects }
  }
}

// Each test in a check is flaky, or did as it had in an earlier run of that order.
proof fn check_is_explained(findings: [List<Finding>], history: History, place: Int) {
  require 0 <= place < history.runs.size, history.runs[place].is_check
  require every earlier in 0..place { explain_run(findings, history, history.runs[earlier]) }
  claim explain_run(findings, history, history.runs[place])

  check = history.runs[place]
  if history.runs[..place].find_where(run => run.order == check.order) is some(earlier) {
    prove has_flakes_of(history.flakes, history.runs[earlier], check)
  }
}

proof fn difference_shows_again(history: History, run: Run, at: Int, trial: Trial) {
  require history.runs.has(run), 0 <= at < run.order.size
  require trial.earlier == run.order[..at], trial.test == run.order[at]
  require not history.is_flaky(trial.test)
  require did_after(history.runs, trial.cause, trial.test, opposite(run.outcomes[at]))

  claim will_differ(trial, history.runs)
}

proof fn findings_are_limited(found: [Finding], test_count: Int) {
  require test_count >= 0,
    are_well_formed(found),
    every finding in found { finding.trial.fits(test_count) }
  claim found.size <= most_findings(test_count)

  pigeonhole_in_range(
    found,
    finding => TrialKind.all.size * (finding.trial.suspects.first() else 0)
      + Int(finding.trial.kind()),
    0,
    most_findings(test_count),
  )
}
