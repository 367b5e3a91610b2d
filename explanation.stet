// Explains why some tests failed in a red run. Unlike an investigation, it leaves every other
// result unexplained.
import ./blame {
  accounts_for_failure, blame_grows, is_blamed, leave_out_blamed, setup_in, setup_of, unblamed,
  unblamed_keep_their_order,
}
import ./history {
  History, Run, counted_in, did_after, did_alone, has_led, is_order, usual_order, was_seen,
}
import ./narrowing {
  Finding, Narrowing, Trial, all_but, are_in_order, builds_on, cause_fits, has_in_order,
  has_suspects, leave_out,
}
import ./proposal { Proposal }
import ./red_run { failed_in_red_run, red_run_before, red_run_order }
import ./victims { Victims }

pub type Explanation {
  // The tests that failed in the red run and are asked about, in their usual order.
  pub readonly asked: List<Int>,
  // For each test of the suite, what has been found to change its result.
  pub readonly findings: List<List<Finding>>,
  // For each test of the suite, how far that has come.
  stages: List<Stage>,
  // The polluters that are being passed on to the tests that aren't asked about. It starts empty.
  pub readonly victims: Victims,
}

type Stage = starting | looking | narrowing(Narrowing) | explained

pub fn Explanation.new(test_count: Size, asked: [Int]) -> Explanation {
  claim result.asked == asked and result.findings.size == test_count
  claim every test, found in result.findings {
    found.is_empty() and result.stages[test] is :starting
  }

  claim result.stages.size == test_count and identical(result.victims, Victims.new())

  Explanation {
    asked: asked.list(),
    findings: List.filled_by(test_count, _ => List<Finding>()),
    stages: List.filled_by(test_count, _ => Stage.starting),
    victims: Victims.new(),
  }
}

pub fn Explanation.other_tests(self) -> List<Int> {
  claim result == all_but(range_list(0, @findings.size), @asked)

  leave_out(usual_order(@findings.size), @asked)
}

// Goes as far as the history allows, and returns the order that it needs next. Returns none when
// each test that's asked about is explained, is flaky, or has never passed.
pub fn Explanation.advance(edit self, history: History, repeats: Int) -> Proposal? {
  proved require @is_sound(history.runs, repeats)
  proved require every run in history.runs { is_order(run.order, @findings.size) }
  claim terminates
  claim never panics
  claim @is_sound(history.runs, repeats)
  claim @asked == old @asked and @findings.size == old @findings.size
  claim identical(@victims, old @victims)
  claim if (old self).has_kept_up(history) { @has_kept_up(history) }
  claim if result is some(next) {
    is_order(next.order, @findings.size) and next.is_called_for(history.runs, max(repeats, 2))
  }

  claim result is not none or @is_done(history)

  test_count = @findings.size
  for test in @asked {
    invariant @findings.size == test_count and @is_sound(history.runs, repeats)

    next = explain(test, edit @stages[test], edit @findings[test], history, test_count, repeats)
      else continue
    if red_run.order_to_retry(history) is some(order) { return Proposal { order } }
    return next
  }

  none
}

// Does the same for one test.
fn explain(
  test: Int,
  edit stage: Stage,
  edit found: List<Finding>,
  history: History,
  test_count: Size,
  repeats: Int,
) -> Proposal? {
  proved require failed_in_red_run(test, history.runs)
  proved require every run in history.runs { is_order(run.order, test_count) }
  proved require is_on_track(test, stage, found, history.runs, test_count, repeats)
  claim terminates
  claim never panics
  claim is_on_track(test, stage, found, history.runs, test_count, repeats)
  claim if result is some(next) {
    is_order(next.order, test_count) and next.is_called_for(history.runs, max(repeats, 2))
  }

  claim result is not none or has_ended(test, stage, history)

  spec before = red_run_before(test, history.runs)
  while not history.is_flaky(test) {
    invariant is_on_track(test, stage, found, history.runs, test_count, repeats)
    decreases (
      if found.is_empty() { 1 } else { 0 },
      unblamed(before, found).size,
      steps_left(stage),
    )

    match edit stage {
      :starting => {
        if history.find([test]) is none { return Proposal { order: [test] } }
        if not history.has_passed(test) {
          order = after_all_others(test, test_count)
          if history.find(order) is none { return Proposal { order } }
        }

        stage = :looking
      }
      :looking => {
        // A test that has never passed stays at this stage, since any later run may show its setup.
        passed_after = try history.before_first_pass(test)
        if look(test, edit stage, found, passed_after, history) is some(order) {
          return Proposal { order }
        }
      }
      :narrowing(narrowing) => {
        if narrowing.advance(history, repeats) is some(next) {
          return counted_if_needed(next, history, repeats)
        }

        proof has_suspects(narrowing.finding, history)
        prove found.is_empty()
            or unblamed(before, found + [narrowing.finding]).size
              < unblamed(before, found).size by {
          prove narrowing.finding.trial.suspects.has(narrowing.finding.trial.suspects[0])
          blame_grows(before, found, narrowing.finding)
        }

        proof adding_keeps_shape(before, found, narrowing.finding)
        found.push(narrowing.finding)
        stage = :looking
      }
      :explained => break
    }
  }

  none
}

// Turns a check into one of its order's repeats, if that has any left, which saves a run later. A
// full search can't do this. It investigates each run that counts, in turn, so an early repeat
// would change what it finds. An explanation only looks into the red run.
fn counted_if_needed(take proposal: Proposal, history: History, repeats: Int) -> Proposal {
  claim result.order == old proposal.order
  claim result.is_check
    == (old proposal.is_check and counted_in(history.runs, result.order) >= repeats)

  if proposal.is_check and history.counted_runs(proposal.order) < repeats {
    proposal.is_check = false
  }

  proposal
}

// Returns the order that the test's next trial needs, or else moves on to the stage after that.
fn look(
  test: Int,
  edit stage: Stage,
  found: [Finding],
  passed_after: [Int],
  history: History,
) -> List<Int>? {
  spec before = red_run_before(test, history.runs)

  proved require can_be_tried(test, found, passed_after, history.runs)
    and not history.is_flaky(test)
  claim never panics
  claim if result is some(order) {
    counted_in(history.runs, order) < 2 and identical(stage, old stage)
  }

  claim result is not none or match stage {
    :starting | :looking => false
    :narrowing(narrowing) => narrowing.finding.trial.test == test
      and narrowing.finding.is_shown_by(history.runs)
      and narrowing.is_on_track(history.runs)
      and can_add(narrowing.finding, found, before)
    :explained => not found.is_empty() and accounts_for_failure(test, found, history.runs)
  }

  claim every test_count: Size {
    if is_order(red_run_order(history.runs), test_count)
        and is_order(passed_after + [test], test_count) {
      match result {
        some(order) => is_order(order, test_count)
        none => if stage is :narrowing(narrowing) { narrowing.finding.trial.fits(test_count) }
      }
    }
  }

  trial = next_trial(test, found, passed_after, history) else {
    stage = :explained
    return none
  }

  prove every test_count: Size {
    if trial.fits(test_count) { is_order(trial.tests_without(), test_count) }
  } by {
    cause_fits(trial, test_count)
  }

  // The test isn't flaky, so each of the trial's runs ends as any run that began like it did.
  proof history.is_steady_after(trial.earlier, test, :passed)
  proof history.is_steady_after(trial.cause, test, :passed)
  proof history.is_steady_after([], test, :failed)
  match trial.compare(history) {
    :needs_run(order) => return order
    :no_difference => {
      proof someone_is_blamed(test, found, history)
      stage = :explained
    }
    :difference(finding) => {
      prove if finding.outcome == :passed {
        found.is_empty()
      } else {
        trial.earlier == unblamed(before, found)
      }

      prove every suspect in trial.suspects { trial.earlier.has(suspect) }
      stage = :narrowing(Narrowing.new(finding))
    }
  }

  none
}

fn after_all_others(test: Int, test_count: Size) -> List<Int> {
  claim result == all_but(range_list(0, test_count), [test]) + [test]
  claim if 0 <= test < test_count { is_order(result, test_count) }

  leave_out(usual_order(test_count), [test]) + [test]
}

// A test that fails alone first gets one setup, from among the tests that it `passed_after`. Then
// any test is tried after the same tests as in the red run, less those that have been blamed. If it
// passes there, they account for its failure, and otherwise there's another to find. Returns none
// if its setup hadn't run, since that's reason enough.
fn next_trial(test: Int, found: [Finding], passed_after: [Int], history: History) -> Trial? {
  proved require can_be_tried(test, found, passed_after, history.runs)
  claim never panics
  claim every test_count: Size {
    if is_order(red_run_order(history.runs), test_count)
        and is_order(passed_after + [test], test_count) {
      if result is some(trial) { trial.fits(test_count) }
    }
  }

  claim (result is none) == not has_in_order(red_run_before(test, history.runs), setup_in(found))
  claim if result is some(trial) {
    trial.test == test
      and not trial.is_spoiled
      and trial.is_whole()
      and trial.cause == setup_in(found)
  }

  claim if result is some(trial) {
    (found.is_empty()
        and trial.earlier == passed_after
        and did_after(history.runs, [], test, :failed))
      or (trial.earlier == unblamed(red_run_before(test, history.runs), found)
        and did_after(history.runs, trial.cause, test, :passed))
  }

  if found.is_empty() and history.outcome_alone(test) == :failed {
    return Trial.new(passed_after, test)
  }

  before = red_run.tests_before(test, history)
  setup = setup_of(found)
  if not are_in_order(before, setup) { return none }
  proof passes_with_setup(test, found, history.runs)
  proof unblamed_keep_their_order(before, found, setup)
  rest = leave_out_blamed(before, found)

  // Without this, the proof takes a long search.
  prove every test_count: Size {
    if is_order(red_run_order(history.runs), test_count) { is_order(rest + [test], test_count) }
  } by {
    if is_order(red_run_order(history.runs), test_count) {
      prove is_order(before + [test], test_count)
      prove every other in rest { before.has(other) }
    }
  }

  Trial.new(rest, test, setup)
}

// Starts to pass on the polluters that are named now, unless it already has, and returns whether it
// started. Any earlier ones are taken back, since their tests may have turned out to be flaky.
pub fn Explanation.pass_on_polluters(edit self, history: History) -> Bool {
  proved require not history.runs.is_empty()
    and is_order(red_run_order(history.runs), @findings.size)
  proved require every test in @asked { 0 <= test < @findings.size }
  claim terminates
  claim never panics
  claim @asked == old @asked and @findings.size == old @findings.size
  claim every repeats: Int {
    if (old self).is_sound(history.runs, repeats) { @is_sound(history.runs, repeats) }
  }

  claim @is_done(history) == (old self).is_done(history)
  claim @passes_on_what_is_named(history) and @passes_on_all_that_is_named(history)
  claim if (old self).has_kept_up(history) { @has_kept_up(history) }
  claim result or identical(self, old self)

  polluters = @polluters(history)
  if polluters == @victims.polluters { return false }
  others = @other_tests()
  for done, test in others {
    invariant @findings.size == old @findings.size
    invariant every other, found in @findings {
      if others[..done].has(other) { found.is_empty() } else { found == (old @findings)[other] }
    }

    @findings[test].clear()
  }

  @victims = Victims.new(polluters, @other_failures(history))

  // Without these, the proof takes a long search.
  prove every test, found in @findings {
    if @asked.has(test) { found == (old @findings)[test] } else { found.is_empty() }
  }

  prove every test in @asked { not @victims.has_left(test) }
  prove every repeats: Int { @victims.is_sound(history.runs, @findings.size, repeats) }
  true
}

// Returns the order that's needed next to judge the polluters that are being passed on, if any is.
pub fn Explanation.judge_victims(edit self, history: History, repeats: Int) -> Proposal? {
  proved require @is_sound(history.runs, repeats)
  proved require every run in history.runs { is_order(run.order, @findings.size) }
  claim terminates
  claim never panics
  claim @is_sound(history.runs, repeats) and @is_done(history) == (old self).is_done(history)
  claim @asked == old @asked and @findings.size == old @findings.size
  claim @victims.polluters == old @victims.polluters
  claim if (old self).passes_on_what_is_named(history) { @passes_on_what_is_named(history) }
  claim if (old self).passes_on_all_that_is_named(history) { @passes_on_all_that_is_named(history) }
  claim if (old self).has_kept_up(history) { @has_kept_up(history) }
  claim result is not none or @has_judged_victims()
  claim if result is some(next) {
    is_order(next.order, @findings.size) and next.is_called_for(history.runs, max(repeats, 1))
  }

  @victims.advance(edit @findings, history, repeats)
}

// The tests that failed in the red run and aren't asked about, in its order.
fn Explanation.other_failures(self, history: History) -> List<Int> {
  proved require not history.runs.is_empty()
    and is_order(red_run_order(history.runs), @findings.size)
  claim never panics
  claim every test in result { 0 <= test < @findings.size }
  claim every test: Int {
    result.has(test) == (failed_in_red_run(test, history.runs) and not @asked.has(test))
  }

  leave_out(red_run.failed_tests(history), @asked)
}

// The different polluters that are named for the tests that are asked about.
fn Explanation.polluters(self, history: History) -> List<List<Int>> {
  proved require every test in @asked { 0 <= test < @findings.size }
  claim never panics
  claim every group in result { @names_polluter(group, history) }
  claim @names_no_polluter_but(result, history)

  found = @asked.filter(test => not history.is_flaky(test)).flat_map(test => @findings[test])
  groups = found.filter(finding => finding.is_polluter()).map(finding => finding.trial.suspects)

  // Without these, the proof takes a long search.
  prove every finding in found {
    any test in @asked {
      not history.flakes.has(test) and @findings[test].has(finding)
    }
  }

  prove every test in @asked {
    history.flakes.has(test) or every finding in @findings[test] { found.has(finding) }
  }

  different = Set.of(groups).keys()
  prove every group in groups { different.has(group) }
  different
}

// The rest of this file is only for proofs.

// Whether the runs bear out what has been found. A test that isn't asked about only has polluters
// that were passed on.
pub spec fn Explanation.is_sound(self, runs: [Run], repeats: Int) -> Bool {
  @stages.size == @findings.size
    and (every test in @asked { 0 <= test < @findings.size and failed_in_red_run(test, runs) })
    and @victims.is_sound(runs, @findings.size, repeats)
    and every test, found in @findings {
      if @asked.has(test) {
        is_on_track(test, @stages[test], found, runs, @findings.size, repeats)
          and not @victims.has_left(test)
      } else {
        @victims.has_passed_on(test, found, runs, @findings.size, repeats)
      }
    }
}

pub spec fn Explanation.passes_on_what_is_named(self, history: History) -> Bool {
  every group in @victims.polluters { @names_polluter(group, history) }
}

pub spec fn Explanation.passes_on_all_that_is_named(self, history: History) -> Bool {
  @names_no_polluter_but(@victims.polluters, history)
}

spec fn Explanation.names_no_polluter_but(self, groups: [List<Int>], history: History) -> Bool {
  every test in @asked {
    if not history.flakes.has(test) and @findings.get(test) is some(found) {
      every finding in found {
        if finding.is_polluter() { groups.has(finding.trial.suspects) }
      }
    }
  }
}

// Whether no other test that failed in the red run has been skipped.
pub spec fn Explanation.has_kept_up(self, history: History) -> Bool {
  opaque

  every test, found in @findings {
    if failed_in_red_run(test, history.runs) and not @asked.has(test) {
      @victims.has_come_to(test, found, history)
    }
  }
}

pub spec fn Explanation.has_judged_victims(self) -> Bool {
  every test in 0..@findings.size { not @victims.has_left(test) }
}

// Whether this is a polluter of a test that's asked about, and isn't flaky.
pub spec fn Explanation.names_polluter(self, group: [Int], history: History) -> Bool {
  any test in @asked {
    not history.flakes.has(test)
      and @findings.get(test) is some(found)
      and any finding in found { finding.is_polluter() and finding.trial.suspects == group }
  }
}

pub spec fn Explanation.is_done(self, history: History) -> Bool {
  every test in @asked {
    @stages.get(test) is some(stage) and has_ended(test, stage, history)
  }
}

spec fn has_ended(test: Int, stage: Stage, history: History) -> Bool {
  history.flakes.has(test)
    or stage is :explained
    or (stage is :looking and not was_seen(history.runs, test, :passed))
}

// Whether the runs bear out one test's findings, and its stage.
spec fn is_on_track(
  test: Int,
  stage: Stage,
  found: [Finding],
  runs: [Run],
  test_count: Int,
  repeats: Int,
) -> Bool {
  before = red_run_before(test, runs)
  are_in_shape(found, before)
    and (every finding in found {
      is_shown(finding, test, runs, test_count)
        and finding.is_settled(runs, repeats)
        and not finding.trial.suspects.is_empty()
    })
    and (stage is :starting or had_first_tries(test, runs, test_count))
    and match stage {
      :starting | :looking => true
      :narrowing(narrowing) => is_shown(narrowing.finding, test, runs, test_count)
        and narrowing.is_on_track(runs)
        and can_add(narrowing.finding, found, before)
      :explained => not found.is_empty() and accounts_for_failure(test, found, runs)
    }
}

spec fn can_be_tried(test: Int, found: [Finding], passed_after: [Int], runs: [Run]) -> Bool {
  failed_in_red_run(test, runs)
    and has_led(runs, test)
    and did_after(runs, passed_after, test, :passed)
    and are_in_shape(found, red_run_before(test, runs))
    and every finding in found { finding.trial.test == test and finding.is_shown_by(runs) }
}

spec fn is_shown(finding: Finding, test: Int, runs: [Run], test_count: Int) -> Bool {
  finding.trial.test == test and finding.trial.fits(test_count) and finding.is_shown_by(runs)
}

// Whether a test has been run alone, and has passed or been run after all the others.
pub spec fn had_first_tries(test: Int, runs: [Run], test_count: Int) -> Bool {
  has_led(runs, test)
    and (was_seen(runs, test, :passed) or any run in runs {
      run.order == all_but(range_list(0, test_count), [test]) + [test]
    })
}

// Whether these are polluters, or one setup and then its spoilers.
pub spec fn are_in_shape(found: [Finding], before: [Int]) -> Bool {
  every at, finding in found { has_shape(finding, at, setup_in(found), before) }
}

pub spec fn has_shape(finding: Finding, at: Int, setup: [Int], before: [Int]) -> Bool {
  not finding.trial.is_spoiled and match finding.outcome {
    :passed => at == 0 and finding.is_cause()
    :failed => finding.trial.cause == setup
      and has_in_order(before, setup)
      and every culprit in finding.trial.suspects { before.has(culprit) }
  }
}

spec fn can_add(finding: Finding, found: [Finding], before: [Int]) -> Bool {
  has_shape(finding, found.size, setup_in(found), before)
    and every culprit in finding.trial.suspects { not is_blamed(found, culprit) }
}

// A number that falls with each step of `explain` that doesn't make a finding.
spec fn steps_left(stage: Stage) -> Int {
  match stage {
    :starting => 2
    :looking => 1
    :narrowing(_) | :explained => 0
  }
}

proof fn adding_keeps_shape(before: [Int], found: [Finding], finding: Finding) {
  require are_in_shape(found, before), can_add(finding, found, before)
  claim are_in_shape(found + [finding], before)
}

// A test's first finding shows it passing after its setup, or alone if it has none.
proof fn passes_with_setup(test: Int, found: [Finding], runs: [Run]) {
  require are_in_shape(found, red_run_before(test, runs))
  require every finding in found { finding.trial.test == test and finding.is_shown_by(runs) }
  claim found.is_empty() or did_after(runs, setup_in(found), test, :passed)
}

pub proof fn Explanation.base_was_found(
  self,
  runs: [Run],
  repeats: Int,
  test: Int,
  finding: Finding,
) {
  require @is_sound(runs, repeats), 0 <= test < @findings.size, @findings[test].has(finding)
  claim finding.is_cause() or any base in @findings[test] { builds_on(finding, base) }

  first = @findings[test][0]
  prove finding.is_cause() or (first.is_cause() and first.trial.earlier == first.trial.suspects)
  prove finding.is_cause() or builds_on(finding, first)
}

// What a finished explanation has for a test that's asked about, and isn't flaky.
pub proof fn Explanation.has_explained(self, history: History, repeats: Int, test: Int) {
  spec runs = history.runs

  require @is_sound(runs, repeats),
    @is_done(history),
    @asked.has(test),
    not history.flakes.has(test)

  claim had_first_tries(test, runs, @findings.size)
  claim was_seen(runs, test, :passed) == not @findings[test].is_empty()
  claim if @findings[test].first() is some(first) {
    first.is_cause() and (first.outcome == :failed) == did_alone(runs, test, :passed)
  }

  claim are_in_shape(@findings[test], red_run_before(test, runs))
  claim accounts_for_failure(test, @findings[test], runs)
  claim if not @findings[test].is_empty()
      and has_in_order(red_run_before(test, runs), setup_in(@findings[test])) {
    any finding in @findings[test] { finding.outcome == :failed }
  }

  found = @findings[test]
  prove is_on_track(test, @stages[test], found, runs, @findings.size, repeats)
  first = found.first() else return
  passes_with_setup(test, found, runs)
  prove was_seen(runs, test, :passed)
  prove accounts_for_failure(test, found, runs)
  prove has_shape(first, 0, setup_in(found), red_run_before(test, runs))
  prove runs[first.run_without].order == [test]
  history.is_steady_alone(test)
  prove (first.outcome == :failed) == did_alone(runs, test, :passed)
  if has_in_order(red_run_before(test, runs), setup_in(found)) {
    someone_is_blamed(test, found, history)
  }
}

// The polluters that were passed on to a test account for its failure, as any others do.
pub proof fn Explanation.has_accounted_for(self, runs: [Run], repeats: Int, test: Int) {
  require @is_sound(runs, repeats), 0 <= test < @findings.size, not @asked.has(test)
  claim are_in_shape(@findings[test], red_run_before(test, runs))
  claim accounts_for_failure(test, @findings[test], runs)
}

// With nobody blamed, a test would have passed and failed after the same tests, and be flaky.
proof fn someone_is_blamed(test: Int, found: [Finding], history: History) {
  spec before = red_run_before(test, history.runs)

  require failed_in_red_run(test, history.runs), not history.flakes.has(test)
  require did_after(history.runs, unblamed(before, found), test, :passed)

  claim any finding in found { finding.outcome == :failed }

  if found.all(finding => finding.outcome == :passed) {
    prove every run in history.runs {
      if (before + [test]).is_prefix_of(run.order) { run.outcomes[before.size] == :failed }
    }
  }
}

// What the runs bear out, they still do when there's one more.
pub proof fn Explanation.stays_sound(self, runs: [Run], run: Run, repeats: Int) {
  require @is_sound(runs, repeats), not runs.is_empty()
  claim @is_sound(runs + [run], repeats)

  @victims.stays_sound(runs, run, @findings.size, repeats)
  prove every test, found in @findings {
    if @asked.has(test) {
      is_on_track(test, @stages[test], found, runs + [run], @findings.size, repeats)
    } else {
      @victims.has_passed_on(test, found, runs + [run], @findings.size, repeats)
    }
  } by {
    if @asked.has(test) {
      stays_on_track(test, @stages[test], found, runs, run, @findings.size, repeats)
    } else {
      @victims.stays_passed_on(test, found, runs, run, @findings.size, repeats)
    }
  }
}

pub proof fn Explanation.stays_kept_up(self, earlier: History, later: History) {
  require @has_kept_up(earlier), not earlier.runs.is_empty()
  require later.runs.last() is some(run) and later.runs == earlier.runs + [run]
  require every test, _ in earlier.flakes { later.flakes.has(test) }
  claim @has_kept_up(later)

  prove every test, found in @findings {
    if @victims.has_judged(test, found, earlier.runs) {
      @victims.has_judged(test, found, later.runs)
    }
  }
}

proof fn stays_on_track(
  test: Int,
  stage: Stage,
  found: [Finding],
  runs: [Run],
  run: Run,
  test_count: Int,
  repeats: Int,
) {
  require is_on_track(test, stage, found, runs, test_count, repeats), not runs.is_empty()
  claim is_on_track(test, stage, found, runs + [run], test_count, repeats)
}
