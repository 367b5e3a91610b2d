// Finds tests whose results depend on what ran before them.
//
// A Search proposes orders to run the tests in, and the caller records how they did. It runs
// nothing itself. Each order has to be run from a clean start, such as a new process and an empty
// database.

pub module

import ./history { History, is_order }
import ./investigation { Investigation }
import ./narrowing { Finding }
import ./pairs
import ./planner
import ./report

pub type Outcome = history.Outcome
pub type Pairing = pairs.Pairing
pub type Report = report.Report
pub type Run = report.Run
pub type Flaky = report.Flaky
pub type Dependency = report.Dependency
pub type Role = report.Role
pub type Suggestion = report.Suggestion

// It takes at least two runs of an order to tell whether a test is flaky.
pub type Repeats = Int where it >= 2

pub data Options {
  pairing: Pairing = :back_to_back,
  // How many times each of a dependency's two orders has to give the same result.
  repeats: Repeats = 5,
}

// Two tests were given the same name, so their results couldn't be told apart.
pub data DuplicateTest { name: Text }

DuplicateTest is Shown {
  fn text(self) -> Text { "two tests are named {@name}" }
}

pub type RecordError =
  | already_finished
  | not_the_proposed_order
  | wrong_outcome_count(Int, Int)  // The number of tests in the order, and of outcomes.

RecordError is Shown {
  fn text(self) -> Text {
    match self {
      :already_finished => "the search has finished, and needs no more runs"
      :not_the_proposed_order => "the tests weren't run in the order that was proposed"
      :wrong_outcome_count(tests, outcomes) =>
        "got {outcomes.with_noun("outcome", "outcomes")} for {tests.with_noun("test", "tests")}"
    }
  }
}

pub type Search {
  names: List<Text>,
  options: Options,
  history: History,
  investigation: Investigation,
  // The order that the caller is to run next. It's none once the search has finished.
  proposal: List<Int>?,
}
  claim @names.all_distinct(name => name)
  claim if @proposal is some(order) { is_order(order, @names.size) }
  claim every run in @history.runs { is_order(run.order, @names.size) }
  claim @investigation.findings.size == @names.size and @investigation.is_sound(@history.runs)
  // Nothing is proposed ahead of the opening orders.
  claim if @history.runs.size < pairs.order_count(@options.pairing, @names.size) {
    @proposal == pairs.order(@options.pairing, @names.size, @history.runs.size)
  }

// Starts a search. Give the tests in the order that they usually run in.
pub fn Search.new(tests: [Text], options: Options = Options {}) -> Search fails DuplicateTest {
  claim succeeds == tests.all_distinct(name => name)
  claim if succeeds {
    result.names == tests and result.options == options and result.history.runs.is_empty()
  }

  var seen = Set<Text>()
  for at, name in tests {
    invariant tests[..at].all_distinct(other => other)
    invariant every other: Text { seen.has(other) == tests[..at].has(other) }

    if seen.has(name) { fail DuplicateTest { name } }
    seen.add(name)
  }

  runs = History.new()
  var investigation = Investigation.new(tests.size)
  proposal = propose(options, runs, edit investigation)
  Search { names: tests.list(), options, history: runs, investigation, proposal }
}

// Returns the tests to run next, in order, or none once the search has finished. It returns the
// same order until that's recorded.
pub fn Search.next_order(self) -> List<Text>? {
  claim (result is none) == (@proposal is none)
  claim if result is some(order) {
    order.all_distinct(name => name) and every name in order { @names.has(name) }
  }

  names_of(@names, try @proposal)
}

// Records a run of the proposed order, with one outcome for each test. A refusal changes nothing.
pub fn Search.record(edit self, order: [Text], outcomes: [Outcome]) fails RecordError {
  claim succeeds
    == ((old self).next_order() is some(proposed)
      and order == proposed
      and outcomes.size == order.size)
  claim if fails { identical(self, old self) }
  claim @names == old @names and @options == old @options
  claim if succeeds {
    @history.runs.size == old @history.runs.size + 1
      and (old @history.runs).is_prefix_of(@history.runs)
      and @history.runs.last() is some(run)
      and are_named(@names, run.order, order)
      and run.outcomes == outcomes
  }

  proposal = @proposal else fail :already_finished
  if order != names_of(@names, proposal) { fail :not_the_proposed_order }
  if outcomes.size != order.size { fail :wrong_outcome_count(order.size, outcomes.size) }
  @history.add(history.Run { order: proposal, outcomes: outcomes.list() })
  @proposal = propose(@options, @history, edit @investigation)
}

// The opening orders come first, then those that explain a difference, and then the planned order.
// If that shows a new difference, it's explained too, and there's another plan.
fn propose(options: Options, past: History, edit investigation: Investigation) -> List<Int>? {
  proved require investigation.is_sound(past.runs)
  proved require every run in past.runs { is_order(run.order, investigation.findings.size) }
  claim investigation.is_sound(past.runs)
  claim investigation.findings.size == old investigation.findings.size
  claim if result is some(order) { is_order(order, investigation.findings.size) }
  claim if past.runs.size < pairs.order_count(options.pairing, investigation.findings.size) {
    result == pairs.order(options.pairing, investigation.findings.size, past.runs.size)
  }

  test_count = investigation.findings.size
  if past.runs.size < pairs.order_count(options.pairing, test_count) {
    return pairs.order(options.pairing, test_count, past.runs.size)
  }

  if investigation.advance(past, options.repeats) is some(order) { return order }

  // There's no need for a plan if the caller's own order is safe.
  if past.avoidable_failures(try past.runs.first()).is_empty() { return none }
  planned = planner.plan(investigation.steady_findings(past))
  if past.find(planned) is none { planned } else { none }
}

// Returns none until the search has finished, since a later run could still show that a test is
// flaky.
pub fn Search.report(self) -> Report? {
  if @proposal is not none { return none }
  tests = List.filled_by(@names.size, test => test)
  Report {
    dependencies: @investigation.steady_findings(@history)
      .flatten()
      .map(finding => @dependency(finding)),
    flaky: tests.filter_map(test => @flaky(test)),
    never_passed: names_of(@names, tests.filter(test => not @history.has_passed(test))),
    suggestion: @suggestion(),
    run_count: @history.runs.size,
  }
}

// Chooses among the runs of the whole suite. A tie goes to the caller's own order, and then to the
// latest, which is normally the planned one.
fn Search.suggestion(self) -> Suggestion {
  if @names.is_empty() { return :safe([]) }
  places = List.filled_by(@history.runs.size, place => place)
  whole = places.filter(place => @history.runs[place].order.size == @names.size)
  best = whole.min_by(
    place => (@history.avoidable_failures(@history.runs[place]).size, place != 0, -place)
  ) else panic("the first run has every test")
  order = names_of(@names, @history.runs[best].order)
  failures = @history.avoidable_failures(@history.runs[best])
  if failures.is_empty() { :safe(order) } else { :best_found(order, names_of(@names, failures)) }
}

fn Search.dependency(self, finding: Finding) -> Dependency {
  (passing, failing) = match finding.outcome {
    :passed => (finding.run_with, finding.run_without)
    :failed => (finding.run_without, finding.run_with)
  }

  Dependency {
    test: @names[finding.trial.test],
    role: report.role_of(finding.is_cause(), finding.outcome),
    culprits: names_of(@names, finding.trial.suspects),
    cancels: names_of(@names, finding.trial.ahead + finding.trial.behind),
    passing: @run(passing),
    failing: @run(failing),
  }
}

fn Search.flaky(self, test: Int) -> Flaky? {
  flake = try @history.flakes.get(test)
  Flaky { test: @names[test], passing: @run(flake.passing_run), failing: @run(flake.failing_run) }
}

fn Search.run(self, place: Size) -> Run {
  run = @history.runs[place]
  Run { number: place + 1, order: names_of(@names, run.order), outcomes: run.outcomes }
}

fn names_of(names: [Text], tests: [Int]) -> List<Text> {
  claim are_named(names, tests, result)

  tests.map(test => names[test])
}

// The rest of this file is only for proofs.

spec fn are_named(names: [Text], tests: [Int], given: [Text]) -> Bool {
  given.size == tests.size
    and every at, test in tests { 0 <= test < names.size and given[at] == names[test] }
}
