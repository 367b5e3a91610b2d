// Finds tests whose results depend on what ran before them.
//
// A Search proposes orders to run the tests in, and the caller records how they did. It runs
// nothing itself. Each order has to be run from a clean start, such as a new process and an empty
// database.

pub module

import ./history { History }
import ./investigation { Investigation }
import ./narrowing { Finding }
import ./pairs
import ./planner
import ./report

pub type Outcome = history.Outcome
pub type Pairing = pairs.Pairing
pub type Report = report.Report
pub type Run = report.Run
pub type Flaky = report.Flaky
pub type Dependency = report.Dependency
pub type Role = report.Role
pub type Suggestion = report.Suggestion

// It takes at least two runs of an order to tell whether a test is flaky.
pub type Repeats = Int where it >= 2

pub data Options {
  pairing: Pairing = :back_to_back,
  // How many times each of a dependency's two orders has to give the same result.
  repeats: Repeats = 5,
}

// Two tests were given the same name, so their results couldn't be told apart.
pub data DuplicateTest { name: Text }

DuplicateTest is Shown {
  fn text(self) -> Text { "two tests are named {@name}" }
}

pub type RecordError =
  | already_finished
  | not_the_proposed_order
  | wrong_outcome_count(Int, Int)  // The number of tests in the order, and of outcomes.

RecordError is Shown {
  fn text(self) -> Text {
    match self {
      :already_finished => "the search has finished, and needs no more runs"
      :not_the_proposed_order => "the tests weren't run in the order that was proposed"
      :wrong_outcome_count(tests, outcomes) =>
        "got {outcomes.with_noun("outcome", "outcomes")} for {tests.with_noun("test", "tests")}"
    }
  }
}

pub type Search {
  names: List<Text>,
  options: Options,
  history: History,
  investigation: Investigation,
  // The order that the caller is to run next. It's none once the search has finished.
  proposal: List<Int>?,
}

// Starts a search. Give the tests in the order that they usually run in.
pub fn Search.new(tests: [Text], options: Options = Options {}) -> Search fails DuplicateTest {
  var seen = Set<Text>()
  for name in tests {
    if seen.has(name) { fail DuplicateTest { name } }
    seen.add(name)
  }

  var search = Search {
    names: tests.list(),
    options,
    history: History.new(),
    investigation: Investigation.new(tests.size),
    proposal: none,
  }

  search.propose()
  search
}

// Returns the tests to run next, in order, or none once the search has finished. It returns the
// same order until that's recorded.
pub fn Search.next_order(self) -> List<Text>? { names_of(@names, try @proposal) }

// Records a run of the proposed order, with one outcome for each test. A refusal changes nothing.
pub fn Search.record(edit self, order: [Text], outcomes: [Outcome]) fails RecordError {
  proposal = @proposal else fail :already_finished
  if order != names_of(@names, proposal) { fail :not_the_proposed_order }
  if outcomes.size != order.size { fail :wrong_outcome_count(order.size, outcomes.size) }
  @history.add(history.Run { order: proposal, outcomes: outcomes.list() })
  @propose()
}

fn Search.propose(edit self) {
  done = @history.runs.size
  @proposal = if done < pairs.order_count(@options.pairing, @names.size) {
    pairs.order(@options.pairing, @names.size, done)
  } else {
    @investigation.advance(@history, @options.repeats) else @order_to_verify()
  }
}

// Returns a planned order that's still to be tried, unless the caller's own order is safe. If that
// run shows a new dependency, there will be another plan.
fn Search.order_to_verify(self) -> List<Int>? {
  given = try @history.runs.first()
  if @history.avoidable_failures(given).is_empty() { return none }
  order = planner.plan(List.filled_by(@names.size, test => @steady_findings(test).list()))
  if @history.find(order) is none { order } else { none }
}

// A flaky test blames nobody, even if it had findings before it was seen to vary.
fn Search.steady_findings(self, test: Int) -> [Finding] {
  if @history.is_flaky(test) { [] } else { @investigation.findings[test] }
}

// Returns none until the search has finished, since a later run could still show that a test is
// flaky.
pub fn Search.report(self) -> Report? {
  if @proposal is not none { return none }
  tests = List.filled_by(@names.size, test => test)
  Report {
    dependencies: tests.flat_map(
      test => @steady_findings(test).map(finding => @dependency(finding))
    ),
    flaky: tests.filter_map(test => @flaky(test)),
    never_passed: names_of(@names, tests.filter(test => not @history.has_passed(test))),
    suggestion: @suggestion(),
    run_count: @history.runs.size,
  }
}

// Chooses among the runs of the whole suite. A tie goes to the caller's own order, and then to the
// latest, which is normally the planned one.
fn Search.suggestion(self) -> Suggestion {
  if @names.is_empty() { return :safe([]) }
  places = List.filled_by(@history.runs.size, place => place)
  whole = places.filter(place => @history.runs[place].order.size == @names.size)
  best = whole.min_by(
    place => (@history.avoidable_failures(@history.runs[place]).size, place != 0, -place)
  ) else panic("the first run has every test")
  order = names_of(@names, @history.runs[best].order)
  failures = @history.avoidable_failures(@history.runs[best])
  if failures.is_empty() { :safe(order) } else { :best_found(order, names_of(@names, failures)) }
}

fn Search.dependency(self, finding: Finding) -> Dependency {
  (passing, failing) = match finding.outcome {
    :passed => (finding.run_with, finding.run_without)
    :failed => (finding.run_without, finding.run_with)
  }

  Dependency {
    test: @names[finding.trial.test],
    role: report.role_of(finding.is_cause(), finding.outcome),
    culprits: names_of(@names, finding.trial.suspects),
    cancels: names_of(@names, finding.trial.ahead + finding.trial.behind),
    passing: @run(passing),
    failing: @run(failing),
  }
}

fn Search.flaky(self, test: Int) -> Flaky? {
  flake = try @history.flakes.get(test)
  Flaky { test: @names[test], passing: @run(flake.passing_run), failing: @run(flake.failing_run) }
}

fn Search.run(self, place: Size) -> Run {
  run = @history.runs[place]
  Run { number: place + 1, order: names_of(@names, run.order), outcomes: run.outcomes }
}

fn names_of(names: [Text], tests: [Int]) -> List<Text> { tests.map(test => names[test]) }
