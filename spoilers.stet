// Finds tests whose results depend on what ran before them.
//
// A Search proposes orders to run the tests in, and the caller records how they did. It runs
// nothing itself. Each order has to be run from a clean start, such as a new process and an empty
// database. A full search looks at the whole suite, and the other kind explains one red run.
//
// This file has the five calls, and promises.stet spells out what they claim. The module's other
// parts hold a search's state, choose its next order, build its report and prove those claims.

pub module

part promises, progress, scheduling, reporting
part proofs/any_search, proofs/full_search, proofs/red_run_search

import ./blame { accounts_for_failure, is_blamed, setup_in }
import ./ending
import ./explanation { Explanation, had_first_tries }
import ./history {
  History, counted_in, did_after, did_alone, has_led, is_order, took_turns, usual_order, was_seen,
}
import ./investigation { Investigation }
import ./narrowing {
  Finding, Trial, all_but, all_steady_findings, are_all_steady, are_runnable, has_in_order,
  steady_findings,
}
import ./pairs
import ./planner
import ./proposal { Proposal }
import ./red_run { failed_in_red_run, red_run_before }
import ./reordering {
  Reordering, only_broken_tests_are_left, only_need_setup, passes_all, safe_run_passes_all,
}
import ./report
import ./suggestion { best_run, is_doubtful, is_sure }
import ./tries { Tries }
import ./victims { has_counterexample }

pub type Outcome = history.Outcome
pub type Pairing = pairs.Pairing
pub type Report = report.Report
pub type Run = report.Run
pub type Flaky = report.Flaky
pub type Dependency = report.Dependency
pub type Role = report.Role
pub type Suggestion = report.Suggestion
pub type RedRunError = red_run.RedRunError

// It takes at least two runs of an order to tell whether a test is flaky.
pub type Repeats = Int where it >= 2

pub type TryLimit = Int where it >= 0

pub data Options {
  // Only a full search has opening orders.
  pairing: Pairing = :back_to_back,
  // How many times, at least, each of a dependency's two orders has to give the same result.
  repeats: Repeats = 5,
  // How many of the tests that haven't passed are tried after each other test, earliest first. For
  // a red run, it only counts those that are asked about.
  try_limit: TryLimit = 10,
  // For a red run, whether a polluter of a test that's asked about is also named for the others
  // that failed after it there, once a few runs have shown that it's their polluter too.
  name_other_victims: Bool = false,
}

// Two tests were given the same name, so their results couldn't be told apart.
pub data DuplicateTest { name: Text }

DuplicateTest is Shown {
  fn text(self) -> Text { "two tests are named {@name}" }
}

pub type RecordError =
  | already_finished
  | not_the_proposed_order
  | wrong_outcome_count(Int, Int)  // The number of tests in the order, and of outcomes.

RecordError is Shown {
  fn text(self) -> Text {
    match self {
      :already_finished => "the search has finished, and needs no more runs"
      :not_the_proposed_order => "the tests weren't run in the order that was proposed"
      :wrong_outcome_count(tests, outcomes) =>
        "got {outcomes.with_noun("outcome", "outcomes")} for {tests.with_noun("test", "tests")}"
    }
  }
}

// Starts a full search. Give the tests in the order that they usually run in.
pub fn Search.new(tests: [Text], options: Options = Options {}) -> Search fails DuplicateTest {
  claim terminates
  claim never panics
  claim succeeds == tests.all_distinct(name => name)
  claim if succeeds {
    result.names == tests and result.options == options and result.history.runs.is_empty()
  }

  claim if succeeds { result.kind is :full(_, _) }

  refuse_duplicates(tests)
  runs = History.new()
  var investigation = Investigation.new(tests.size), reordering: Reordering? = none
  var tries = Tries.new()
  proposal = propose(options, runs, edit investigation, edit reordering, edit tries)
  kind = SearchKind.full(investigation, reordering)
  Search { names: tests.list(), options, history: runs, kind, tries, proposal }
}

// Starts a search that explains just one failed run, which becomes its first. Give the tests in the
// order that they usually run in, and then that run's order and outcomes. It looks into the tests
// in `asked`, or if that's empty, all that failed.
pub fn Search.for_red_run(
  tests: [Text],
  order: [Text],
  outcomes: [Outcome],
  asked: [Text] = [],
  options: Options = Options {},
) -> Search fails DuplicateTest | RedRunError {
  claim terminates
  claim never panics
  claim succeeds
    == (tests.all_distinct(name => name)
      and red_run.is_red_run(tests, order, outcomes)
      and every name in asked { has_failed(order, outcomes, name) })
  claim if succeeds {
    result.names == tests
      and result.options == options
      and result.kind is :red_run(_)
      and result.history.runs.size == 1
      and are_named(tests, result.history.runs[0].order, order)
      and result.history.runs[0].outcomes == outcomes
  }

  claim if succeeds {
    every test, name in tests {
      result.kind.asks_about(test)
        == if asked.is_empty() { has_failed(order, outcomes, name) } else { asked.has(name) }
    }
  }

  refuse_duplicates(tests)
  red = red_run.read(tests, order, outcomes)
  prove every name: Text {
    red_run.has_failed(tests, red, name) == has_failed(order, outcomes, name)
  }

  var explanation = Explanation.new(tests.size, red_run.asked_tests(tests, red, asked))
  var runs = History.new(), tries = Tries.new(exempt: explanation.other_tests())
  runs.add(red)
  proposal = propose_for_red_run(options, runs, edit explanation, edit tries)
  kind = SearchKind.red_run(explanation)
  Search { names: tests.list(), options, history: runs, kind, tries, proposal }
}

fn refuse_duplicates(tests: [Text]) fails DuplicateTest {
  claim succeeds == tests.all_distinct(name => name)

  var seen = Set<Text>()
  for at, name in tests {
    invariant every other: Text { seen.has(other) == tests[..at].has(other) }

    if seen.has(name) { fail DuplicateTest { name } }
    seen.add(name)
  }
}

// Returns the tests to run next, in order, or none once the search has finished. It returns the
// same order until that's recorded.
pub fn Search.next_order(self) -> List<Text>? {
  claim terminates
  claim never panics
  claim (result is none) == (@proposal is none)
  claim if result is some(order) and @proposal is some(next) {
    are_named(@names, next.order, order)
  }

  claim if result is some(order) {
    order.all_distinct(name => name) and every name in order { @names.has(name) }
  }

  names_of(@names, (try @proposal).order)
}

// Records a run of the proposed order, with one outcome for each test. A refusal changes nothing.
pub fn Search.record(edit self, order: [Text], outcomes: [Outcome]) fails RecordError {
  claim terminates
  claim never panics
  claim succeeds
    == ((old self).next_order() is some(proposed)
      and order == proposed
      and outcomes.size == order.size)
  claim if fails { identical(self, old self) }
  claim @names == old @names and @options == old @options
  claim (@kind is :full(_, _)) == (old @kind is :full(_, _))
  claim every test in 0..@names.size { @kind.asks_about(test) == (old @kind).asks_about(test) }
  claim if succeeds {
    @history.runs.size == old @history.runs.size + 1
      and (old @history.runs).is_prefix_of(@history.runs)
      and @history.runs.last() is some(run)
      and are_named(@names, run.order, order)
      and run.outcomes == outcomes
  }

  Proposal { order: tests, is_check } = @proposal else fail :already_finished
  prove every test in tests { 0 <= test < @names.size }
  if order != names_of(@names, tests) { fail :not_the_proposed_order }
  if outcomes.size != order.size { fail :wrong_outcome_count(order.size, outcomes.size) }
  run = history.Run { order: tests, outcomes: outcomes.list(), is_check }
  proof @history.counts_first_run(tests)
  proof @kind.stays_sound(@history.runs, run, @options.repeats)
  @history.add(run)
  proof @kind.stays_kept_up(old @history, @history)
  @proposal = match edit @kind {
    :full(investigation, reordering) =>
      propose(@options, @history, edit investigation, edit reordering, edit @tries)
    :red_run(explanation) => propose_for_red_run(@options, @history, edit explanation, edit @tries)
  }
}

// Returns none until the search has finished, since a later run could still show that a test is
// flaky.
pub fn Search.report(self) -> Report? {
  claim terminates
  claim never panics
  claim (result is none) == (@proposal is not none)
  claim if result is some(found) { found.run_count == @history.runs.size }

  // Nobody is blamed without evidence.
  claim if result is some(found) { @are_borne_out(found.dependencies) }
  claim if result is some(found) { cancel_what_is_named(found.dependencies) }

  // A test that varies under an identical order is flaky.
  claim if result is some(found) { @lists_flaky(found.flaky) }

  // No failure is dropped.
  claim if result is some(found) { @drops_no_failure(found) }
  claim if result is some(found) { @lists_never_passed(found.never_passed) }
  claim if result is some(found) {
    @tried_the_rest(found.not_tried) and @keeps_limit(found.not_tried)
  }

  claim if result is some(found) {
    @lists_not_looked_into(found.not_looked_into, found.dependencies)
  }

  // The suggested order is the best that was run.
  claim if result is some(found) {
    @is_best(found.suggestion) and @avoids_doubt(found.suggestion)
  }

  claim if result is some(found) and @usual_order_works() {
    found.suggestion is :safe(order) and order == @names
  }

  // A full search names a possible reason for each result.
  claim if result is some(found) and @kind is :full(_, _) {
    @explain_each_result(found.dependencies)
      and @explain_each_lost_effect(found.dependencies)
      and @explain_each_repair(found.dependencies)
  }

  // What's blamed accounts for a red run.
  claim if result is some(found) and @kind is :red_run(_) { @explain_red_run(found.dependencies) }

  // A polluter is passed on to its other victims.
  claim if result is some(found) and @kind is :red_run(_) and @options.name_other_victims {
    @name_other_victims(found.dependencies)
  }

  if @proposal is not none { return none }
  dependencies = @dependencies()
  not_looked_into = @not_looked_into(dependencies)
  finished = Report {
    dependencies,
    flaky: @flaky_tests(),
    never_passed: names_of(@names, @history.never_passed(@names.size)),
    not_tried: @not_tried(),
    not_looked_into,
    suggestion: @suggestion(),
    run_count: @history.runs.size,
  }

  proof no_failure_is_dropped(self, finished)
  finished
}
