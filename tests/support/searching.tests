// Drives a search to its end, checks the package's rules on it, and reads its report.
import random
import spoilers { Options, Outcome, Report, Role, Run, Search }
import ./red_run_rules { check_red_run_search }
import ./rules { check_full_search }
import ./suites { Test, names_of, run_suite }

pub fn search_suite(suite: [Test], options: Options = Options {}, seed: u64 = 1) -> Report {
  var rng = random.new(seed)
  checked_search(names_of(suite), options, order => run_suite(suite, order, edit rng))
}

// Runs a whole search, and holds its report against a record of its own.
pub fn checked_search(names: [Text], options: Options, run: fn([Text]) -> List<Outcome>) -> Report {
  var runs = List<Run>()
  report = finish(Search.new(names, options), names, edit runs, run)
  check_full_search(report, runs, names, options)
  report
}

// A finished search's report, and all its runs from the red one on.
pub data Explained { report: Report, runs: List<Run> }

pub fn Explained.headlines(self) -> Text { headlines(@report) }

pub fn Explained.has_run_that_began(self, order: [Text]) -> Bool {
  @runs.any(run => run.order.starts_with(order))
}

// Explains the run of a pretend suite in the order `red`, in which some test has to fail.
pub fn explain_suite(
  suite: [Test],
  red: [Text],
  asked: [Text] = [],
  options: Options = Options {},
) -> Explained {
  var rng = random.new(1)
  outcomes = run_suite(suite, red, edit rng)
  checked_explanation(
    names_of(suite),
    red,
    outcomes,
    asked,
    options,
    order => run_suite(suite, order, edit rng),
  )
}

pub fn checked_explanation(
  names: [Text],
  red: [Text],
  outcomes: [Outcome],
  asked: [Text],
  options: Options,
  run: fn([Text]) -> List<Outcome>,
) -> Explained {
  var runs: List<Run> = [Run { number: 1, order: red.list(), outcomes: outcomes.list() }]
  search = Search.for_red_run(names, red, outcomes, asked, options)
  report = finish(search, names, edit runs, run)
  check_red_run_search(report, runs, names, asked, options)
  Explained { report, runs }
}

// Drives either kind of search to its end, checks each proposal, and adds to `runs`.
fn finish(
  take search: Search,
  names: [Text],
  edit runs: List<Run>,
  run: fn([Text]) -> List<Outcome>,
) -> Report {
  while search.next_order() is some(order) {
    expect Set.of(order).size == order.size and Set.of(names).has_all(Set.of(order))
    expect search.report() is none
    outcomes = run(order)
    search.record(order, outcomes)
    runs.push(Run { number: runs.size + 1, order, outcomes })
  }

  search.report() else panic("a finished search has a report")
}

// Drives a search to its end with no checks, which would be too slow for many large searches.
pub fn finish_unchecked(take search: Search, run: fn([Text]) -> List<Outcome>) -> Report {
  while search.next_order() is some(order) { search.record(order, run(order)) }
  search.report() else panic("a finished search has a report")
}

// The groups of tests that the report names for a test in one role, sorted, as in ["a", "b+c"].
pub fn culprits(report: Report, name: Str, role: Role) -> List<Text> {
  matching = report.dependencies.filter(found => found.test == name and found.role == role)
  matching.map(found => found.culprits.join("+")).sorted()
}

// The printed report, without the runs that are its evidence.
pub fn headlines(report: Report) -> Text {
  "{report}".lines()
    .filter(line => not line.contains(" in run ") or line.starts_with("Flaky"))
    .join("\n")
}
