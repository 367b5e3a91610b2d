// A driver that checks the package's rules on every search that explains a red run.
import random
import spoilers { Options, Outcome, Report, Run, Search }
import ./suites { Test, finish, run_suite }

// A finished search's report, and all its runs from the red one on.
pub data Explained { report: Report, runs: List<Run> }

pub fn Explained.has_run_that_began(self, order: [Text]) -> Bool {
  @runs.any(run => run.order.starts_with(order))
}

// Explains the run of a pretend suite in the order `red`, in which some test has to fail.
pub fn explain_suite(
  suite: [Test],
  red: [Text],
  asked: [Text] = [],
  options: Options = Options {},
) -> Explained {
  var rng = random.new(1)
  outcomes = run_suite(suite, red, edit rng)
  names = suite.map(pretend => pretend.name)
  checked_explanation(
    names,
    red,
    outcomes,
    asked,
    options,
    order => run_suite(suite, order, edit rng),
  )
}

pub fn checked_explanation(
  names: [Text],
  red: [Text],
  outcomes: [Outcome],
  asked: [Text],
  options: Options,
  run: fn([Text]) -> List<Outcome>,
) -> Explained {
  var runs: List<Run> = [Run { number: 1, order: red.list(), outcomes: outcomes.list() }]
  search = Search.for_red_run(names, red, outcomes, asked, options)
  report = finish(search, names, options, edit runs, run)
  expect red == names or runs[1].order == names
  Explained { report, runs }
}
