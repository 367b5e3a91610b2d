// A driver that checks the package's rules on every search that explains a red run.
import random
import spoilers { Options, Outcome, Report, Run, Search }
import ./suites {
  Step, Test, check_named_once, check_never_passed, finish, has_in_order, named, run_suite, up_to,
  was_seen,
}

// The tests of a pretend shop, by their names. One that's numbered, as in `total_2`, is like the
// one that isn't. Any others do nothing.
pub fn shop(names: [Text]) -> List<Test> {
  names.map(name => named(name, steps_of(name.cut('_').0)))
}

fn steps_of(name: Str) -> List<Step> {
  match name {
    "total" | "tax" | "vat" => [:needs_clear(0)]
    "sale" | "promo" => [:sets(0)]
    "reset" => [:clears(0)]
    "profile" | "orders" => [:needs_set(1)]
    "login" => [:sets(1)]
    "logout" => [:clears(1)]
    "broken" => [:needs_set(2)]
    "view" | "list" => [:needs_either_clear(3, 4)]
    "cache" => [:sets(3)]
    "edit" => [:sets(4)]
    else => []
  }
}

// A finished search's report, and all its runs from the red one on.
pub data Explained { report: Report, runs: List<Run> }

pub fn Explained.has_run_that_began(self, order: [Text]) -> Bool {
  @runs.any(run => run.order.starts_with(order))
}

// The printed report, without the runs that are its evidence.
pub fn Explained.headlines(self) -> Text {
  "{@report}".lines()
    .filter(line => not line.contains(" in run ") or line.starts_with("Flaky"))
    .join("\n")
}

// Explains the run of a pretend suite in the order `red`, in which some test has to fail.
pub fn explain_suite(
  suite: [Test],
  red: [Text],
  asked: [Text] = [],
  options: Options = Options {},
) -> Explained {
  var rng = random.new(1)
  outcomes = run_suite(suite, red, edit rng)
  names = suite.map(pretend => pretend.name)
  checked_explanation(
    names,
    red,
    outcomes,
    asked,
    options,
    order => run_suite(suite, order, edit rng),
  )
}

pub fn checked_explanation(
  names: [Text],
  red: [Text],
  outcomes: [Outcome],
  asked: [Text],
  options: Options,
  run: fn([Text]) -> List<Outcome>,
) -> Explained {
  var runs: List<Run> = [Run { number: 1, order: red.list(), outcomes: outcomes.list() }]
  search = Search.for_red_run(names, red, outcomes, asked, options)
  report = finish(search, names, options, edit runs, run)
  expect red == names or runs[1].order == names
  wanted = if asked.is_empty() {
    red.filter(name => runs[0].outcome_of(name) == :failed)
  } else {
    asked.list()
  }

  check_other_tests(report, runs, names.filter(name => not wanted.has(name)), options)
  for name in wanted { check_asked_test(report, runs, names, name) }
  check_blame(report, runs)
  check_never_passed(report, runs, names, wanted, options)
  Explained { report, runs }
}

fn check_asked_test(report: Report, runs: [Run], names: [Text], name: Text) {
  if report.flaky.any(flaky => flaky.test == name) { return }
  own = report.dependencies.filter(found => found.test == name)
  check_named_once(own)
  alone = runs.first_where(run => run.order == [name]) else panic("{name} wasn't run alone")
  if alone.outcome_of(name) == :passed {
    expect not own.is_empty() and own.all(found => found.role == :polluter)
  } else if was_seen(runs, name, :passed) {
    expect own[0].role == :setup and own[1..].all(found => found.role == :setup_spoiler)
    expect (own.size > 1) == has_in_order(up_to(runs[0], name), own[0].culprits)
  } else {
    expect runs.any(run => run.order.size == names.size and run.order.last() == name)
  }
}

// What's blamed ran before the test in the red run, which it then passed without.
fn check_blame(report: Report, runs: [Run]) {
  expect not report.dependencies.any(found => found.role == :cleaner)
  harmful = report.dependencies.filter(found => found.role is :polluter | :setup_spoiler)
  for name in Set.of(harmful.map(found => found.test)) {
    blamed = Set.of(harmful.filter(found => found.test == name).flat_map(found => found.culprits))
    before = up_to(runs[0], name)
    expect Set.of(before).has_all(blamed)
    rest = before.filter(other => not blamed.has(other)) + [name]
    expect runs.any(run => run.order.starts_with(rest) and run.outcome_of(name) == :passed)
  }
}

// The tests that weren't asked about get no dependencies, except for polluters that are passed on,
// but no failure of theirs is dropped.
fn check_other_tests(report: Report, runs: [Run], others: [Text], options: Options) {
  passed_on = report.dependencies.filter(found => others.has(found.test))
  expect options.name_other_victims or passed_on.is_empty()
  expect Set.of(passed_on.map(found => (found.test, found.culprits))).size == passed_on.size
  for found in passed_on {
    expect found.role == :polluter and runs[0].outcome_of(found.test) == :failed
    expect has_in_order(up_to(runs[0], found.test), found.culprits)
    expect report.dependencies.any(
      own => not others.has(own.test) and own.role == :polluter and own.culprits == found.culprits
    )
  }

  failed = others.filter(name => was_seen(runs, name, :failed))
  for name in failed {
    expect was_seen(runs, name, :passed)
      or (report.never_passed.has(name) and report.not_tried.has(name))
  }

  expect report.not_looked_into == failed.filter(name => {
    was_seen(runs, name, :passed)
      and not report.flaky.any(flaky => flaky.test == name)
      and not passed_on.any(found => found.test == name)
  })
}
