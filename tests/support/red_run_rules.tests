// The rules that are only for a search which explains a red run. That's the first of `runs`.
import spoilers { Options, Report, Run }
import ./rules {
  check_any_search, check_named_once, check_never_passed, has_in_order, up_to, was_seen,
}

pub fn check_red_run_search(
  report: Report,
  runs: [Run],
  names: [Text],
  asked: [Text],
  options: Options,
) {
  check_any_search(report, runs, names, options)
  red = runs[0].order
  expect red == names or runs[1].order == names
  wanted = if asked.is_empty() {
    red.filter(name => runs[0].outcome_of(name) == :failed)
  } else {
    asked.list()
  }

  check_other_tests(report, runs, names.filter(name => not wanted.has(name)), options)
  for name in wanted { check_asked_test(report, runs, names, name) }
  check_blame(report, runs)
  check_never_passed(report, runs, names, wanted, options)
}

fn check_asked_test(report: Report, runs: [Run], names: [Text], name: Text) {
  if report.flaky.any(flaky => flaky.test == name) { return }
  own = report.dependencies.filter(found => found.test == name)
  check_named_once(own)
  alone = runs.first_where(run => run.order == [name]) else panic("{name} wasn't run alone")
  if alone.outcome_of(name) == :passed {
    expect not own.is_empty() and own.all(found => found.role == :polluter)
  } else if was_seen(runs, name, :passed) {
    expect own[0].role == :setup and own[1..].all(found => found.role == :setup_spoiler)
    expect (own.size > 1) == has_in_order(up_to(runs[0], name), own[0].culprits)
  } else {
    expect runs.any(run => run.order.size == names.size and run.order.last() == name)
  }
}

// What's blamed ran before the test in the red run, which it then passed without.
fn check_blame(report: Report, runs: [Run]) {
  expect not report.dependencies.any(found => found.role == :cleaner)
  harmful = report.dependencies.filter(found => found.role is :polluter | :setup_spoiler)
  for name in Set.of(harmful.map(found => found.test)) {
    blamed = Set.of(harmful.filter(found => found.test == name).flat_map(found => found.culprits))
    before = up_to(runs[0], name)
    expect Set.of(before).has_all(blamed)
    rest = before.filter(other => not blamed.has(other)) + [name]
    expect runs.any(run => run.order.starts_with(rest) and run.outcome_of(name) == :passed)
  }
}

// The tests that weren't asked about get no dependencies, except for polluters that are passed on,
// but no failure of theirs is dropped.
fn check_other_tests(report: Report, runs: [Run], others: [Text], options: Options) {
  passed_on = report.dependencies.filter(found => others.has(found.test))
  expect options.name_other_victims or passed_on.is_empty()
  expect Set.of(passed_on.map(found => (found.test, found.culprits))).size == passed_on.size
  for found in passed_on {
    expect found.role == :polluter and runs[0].outcome_of(found.test) == :failed
    expect has_in_order(up_to(runs[0], found.test), found.culprits)
    expect report.dependencies.any(
      own => not others.has(own.test) and own.role == :polluter and own.culprits == found.culprits
    )
  }

  failed = others.filter(name => was_seen(runs, name, :failed))
  for name in failed {
    expect was_seen(runs, name, :passed)
      or (report.never_passed.has(name) and report.not_tried.has(name))
  }

  expect report.not_looked_into == failed.filter(name => {
    was_seen(runs, name, :passed)
      and not report.flaky.any(flaky => flaky.test == name)
      and not passed_on.any(found => found.test == name)
  })
}
