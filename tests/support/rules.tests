// Holds a finished search's report against the runs that were recorded. This is a model of the
// package's rules, so it shares no code with the package.
import spoilers { Dependency, Options, Outcome, Report, Role, Run }

pub fn check_full_search(report: Report, runs: [Run], names: [Text], options: Options) {
  check_any_search(report, runs, names, options)
  expect report.not_looked_into.is_empty()
  check_pairs_come_first(runs, names, options)
  check_named_once(report.dependencies)
  check_nothing_dropped(report, runs, names)
  check_cancelers_are_named(report, runs)
  check_repairs(report, runs)
  check_never_passed(report, runs, names, names, options)
}

// The rules that both kinds of search share.
pub fn check_any_search(report: Report, runs: [Run], names: [Text], options: Options) {
  expect report.run_count == runs.size
  check_flaky(report, runs, names)
  check_dependencies(report, runs, options)
  check_each_culprit_is_needed(report, runs)
  check_groups(report, runs)
  check_suggestion(report, runs, names)
}

pub fn was_seen(runs: [Run], name: Str, outcome: Outcome) -> Bool {
  runs.any(run => run.outcome_of(name) == outcome)
}

pub fn up_to(run: Run, name: Str) -> [Text] {
  run.order[..(run.order.find_where(other => other == name) else panic("{name} didn't run"))]
}

fn check_evidence(runs: [Run], name: Str, passing: Run, failing: Run) {
  expect runs[passing.number - 1] == passing and passing.outcome_of(name) == :passed
  expect runs[failing.number - 1] == failing and failing.outcome_of(name) == :failed
}

// Narrowing runs a part of the suite, so the pairs have to be covered before the first such run.
fn check_pairs_come_first(runs: [Run], names: [Text], options: Options) {
  var pairs = Set<(Text, Text)>()
  for run in runs {
    if run.order.size < names.size { break }
    for at, later in run.order {
      start = if options.pairing == :back_to_back { max(at - 1, 0) } else { 0 }
      for earlier in run.order[start..at] { pairs.add((earlier, later)) }
    }
  }

  expect pairs.size == names.size * (names.size - 1)
}

fn check_flaky(report: Report, runs: [Run], names: [Text]) {
  var first_seen = Map<Text, Outcome>(), varied = Set<Text>()
  for run in runs {
    var so_far = ""
    for at, name in run.order {
      so_far.add("{name}\n")
      if first_seen.get_or_insert(so_far, run.outcomes[at]) != run.outcomes[at] { varied.add(name) }
    }
  }

  expect report.flaky.map(flaky => flaky.test) == names.filter(name => varied.has(name))
  for flaky in report.flaky {
    check_evidence(runs, flaky.test, flaky.passing, flaky.failing)
    expect up_to(flaky.passing, flaky.test) == up_to(flaky.failing, flaky.test)
  }
}

fn run_with_culprits(found: Dependency) -> Run {
  match found.role {
    :polluter | :setup_spoiler => found.failing
    :setup | :cleaner => found.passing
  }
}

fn check_dependencies(report: Report, runs: [Run], options: Options) {
  for found in report.dependencies {
    check_evidence(runs, found.test, found.passing, found.failing)
    expect not report.flaky.any(flaky => flaky.test == found.test)
    present = run_with_culprits(found).order
    absent = if present == found.passing.order { found.failing.order } else { found.passing.order }
    expect not found.culprits.is_empty()
    expect present.filter(name => found.culprits.has(name)) == found.culprits
    expect present.filter(name => not found.culprits.has(name)) == absent
    expect present.last() == found.test and absent == found.cancels + [found.test]
    expect found.cancels.is_empty() == (found.role is :polluter | :setup)
    expect runs.count(run => run.order == present) >= options.repeats
    expect runs.count(run => run.order == absent) >= options.repeats

    // It takes four turns for each to be run both before and after a run of the other.
    var turns = runs.map(run => run.order).filter(order => order == present or order == absent)
    turns.dedup()
    expect turns.size >= 4
  }
}

// With any one culprit left out, the test was run, and never did as it does with them all.
fn check_each_culprit_is_needed(report: Report, runs: [Run]) {
  for found in report.dependencies {
    present = run_with_culprits(found)
    for culprit in found.culprits {
      shorter = present.order.filter(name => name != culprit)
      tries = runs.filter(run => run.order == shorter)
      expect not tries.is_empty()
      expect tries.all(run => run.outcome_of(found.test) != present.outcome_of(found.test))
    }
  }
}

fn is_cause(found: Dependency) -> Bool { found.role is :polluter | :setup }

// The tests that ran ahead of the affected one, with the culprits among them.
fn earlier_tests(found: Dependency) -> List<Text> {
  up_to(run_with_culprits(found), found.test).list()
}

pub fn has_in_order(names: [Text], group: [Text]) -> Bool {
  names.filter(name => group.has(name)) == group
}

// Nobody is named twice in one role for the same test.
pub fn check_named_once(dependencies: [Dependency]) {
  var blamed = Set<(Text, Role, Text)>()
  for found in dependencies {
    for culprit in found.culprits {
      expect not blamed.has((found.test, found.role, culprit))
      blamed.add((found.test, found.role, culprit))
    }
  }
}

// A cleaner cancels a polluter or a spoiled setup that's in the report too, and a spoiler cancels a
// setup.
fn check_groups(report: Report, runs: [Run]) {
  for found in report.dependencies {
    passes_alone = runs.any(run => run.order[0] == found.test and run.outcomes[0] == :passed)
    canceled_role: Role = match found.role {
      :polluter | :setup => {
        expect passes_alone == (found.role == :polluter)
        continue
      }
      :cleaner => if passes_alone { :polluter } else { :setup_spoiler }
      :setup_spoiler => :setup
    }

    expect report.dependencies.any(other => {
      other.test == found.test
        and other.role == canceled_role
        and earlier_tests(other) == found.cancels
    })
  }
}

fn check_nothing_dropped(report: Report, runs: [Run], names: [Text]) {
  for name in names {
    is_reported = report.flaky.any(flaky => flaky.test == name)
      or report.dependencies.any(found => found.test == name)
    expect is_reported == (was_seen(runs, name, :passed) and was_seen(runs, name, :failed))
  }

  // Nor is a second cause: each result that isn't the test's own came after a named culprit.
  for name in Set.of(report.dependencies.map(found => found.test)) {
    causes = report.dependencies.filter(found => found.test == name and is_cause(found))
    changed: Outcome = if causes[0].role == :polluter { :failed } else { :passed }
    blamed = Set.of(causes.flat_map(cause => cause.culprits))
    for run in runs {
      if run.outcome_of(name) == changed { expect up_to(run, name).any(other => blamed.has(other)) }
    }
  }
}

// Wherever a polluter or a setup ran and had no effect, a test that's named as canceling one ran
// too.
fn check_cancelers_are_named(report: Report, runs: [Run]) {
  for cause in report.dependencies.filter(is_cause) {
    role: Role = if cause.role == :polluter { :cleaner } else { :setup_spoiler }
    cancelers = report.dependencies.filter(found => found.test == cause.test and found.role == role)
    blamed = Set.of(cancelers.flat_map(found => found.culprits))
    alone: Outcome = if cause.role == :polluter { :passed } else { :failed }
    for run in runs {
      if run.outcome_of(cause.test) != alone { continue }
      earlier = up_to(run, cause.test)
      if has_in_order(earlier, cause.culprits) { expect earlier.any(name => blamed.has(name)) }
    }
  }
}

// Wherever a test passed although its setup had been spoiled, another test that's named as its
// setup or cleaner had run too. No such cleaner is a setup by itself.
fn check_repairs(report: Report, runs: [Run]) {
  for spoiler in report.dependencies.filter(found => found.role == :setup_spoiler) {
    helpers = report.dependencies.filter(
      found => found.test == spoiler.test and found.role is :setup | :cleaner
    )
    spoiled = earlier_tests(spoiler)
    others = Set.of(helpers.flat_map(found => found.culprits).filter(name => not spoiled.has(name)))
    for run in runs {
      if run.outcome_of(spoiler.test) != :passed { continue }
      earlier = up_to(run, spoiler.test)
      if has_in_order(earlier, spoiled) { expect earlier.any(name => others.has(name)) }
    }

    for cleaner in helpers.filter(found => found.role == :cleaner and found.cancels == spoiled) {
      for group in [cleaner.culprits] + cleaner.culprits.map(name => List.filled(1, name)) {
        expect runs.any(
          run => run.order == group + [spoiler.test] and run.outcomes.last() == :failed
        )
      }
    }
  }
}

// No test is given up on until it has failed after each other test, in an order of just those two.
// The limit only lets off the latest of those that were asked about, and the report lists those.
pub fn check_never_passed(
  report: Report,
  runs: [Run],
  names: [Text],
  asked: [Text],
  options: Options,
) {
  expect report.never_passed == names.filter(name => not was_seen(runs, name, :passed))
  expect has_in_order(report.never_passed, report.not_tried)
  pairs = Set.of(runs.filter(run => run.order.size == 2).map(run => run.order))
  never_passed = report.never_passed.filter(name => asked.has(name))
  not_tried = report.not_tried.filter(name => asked.has(name))
  expect never_passed.ends_with(not_tried)
  tried = never_passed[..never_passed.size - not_tried.size]
  for name in tried {
    expect names.all(other => other == name or pairs.has([other, name]))
  }

  expect tried.size <= options.try_limit

  // Only a test that fails alone can have used up the limit.
  if not_tried.first() is some(first) {
    earlier = names[..(names.find(first) else panic("no test is named {first}"))]
    expect options.try_limit <= earlier.count(name => {
      asked.has(name) and runs.any(run => run.order[0] == name and run.outcomes[0] == :failed)
    })
  }
}

fn check_suggestion(report: Report, runs: [Run], names: [Text]) {
  (order, still_failing) = match report.suggestion {
    :safe(order) => (order, List<Text>())
    :best_found(order, failing) => (order, failing)
  }

  expect order.sorted() == names.sorted()
  expect still_failing.is_empty() == (report.suggestion is :safe(_))
  expect names.is_empty() or runs.any(run => run.order == order)
  var safe = List<Run>()
  for run in runs {
    if run.order.size < names.size { continue }
    failing = run.order.filter(name => {
      run.outcome_of(name) == :failed
        and (report.not_looked_into.has(name)
          or report.dependencies.any(found => found.test == name))
    })

    if failing.is_empty() { safe.push(run) }
    expect if run.order == order {
      failing == still_failing
    } else {
      failing.size >= still_failing.size
    }
  }

  // The usual order or else the last is chosen, from the safe ones that aren't doubtful if any are.
  sure = safe.filter(run => not is_doubtful(run, report, runs))
  choices = (if sure.is_empty() { safe } else { sure }).map(run => run.order)
  if choices.last() is some(last) {
    expect if choices.any(choice => choice == names) { order == names } else { order == last }
  }
}

// Whether a run has a flaky test that was never seen to pass after the same tests as there.
fn is_doubtful(run: Run, report: Report, runs: [Run]) -> Bool {
  report.flaky.any(flaky => {
    start = up_to(run, flaky.test) + [flaky.test]
    not runs.any(
      other => other.order.starts_with(start) and other.outcome_of(flaky.test) == :passed
    )
  })
}
