// Lemmas for the promises that both kinds of search make. The code works with findings and test
// numbers, and these carry what it knows over to the report's dependencies and names.
part of spoilers

spec fn Search.describes(self, dependency: Dependency, finding: Finding) -> Bool {
  @names.get(finding.trial.test) == dependency.test
    and are_named(@names, finding.trial.suspects, dependency.culprits)
    and (dependency.role is :polluter | :setup) == finding.is_cause()
    and (dependency.role is :setup | :cleaner) == (finding.outcome == :passed)
    and are_named(@names, finding.trial.cause, dependency.cancels)
    and are_named(@names, finding.trial.earlier, earlier_tests(dependency))
}

spec fn Search.has_finding(self, dependency: Dependency) -> Bool {
  any test, found in @kind.findings() {
    not @history.flakes.has(test) and any finding in found { @describes(dependency, finding) }
  }
}

// Whether the dependencies describe just the findings of the tests that aren't flaky.
spec fn Search.mirrors_findings(self, dependencies: [Dependency]) -> Bool {
  (every dependency in dependencies { @has_finding(dependency) })
    and every test, found in @kind.findings() {
      every finding in found {
        @history.is_flaky(test)
          or any dependency in dependencies { @describes(dependency, finding) }
      }
    }
}

proof fn dependencies_mirror_findings(
  search: Search,
  listed: [Finding],
  dependencies: [Dependency],
) {
  require are_all_steady(listed, search.kind.findings(), search.history)
  require dependencies.size == listed.size
  require every at, finding in listed { search.describes(dependencies[at], finding) }
  claim search.mirrors_findings(dependencies)
}

// Since no two tests have the same name, a group can be picked out of an order by name.
proof fn names_split_alike(
  names: [Text],
  tests: [Int],
  given: [Text],
  group: [Int],
  named: [Text],
) {
  require names.all_distinct(name => name),
    are_named(names, tests, given),
    are_named(names, group, named)
  claim are_named(
    names,
    tests.filter(test => group.has(test)),
    given.filter(name => named.has(name)),
  )
  claim are_named(names, all_but(tests, group), given.filter(name => not named.has(name)))

  if tests.is_empty() { return }
  last = tests.size - 1
  names_split_alike(names, tests[..last], given[..last], group, named)
}

proof fn orders_differ_by_culprits(
  names: [Text],
  trial: Trial,
  present: [Text],
  absent: [Text],
  culprits: [Text],
) {
  require names.all_distinct(name => name), trial.fits(names.size)
  require are_named(names, trial.tests_with(), present),
    are_named(names, trial.tests_without(), absent)
  require are_named(names, trial.suspects, culprits)
  claim differ_by(present, absent, culprits)

  names_split_alike(names, trial.tests_with(), present, trial.suspects, culprits)
  filter_same(trial.earlier, test => trial.suspects.has(test), test => not trial.cause.has(test))
  filter_same(trial.earlier, test => not trial.suspects.has(test), test => trial.cause.has(test))
  prove not trial.suspects.has(trial.test)
}

proof fn needed_suspects_are_needed_culprits(
  search: Search,
  finding: Finding,
  dependency: Dependency,
) {
  spec trial = finding.trial
  spec present = run_with_culprits(dependency)

  require trial.fits(search.names.size), search.describes(dependency, finding)
  require are_named(search.names, trial.cause, dependency.cancels)
  require are_named(search.names, trial.tests_with(), present.order),
    present.outcomes.last() == finding.outcome
  require every at in 0..trial.suspects.size { finding.needs_suspect(search.history.runs, at) }

  claim search.needs_each_culprit(dependency)

  prove every at, culprit in dependency.culprits {
    are_named(
      search.names,
      all_but(trial.earlier, [trial.suspects[at]]) + [trial.test],
      present.order.filter(name => name != culprit),
    )
  } by {
    suspect = trial.suspects[at]
    names_split_alike(search.names, trial.tests_with(), present.order, [suspect], [culprit])
    filter_same(present.order, name => name != culprit, name => not [culprit].has(name))
    prove all_but(trial.tests_with(), [suspect]) == all_but(trial.earlier, [suspect]) + [trial.test]
  }
}

proof fn findings_cancel_what_is_named(search: Search, dependencies: [Dependency]) {
  require search.mirrors_findings(dependencies)
  claim cancel_what_is_named(dependencies)

  prove every test, found in search.kind.findings() {
    every finding in found {
      every dependency in dependencies {
        if not search.history.flakes.has(test)
            and not finding.is_cause()
            and search.describes(dependency, finding) {
          any other in dependencies { cancels(dependency, other) }
        }
      }
    }
  } by {
    if not search.history.flakes.has(test)
        and not finding.is_cause()
        and search.describes(dependency, finding) {
      base_was_found(search, test, finding)
    }
  }
}

proof fn base_was_found(search: Search, test: Int, finding: Finding) {
  require 0 <= test < search.names.size, search.kind.findings()[test].has(finding)
  require not search.history.flakes.has(test), not finding.is_cause()
  claim any base in search.kind.findings()[test] { narrowing.builds_on(finding, base) }

  match search.kind {
    :full(full, _) => full.base_was_found(search.history, test, finding)
    :red_run(red) => red.base_was_found(search.history.runs, search.options.repeats, test, finding)
  }
}

spec fn Search.are_recorded(self, runs: Map<Size, Frozen<Run>>) -> Bool {
  every place, run in runs { run.number == place + 1 and @has_recorded(run.value) }
}

proof fn no_failure_is_dropped(search: Search, found: Report) {
  require search.lists_flaky(found.flaky), search.lists_never_passed(found.never_passed)
  require search.lists_not_looked_into(found.not_looked_into, found.dependencies)
  require search.explain_each_result(found.dependencies)
    or search.explain_red_run(found.dependencies)
  claim search.drops_no_failure(found)

  prove every test in 0..search.names.size {
    search.history.flakes.has(test)
      or not (did_alone(search.history.runs, test, :passed)
        and did_alone(search.history.runs, test, :failed))
  } by {
    if not search.history.flakes.has(test) { search.history.is_steady_alone(test) }
  }

  prove every test, name in search.names {
    if search.history.is_affected(test) and not search.kind.asks_about(test) {
      found.not_looked_into.has(name) or search.name_any(found.dependencies, test)
    }
  }
}

proof fn usual_order_has_run(search: Search) {
  require search.proposal is none, not search.names.is_empty()
  claim has_usual_run(search.history.runs, search.names.size)

  if search.kind is :full(_, _) {
    pairs.first_order_is_usual(
      search.history.runs[0].order,
      search.options.pairing,
      search.names.size,
    )
  }
}

// The two orders took turns, so a stretch with just one result can't hold all the runs of either.
proof fn evidence_outlasts_outage(
  search: Search,
  dependency: Dependency,
  start: Int,
  end: Int,
  outcome: Outcome,
) {
  spec runs = search.history.runs

  require search.are_borne_out([dependency]),
    search.had_one_outcome(dependency.test, start, end, outcome)

  claim search.was_seen_outside(dependency.passing, start, end)
    and search.was_seen_outside(dependency.failing, start, end)

  prove search.has_evidence(dependency) and not search.is_flaky(dependency.test)
  (passing, failing) = (runs[dependency.passing.number - 1], runs[dependency.failing.number - 1])
  prove took_turns(runs, passing.order, failing.order)
  search.history.ends_alike(passing)
  search.history.ends_alike(failing)
}
