// Lemmas for the promises of a search that explains a red run.
part of spoilers

proof fn findings_explain_red_run(search: Search, dependencies: [Dependency]) {
  require search.has_explained_red_run(), search.mirrors_findings(dependencies)
  claim search.explain_red_run(dependencies)

  prove every test, found in search.kind.findings() {
    every finding in found {
      finding.trial.test == test and (finding.is_cause() or finding.outcome == :failed)
    }
  }

  prove every test, found in search.kind.findings() {
    every finding in found {
      every dependency in dependencies {
        if search.describes(dependency, finding) and not search.kind.asks_about(test) {
          search.was_passed_on(dependency, dependencies)
        }
      }
    }
  } by {
    if search.describes(dependency, finding) and not search.kind.asks_about(test) {
      polluter_was_passed_on(search, dependencies, dependency, test, finding)
    }
  }

  prove every test in 0..search.names.size {
    search.history.flakes.has(test)
      or (search.account_for_failure(dependencies, test)
        and if search.kind.asks_about(test) {
          search.name_a_cause(dependencies, test) and search.name_spoilers(dependencies, test)
        })
  } by {
    if search.kind is :red_run(red) and not search.history.flakes.has(test) {
      prove search.mirrors(dependencies, test, red.findings[test])
      if search.kind.asks_about(test) {
        red.has_explained(search.history, search.options.repeats, test)
        a_cause_is_named(search, dependencies, test, red.findings[test])
        spoilers_are_named(search, dependencies, test, red.findings[test])
      } else {
        red.has_accounted_for(search.history.runs, search.options.repeats, test)
      }

      failure_is_accounted_for(search, dependencies, test, red.findings[test])
    }
  }
}

// Whether a test's dependencies describe just these findings.
spec fn Search.mirrors(self, dependencies: [Dependency], test: Int, found: [Finding]) -> Bool {
  name = @names.get(test) else return false
  (every finding in found {
    finding.trial.test == test
      and any dependency in dependencies { @describes(dependency, finding) }
  })
    and every dependency in dependencies {
      dependency.test != name or any finding in found { @describes(dependency, finding) }
    }
}

proof fn a_cause_is_named(search: Search, dependencies: [Dependency], test: Int, found: [Finding]) {
  spec runs = search.history.runs

  require search.mirrors(dependencies, test, found),
    explanation.are_in_shape(found, red_run_before(test, runs))
  require had_first_tries(test, runs, search.names.size), has_usual_run(runs, search.names.size)
  require was_seen(runs, test, :passed) == not found.is_empty()
  require if found.first() is some(first) {
    first.is_cause() and (first.outcome == :failed) == did_alone(runs, test, :passed)
  }

  claim search.name_a_cause(dependencies, test)

  first = found.first() else return
  prove every other in dependencies {
    if other.test == search.names[test] and other.role == :setup { search.describes(other, first) }
  }

  if dependencies.first_where(cause => search.describes(cause, first)) is some(cause) {
    prove every other in dependencies {
      if other.test == search.names[test] and other.role == :setup {
        other.culprits == cause.culprits
      }
    }
  }
}

proof fn spoilers_are_named(
  search: Search,
  dependencies: [Dependency],
  test: Int,
  found: [Finding],
) {
  spec before = red_run_before(test, search.history.runs)

  require search.mirrors(dependencies, test, found), explanation.are_in_shape(found, before)
  require every finding in found { not finding.trial.suspects.is_empty() }
  require if not found.is_empty() and has_in_order(before, setup_in(found)) {
    any finding in found { finding.outcome == :failed }
  }

  claim search.name_spoilers(dependencies, test)

  prove every setup in dependencies {
    if setup.role == :setup and search.has_run_whole(setup, test, before) {
      any spoiler in dependencies {
        spoiler.test == setup.test and spoiler.role == :setup_spoiler
      }
    }
  } by {
    if setup.role == :setup and search.has_run_whole(setup, test, before) {
      prove not found.is_empty() and search.describes(setup, found[0])
      names = before.map(other => search.names.get(other) else "")
      names_split_alike(search.names, before, names, found[0].trial.suspects, setup.culprits)
    }
  }
}

proof fn failure_is_accounted_for(
  search: Search,
  dependencies: [Dependency],
  test: Int,
  found: [Finding],
) {
  spec before = red_run_before(test, search.history.runs)

  require search.mirrors(dependencies, test, found), explanation.are_in_shape(found, before)
  require accounts_for_failure(test, found, search.history.runs)

  claim search.account_for_failure(dependencies, test)

  prove every other in 0..search.names.size {
    search.blame(dependencies, test, other) == is_blamed(found, other)
  }

  filter_same(
    before,
    other => not search.blame(dependencies, test, other),
    other => not is_blamed(found, other),
  )
}

proof fn polluter_was_passed_on(
  search: Search,
  dependencies: [Dependency],
  dependency: Dependency,
  test: Int,
  finding: Finding,
) {
  spec before = red_run_before(test, search.history.runs)

  require search.has_explained_red_run(), search.mirrors_findings(dependencies)
  require 0 <= test < search.names.size, not search.kind.asks_about(test)
  require search.kind.findings()[test].has(finding), search.describes(dependency, finding)

  claim search.was_passed_on(dependency, dependencies)

  names = before.map(other => search.names.get(other) else "")
  names_split_alike(search.names, before, names, finding.trial.suspects, dependency.culprits)
  prove search.has_run_whole(dependency, test, before)
  if search.kind is :red_run(red) {
    polluter_is_named(search, red, dependencies, finding.trial.suspects, dependency.culprits)
  }
}

proof fn polluter_is_named(
  search: Search,
  red: Explanation,
  dependencies: [Dependency],
  group: [Int],
  culprits: [Text],
) {
  require search.kind is :red_run(same) and identical(same, red),
    search.mirrors_findings(dependencies)
  require red.names_polluter(group, search.history), are_named(search.names, group, culprits)
  claim any own in dependencies {
    own.role == :polluter and own.culprits == culprits and search.is_asked_about(own.test)
  }

  // Without this, the proof takes a long search.
  prove every test in red.asked {
    every finding in red.findings[test] {
      every own in dependencies {
        if search.describes(own, finding) and finding.trial.suspects == group {
          own.culprits == culprits and search.is_asked_about(own.test)
        }
      }
    }
  }
}

proof fn findings_name_other_victims(search: Search, dependencies: [Dependency]) {
  require search.has_explained_red_run(), search.mirrors_findings(dependencies)
  require search.options.name_other_victims
  claim search.name_other_victims(dependencies)

  prove every asked, found in search.kind.findings() {
    every finding in found {
      every own in dependencies {
        every test in 0..search.names.size {
          if not search.history.flakes.has(asked)
              and search.describes(own, finding)
              and search.failed_after(own, test) {
            search.name_or_have_counterexample(dependencies, own.culprits, test)
          }
        }
      }
    }
  } by {
    if not search.history.flakes.has(asked)
        and search.describes(own, finding)
        and search.failed_after(own, test) {
      prove search.kind is :red_run(red) and red.victims.polluters.has(finding.trial.suspects)
      other_victim_is_named(search, dependencies, own, finding.trial.suspects, test)
    }
  }
}

proof fn other_victim_is_named(
  search: Search,
  dependencies: [Dependency],
  own: Dependency,
  group: [Int],
  test: Int,
) {
  spec before = red_run_before(test, search.history.runs)

  require search.has_explained_red_run(), search.mirrors_findings(dependencies)
  require search.options.name_other_victims, 0 <= test < search.names.size
  require search.kind is :red_run(red) and any same in red.victims.polluters { same == group }
  require are_named(search.names, group, own.culprits), search.failed_after(own, test)

  claim search.name_or_have_counterexample(dependencies, own.culprits, test)

  names = before.map(other => search.names.get(other) else "")
  names_split_alike(search.names, before, names, group, own.culprits)
  prove has_in_order(before, group)

  // Without this, the proof takes a long search.
  prove search.kind is :red_run(red)
    and red.victims.has_judged(test, red.findings[test], search.history.runs)
  prove own.culprits.map(name => search.names.find(name) else 0) == group
  prove has_counterexample(group, test, search.history.runs)
    or any finding in search.kind.findings()[test] {
      finding.is_polluter() and finding.trial.test == test and finding.trial.suspects == group
    }
}
