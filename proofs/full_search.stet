// Lemmas for the promises of a full search.
part of spoilers

proof fn findings_explain_each_result(search: Search, dependencies: [Dependency]) {
  require search.has_explained_all(), search.mirrors_findings(dependencies)
  claim search.explain_each_result(dependencies)

  prove every run in search.history.runs {
    every at, test in run.order {
      search.history.flakes.has(test)
        or did_alone(search.history.runs, test, run.outcomes[at])
        or any dependency in dependencies {
          dependency.role is :polluter | :setup
            and search.blames_one_of(dependency, test, run.order[..at])
        }
    }
  } by {
    cause_is_named(search, dependencies, test, run.order[..at])
  }
}

proof fn cause_is_named(search: Search, dependencies: [Dependency], test: Int, earlier: [Int]) {
  require search.mirrors_findings(dependencies), 0 <= test < search.names.size
  claim search.history.flakes.has(test)
    or not investigation.has_cause(search.kind.findings()[test], earlier)
    or any dependency in dependencies {
      dependency.role is :polluter | :setup and search.blames_one_of(dependency, test, earlier)
    }
}

proof fn findings_explain_each_lost_effect(search: Search, dependencies: [Dependency]) {
  require search.has_explained_all()
  require search.mirrors_findings(dependencies)
  claim search.explain_each_lost_effect(dependencies)

  prove every run in search.history.runs {
    every at, test in run.order {
      every cause in dependencies {
        if did_alone(search.history.runs, test, run.outcomes[at])
            and search.has_run_whole(cause, test, run.order[..at]) {
          any dependency in dependencies {
            dependency.role == canceling_role(run.outcomes[at])
              and search.blames_one_of(dependency, test, run.order[..at])
          }
        }
      }
    }
  } by {
    if search.has_run_whole(cause, test, run.order[..at]) {
      cause_was_found(search, cause, test, run.order[..at])
      search.history.is_steady_alone(test)
      if search.kind is :full(full, _) { full.kinds_decide_outcomes(search.history, test) }
      prove investigation.explain_lost_effect(search.kind.findings(), search.history, run, at)
    }
  }
}

proof fn cause_was_found(search: Search, cause: Dependency, test: Int, earlier: [Int]) {
  require search.has_finding(cause), search.has_run_whole(cause, test, earlier)
  require is_order(earlier, search.names.size)
  claim not search.history.flakes.has(test)
  claim any finding in search.kind.findings()[test] {
    finding.is_cause() and has_in_order(earlier, finding.trial.suspects)
  }

  prove every finding in search.kind.findings()[test] {
    if search.describes(cause, finding) { has_in_order(earlier, finding.trial.suspects) }
  } by {
    if search.describes(cause, finding) {
      names = earlier.map(other => search.names.get(other) else "")
      names_split_alike(search.names, earlier, names, finding.trial.suspects, cause.culprits)
    }
  }
}

proof fn findings_explain_each_repair(search: Search, dependencies: [Dependency]) {
  require search.has_explained_all(), search.mirrors_findings(dependencies)
  claim search.explain_each_repair(dependencies)

  prove every run in search.history.runs {
    every at, test in run.order {
      every spoiler in dependencies {
        if run.outcomes[at] == :passed and search.has_spoiled(spoiler, test, run.order[..at]) {
          any helper in dependencies { search.gets_past(helper, spoiler, run.order[..at]) }
        }
      }
    }
  } by {
    if run.outcomes[at] == :passed and search.has_spoiled(spoiler, test, run.order[..at]) {
      helper_was_found(search, dependencies, spoiler, test, run.order[..at])
    }
  }
}

proof fn helper_was_found(
  search: Search,
  dependencies: [Dependency],
  spoiler: Dependency,
  test: Int,
  earlier: [Int],
) {
  require search.kind is :full(_, _)
  require search.mirrors_findings(dependencies), search.has_finding(spoiler)
  require search.has_spoiled(spoiler, test, earlier), is_order(earlier, search.names.size)
  require search.history.flakes.has(test)
    or did_alone(search.history.runs, test, :passed)
    or not investigation.lacks_repair(search.kind.findings()[test], earlier)
  claim any helper in dependencies { search.gets_past(helper, spoiler, earlier) }

  found = search.kind.findings()[test]
  prove any finding in found { search.describes(spoiler, finding) }
  if search.kind is :full(full, _) { full.kinds_decide_outcomes(search.history, test) }
  search.history.is_steady_alone(test)
  if found.first_where(finding => search.describes(spoiler, finding)) is some(spoiled) {
    prove spoiled.is_spoiler() and not did_alone(search.history.runs, test, :passed)
    names = earlier.map(other => search.names.get(other) else "")
    names_split_alike(search.names, earlier, names, spoiled.trial.earlier, earlier_tests(spoiler))
    prove has_in_order(earlier, spoiled.trial.earlier)
    prove every finding in found { finding.is_canceler() or finding.outcome == :passed }
    prove every finding in found {
      every helper in dependencies {
        every culprit in finding.trial.suspects {
          if search.describes(helper, finding)
              and finding.outcome == :passed
              and earlier.has(culprit)
              and not spoiled.trial.earlier.has(culprit) {
            search.gets_past(helper, spoiler, earlier)
          }
        }
      }
    }
  }
}

// Some run of the whole suite passed all of a working order, and so did each safe one.
proof fn working_order_passes(search: Search, working: [Int]) {
  spec runs = search.history.runs

  require search.has_explained_all(), not working.is_empty(), is_order(working, search.names.size)
  require only_need_setup(working, search.history)

  claim any run in runs {
    run.order.size == search.names.size and passes_all(run, working)
  }

  claim every test in working {
    was_seen(runs, test, :passed) and not search.history.flakes.has(test)
  }

  claim every run in runs {
    if run.order.size == search.names.size and search.history.is_safe(run) {
      passes_all(run, working)
    }
  }

  claim if (every test in 0..search.names.size {
    working.has(test) or not was_seen(runs, test, :passed)
  }) {
    every run in runs {
      if passes_all(run, working) { search.history.is_safe(run) }
    }
  }

  if search.kind is :full(_, some(done)) {
    done.places_all(search.history, working, search.names.size)
  } else {
    safe_run_passes_all(search.history, runs[0], working)
  }

  prove if (every test in 0..search.names.size {
    working.has(test) or not was_seen(runs, test, :passed)
  }) {
    every run in runs {
      if passes_all(run, working) { search.history.is_safe(run) }
    }
  } by {
    prove every run in runs {
      if passes_all(run, working) { search.history.is_safe(run) }
    } by {
      only_broken_tests_are_left(search.history, run, working, search.names.size)
    }
  }
}
