// Builds the parts of a finished search's report, with the tests under their own names.
//
// Nothing that only the report calls should have a `proved require`. A project that imports this
// package proves each of those again, with all that it rests on, and here that would be every lemma
// about the report. So a condition that's cheap to test is a plain `require`, and any other is a
// condition in the function's claims.
part of spoilers

fn Search.dependencies(self) -> List<Dependency> {
  claim @are_borne_out(result)
  claim if @has_explained_all() { @explain_each_result(result) }
  claim if @has_explained_all() {
    @explain_each_lost_effect(result) and @explain_each_repair(result)
  }

  claim if @has_explained_red_run() { @explain_red_run(result) }
  claim if @has_explained_red_run() and @options.name_other_victims { @name_other_victims(result) }
  claim cancel_what_is_named(result)

  findings = all_steady_findings(@kind.findings(), @history)
  prove every finding in findings {
    finding.is_shown_by(@history.runs)
      and finding.trial.fits(@names.size)
      and not @history.is_flaky(finding.trial.test)
      and finding.is_settled(@history.runs, @options.repeats)
  }

  dependencies = findings.map(finding => @dependency(finding))
  proof dependencies_mirror_findings(self, findings, dependencies)
  prove if @has_explained_all() { @explain_each_result(dependencies) } by {
    findings_explain_each_result(self, dependencies)
  }

  prove if @has_explained_all() { @explain_each_lost_effect(dependencies) } by {
    findings_explain_each_lost_effect(self, dependencies)
  }

  prove if @has_explained_all() { @explain_each_repair(dependencies) } by {
    findings_explain_each_repair(self, dependencies)
  }

  prove if @has_explained_red_run() { @explain_red_run(dependencies) } by {
    findings_explain_red_run(self, dependencies)
  }

  prove if @has_explained_red_run() and @options.name_other_victims {
    @name_other_victims(dependencies)
  } by {
    findings_name_other_victims(self, dependencies)
  }

  proof findings_cancel_what_is_named(self, dependencies)
  dependencies
}

fn Search.dependency(self, finding: Finding) -> Dependency {
  // The caller always meets this. It's not a `proved require`, to keep an importer's proof short.
  spec is_sound = finding.is_shown_by(@history.runs)
    and finding.trial.fits(@names.size)
    and not @history.is_flaky(finding.trial.test)
  claim if is_sound { @has_evidence(result) and @describes(result, finding) }

  claim if is_sound and finding.is_settled(@history.runs, @options.repeats) {
    @needs_each_culprit(result)
      and @was_repeated(result.passing)
      and @was_repeated(result.failing)
      and @were_run_in_turn(result.passing, result.failing)
  }

  prove if is_sound { not finding.trial.suspects.is_empty() } by {
    narrowing.has_suspects(finding, @history)
  }

  (passing, failing) = match finding.outcome {
    :passed => (finding.run_with, finding.run_without)
    :failed => (finding.run_without, finding.run_with)
  }

  dependency = Dependency {
    test: @names[finding.trial.test],
    role: report.role_of(finding.is_cause(), finding.outcome),
    culprits: names_of(@names, finding.trial.suspects),
    cancels: names_of(@names, finding.trial.cause),
    passing: @run(passing),
    failing: @run(failing),
  }

  spec present = run_with_culprits(dependency)
  spec absent = run_without_culprits(dependency)
  prove if is_sound { differ_by(present.order, absent.order, dependency.culprits) } by {
    orders_differ_by_culprits(
      @names, finding.trial, present.order, absent.order, dependency.culprits,
    )
  }

  prove if is_sound and finding.is_settled(@history.runs, @options.repeats) {
    @needs_each_culprit(dependency)
  } by {
    needed_suspects_are_needed_culprits(self, finding, dependency)
  }

  dependency
}

fn Search.flaky_tests(self) -> List<Flaky> {
  claim @lists_flaky(result)

  var listed = List<Flaky>(), shared = Map<Size, Frozen<Run>>()
  for test, name in @names {
    invariant @are_recorded(shared) and every flaky in listed { @has_varied(flaky) }
    invariant every other in 0..test {
      not @history.flakes.has(other) or any flaky in listed { flaky.test == @names[other] }
    }

    flake = @history.flakes.get(test) else continue
    passing = @shared_run(flake.passing_run, edit shared)
    failing = @shared_run(flake.failing_run, edit shared)
    listed.push(Flaky { test: name, passing, failing })
  }

  listed
}

// `shared` has the runs that have been put under their names so far, by their places.
fn Search.shared_run(self, place: Size, edit shared: Map<Size, Frozen<Run>>) -> Frozen<Run> {
  claim if @are_recorded(old shared) {
    @are_recorded(shared) and result.number == place + 1 and @has_recorded(result.value)
  }

  if shared.get(place) is some(run) { return run }
  run = Frozen.of(@run(place))
  shared[place] = run
  run
}

fn Search.run(self, place: Size) -> Run {
  claim result.number == place + 1 and @has_recorded(result)

  run = @history.runs[place]
  Run { number: place + 1, order: names_of(@names, run.order), outcomes: run.outcomes }
}

fn Search.not_tried(self) -> List<Text> {
  require @proposal is none  // A `proved require` would slow each importer's proof.
  claim @tried_the_rest(result) and @keeps_limit(result)

  names_of(@names, @tries.untried(@history, @names.size))
}

fn Search.not_looked_into(self, dependencies: [Dependency]) -> List<Text> {
  claim @lists_not_looked_into(result, dependencies)

  :red_run(explanation) = @kind else return []
  affected = @history.affected_tests()
  explained = Set.of(dependencies.map(dependency => dependency.test))
  others = explanation.other_tests()
  proof filter_same(
    others,
    test => affected.has(test) and not explained.has(@names[test]),
    test => @history.is_affected(test) and not @name_any(dependencies, test),
  )

  names_of(@names, others.filter(test => affected.has(test) and not explained.has(@names[test])))
}

fn Search.suggestion(self) -> Suggestion {
  require @proposal is none  // A `proved require` would slow each importer's proof.
  claim never panics
  claim @is_best(result) and @avoids_doubt(result)
  claim if @usual_order_works() { result is :safe(order) and order == @names }

  if @names.is_empty() { return :safe([]) }
  proof usual_order_has_run(self)
  best = best_run(@history, @names.size)
  order = names_of(@names, @history.runs[best].order)

  // Without these, the proof takes a long search.
  prove is_order(@history.runs[best].order, @names.size)
  prove order.size == @names.size and order.all_distinct(name => name)
  failures = @history.avoidable_failures(@history.runs[best])
  if failures.is_empty() { :safe(order) } else { :best_found(order, names_of(@names, failures)) }
}

fn names_of(names: [Text], tests: [Int]) -> List<Text> {
  claim are_named(names, tests, result)

  tests.map(test => names[test])
}
