// What a search promises, in the terms that the claims of its calls use. None of this is run, and
// it shares no code with what it judges. The lemmas that prove it are in proofs/.
part of spoilers

// Nobody is blamed without evidence.

// Whether each dependency's test isn't flaky, and the recorded runs show all that it says.
spec fn Search.are_borne_out(self, dependencies: [Dependency]) -> Bool {
  every dependency in dependencies {
    @has_evidence(dependency)
      and not @is_flaky(dependency.test)
      and @needs_each_culprit(dependency)
      and @was_repeated(dependency.passing)
      and @was_repeated(dependency.failing)
      and @were_run_in_turn(dependency.passing, dependency.failing)
  }
}

// Whether the test passed in one recorded run and failed in another, and those differ only by the
// culprits.
spec fn Search.has_evidence(self, dependency: Dependency) -> Bool {
  Dependency { test, role, culprits, cancels, passing, failing } = dependency
  present = run_with_culprits(dependency).order
  absent = run_without_culprits(dependency).order
  @has_recorded(passing)
    and @has_recorded(failing)
    and passing.outcomes.last() == :passed
    and failing.outcomes.last() == :failed
    and absent == cancels + [test]
    and present.last() == test
    and differ_by(present, absent, culprits)
    and not culprits.is_empty()
    and cancels.is_empty() == (role is :polluter | :setup)
}

spec fn differ_by(present: [Text], absent: [Text], culprits: [Text]) -> Bool {
  present.filter(name => culprits.has(name)) == culprits
    and present.filter(name => not culprits.has(name)) == absent
}

// Whether, for each culprit, a recorded run that left out just that one lost their effect.
spec fn Search.needs_each_culprit(self, dependency: Dependency) -> Bool {
  present = run_with_culprits(dependency)
  every culprit in dependency.culprits {
    any run in @history.runs {
      are_named(@names, run.order, present.order.filter(name => name != culprit))
        and run.outcomes.last() != present.outcomes.last()
    }
  }
}

// Whether this run's order was run `repeats` times, not counting checks.
spec fn Search.was_repeated(self, run: Run) -> Bool {
  recorded = @history.runs.get(run.number - 1) else return false
  counted_in(@history.runs, recorded.order) >= @options.repeats
}

// Whether each of their orders was run both before and after a run of the other.
spec fn Search.were_run_in_turn(self, a: Run, b: Run) -> Bool {
  first = @history.runs.get(a.number - 1) else return false
  second = @history.runs.get(b.number - 1) else return false
  took_turns(@history.runs, first.order, second.order)
}

// Whether each cleaner cancels a polluter, or a setup with its spoiler, that's named for the same
// test, and each setup spoiler cancels such a setup.
spec fn cancel_what_is_named(dependencies: [Dependency]) -> Bool {
  every dependency in dependencies {
    dependency.role is :polluter | :setup
      or any other in dependencies { cancels(dependency, other) }
  }
}

spec fn cancels(dependency: Dependency, other: Dependency) -> Bool {
  other.test == dependency.test
    and dependency.cancels == earlier_tests(other)
    and if dependency.role == :cleaner {
      other.role is :polluter | :setup_spoiler
    } else {
      other.role == :setup
    }
}

// A test that varies under an identical order is flaky.

// Whether these are just the tests that varied, each with two runs that show it.
spec fn Search.lists_flaky(self, listed: [Flaky]) -> Bool {
  (every flaky in listed { @has_varied(flaky) }) and every test in 0..@names.size {
    if @history.flakes.has(test) {
      any flaky in listed { flaky.test == @names[test] }
    }
  }
}

spec fn Search.has_varied(self, flaky: Flaky) -> Bool {
  Flaky { test, passing, failing } = flaky
  @has_recorded(passing.value)
    and @has_recorded(failing.value)
    and any at in 0..min(passing.order.size, failing.order.size) {
      (every i in 0..at + 1 { passing.order[i] == failing.order[i] })
        and passing.order[at] == test
        and passing.outcomes[at] == :passed
        and failing.outcomes[at] == :failed
    }
}

spec fn Search.is_flaky(self, name: Text) -> Bool {
  any test in 0..@names.size { @names[test] == name and @history.flakes.has(test) }
}

// No failure is dropped.

// Whether each test that failed in any run is somewhere in the report.
spec fn Search.drops_no_failure(self, found: Report) -> Bool {
  every test, name in @names {
    if was_seen(@history.runs, test, :failed) {
      (any dependency in found.dependencies { dependency.test == name })
        or (any flaky in found.flaky { flaky.test == name })
        or found.never_passed.has(name)
        or found.not_looked_into.has(name)
    }
  }
}

// Whether these are just the tests that passed in no run, in the usual order.
spec fn Search.lists_never_passed(self, listed: [Text]) -> Bool {
  tests = range_list(0, @names.size).filter(test => not was_seen(@history.runs, test, :passed))
  are_named(@names, tests, listed)
}

// Whether each test has passed, is listed as not tried, or has failed after each other test alone.
spec fn Search.tried_the_rest(self, not_tried: [Text]) -> Bool {
  every test, name in @names {
    was_seen(@history.runs, test, :passed) or not_tried.has(name) or every other in 0..@names.size {
      other == test
        or any run in @history.runs { run.order == [other, test] and run.outcomes[1] == :failed }
    }
  }
}

// Whether these are just the never-passed tests that weren't asked about, or come after the last
// one that was given tries. Only tests that were asked about got tries, and none of those is left
// out unless the limit was reached.
spec fn Search.keeps_limit(self, not_tried: [Text]) -> Bool {
  left_out = @tries.left_out(@history.runs, @names.size)
  are_named(@names, left_out, not_tried)
    and @tries.tests.size <= @options.try_limit
    and (every test in @tries.tests { @kind.asks_about(test) })
    and every test in left_out {
      not @kind.asks_about(test) or @tries.tests.size == @options.try_limit
    }
}

// Whether these are just the tests that weren't asked about and have no dependency, but passed and
// failed and aren't flaky, in the usual order.
spec fn Search.lists_not_looked_into(self, listed: [Text], dependencies: [Dependency]) -> Bool {
  others = range_list(0, @names.size).filter(test => not @kind.asks_about(test))
  left = others.filter(test => @history.is_affected(test) and not @name_any(dependencies, test))
  are_named(@names, left, listed)
}

spec fn Search.name_any(self, dependencies: [Dependency], test: Int) -> Bool {
  any dependency in dependencies { @names.get(test) == dependency.test }
}

// The suggested order is the best that was run.

spec fn Search.is_best(self, suggestion: Suggestion) -> Bool {
  match suggestion {
    :safe(order) => @was_seen_to_work(order)
    :best_found(order, failing) => @fails_fewest(order, failing)
  }
}

// Whether an order has as many tests as the suite, none of them twice, and a recorded run of it was
// safe.
spec fn Search.was_seen_to_work(self, order: [Text]) -> Bool {
  order.size == @names.size
    and order.all_distinct(name => name)
    and (order.is_empty() or any run in @history.runs {
      are_named(@names, run.order, order) and @history.is_safe(run)
    })
}

// Whether a recorded run of the whole suite in this order had just these avoidable failures, and no
// run of the whole suite had fewer, or was safe.
spec fn Search.fails_fewest(self, order: [Text], failing: [Text]) -> Bool {
  order.size == @names.size
    and order.all_distinct(name => name)
    and (any run in @history.runs {
      are_named(@names, run.order, order)
        and are_named(@names, @history.avoidable_failures_in(run), failing)
    })
    and every run in @history.runs {
      if run.order.size == @names.size {
        @history.avoidable_failures_in(run).size >= failing.size and not @history.is_safe(run)
      }
    }
}

// Whether, if any safe order that was run isn't doubtful, one of those is suggested: the usual one,
// or else the one that was run last.
spec fn Search.avoids_doubt(self, suggestion: Suggestion) -> Bool {
  @names.is_empty()
    or not @has_sure_run()
    or (suggestion is :safe(order) and any place, run in @history.runs {
      are_named(@names, run.order, order)
        and is_sure(@history, run, @names.size)
        and (run.order == range_list(0, @names.size)
          or every later in place + 1..@history.runs.size {
            not is_sure(@history, @history.runs[later], @names.size)
          })
    })
}

// Whether a run in the usual order was safe, and is only doubtful if every safe run is.
spec fn Search.usual_order_works(self) -> Bool {
  any run in @history.runs {
    run.order == range_list(0, @names.size)
      and @history.is_safe(run)
      and (not is_doubtful(@history, run) or not @has_sure_run())
  }
}

spec fn Search.has_sure_run(self) -> Bool {
  any run in @history.runs { is_sure(@history, run, @names.size) }
}

// A full search names a possible reason for each result.

// Whether each recorded result is a flaky test's, or is what that test does alone, or came after a
// test that's named as its polluter or its setup.
spec fn Search.explain_each_result(self, dependencies: [Dependency]) -> Bool {
  every run in @history.runs {
    every at, test in run.order {
      @history.flakes.has(test)
        or did_alone(@history.runs, test, run.outcomes[at])
        or any dependency in dependencies {
          dependency.role is :polluter | :setup
            and @blames_one_of(dependency, test, run.order[..at])
        }
    }
  }
}

// Whether, wherever a test did as it does alone although its polluter had run, a test that's named
// as its cleaner had run too, and likewise a setup spoiler for its setup.
spec fn Search.explain_each_lost_effect(self, dependencies: [Dependency]) -> Bool {
  every run in @history.runs {
    every at, test in run.order {
      if did_alone(@history.runs, test, run.outcomes[at])
          and (any cause in dependencies { @has_run_whole(cause, test, run.order[..at]) }) {
        any dependency in dependencies {
          dependency.role == canceling_role(run.outcomes[at])
            and @blames_one_of(dependency, test, run.order[..at])
        }
      }
    }
  }
}

spec fn canceling_role(outcome: Outcome) -> Role {
  if outcome == :passed { :cleaner } else { :setup_spoiler }
}

// Whether, wherever a test passed although its setup and a spoiler of that had run, another test
// that's named as its setup or cleaner had run too.
spec fn Search.explain_each_repair(self, dependencies: [Dependency]) -> Bool {
  every run in @history.runs {
    every at, test in run.order {
      every spoiler in dependencies {
        if run.outcomes[at] == :passed and @has_spoiled(spoiler, test, run.order[..at]) {
          any helper in dependencies { @gets_past(helper, spoiler, run.order[..at]) }
        }
      }
    }
  }
}

// Whether this is a setup spoiler of the test, and it and the setup had all run, in their order.
spec fn Search.has_spoiled(self, spoiler: Dependency, test: Int, earlier: [Int]) -> Bool {
  names = earlier.map(other => @names.get(other) else "")
  @names.get(test) == spoiler.test
    and spoiler.role == :setup_spoiler
    and names.filter(name => earlier_tests(spoiler).has(name)) == earlier_tests(spoiler)
}

spec fn Search.gets_past(self, helper: Dependency, spoiler: Dependency, earlier: [Int]) -> Bool {
  helper.test == spoiler.test and helper.role is :setup | :cleaner and any other in earlier {
    @names.get(other) is some(name)
      and helper.culprits.has(name)
      and not earlier_tests(spoiler).has(name)
  }
}

// What's blamed accounts for a red run.

// Whether each dependency is of a test that was asked about or else was passed on, none is a
// cleaner, and each test that was asked about is flaky or has been explained. For any test, what's
// blamed accounts for its failure.
spec fn Search.explain_red_run(self, dependencies: [Dependency]) -> Bool {
  (every dependency in dependencies {
    dependency.role != :cleaner
      and (@is_asked_about(dependency.test) or @was_passed_on(dependency, dependencies))
  })
    and every test in 0..@names.size {
      @history.flakes.has(test)
        or (@account_for_failure(dependencies, test)
          and if @kind.asks_about(test) {
            @name_a_cause(dependencies, test) and @name_spoilers(dependencies, test)
          })
    }
}

// Whether a test that passes alone has a polluter, and any other that has passed has just one
// setup. One that hasn't has been run alone, in the usual order, and after all the others.
spec fn Search.name_a_cause(self, dependencies: [Dependency], test: Int) -> Bool {
  name = @names.get(test) else return false
  if not was_seen(@history.runs, test, :passed) {
    return had_first_tries(test, @history.runs, @names.size)
      and has_usual_run(@history.runs, @names.size)
  }

  role: Role = if did_alone(@history.runs, test, :passed) { :polluter } else { :setup }
  any cause in dependencies {
    cause.test == name and cause.role == role and every other in dependencies {
      if other.test == name and other.role == :setup { other.culprits == cause.culprits }
    }
  }
}

// Whether a test has a spoiler named if its setup had run before it in the red run.
spec fn Search.name_spoilers(self, dependencies: [Dependency], test: Int) -> Bool {
  every setup in dependencies {
    if setup.role == :setup and @has_run_whole(setup, test, red_run_before(test, @history.runs)) {
      any spoiler in dependencies {
        spoiler.test == setup.test and spoiler.role == :setup_spoiler
      }
    }
  }
}

// Whether, if anyone is blamed for a test's failure, they all ran before it in the red run, and it
// has passed after the same tests as there, in the same order, less those.
spec fn Search.account_for_failure(self, dependencies: [Dependency], test: Int) -> Bool {
  before = red_run_before(test, @history.runs)
  every culprit in 0..@names.size {
    if @blame(dependencies, test, culprit) {
      before.has(culprit)
        and did_after(
          @history.runs,
          before.filter(other => not @blame(dependencies, test, other)),
          test,
          :passed,
        )
    }
  }
}

// Whether a test is named as a polluter or a setup spoiler of another, alone or in a group.
spec fn Search.blame(self, dependencies: [Dependency], test: Int, culprit: Int) -> Bool {
  name = @names.get(culprit) else return false
  any dependency in dependencies {
    @names.get(test) == dependency.test
      and dependency.role is :polluter | :setup_spoiler
      and dependency.culprits.has(name)
  }
}

spec fn Search.is_asked_about(self, name: Text) -> Bool {
  any test, same in @names { same == name and @kind.asks_about(test) }
}

// A polluter is passed on to its other victims, and to no other test.

// Whether the option is on, this polluter is also named for a test that was asked about, and this
// test failed after it in the red run.
spec fn Search.was_passed_on(self, dependency: Dependency, dependencies: [Dependency]) -> Bool {
  @options.name_other_victims
    and dependency.role == :polluter
    and (any own in dependencies {
      own.role == :polluter and own.culprits == dependency.culprits and @is_asked_about(own.test)
    })
    and any test in 0..@names.size {
      failed_in_red_run(test, @history.runs)
        and @has_run_whole(dependency, test, red_run_before(test, @history.runs))
    }
}

// Whether each polluter of a test that was asked about is named for each other test that failed
// after it in the red run, unless that's flaky, passed after just the polluter, or failed without
// it.
spec fn Search.name_other_victims(self, dependencies: [Dependency]) -> Bool {
  every own in dependencies {
    every test in 0..@names.size {
      if @failed_after(own, test) {
        @name_or_have_counterexample(dependencies, own.culprits, test)
      }
    }
  }
}

// Whether this is a polluter of a test that was asked about, and a test that wasn't, and isn't
// flaky, failed after it in the red run.
spec fn Search.failed_after(self, own: Dependency, test: Int) -> Bool {
  names = red_run_before(test, @history.runs).map(other => @names.get(other) else "")
  own.role == :polluter
    and @is_asked_about(own.test)
    and not @kind.asks_about(test)
    and not @history.flakes.has(test)
    and failed_in_red_run(test, @history.runs)
    and names.filter(name => own.culprits.has(name)) == own.culprits
}

// Whether these culprits are named as a polluter of the test, or some run tells against that.
spec fn Search.name_or_have_counterexample(
  self,
  dependencies: [Dependency],
  culprits: [Text],
  test: Int,
) -> Bool {
  has_counterexample(culprits.map(name => @names.find(name) else 0), test, @history.runs)
    or any dependency in dependencies {
      @names.get(test) == dependency.test
        and dependency.role == :polluter
        and dependency.culprits == culprits
    }
}

// These promises are about a whole search, and not about one call.

// By the time that a full search proposes anything but an opening order, or finishes, any test has
// been recorded before any other. Back to back, it was directly before.
pub proof fn each_pair_runs_in_both_orders(search: Search, first: Size, second: Size) {
  require search.kind is :full(_, _)
  require first < search.names.size, second < search.names.size, first != second
  require search.proposal is none
    or search.history.runs.size >= pairs.order_count(search.options.pairing, search.names.size)
  claim any run in search.history.runs {
    pairs.are_paired(search.options.pairing, run.order, first, second)
  }

  pairs.each_pair_has_run(
    search.history.runs, search.options.pairing, search.names.size, first, second,
  )
}

// Each accepted `record` adds a run, and a search can only hold so many, so it ends. The limit only
// counts the orders that there are. What a search really costs is in tests/cost.tests.
pub proof fn the_search_ends(search: Search) {
  spec test_count = search.names.size
  spec start = opening_count(search.kind, search.options, test_count)
  spec order_count = (test_count + 1).power(test_count)
  claim search.history.runs.size <= start + (search.options.repeats + order_count) * order_count

  ending.runs_are_limited(search.history.runs, test_count, start, search.options.repeats)
}

// Say that an outage or a fix gave a test one outcome in all the runs from `start` up to `end`,
// whatever ran before it. Then each of its dependencies was also seen in two runs outside of those.
pub proof fn an_outage_blames_nobody(
  search: Search,
  dependency: Dependency,
  start: Int,
  end: Int,
  outcome: Outcome,
) {
  require search.report() is some(found) and found.dependencies.has(dependency)
  require search.had_one_outcome(dependency.test, start, end, outcome)
  claim search.was_seen_outside(dependency.passing, start, end)
    and search.was_seen_outside(dependency.failing, start, end)

  evidence_outlasts_outage(search, dependency, start, end, outcome)
}

// Whether each run in this stretch that ended with the test gave it this outcome.
spec fn Search.had_one_outcome(self, test: Text, start: Int, end: Int, outcome: Outcome) -> Bool {
  every place, run in @history.runs {
    if start <= place < end and @names.get(run.order.last() else -1) == test {
      run.outcomes.last() == outcome
    }
  }
}

// Whether a run outside this stretch had the same order as this one, and ended the same way.
spec fn Search.was_seen_outside(self, run: Run, start: Int, end: Int) -> Bool {
  any place, other in @history.runs {
    not (start <= place < end)
      and are_named(@names, other.order, run.order)
      and other.outcomes.last() == run.outcomes.last()
  }
}

// Where some tests only provide setup and need it, and would all pass in the order `working`, they
// all passed in one run of the whole suite. If the other tests are broken, they do in the safe
// order.
pub proof fn setup_is_put_in_order(search: Search, working: [Int]) {
  spec runs = search.history.runs

  require search.has_explained_all(), not working.is_empty(), is_order(working, search.names.size)
  require only_need_setup(working, search.history)

  claim any run in runs {
    run.order.size == search.names.size and passes_all(run, working)
  }

  claim if search.report() is some(found) {
    every test in working { not found.never_passed.has(search.names[test]) }
  }

  claim if search.report() is some(found)
      and (every test in 0..search.names.size {
        working.has(test) or not was_seen(runs, test, :passed)
      }) {
    found.suggestion is :safe(order) and any run in runs {
      are_named(search.names, run.order, order) and passes_all(run, working)
    }
  }

  working_order_passes(search, working)
}

// The promises above, and the calls' other claims, share these terms.

spec fn are_named(names: [Text], tests: [Int], given: [Text]) -> Bool {
  given.size == tests.size
    and every at, test in tests { 0 <= test < names.size and given[at] == names[test] }
}

spec fn has_failed(order: [Text], outcomes: [Outcome], name: Text) -> Bool {
  any at, same in order { same == name and outcomes.get(at) == :failed }
}

spec fn Search.has_recorded(self, run: Run) -> Bool {
  recorded = @history.runs.get(run.number - 1) else return false
  are_named(@names, recorded.order, run.order) and recorded.outcomes == run.outcomes
}

// Harmful culprits are in the run where the test failed, and helpful ones where it passed.
spec fn run_with_culprits(dependency: Dependency) -> Run {
  if dependency.role is :polluter | :setup_spoiler {
    dependency.failing
  } else {
    dependency.passing
  }
}

spec fn run_without_culprits(dependency: Dependency) -> Run {
  if dependency.role is :polluter | :setup_spoiler {
    dependency.passing
  } else {
    dependency.failing
  }
}

// What ran ahead of the affected test, in the run that has the culprits.
spec fn earlier_tests(dependency: Dependency) -> [Text] {
  order = run_with_culprits(dependency).order
  order[..max(order.size - 1, 0)]
}

// Whether this is a polluter or a setup of the test, and all its culprits had run, in their order.
spec fn Search.has_run_whole(self, cause: Dependency, test: Int, earlier: [Int]) -> Bool {
  names = earlier.map(other => @names.get(other) else "")
  @names.get(test) == cause.test
    and cause.role is :polluter | :setup
    and names.filter(name => cause.culprits.has(name)) == cause.culprits
}

spec fn Search.blames_one_of(self, dependency: Dependency, test: Int, earlier: [Int]) -> Bool {
  @names.get(test) == dependency.test and any other in earlier {
    @names.get(other) is some(name) and dependency.culprits.has(name)
  }
}
