// Every run that the caller has reported, and what can be read straight from those runs.
import ./catalog

pub type Outcome = passed | failed

// Whether an order has only tests of the suite, and none of them twice.
pub spec fn is_order(order: [Int], test_count: Int) -> Bool {
  order.all_distinct(test => test) and every test in order { 0 <= test < test_count }
}

// The usual order is the one that the caller gave the tests in, and they're numbered by it.
pub fn usual_order(test_count: Size) -> List<Int> {
  claim result == range_list(0, test_count)

  List.filled_by(test_count, test => test)
}

// The tests that ran, by number, and how each one did. A *check* runs an order again only to see
// whether a test has changed. It can show that one is flaky, and steers the search in no other way:
// it doesn't count toward its order's repeats, and isn't investigated.
pub data Run { order: List<Int>, outcomes: List<Outcome>, is_check: Bool = false }
  where outcomes.size == order.size

pub fn Run.tests_before(self, test: Int) -> [Int] {
  proved require @order.has(test)
  claim never panics
  claim result.size < @order.size
    and @order[result.size] == test
    and result == @order[..result.size]
  claim result == @ahead_of(test)

  @order[..(@order.find(test) else panic("the test was in this run"))]
}

pub fn Run.failed_tests(self) -> List<Int> {
  claim every test: Int { result.has(test) == failed_in(self, test) }

  positions = List.filled_by(@order.size, at => at)
  positions.filter(at => @outcomes[at] == :failed).map(at => @order[at])
}

pub spec fn Run.ahead_of(self, test: Int) -> [Int] { @order[..(@order.find(test) else 0)] }

// Two runs, by their places in the history, that were the same up to the test at `at`, and
// disagreed on it.
pub data Flake { passing_run: Size, failing_run: Size, at: Size }

pub type History {
  pub readonly runs: List<Run> = [],
  pub readonly flakes: Map<Int, Flake> = Map(),
  // How each test did when nothing had run before it.
  alone: Map<Int, Outcome> = Map(),
  // For each test that has passed, the place of the first run in which it did.
  first_passes: Map<Int, Size> = Map(),
  orders: List<catalog.Entry> = [],
}
  claim catalog.is_catalog(@orders, @runs)
  // A test is called flaky if two runs show that it is, and only then.
  claim every test, flake in @flakes { shows_flake(@runs, test, flake) }
  claim every later in 0..@runs.size {
    every earlier in 0..later { has_flakes_of(@flakes, @runs[earlier], @runs[later]) }
  }
  // A test counts as having passed if a run shows that, and only then.
  claim every run in @runs {
    every at, test in run.order { run.outcomes[at] == :failed or @first_passes.has(test) }
  }
  claim every test, place in @first_passes { passed_in(@runs, place, test) }
  claim every test, outcome in @alone { did_alone(@runs, test, outcome) }
  claim every run in @runs { run.order.is_empty() or @alone.has(run.order[0]) }

// How many runs of this order count toward its repeats. A check doesn't.
pub spec fn counted_in(runs: [Run], order: [Int]) -> Int {
  runs.count(run => run.order == order and not run.is_check)
}

// Whether `order` was run both before and after a run of `other`.
pub spec fn ran_around(runs: [Run], order: [Int], other: [Int]) -> Bool {
  any middle, run in runs {
    run.order == other
      and (any before in 0..middle { runs[before].order == order })
      and any after in middle + 1..runs.size { runs[after].order == order }
  }
}

pub spec fn took_turns(runs: [Run], a: [Int], b: [Int]) -> Bool {
  ran_around(runs, a, b) and ran_around(runs, b, a)
}

// Whether `order` was run before a run of `other`, but not on both sides of one.
pub spec fn lacks_turn(runs: [Run], order: [Int], other: [Int]) -> Bool {
  not ran_around(runs, order, other) and any later, run in runs {
    run.order == other and any before in 0..later { runs[before].order == order }
  }
}

pub spec fn has_led(runs: [Run], test: Int) -> Bool {
  any run in runs { not run.order.is_empty() and run.order[0] == test }
}

// Whether some run began with this test, which had this outcome.
pub spec fn did_alone(runs: [Run], test: Int, outcome: Outcome) -> Bool {
  any run in runs {
    not run.order.is_empty() and run.order[0] == test and run.outcomes[0] == outcome
  }
}

// Whether some run began with these tests and then this one, which had this outcome.
pub spec fn did_after(runs: [Run], earlier: [Int], test: Int, outcome: Outcome) -> Bool {
  any run in runs {
    (earlier + [test]).is_prefix_of(run.order) and run.outcomes[earlier.size] == outcome
  }
}

pub spec fn was_seen(runs: [Run], test: Int, outcome: Outcome) -> Bool {
  any run in runs {
    any at, same in run.order { same == test and run.outcomes[at] == outcome }
  }
}

spec fn passed_in(runs: [Run], place: Int, test: Int) -> Bool {
  run = runs.get(place) else return false
  any at, same in run.order { same == test and run.outcomes[at] == :passed }
}

pub spec fn failed_in(run: Run, test: Int) -> Bool {
  any at, same in run.order { same == test and run.outcomes[at] == :failed }
}

pub spec fn same_up_to(a: Run, b: Run, at: Int) -> Bool {
  0 <= at < min(a.order.size, b.order.size) and every i in 0..at + 1 { a.order[i] == b.order[i] }
}

pub spec fn shows_flake(runs: [Run], test: Int, flake: Flake) -> Bool {
  passing = runs.get(flake.passing_run) else return false
  failing = runs.get(flake.failing_run) else return false
  same_up_to(passing, failing, flake.at)
    and passing.order[flake.at] == test
    and passing.outcomes[flake.at] == :passed
    and failing.outcomes[flake.at] == :failed
}

pub spec fn has_flakes_of(flakes: Map<Int, Flake>, a: Run, b: Run) -> Bool {
  every at, test in b.order {
    if same_up_to(a, b, at) and a.outcomes[at] != b.outcomes[at] { flakes.has(test) }
  }
}

pub fn History.new() -> History {
  claim result.runs.is_empty()

  History {}
}

pub fn History.add(edit self, take run: Run) {
  proved require not run.is_check or counted_in(@runs, run.order) > 0
  claim @runs == old @runs + [old run]
  claim every test, _ in old @flakes { @flakes.has(test) }

  for at, test in run.order {
    invariant every i in 0..at {
      run.outcomes[i] == :failed or @first_passes.has(run.order[i])
    }

    invariant every other, place in @first_passes { passed_in(@runs + [run], place, other) }
    invariant every other, outcome in @alone { did_alone(@runs + [run], other, outcome) }
    invariant at == 0 or @alone.has(run.order[0])

    if at == 0 { @alone[test] = run.outcomes[at] }
    if run.outcomes[at] == :passed { _ = @first_passes.get_or_insert(test, @runs.size) }
  }

  // If it disagrees with any other run, then it or that run disagrees with one of the closest.
  closest = catalog.closest(@orders, @runs, run)
  catalog.add(edit @orders, @runs, run)
  @runs.push(run)
  for done, earlier in closest {
    invariant every test, _ in old @flakes { @flakes.has(test) }
    invariant every place in closest[..done] {
      has_flakes_of(@flakes, @runs[place], @runs[@runs.size - 1])
    }

    note_flakes(edit @flakes, @runs, earlier, @runs.size - 1)
  }

  proof closest_are_enough(@flakes, old @runs, closest, old run)
}

fn note_flakes(edit flakes: Map<Int, Flake>, runs: [Run], earlier: Size, later: Size) {
  require earlier < later < runs.size
  proved require every test, flake in flakes { shows_flake(runs, test, flake) }
  claim every test, flake in flakes { shows_flake(runs, test, flake) }
  claim every test, _ in old flakes { flakes.has(test) }
  claim has_flakes_of(flakes, runs[earlier], runs[later])

  // A test is only blamed on what ran before it, so it doesn't matter how the two orders go on.
  run = runs[later]
  for at in 0..runs[earlier].order.common_prefix(run.order).size {
    if runs[earlier].outcomes[at] == run.outcomes[at] or flakes.has(run.order[at]) { continue }
    flakes[run.order[at]] = match run.outcomes[at] {
      :passed => Flake { passing_run: later, failing_run: earlier, at }
      :failed => Flake { passing_run: earlier, failing_run: later, at }
    }
  }
}

pub fn History.is_flaky(self, test: Int) -> Bool { @flakes.has(test) }

pub fn History.has_passed(self, test: Int) -> Bool {
  claim result == was_seen(@runs, test, :passed)

  @first_passes.has(test)
}

// The tests that had run before this one, when it first passed.
pub fn History.before_first_pass(self, test: Int) -> [Int]? {
  claim never panics
  claim (result is not none) == was_seen(@runs, test, :passed)
  claim every test_count: Size {
    if result is some(earlier) and (every run in @runs { is_order(run.order, test_count) }) {
      did_after(@runs, earlier, test, :passed) and is_order(earlier + [test], test_count)
    }
  }

  @runs[try @first_passes.get(test)].tests_before(test)
}

pub fn History.never_passed(self, test_count: Size) -> List<Int> {
  claim result == range_list(0, test_count).filter(test => not was_seen(@runs, test, :passed))

  usual_order(test_count).filter(test => not @has_passed(test))
}

// The tests that have both passed and failed, and aren't flaky.
pub fn History.affected_tests(self) -> Set<Int> {
  claim every test: Int { result.has(test) == @is_affected(test) }

  prove every run in @runs {
    every test in @avoidable_failures_in(run) { @is_affected(test) }
  }

  Set.of(@runs.flat_map(run => @avoidable_failures(run)))
}

pub fn History.outcome_alone(self, test: Int) -> Outcome {
  proved require has_led(@runs, test)
  claim never panics
  claim did_alone(@runs, test, result)

  @alone.get(test) else panic("the test has been first in a run")
}

// Returns the place of the first run in just this order.
pub fn History.find(self, order: [Int]) -> Size? {
  claim if result is some(place) { place < @runs.size and @runs[place].order == order }
  claim if result is some(place) {
    every earlier in 0..place { @runs[earlier].order != order }
  }

  claim (result is none) == (counted_in(@runs, order) == 0)
  claim if result is none {
    every run in @runs { run.order != order }
  }

  catalog.find(@orders, @runs, order)?.first_run
}

// How many times this order has been run, apart from checks.
pub fn History.counted_runs(self, order: [Int]) -> Int {
  claim result == counted_in(@runs, order)

  catalog.find(@orders, @runs, order)?.count else 0
}

// Returns the order of the run at this place, if a failure there has turned out to be a fluke, and
// it has just one counted run. The run may have crashed, and then a second one shows that of all
// its failures, where each would otherwise take a long run of its own.
pub fn History.order_to_retry(self, place: Size) -> List<Int>? {
  proved require place < @runs.size
  claim never panics
  claim if result is some(order) { order == @runs[place].order and counted_in(@runs, order) < 2 }

  if not @flakes.any((_, flake) => flake.failing_run == place) { return none }
  order = @runs[place].order
  if @counted_runs(order) < 2 { order } else { none }
}

// Whether one more run of `order` would be the first to put it on both sides of a run of `other`.
pub fn History.needs_turn(self, order: [Int], other: [Int]) -> Bool {
  claim never panics
  claim result == lacks_turn(@runs, order, other)

  first = @find(order) else return false
  other_first = @find(other) else return false
  start = max(first + 1, other_first)
  middle = start + (@runs[start..].find_where(run => run.order == other) else return false)
  not @runs[middle + 1..].any(run => run.order == order)
}

// How a test did after just these tests, in a run that may have gone on to others.
pub fn History.outcome_after(self, earlier: [Int], test: Int) -> Outcome? {
  claim never panics
  claim if result is some(outcome) { did_after(@runs, earlier, test, outcome) }
  claim if result is none {
    every run in @runs { not (earlier + [test]).is_prefix_of(run.order) }
  }

  entry = try catalog.find_beginning(@orders, @runs, earlier + [test])
  @runs[entry.first_run].outcomes[earlier.size]
}

// How the last test of the run at this place did.
pub fn History.last_outcome(self, place: Size) -> Outcome {
  proved require place < @runs.size and not @runs[place].order.is_empty()
  claim never panics

  @runs[place].outcomes.last() else panic("no order is empty")
}

// The tests that failed in a run, though they aren't flaky and have passed in another.
pub fn History.avoidable_failures(self, run: Run) -> List<Int> {
  claim result == @avoidable_failures_in(run)

  var failures = List<Int>()
  for at, test in run.order {
    invariant failures
      == range_list(0, at).filter(i => @failed_avoidably(run, i)).map(i => run.order[i])

    if run.outcomes[at] == :failed and @has_passed(test) and not @is_flaky(test) {
      failures.push(test)
    }
  }

  failures
}

// The tests that failed in a run just as they do alone, and aren't flaky.
pub fn History.lacking_setup(self, run: Run) -> Set<Int> {
  proved require every test in run.order { has_led(@runs, test) }
  claim every test in result { failed_in(run, test) }
  claim every at, test in run.order {
    result.has(test)
      or run.outcomes[at] == :passed
      or did_alone(@runs, test, :passed)
      or @flakes.has(test)
  }

  var lacking = Set<Int>()
  for at, test in run.order {
    if run.outcomes[at] == :failed and @outcome_alone(test) == :failed and not @is_flaky(test) {
      lacking.add(test)
    }
  }

  lacking
}

pub spec fn History.is_affected(self, test: Int) -> Bool {
  was_seen(@runs, test, :passed) and was_seen(@runs, test, :failed) and not @flakes.has(test)
}

// Whether the test at `at` failed, though it isn't flaky and some run shows it passing.
spec fn History.failed_avoidably(self, run: Run, at: Int) -> Bool {
  0 <= at < run.order.size
    and run.outcomes[at] == :failed
    and not @flakes.has(run.order[at])
    and was_seen(@runs, run.order[at], :passed)
}

pub spec fn History.avoidable_failures_in(self, run: Run) -> [Int] {
  claim result.is_empty() == @is_safe(run)

  range_list(0, run.order.size).filter(i => @failed_avoidably(run, i)).map(i => run.order[i])
}

// Whether each test that failed in a run is flaky, or failed in every run that it was in.
pub spec fn History.is_safe(self, run: Run) -> Bool {
  every at, test in run.order {
    run.outcomes[at] == :passed or @flakes.has(test) or every other in @runs {
      every i, same in other.order { same != test or other.outcomes[i] == :failed }
    }
  }
}

// An order's first run is never a check.
pub proof fn History.counts_first_run(self, order: [Int]) {
  claim if (any run in @runs { run.order == order }) { counted_in(@runs, order) > 0 }
}

// A test that isn't flaky has had only one result alone.
pub proof fn History.is_steady_alone(self, test: Int) {
  require not @flakes.has(test)
  claim not (did_alone(@runs, test, :passed) and did_alone(@runs, test, :failed))
}

// Nor has it had two results after the same tests.
pub proof fn History.is_steady_at(self, a: Run, b: Run, at: Int) {
  require @runs.has(a), @runs.has(b), same_up_to(a, b, at), not @flakes.has(a.order[at])
  claim a.outcomes[at] == b.outcomes[at]
}

// So a run of just some tests and this one ends as any run that began with them did.
pub proof fn History.is_steady_after(self, earlier: [Int], test: Int, outcome: Outcome) {
  require not @flakes.has(test)
  claim every run in @runs {
    if run.order == earlier + [test] and did_after(@runs, earlier, test, outcome) {
      run.outcomes.last() == outcome
    }
  }
}

// Nor do two runs of one order end differently, if they end with such a test.
pub proof fn History.ends_alike(self, run: Run) {
  require @runs.has(run), run.order.last() is some(test) and not @flakes.has(test)
  claim every other in @runs {
    other.order != run.order or other.outcomes.last() == run.outcomes.last()
  }
}

proof fn closest_are_enough(flakes: Map<Int, Flake>, runs: [Run], closest: [Size], run: Run) {
  require catalog.are_closest(closest, runs, run)
  require every later in 0..runs.size {
    every earlier in 0..later { has_flakes_of(flakes, runs[earlier], runs[later]) }
  }

  require every place in closest { has_flakes_of(flakes, runs[place], run) }
  claim every other in runs { has_flakes_of(flakes, other, run) }
}
