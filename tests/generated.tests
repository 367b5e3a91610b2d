// checked_search tests the package's rules on each of these searches, whatever it finds.
import random
import spoilers { Dependency, Options, Outcome, Pairing, Role, Search }
import ./support/drawing { ArbitraryResults, draw_suite, random_step }
import ./support/searching { checked_search, culprits, search_suite }
import ./support/suites { Step, Test, can_vary, named, names_of, numbered, run_suite }

type TestCount = Int where 0 <= it <= 7
type LargerCount = Int where 8 <= it <= 40
type FlagCount = Int where 2 <= it <= 12
type Repeats = Int where 2 <= it <= 4
type SmallLimit = Int where 0 <= it <= 10

fn search_tangled_suite(seed: u64, size: Size, flag_count: Size, options: Options) {
  var rng = random.new(seed)
  suite = draw_suite(edit rng, size, flag_count)
  report = search_suite(suite, options, seed)
  expect report.flaky.all(flaky => can_vary(suite, flaky.test))
}

test "the rules hold for tangled suites" (seed: u64, size: TestCount, pairing: Pairing) {
  search_tangled_suite(seed, size, 3, Options { pairing, repeats: 2 })
}

test "the rules hold for larger tangled suites" (
  seed: u64,
  size: LargerCount,
  flag_count: FlagCount,
  pairing: Pairing,
  repeats: Repeats,
  try_limit: SmallLimit,
) {
  set_time_limit(120s)
  search_tangled_suite(seed, size, flag_count, Options { pairing, repeats, try_limit })
}

// The others that take this step, sorted.
fn others_that(suite: [Test], name: Str, step: Step) -> List<Text> {
  suite
    .filter(other => other.name != name and other.steps.has(step))
    .map(other => other.name)
    .sorted()
}

test "where each test reads one of several pieces of state, just those that touch it are named" (
  seed: u64,
  size: LargerCount,
  flag_count: FlagCount,
) {
  set_time_limit(120s)
  var rng = random.new(seed)
  suite = List.filled_by(size, number => {
    var steps = List<Step>()
    match rng.below(6) {
      0 => steps.push(:needs_set(rng.below(flag_count)))
      1 => steps.push(:needs_clear(rng.below(flag_count)))
      else => {}
    }

    for flag in 0..flag_count {
      match rng.below(2 * flag_count) {
        0 => steps.push(:sets(flag))
        1 => steps.push(:clears(flag))
        else => {}
      }
    }

    named("t{number}", steps)
  })

  report = search_suite(suite, Options { repeats: 2 })
  var dependency_count = 0
  for pretend in suite {
    (flag, cause, canceler) = match pretend.steps.first() {
      some(:needs_set(flag)) => (flag, Role.setup, Role.setup_spoiler)
      some(:needs_clear(flag)) => (flag, Role.polluter, Role.cleaner)
      else => continue
    }

    setters = others_that(suite, pretend.name, :sets(flag))
    if setters.is_empty() { continue }
    clearers = others_that(suite, pretend.name, :clears(flag))
    expect culprits(report, pretend.name, cause) == setters
    expect culprits(report, pretend.name, canceler) == clearers
    dependency_count += setters.size + clearers.size
  }

  expect report.dependencies.size == dependency_count
}

// Each test sets a flag of its own. It needs the flag of one earlier test, or is spoiled by some
// later ones, so the suite works until it's shuffled.
test "a shuffled suite is put back in an order that works" (seed: u64, size: LargerCount) {
  set_time_limit(120s)
  var rng = random.new(seed)
  var suite = List.filled_by(size, number => {
    var steps: List<Step> = [:sets(number)]
    if number > 0 and rng.below(4) == 0 {
      steps.push(:needs_set(rng.below(number)))
    } else {
      for later in number + 1..size {
        if rng.below(size) == 0 { steps.push(:needs_clear(later)) }
      }
    }

    named("t{number}", steps)
  })

  rng.shuffle(edit suite)
  report = search_suite(suite, Options { repeats: 2 })
  :safe(order) = report.suggestion else panic("no safe order was found")
  expect run_suite(suite, order, edit rng).all(outcome => outcome == :passed)
}

// Here a test can both need an earlier one and be spoiled by later ones, and some tests clear the
// flags of later ones, which hides those spoilers.
test "a shuffled suite with spoiled setup and cleaners gets a safe order, or has a circle" (
  seed: u64,
  size: LargerCount,
) {
  set_time_limit(120s)
  var rng = random.new(seed)
  var suite = List.filled_by(size, number => {
    var steps: List<Step> = [:sets(number)]
    if number > 0 and rng.below(3) == 0 { steps.push(:needs_set(rng.below(number))) }
    for later in number + 1..size {
      if rng.below(size) == 0 { steps.push(:needs_clear(later)) }
      if rng.below(size) < 2 { steps.push(:clears(later)) }
    }

    named("t{number}", steps)
  })

  rng.shuffle(edit suite)
  report = search_suite(suite, Options { repeats: 2 })
  expect report.suggestion is :safe(_) or has_circle(report.dependencies)
}

// Whether no order can have each test after its setup, and before all that pollute or spoil it.
fn has_circle(dependencies: [Dependency]) -> Bool {
  var rules = List<(Text, Text)>()
  for found in dependencies {
    for culprit in found.culprits {
      match found.role {
        :setup => rules.push((culprit, found.test))
        :polluter | :setup_spoiler => rules.push((found.test, culprit))
        :cleaner => {}
      }
    }
  }

  loop {
    waiting = Set.of(rules.map(((_, later)) => later))
    if rules.all(((earlier, _)) => waiting.has(earlier)) { return not rules.is_empty() }
    rules.retain(((earlier, _)) => waiting.has(earlier))
  }
}

test "the rules hold when each result is an arbitrary function of the earlier tests" (
  seed: u64,
  size: TestCount,
  pairing: Pairing,
) {
  var results = ArbitraryResults.new(seed, odds: 3, odds_alone: 3)
  options = Options { pairing, repeats: 2 }
  report = checked_search(numbered("t", size), options, order => results.run(order))
  expect report.flaky.is_empty()
}

test "the rules hold when every result is a toss of a coin" (
  seed: u64,
  size: TestCount,
  pairing: Pairing,
) {
  suite = List.filled_by(size, number => named("t{number}", [:fails_one_time_in(2)]))
  _ = search_suite(suite, Options { pairing }, seed)
}

test "a new search that's given the same results carries on from the same place" (seed: u64) {
  var rng = random.new(seed)
  suite =
    List.filled_by(5, number => named("t{number}", [random_step(edit rng), random_step(edit rng)]))
  names = names_of(suite)
  var saved = List<(List<Text>, List<Outcome>)>()
  report = checked_search(names, Options {}, order => {
    outcomes = run_suite(suite, order, edit rng)
    saved.push((order.list(), outcomes))
    outcomes
  })

  var resumed = Search.new(names)
  for (order, outcomes) in saved { resumed.record(order, outcomes) }
  expect resumed.report() == report
}
