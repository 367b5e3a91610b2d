// Suites whose tests provide setup and need it.
import random
import spoilers { Options, Pairing, Report }
import ./support/searching { culprits, search_suite }
import ./support/suites { Step, Test, bystanders, named, names_of, numbered, run_suite }

// Whether a test that fails still provides its setup.
type OnFailure = goes_on | stops

fn link(name: Str, needs: [Int], provides: [Int], on_failure: OnFailure) -> Test {
  var steps = needs.map(flag => Step.needs_set(flag))
  if on_failure == :stops { steps.push(:stops_if_failed) }
  named(name, steps + provides.map(flag => Step.sets(flag)))
}

// Each of these tests needs all the ones before it.
fn chain(names: [Text], on_failure: OnFailure) -> List<Test> {
  List.filled_by(names.size, at => {
    link(names[at], List.filled_by(at, flag => flag), [at], on_failure)
  })
}

// The chosen tests, as the safe order has them.
fn in_safe_order(report: Report, chosen: [Text]) -> List<Text> {
  :safe(order) = report.suggestion else panic("no safe order was found")
  order.filter(name => chosen.has(name))
}

test "a chain of three is put in order" {
  links = chain(["user", "order", "view"], each(OnFailure.all))
  report = search_suite([links[0], links[2], links[1]], Options { pairing: each(Pairing.all) })
  expect report.suggestion == :safe(["user", "order", "view"]) and report.never_passed.is_empty()
  expect culprits(report, "order", :setup) == ["user"]
  [group] = report.dependencies.filter(found => found.test == "view") else panic("expected one")
  expect group.role == :setup and group.culprits.sorted() == ["order", "user"]
}

test "a chain of four is put in order, wherever it is among fifty tests" (seed: u64) {
  set_time_limit(120s)
  names: List<Text> = ["user", "order", "pay", "view"]
  var suite = chain(names, each(OnFailure.all)) + bystanders(46), rng = random.new(seed)
  rng.shuffle(edit suite)
  report = search_suite(suite, Options { pairing: each(Pairing.all) })
  expect report.never_passed.is_empty() and in_safe_order(report, names) == names
}

test "a chain doesn't use up the tries that a broken test needs" {
  suite = chain(numbered("t", 6), :stops).reversed() + [named("broken", [:needs_set(-1)])]
  report = search_suite(suite, Options { pairing: each(Pairing.all), try_limit: 1 })
  expect report.never_passed == ["broken"] and report.not_tried.is_empty()
}

// Returns one of the arrangements of a suite. Each number below their count gives another.
fn arrangement(suite: [Test], number: Size) -> List<Test> {
  var left = suite.list(), arranged = List<Test>(), digits = number
  while not left.is_empty() {
    at = digits % left.size
    digits /= left.size
    arranged.push(left.remove(at))
  }

  arranged
}

test "a polluter, its victim and a broken test don't get in the way of a chain" {
  set_time_limit(120s)
  names: List<Text> = ["user", "order", "view"]
  suite = chain(names, each(OnFailure.all)) + [
    named("sale", [:sets(3)]),
    named("total", [:needs_clear(3)]),
    named("broken", [:needs_set(4)]),
  ]
  for number in 0..720 {
    report = search_suite(arrangement(suite, number))
    expect report.never_passed == ["broken"] and in_safe_order(report, names) == names
    expect in_safe_order(report, ["sale", "total"]) == ["total", "sale"]
  }
}

type SuiteSize = Int where 1 <= it <= 20

// Every test passes in the order that's returned. Each needs some of what the earlier ones provide.
// A later test may provide the same, even one that needs it.
fn working_suite(size: Size, edit rng: random.Rng) -> List<Test> {
  odds_of_need = 1 + rng.below(4)
  share_that_stops = rng.below(3)
  List.filled_by(size, number => {
    needs = List.filled_by(number, flag => flag).filter(_ => rng.below(odds_of_need) == 0)
    provides: List<Int> = if rng.below(3) == 0 { [number, rng.below(size)] } else { [number] }
    link(
      "t{number}",
      needs,
      provides,
      if rng.below(2) < share_that_stops { :stops } else { :goes_on },
    )
  })
}

// Polluters, their victims and broken tests, none of which touches a flag from 0 up.
fn unrelated_trouble(edit rng: random.Rng) -> List<Test> {
  var tests = List.filled_by(rng.below(3), number => named("broken{number}", [:needs_set(-1)]))
  for number in 0..rng.below(3) {
    tests.push(named("polluter{number}", [:sets(-2 - number)]))
    tests.push(named("victim{number}", [:needs_clear(-2 - number)]))
  }

  tests
}

// Shuffles a suite, and expects a safe order in which only the tests that are called broken fail.
fn check_put_in_order(take suite: List<Test>, options: Options, edit rng: random.Rng) {
  rng.shuffle(edit suite)
  report = search_suite(suite, options)
  expect report.never_passed == names_of(suite).filter(name => name.starts_with("broken"))
  :safe(order) = report.suggestion else panic("no safe order was found")
  for at, outcome in run_suite(suite, order, edit rng) {
    expect (outcome == :failed) == order[at].starts_with("broken")
  }
}

test "tests that only provide setup and need it get an order that passes them all" (
  seed: u64,
  size: SuiteSize,
  pairing: Pairing,
  has_tries: Bool,
) {
  set_time_limit(120s)
  var rng = random.new(seed)
  suite = working_suite(size, edit rng)
  options = Options { pairing, repeats: 2, try_limit: if has_tries { 10 } else { 0 } }
  check_put_in_order(suite, options, edit rng)
  check_put_in_order(suite + unrelated_trouble(edit rng), options, edit rng)
}
