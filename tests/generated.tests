// checked_search tests the package's rules on each of these searches, whatever it finds.
import random
import spoilers { Options, Outcome, Pairing, Search }
import ./suites { Step, bystanders, checked_search, named, run_suite, search_suite }

type TestCount = Int where 0 <= it <= 7

fn random_step(edit rng: random.Rng) -> Step {
  flag = rng.below(3)
  match rng.below(13) {
    0..=2 => :sets(flag)
    3..=4 => :clears(flag)
    5 => :copies(rng.below(3), flag)
    6 => :sets_unless(flag, rng.below(3))
    7..=8 => :needs_set(flag)
    9..=11 => :needs_clear(flag)
    else => :fails_one_time_in(2 + rng.below(30))
  }
}

test "the rules hold for tangled suites" (seed: u64, size: TestCount, pairing: Pairing) {
  var rng = random.new(seed)
  suite = List.filled_by(size, number => {
    named("t{number}", List.filled_by(rng.below(4), _ => random_step(edit rng)))
  })

  report = search_suite(suite, Options { pairing, repeats: 2 }, seed)
  for flaky in report.flaky {
    expect suite.any(
      other => other.name == flaky.test and other.steps.any(step => step is :fails_one_time_in(_))
    )
  }
}

test "the rules hold when each result is an arbitrary function of the earlier tests" (
  seed: u64,
  size: TestCount,
  pairing: Pairing,
) {
  var rng = random.new(seed), answers = Map<Text, Outcome>()
  names = bystanders("t", size).map(other => other.name)
  report = checked_search(names, Options { pairing, repeats: 2 }, order => {
    List.filled_by(order.size, at => {
      answers.get_or_insert(
        order[..at + 1].join(" "),
        if rng.below(3) == 0 { :failed } else { :passed },
      )
    })
  })

  expect report.flaky.is_empty()
}

test "the rules hold when every result is a toss of a coin" (
  seed: u64,
  size: TestCount,
  pairing: Pairing,
) {
  suite = List.filled_by(size, number => named("t{number}", [:fails_one_time_in(2)]))
  _ = search_suite(suite, Options { pairing }, seed)
}

test "a new search that's given the same results carries on from the same place" (seed: u64) {
  var rng = random.new(seed)
  suite =
    List.filled_by(5, number => named("t{number}", [random_step(edit rng), random_step(edit rng)]))
  names = suite.map(other => other.name)
  var saved = List<(List<Text>, List<Outcome>)>()
  report = checked_search(names, Options {}, order => {
    outcomes = run_suite(suite, order, edit rng)
    saved.push((order.list(), outcomes))
    outcomes
  })

  var resumed = Search.new(names)
  for (order, outcomes) in saved { resumed.record(order, outcomes) }
  expect resumed.report() == report
}
