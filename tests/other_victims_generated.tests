// Holds `name_other_victims` against a plain model, and against the same search without it. Here,
// each test always gives the same result after the same tests.
import random
import spoilers { Options, Outcome }
import ./support/drawing { ArbitraryResults, RedRun, draw_red_run, draw_suite }
import ./support/rules { has_in_order }
import ./support/searching { checked_explanation, culprits }
import ./support/suites { names_of, numbered, run_suite }

type TestCount = Int where 1 <= it <= 7
type LargerCount = Int where 3 <= it <= 25
type FlagCount = Int where 2 <= it <= 6
type SmallLimit = Int where 0 <= it <= 2

fn passes_after(earlier: [Text], name: Text, run: fn([Text]) -> List<Outcome>) -> Bool {
  run(earlier + [name]).last() == :passed
}

// Which of the polluters a test should get, if it failed after `before` and wasn't asked about.
fn expected_polluters(
  name: Text,
  before: [Text],
  polluters: [List<Text>],
  run: fn([Text]) -> List<Outcome>,
) -> List<Text> {
  own = polluters.filter(group => {
    has_in_order(before, group)
      and passes_after([], name, run)
      and not passes_after(group, name, run)
      and group.all(culprit => passes_after(group.filter(other => other != culprit), name, run))
  })

  rest = before.filter(other => not own.any(group => group.has(other)))
  if passes_after(rest, name, run) { own.map(group => group.join("+")).sorted() } else { [] }
}

fn compare(names: [Text], seed: u64, try_limit: SmallLimit, run: fn([Text]) -> List<Outcome>) {
  RedRun { order, outcomes, asked } = draw_red_run(names, seed, run) else return
  options = Options { repeats: 2, try_limit }
  off = checked_explanation(names, order, outcomes, asked, options, run)
  option_on = Options { ..options, name_other_victims: true }
  on = checked_explanation(names, order, outcomes, asked, option_on, run)
  expect on.runs.starts_with(off.runs)
  expect off.report.dependencies.all(found => on.report.dependencies.has(found))
  expect on.report.flaky.is_empty()
  if asked.is_empty() or asked.size == outcomes.count(outcome => outcome == :failed) {
    expect on == off
    return
  }

  named_polluters = off.report.dependencies.filter(found => found.role == :polluter)
  polluters = Set.of(named_polluters.map(found => found.culprits)).keys()
  for at, name in order {
    if outcomes[at] == :failed and not asked.has(name) {
      expect culprits(on.report, name, :polluter)
        == expected_polluters(name, order[..at], polluters, run)
    }
  }
}

test "the other victims of a tangled suite get just the polluters that the model gives them" (
  seed: u64,
  size: LargerCount,
  flag_count: FlagCount,
  try_limit: SmallLimit,
) {
  set_time_limit(120s)
  var rng = random.new(seed)
  suite = draw_suite(edit rng, size, flag_count, is_steady: true)
  names = names_of(suite)
  compare(names, seed, try_limit, order => run_suite(suite, order, edit rng))
}

test "the other victims get just the model's polluters when the results are arbitrary" (
  seed: u64,
  size: TestCount,
  try_limit: SmallLimit,
) {
  // Most tests pass alone, since only those can have a polluter.
  var results = ArbitraryResults.new(seed, odds: 2, odds_alone: 5)
  compare(numbered("t", size), seed, try_limit, order => results.run(order))
}
