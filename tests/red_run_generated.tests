// checked_explanation tests the package's rules on each of these searches, whatever it finds.
import random
import spoilers { Options, Outcome, Search }
import ./support/drawing { ArbitraryResults, RedRun, draw_red_run, draw_suite }
import ./support/searching { Explained, checked_explanation }
import ./support/suites { can_vary, named, names_of, numbered, run_suite }

type TestCount = Int where 1 <= it <= 7
type LargerCount = Int where 1 <= it <= 40
type FlagCount = Int where 2 <= it <= 12
type Repeats = Int where 2 <= it <= 4
type SmallLimit = Int where 0 <= it <= 4

fn explain_some_red_run(
  names: [Text],
  seed: u64,
  options: Options,
  run: fn([Text]) -> List<Outcome>,
) -> Explained? {
  RedRun { order, outcomes, asked } = try draw_red_run(names, seed, run)
  explained = checked_explanation(names, order, outcomes, asked, options, run)

  // A new search that's given the same results ends the same way, with the other pairing too.
  other_options = Options { ..options, pairing: :any_distance }
  var resumed = Search.for_red_run(names, order, outcomes, asked.reversed(), other_options)
  for saved in explained.runs[1..] { resumed.record(saved.order, saved.outcomes) }
  expect resumed.report() == explained.report
  explained
}

test "the rules hold for the red runs of tangled suites" (
  seed: u64,
  size: LargerCount,
  flag_count: FlagCount,
  repeats: Repeats,
  try_limit: SmallLimit,
) {
  set_time_limit(120s)
  var rng = random.new(seed)
  suite = draw_suite(edit rng, size, flag_count)
  names = names_of(suite)
  options = Options { repeats, try_limit, name_other_victims: each(false, true) }
  explained = explain_some_red_run(names, seed, options, order => run_suite(suite, order, edit rng))
  for flaky in explained?.report.flaky else [] { expect can_vary(suite, flaky.test) }
}

test "the rules hold for a red run when each result is an arbitrary function of the earlier tests" (
  seed: u64,
  size: TestCount,
  try_limit: SmallLimit,
) {
  var results = ArbitraryResults.new(seed, odds: 2, odds_alone: 2)
  options = Options { repeats: 2, try_limit }
  explained = explain_some_red_run(numbered("t", size), seed, options, order => results.run(order))
  if explained is some(done) { expect done.report.flaky.is_empty() }
}

test "the rules hold for a red run when every result is a toss of a coin" (
  seed: u64,
  size: TestCount,
  repeats: Repeats,
) {
  var rng = random.new(seed)
  suite = List.filled_by(size, number => named("t{number}", [:fails_one_time_in(2)]))
  names = names_of(suite)
  _ = explain_some_red_run(
    names,
    seed,
    Options { repeats, name_other_victims: each(false, true) },
    order => run_suite(suite, order, edit rng),
  )
}
