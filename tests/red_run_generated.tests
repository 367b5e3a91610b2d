// checked_explanation tests the package's rules on each of these searches, whatever it finds.
import random
import spoilers { Options, Outcome, Search }
import ./generated { random_step }
import ./support/searching { Explained, checked_explanation }
import ./support/suites { bystanders, named, run_suite }

type TestCount = Int where 1 <= it <= 7
type LargerCount = Int where 1 <= it <= 40
type FlagCount = Int where 2 <= it <= 12
type Repeats = Int where 2 <= it <= 4
type SmallLimit = Int where 0 <= it <= 4

pub data RedRun { order: List<Text>, outcomes: List<Outcome>, asked: List<Text> }

// Draws a red run, which may be the usual order, and some of its failures to ask about. Returns
// none if each order that's drawn passes.
pub fn draw_red_run(names: [Text], seed: u64, run: fn([Text]) -> List<Outcome>) -> RedRun? {
  var rng = random.new(seed)
  for _ in 0..10 {
    var red = names.list()
    if rng.below(4) > 0 { rng.shuffle(edit red) }
    if rng.below(3) == 0 { red.truncate(1 + rng.below(names.size)) }
    outcomes = run(red)
    if not outcomes.has(:failed) { continue }
    var asked = List<Text>()
    for at, name in red {
      if outcomes[at] == :failed and rng.below(2) == 0 { asked.push(name) }
    }

    if rng.below(3) == 0 { asked.clear() }
    return RedRun { order: red, outcomes, asked }
  }

  none
}

fn explain_some_red_run(
  names: [Text],
  seed: u64,
  options: Options,
  run: fn([Text]) -> List<Outcome>,
) -> Explained? {
  RedRun { order, outcomes, asked } = try draw_red_run(names, seed, run)
  explained = checked_explanation(names, order, outcomes, asked, options, run)

  // A new search that's given the same results ends the same way, with the other pairing too.
  other_options = Options { ..options, pairing: :any_distance }
  var resumed = Search.for_red_run(names, order, outcomes, asked.reversed(), other_options)
  for saved in explained.runs[1..] { resumed.record(saved.order, saved.outcomes) }
  expect resumed.report() == explained.report
  explained
}

test "the rules hold for the red runs of tangled suites" (
  seed: u64,
  size: LargerCount,
  flag_count: FlagCount,
  repeats: Repeats,
  try_limit: SmallLimit,
) {
  set_time_limit(120s)
  var rng = random.new(seed)
  suite = List.filled_by(size, number => {
    named("t{number}", List.filled_by(rng.below(4), _ => random_step(edit rng, flag_count)))
  })

  names = suite.map(pretend => pretend.name)
  options = Options { repeats, try_limit, name_other_victims: each(false, true) }
  explained = explain_some_red_run(names, seed, options, order => run_suite(suite, order, edit rng))
  for flaky in explained?.report.flaky else [] {
    expect suite.any(
      other => other.name == flaky.test and other.steps.any(step => step is :fails_one_time_in(_))
    )
  }
}

test "the rules hold for a red run when each result is an arbitrary function of the earlier tests" (
  seed: u64,
  size: TestCount,
  try_limit: SmallLimit,
) {
  var rng = random.new(seed), answers = Map<Text, Outcome>()
  names = bystanders("t", size).map(other => other.name)
  explained = explain_some_red_run(names, seed, Options { repeats: 2, try_limit }, order => {
    List.filled_by(order.size, at => {
      answers.get_or_insert(
        order[..at + 1].join(" "),
        if rng.below(2) == 0 { :failed } else { :passed },
      )
    })
  })

  if explained is some(done) { expect done.report.flaky.is_empty() }
}

test "the rules hold for a red run when every result is a toss of a coin" (
  seed: u64,
  size: TestCount,
  repeats: Repeats,
) {
  var rng = random.new(seed)
  suite = List.filled_by(size, number => named("t{number}", [:fails_one_time_in(2)]))
  names = suite.map(pretend => pretend.name)
  _ = explain_some_red_run(
    names,
    seed,
    Options { repeats, name_other_victims: each(false, true) },
    order => run_suite(suite, order, edit rng),
  )
}
