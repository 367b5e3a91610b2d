// Draws suites, results and red runs at random.
import random
import spoilers { Outcome }
import ./suites { Step, Test, named, numbered }

// Draws a tangled suite, whose tests read and write the same few flags. In a steady one, each test
// always gives the same result after the same tests.
pub fn draw_suite(
  edit rng: random.Rng,
  size: Size,
  flag_count: Size = 3,
  most_steps: Size = 3,
  is_steady: Bool = false,
) -> List<Test> {
  numbered("t", size).map(name => {
    steps = List.filled_by(rng.below(most_steps + 1), _ => {
      if is_steady { steady_step(edit rng, flag_count) } else { random_step(edit rng, flag_count) }
    })

    named(name, steps)
  })
}

pub fn random_step(edit rng: random.Rng, flag_count: Size = 3) -> Step {
  flag = rng.below(flag_count)
  match rng.below(13) {
    0..=2 => :sets(flag)
    3..=4 => :clears(flag)
    5 => :copies(rng.below(flag_count), flag)
    6 => :sets_unless(flag, rng.below(flag_count))
    7..=8 => :needs_set(flag)
    9..=11 => :needs_clear(flag)
    else => :fails_one_time_in(2 + rng.below(30))
  }
}

fn steady_step(edit rng: random.Rng, flag_count: Size) -> Step {
  step = random_step(edit rng, flag_count)
  if step is not :fails_one_time_in(_) { return step }
  :needs_either_clear(rng.below(flag_count), rng.below(flag_count))
}

// A suite in which each result is drawn the first time that its test runs after those earlier
// tests, and is the same from then on. A test fails one time in `odds`, or in `odds_alone` if it's
// first.
pub type ArbitraryResults {
  rng: random.Rng,
  odds: Int,
  odds_alone: Int,
  drawn: Map<Text, Outcome> = Map(),
}

pub fn ArbitraryResults.new(seed: u64, odds: Int, odds_alone: Int) -> ArbitraryResults {
  ArbitraryResults { rng: random.new(seed), odds, odds_alone }
}

pub fn ArbitraryResults.run(edit self, order: [Text]) -> List<Outcome> {
  List.filled_by(order.size, at => {
    has_failed = @rng.below(if at == 0 { @odds_alone } else { @odds }) == 0
    @drawn.get_or_insert(order[..at + 1].join(" "), if has_failed { :failed } else { :passed })
  })
}

pub data RedRun { order: List<Text>, outcomes: List<Outcome>, asked: List<Text> }

// Draws a red run, which may be the usual order, and some of its failures to ask about. Returns
// none if each order that's drawn passes.
pub fn draw_red_run(names: [Text], seed: u64, run: fn([Text]) -> List<Outcome>) -> RedRun? {
  var rng = random.new(seed)
  for _ in 0..10 {
    var red = names.list()
    if rng.below(4) > 0 { rng.shuffle(edit red) }
    if rng.below(3) == 0 { red.truncate(1 + rng.below(names.size)) }
    outcomes = run(red)
    if not outcomes.has(:failed) { continue }
    var asked = List<Text>()
    for at, name in red {
      if outcomes[at] == :failed and rng.below(2) == 0 { asked.push(name) }
    }

    if rng.below(3) == 0 { asked.clear() }
    return RedRun { order: red, outcomes, asked }
  }

  none
}
