// Pretend test suites.
import random
import spoilers { Outcome }

// What a pretend test does to the shared flags, which are all clear when a run starts.
pub type Step =
  | sets(Int)
  | clears(Int)
  | copies(Int, Int)       // Sets the second flag if the first is set.
  | sets_unless(Int, Int)  // Sets the first flag if the second is clear.
  | needs_set(Int)
  | needs_clear(Int)
  | needs_either_clear(Int, Int)
  | fails_one_time_in(Int)
  | stops_if_failed  // Skips the steps that are left.

pub data Test { name: Text, steps: List<Step> }

pub fn named(name: Str, steps: [Step] = []) -> Test { Test { name, steps: steps.list() } }

pub fn numbered(prefix: Str, count: Size) -> List<Text> {
  List.filled_by(count, number => "{prefix}_{number}")
}

// Tests that do nothing.
pub fn bystanders(count: Size) -> List<Test> { numbered("t", count).map(name => named(name)) }

pub fn names_of(suite: [Test]) -> List<Text> { suite.map(pretend => pretend.name) }

// Whether this test can give different results after the same tests.
pub fn can_vary(suite: [Test], name: Str) -> Bool {
  suite.any(other => other.name == name and other.steps.any(step => step is :fails_one_time_in(_)))
}

pub fn run_suite(suite: [Test], order: [Text], edit rng: random.Rng) -> List<Outcome> {
  var flags = Set<Int>()
  order.map(name => {
    pretend = suite.first_where(other => other.name == name) else panic("no test is named {name}")
    run_steps(pretend.steps, edit flags, edit rng)
  })
}

// Runs a suite in which no test fails at random.
pub fn run_steadily(suite: [Test], order: [Text]) -> List<Outcome> {
  var rng = random.new(1)
  run_suite(suite, order, edit rng)
}

fn run_steps(steps: [Step], edit flags: Set<Int>, edit rng: random.Rng) -> Outcome {
  var has_failed = false
  for step in steps {
    match step {
      :sets(flag) => flags.add(flag)
      :clears(flag) => _ = flags.swap_remove(flag)
      :copies(source, flag) => if flags.has(source) { flags.add(flag) }
      :sets_unless(flag, guard) => if not flags.has(guard) { flags.add(flag) }
      :needs_set(flag) => if not flags.has(flag) { has_failed = true }
      :needs_clear(flag) => if flags.has(flag) { has_failed = true }
      :needs_either_clear(a, b) => if flags.has(a) and flags.has(b) { has_failed = true }
      :fails_one_time_in(odds) => if rng.below(odds) == 0 { has_failed = true }
      :stops_if_failed => if has_failed { break }
    }
  }

  if has_failed { :failed } else { :passed }
}

// The tests of a pretend shop, by their names. One that's numbered, as in `total_2`, is like the
// one that isn't. Any others do nothing.
pub fn shop(names: [Text]) -> List<Test> { names.map(name => named(name, shop_steps(name))) }

// Runs these tests of the shop. It looks nothing up in a suite, so it's quick for a long order.
pub fn run_shop(order: [Text]) -> List<Outcome> {
  var flags = Set<Int>(), rng = random.new(1)
  order.map(name => run_steps(shop_steps(name), edit flags, edit rng))
}

fn shop_steps(name: Str) -> List<Step> {
  match name.cut('_').0 {
    "total" | "tax" | "vat" => [:needs_clear(0)]
    "sale" | "promo" => [:sets(0)]
    "reset" => [:clears(0)]
    "profile" | "orders" => [:needs_set(1)]
    "login" => [:sets(1)]
    "logout" => [:clears(1)]
    "broken" => [:needs_set(2)]
    "view" | "list" => [:needs_either_clear(3, 4)]
    "cache" => [:sets(3)]
    "edit" => [:sets(4)]
    else => []
  }
}
