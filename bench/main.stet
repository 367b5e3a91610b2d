// Searches a large pretend suite, to show how many runs that takes. Its arguments are the number of
// tests, the number of affected tests, and back_to_back or any_distance.
import random
import spoilers { Options, Outcome, Pairing, Search }

// Each affected test has a flag of its own, with a test that sets it and one that clears it. Half
// of them need it clear, and half need it set.
type Part = bystander | sets(Int) | clears(Int) | needs(Int, Bool)

fn pretend_suite(test_count: Int, affected_count: Int) -> Map<Text, Part> {
  var parts = List<Part>(), rng = random.new(1)
  for flag in 0..affected_count {
    parts.extend([:sets(flag), :clears(flag), :needs(flag, flag % 2 == 0)])
  }

  parts.grow_to(test_count, :bystander)
  rng.shuffle(edit parts)
  Map.of_pairs(List.filled_by(parts.size, number => ("test_{number}", parts[number])))
}

fn run_in_order(suite: Map<Text, Part>, order: [Text]) -> List<Outcome> {
  var flags = Set<Int>()
  order.map(name => {
    match suite.get(name) else panic("the search only proposes the tests that it was given") {
      :bystander => {}
      :sets(flag) => flags.add(flag)
      :clears(flag) => _ = flags.swap_remove(flag)
      :needs(flag, is_set) => if flags.has(flag) != is_set { return :failed }
    }

    :passed
  })
}

fn usage() -> u8 {
  Log.line("usage: bench TESTS AFFECTED back_to_back|any_distance")
  2
}

fn main() -> u8 {
  [tests, affected, pairing_name] = Env.args() else return usage()
  test_count = Size.of(tests.to_int() else -1) else return usage()
  affected_count = Size.of(affected.to_int() else -1) else return usage()
  pairing = Pairing.from_name(pairing_name) else return usage()
  suite = pretend_suite(test_count, affected_count)
  var search = Search.new(suite.keys(), Options { pairing }), executions = 0
  while search.next_order() is some(order) {
    executions += order.size
    search.record(order, run_in_order(suite, order))
  }

  report = search.report() else panic("the search has finished")
  Console.print("dependencies: {report.dependencies.size}")
  Console.print("safe order: {report.suggestion is :safe(_)}")
  Console.print(
    "runs: {report.run_count}, as long as {executions / max(suite.size, 1)} whole suites"
  )
  0
}
