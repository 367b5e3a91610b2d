// Searches a shuffled suite in which each test needs all those with lower numbers. The arguments
// are the number of tests, whether one that fails `stops` or `goes_on` to provide its setup, and
// back_to_back or any_distance.
import random
import spoilers { Options, Outcome, Pairing, Search }

type OnFailure = goes_on | stops

fn run_in_order(order: [Text], on_failure: OnFailure) -> List<Outcome> {
  var provided = Set<Int>(), first_missing = 0
  order.map(name => {
    number = name.to_int() else panic("each test is named by its number")
    has_setup = number <= first_missing
    if has_setup or on_failure == :goes_on { provided.add(number) }
    while provided.has(first_missing) { first_missing += 1 }
    if has_setup { :passed } else { :failed }
  })
}

fn usage() -> u8 {
  Log.line("usage: chain TESTS goes_on|stops back_to_back|any_distance")
  2
}

fn main() -> u8 {
  [tests, on_failure_name, pairing_name] = Env.args() else return usage()
  test_count = Size.of(tests.to_int() else -1) else return usage()
  on_failure = OnFailure.from_name(on_failure_name) else return usage()
  pairing = Pairing.from_name(pairing_name) else return usage()
  working = List.filled_by(test_count, number => "{number}")
  var names = copy working, rng = random.new(1)
  rng.shuffle(edit names)
  var search = Search.new(names, Options { pairing })
  while search.next_order() is some(order) { search.record(order, run_in_order(order, on_failure)) }
  report = search.report() else panic("the search has finished")
  Console.print("in order: {report.suggestion == :safe(working)}, runs: {report.run_count}")
  0
}
