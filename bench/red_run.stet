// Explains a shuffled run of a pretend suite whose usual order works. Each polluter makes each
// victim fail. The arguments are the numbers of victims, polluters, broken tests and other tests.
// With `one` after those, it asks about just the first victim, with `name_other_victims`.
import random
import spoilers { Options, Outcome, Search }

fn run_in_order(order: [Text]) -> List<Outcome> {
  var is_polluted = false
  order.map(name => {
    if name.starts_with("polluter") { is_polluted = true }
    has_failed = name.starts_with("broken") or (is_polluted and name.starts_with("victim"))
    if has_failed { :failed } else { :passed }
  })
}

fn usage() -> u8 {
  Log.line("usage: red_run VICTIMS POLLUTERS BROKEN OTHERS [one]")
  2
}

fn numbered(prefix: Str, count: Str) -> List<Text>? {
  List.filled_by(try Size.of(try count.to_int()), number => "{prefix}_{number}")
}

fn main() -> u8 {
  var args = Env.args()
  asks_about_one = args.size == 5 and args.pop() == "one"
  [victim_count, polluter_count, broken_count, other_count] = args else return usage()
  victims = numbered("victim", "{victim_count}") else return usage()
  polluters = numbered("polluter", "{polluter_count}") else return usage()
  broken = numbered("broken", "{broken_count}") else return usage()
  others = numbered("other", "{other_count}") else return usage()

  // The victims run last, which is the most costly place for them.
  var earlier = polluters + broken + others, rng = random.new(1)
  rng.shuffle(edit earlier)
  red = earlier + victims
  var search = Search.for_red_run(
    victims + polluters + broken + others,
    red,
    run_in_order(red),
    asked: victims.first_items(if asks_about_one { 1 } else { 0 }),
    options: Options { name_other_victims: asks_about_one },
  )

  var result_count = red.size
  while search.next_order() is some(order) {
    result_count += order.size
    search.record(order, run_in_order(order))
  }

  report = search.report() else panic("the search has finished")
  Console.print(
    "dependencies: {report.dependencies.size}, runs: {report.run_count}, results: {result_count}"
  )
  0
}
