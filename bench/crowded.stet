// Searches a pretend suite whose tests all share one flag, which takes far more runs than it has
// tests. One test sets the flag. The arguments are how many need it clear, and how many clear it.
import spoilers { Outcome, Search }

fn run_in_order(order: [Text]) -> List<Outcome> {
  var is_set = false
  order.map(name => {
    if name.starts_with("victim") {
      return if is_set { :failed } else { :passed }
    }

    is_set = name == "dirty"
    :passed
  })
}

fn usage() -> u8 {
  Log.line("usage: crowded VICTIMS CLEANERS")
  2
}

fn main() -> u8 {
  [victims, cleaners] = Env.args() else return usage()
  victim_count = Size.of(victims.to_int() else -1) else return usage()
  cleaner_count = Size.of(cleaners.to_int() else -1) else return usage()
  var names: List<Text> = ["dirty"]
  for number in 0..victim_count { names.push("victim_{number}") }
  for number in 0..cleaner_count { names.push("cleaner_{number}") }
  var search = Search.new(names)
  while search.next_order() is some(order) { search.record(order, run_in_order(order)) }
  report = search.report() else panic("the search has finished")
  Console.print("dependencies: {report.dependencies.size}, runs: {report.run_count}")
  0
}
