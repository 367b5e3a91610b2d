// Searches a suite in which every test fails, with the cheaper pairing. Its argument is the number
// of tests.
import spoilers { Options, Outcome, Search }

fn usage() -> u8 {
  Log.line("usage: broken TESTS")
  2
}

fn main() -> u8 {
  [tests] = Env.args() else return usage()
  test_count = Size.of(tests.to_int() else -1) else return usage()
  names = List.filled_by(test_count, number => "test_{number}")
  var search = Search.new(names, Options { pairing: :any_distance })
  while search.next_order() is some(order) { search.record(order, order.map(_ => Outcome.failed)) }
  report = search.report() else panic("the search has finished")
  Console.print("not tried: {report.not_tried.size}, runs: {report.run_count}")
  0
}
