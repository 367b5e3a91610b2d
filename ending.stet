// Proves that a search can't go on for ever: there are only so many orders, and it asks for each
// only so many times.
import ./history { Run, is_order, times_in }

// Whether each run from `start` on was of an order that had been run fewer than `repeats` times.
pub spec fn repeat_little(runs: [Run], start: Int, repeats: Int) -> Bool {
  every place, run in runs {
    place < start or times_in(runs[..place], run.order) < repeats
  }
}

// Each run after the first few gets a number of its own, from its order and how often that had been
// run.
pub proof fn runs_are_limited(runs: [Run], test_count: Int, start: Int, repeats: Int) {
  require test_count >= 0, start >= 0, repeats >= 1
  require repeat_little(runs, start, repeats), every run in runs { is_order(run.order, test_count) }
  claim runs.size <= start + repeats * (test_count + 1).power(test_count)

  limit = repeats * (test_count + 1).power(test_count)
  if runs.size <= start { return }
  prove every place in start..runs.size {
    0 <= run_number(runs, place, test_count, repeats) < limit
  } by {
    order_number_is_limited(runs[place].order, test_count)
  }

  prove every later in start..runs.size {
    every earlier in start..later {
      run_number(runs, earlier, test_count, repeats) != run_number(runs, later, test_count, repeats)
    }
  } by {
    run_numbers_differ(runs, earlier, later, test_count, repeats)
  }

  pigeonhole_in_range(
    range_list(start, runs.size),
    place => run_number(runs, place, test_count, repeats),
    0,
    limit,
  )
}

spec fn run_number(runs: [Run], place: Int, test_count: Int, repeats: Int) -> Int {
  run = runs.get(place) else return 0
  order_number(run.order, test_count) * repeats + times_in(runs[..place], run.order)
}

// Reads an order as the digits of a number, none of which is 0.
spec fn order_number(order: [Int], test_count: Int) -> Int {
  last = order.last() else return 0
  order_number(order[..order.size - 1], test_count) * (test_count + 1) + last + 1
}

proof fn run_numbers_differ(runs: [Run], earlier: Int, later: Int, test_count: Int, repeats: Int) {
  require 0 <= earlier < later < runs.size, test_count >= 0

  spec a = runs[earlier].order
  spec b = runs[later].order

  require is_order(a, test_count), is_order(b, test_count)
  require times_in(runs[..earlier], a) < repeats, times_in(runs[..later], b) < repeats

  claim run_number(runs, earlier, test_count, repeats)
    != run_number(runs, later, test_count, repeats)

  order_numbers_differ(a, b, test_count)
  prove runs[..later] == runs[..earlier] + [runs[earlier]] + runs[earlier + 1..later]
}

proof fn order_numbers_differ(a: [Int], b: [Int], test_count: Int) {
  require test_count >= 0
  require every test in a { 0 <= test < test_count }, every test in b { 0 <= test < test_count }
  claim a == b or order_number(a, test_count) != order_number(b, test_count)

  if a.last() is some(a_last) and b.last() is some(b_last) {
    (a_rest, b_rest) = (a[..a.size - 1], b[..b.size - 1])
    order_numbers_differ(a_rest, b_rest, test_count)
  }
}

proof fn order_number_is_limited(order: [Int], test_count: Int) {
  require test_count >= 0, is_order(order, test_count)
  claim 0 <= order_number(order, test_count) < (test_count + 1).power(test_count)

  pigeonhole_in_range(order, test => test, 0, test_count)
  digits_are_limited(order, test_count)
}

proof fn digits_are_limited(order: [Int], test_count: Int) {
  require test_count >= 0, every test in order { 0 <= test < test_count }
  claim min(order.size, 1) <= order_number(order, test_count) < (test_count + 1).power(order.size)

  if order.last() is some(last) {
    rest = order[..order.size - 1]
    digits_are_limited(rest, test_count)
  }
}
