// Proves that a search can't go on for ever: there are only so many orders, and it asks for each
// only so many times.
import ./history { Run, counted_in, is_order, lacks_turn, ran_around }
import ./proposal { may_run }

// Whether each run from `start` on was called for by those before it.
pub spec fn repeat_little(runs: [Run], start: Int, repeats: Int) -> Bool {
  every place, run in runs { place < start or is_called_for(runs[..place], run, repeats) }
}

spec fn is_called_for(runs: [Run], run: Run, repeats: Int) -> Bool {
  may_run(runs, run.order, run.is_check, repeats)
}

// Each run after the first few gets a number of its own, from its order and the reason for it.
pub proof fn runs_are_limited(runs: [Run], test_count: Int, start: Int, repeats: Int) {
  require test_count >= 0, start >= 0, repeats >= 1
  require repeat_little(runs, start, repeats), every run in runs { is_order(run.order, test_count) }

  spec order_count = (test_count + 1).power(test_count)
  spec limit = (repeats + order_count) * order_count

  claim runs.size <= start + limit

  if runs.size <= start { return }
  prove every place in start..runs.size {
    0 <= run_number(runs, place, test_count, repeats) < limit
  } by {
    order_number_is_limited(runs[place].order, test_count)
  }

  prove every later in start..runs.size {
    every earlier in start..later {
      run_number(runs, earlier, test_count, repeats) != run_number(runs, later, test_count, repeats)
    }
  } by {
    run_numbers_differ(runs, earlier, later, test_count, repeats)
  }

  pigeonhole_in_range(
    range_list(start, runs.size),
    place => run_number(runs, place, test_count, repeats),
    0,
    limit,
  )
}

spec fn run_number(runs: [Run], place: Int, test_count: Int, repeats: Int) -> Int {
  run = runs.get(place) else return 0
  reason_count = repeats + (test_count + 1).power(test_count)
  order_number(run.order, test_count) * reason_count
    + reason_number(runs[..place], run, test_count, repeats)
}

// Stands for how often the order had been run, or for the other order that a check takes a turn
// with.
spec fn reason_number(runs: [Run], run: Run, test_count: Int, repeats: Int) -> Int {
  if not run.is_check { return counted_in(runs, run.order) }
  place = runs.find_where(other => lacks_turn(runs, run.order, other.order)) else return 0
  repeats + order_number(runs[place].order, test_count)
}

proof fn reason_is_limited(runs: [Run], run: Run, test_count: Int, repeats: Int) {
  require test_count >= 0, repeats >= 1, is_called_for(runs, run, repeats)
  require every other in runs { is_order(other.order, test_count) }

  spec reason = reason_number(runs, run, test_count, repeats)

  claim 0 <= reason < repeats + (test_count + 1).power(test_count)
  claim run.is_check == (reason >= repeats)

  if runs.find_where(other => lacks_turn(runs, run.order, other.order)) is some(place) {
    order_number_is_limited(runs[place].order, test_count)
  }
}

// An order is never run twice for the same reason.
proof fn reasons_differ(
  earlier: [Run],
  a: Run,
  later: [Run],
  b: Run,
  test_count: Int,
  repeats: Int,
) {
  require test_count >= 0, repeats >= 1, every run in later { is_order(run.order, test_count) }
  require (earlier + [a]).is_prefix_of(later), a.order == b.order
  require is_called_for(earlier, a, repeats), is_called_for(later, b, repeats)
  claim reason_number(earlier, a, test_count, repeats)
    != reason_number(later, b, test_count, repeats)

  reason_is_limited(earlier, a, test_count, repeats)
  reason_is_limited(later, b, test_count, repeats)
  prove later == earlier + [a] + later[earlier.size + 1..]
  if earlier.find_where(other => lacks_turn(earlier, a.order, other.order)) is some(first)
      and later.find_where(other => lacks_turn(later, b.order, other.order)) is some(second) {
    prove ran_around(later, a.order, earlier[first].order)
    order_numbers_differ(earlier[first].order, later[second].order, test_count)
  }
}

// Reads an order as the digits of a number, none of which is 0.
spec fn order_number(order: [Int], test_count: Int) -> Int {
  last = order.last() else return 0
  order_number(order[..order.size - 1], test_count) * (test_count + 1) + last + 1
}

proof fn run_numbers_differ(runs: [Run], earlier: Int, later: Int, test_count: Int, repeats: Int) {
  require 0 <= earlier < later < runs.size, test_count >= 0, repeats >= 1

  spec a = runs[earlier]
  spec b = runs[later]

  require every run in runs { is_order(run.order, test_count) }
  require is_called_for(runs[..earlier], a, repeats), is_called_for(runs[..later], b, repeats)

  claim run_number(runs, earlier, test_count, repeats)
    != run_number(runs, later, test_count, repeats)

  order_numbers_differ(a.order, b.order, test_count)
  reason_is_limited(runs[..earlier], a, test_count, repeats)
  if a.order == b.order {
    reasons_differ(runs[..earlier], a, runs[..later], b, test_count, repeats)
  }
}

proof fn order_numbers_differ(a: [Int], b: [Int], test_count: Int) {
  require test_count >= 0
  require every test in a { 0 <= test < test_count }, every test in b { 0 <= test < test_count }
  claim a == b or order_number(a, test_count) != order_number(b, test_count)

  if a.last() is some(a_last) and b.last() is some(b_last) {
    (a_rest, b_rest) = (a[..a.size - 1], b[..b.size - 1])
    order_numbers_differ(a_rest, b_rest, test_count)
  }
}

proof fn order_number_is_limited(order: [Int], test_count: Int) {
  require test_count >= 0, is_order(order, test_count)
  claim 0 <= order_number(order, test_count) < (test_count + 1).power(test_count)

  pigeonhole_in_range(order, test => test, 0, test_count)
  digits_are_limited(order, test_count)
}

proof fn digits_are_limited(order: [Int], test_count: Int) {
  require test_count >= 0, every test in order { 0 <= test < test_count }
  claim min(order.size, 1) <= order_number(order, test_count) < (test_count + 1).power(order.size)

  if order.last() is some(last) {
    rest = order[..order.size - 1]
    digits_are_limited(rest, test_count)
  }
}
