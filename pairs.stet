// The opening orders of a search, which run each pair of tests both ways round. Tests are numbered
// from 0, in their usual order.

import ./history { Run, has_led, is_order }

// How closely each pair of tests is put together.
pub type Pairing =
  // Each test runs directly after each other one, so that no cleaner can come between them. That
  // takes about one run of the whole suite for each test.
  | back_to_back
  // The suite runs forward and backward, and then each test runs alone.
  | any_distance

pub fn order_count(pairing: Pairing, test_count: Size) -> Int {
  if test_count <= 1 { return test_count }
  match pairing {
    :back_to_back => square_size(test_count)
    :any_distance => test_count + 2
  }
}

// Returns one of the opening orders. The first is the usual order, and each test leads at least
// one of them, which shows how it does alone.
pub fn order(pairing: Pairing, test_count: Size, number: Size) -> List<Int> {
  require number < order_count(pairing, test_count)
  claim is_order(result, test_count)
  claim is_opening_order(result, pairing, test_count, number)
  claim if number == 0 { result == range_list(0, test_count) }
  claim if pairing == :any_distance and number == 1 {
    result == range_list(0, test_count).reversed()
  }

  match pairing {
    :back_to_back => square_row(test_count, number)
    :any_distance => match number {
      0 => List.filled_by(test_count, at => at)
      1 => List.filled_by(test_count, at => test_count - 1 - at)
      else => [number - 2]
    }
  }
}

// The back-to-back orders are the rows of a Williams square. Seat the tests around a table. Each
// row starts at another seat, and zigzags out from it: one to the right, one to the left, two to
// the right, and so on. No two of those steps have the same length around the table, so over all
// the rows, each test follows each other one exactly once.
//
// That needs an even number of seats, so an odd suite has a spare test, which each row skips.
fn square_size(test_count: Size) -> Int { test_count + test_count % 2 }

fn square_row(test_count: Size, row: Size) -> List<Int> {
  size = square_size(test_count)
  spare_at = if size == test_count { size } else { position_in_row(size, row, test_count) }
  List.filled_by(test_count, at => test_in_row(size, row, if at < spare_at { at } else { at + 1 }))
}

fn test_in_row(size: Int, row: Int, at: Int) -> Int {
  seat = seat_of(size, at) + row
  test_in_seat(size, if seat < size { seat } else { seat - size })
}

fn position_in_row(size: Int, row: Int, test: Int) -> Int {
  seat = seat_of(size, test) - row
  test_in_seat(size, if seat >= 0 { seat } else { seat + size })
}

// The tests are seated along the first row's zigzag, which makes that row the usual order.
fn seat_of(size: Int, test: Int) -> Int {
  if test == 0 { 0 } else if test % 2 == 1 { (test + 1) / 2 } else { size - test / 2 }
}

fn test_in_seat(size: Int, seat: Int) -> Int {
  if seat == 0 { 0 } else if 2 * seat <= size { 2 * seat - 1 } else { 2 * (size - seat) }
}

// The rest of this file is only for proofs.

// Whether the first runs are of the opening orders, as far as they go.
pub spec fn are_opening(runs: [Run], pairing: Pairing, test_count: Size) -> Bool {
  every number, run in runs {
    if number < order_count(pairing, test_count) {
      is_opening_order(run.order, pairing, test_count, number)
    }
  }
}

pub spec fn is_opening_order(
  tests: [Int],
  pairing: Pairing,
  test_count: Size,
  number: Int,
) -> Bool {
  if not (0 <= number < order_count(pairing, test_count)) { return false }
  if pairing == :any_distance and number >= 2 { return tests == [number - 2] }
  size = square_size(test_count)
  spare_at = if size == test_count { size } else { position_in_row(size, number, test_count) }
  tests.size == test_count and every at, test in tests {
    test == match pairing {
      :back_to_back => test_in_row(size, number, if at < spare_at { at } else { at + 1 })
      :any_distance => if number == 0 { at } else { test_count - 1 - at }
    }
  }
}

pub spec fn are_paired(pairing: Pairing, tests: [Int], first: Int, second: Int) -> Bool {
  match pairing {
    :back_to_back => are_adjacent(tests, first, second)
    :any_distance => any later, test in tests { test == second and tests[..later].has(first) }
  }
}

pub proof fn first_order_is_usual(tests: [Int], pairing: Pairing, test_count: Size) {
  require is_opening_order(tests, pairing, test_count, 0)
  claim tests == range_list(0, test_count)
}

pub proof fn each_test_has_led(runs: [Run], pairing: Pairing, test_count: Size) {
  require runs.size >= order_count(pairing, test_count), are_opening(runs, pairing, test_count)
  claim every test in 0..test_count { has_led(runs, test) }

  prove every test in 0..test_count { has_led(runs, test) } by {
    number = if test_count == 1 {
      0
    } else if pairing == :any_distance {
      test + 2
    } else {
      seat_of(square_size(test_count), test)
    }

    prove runs[number].order[0] == test
  }
}

pub proof fn each_pair_has_run(
  runs: [Run],
  pairing: Pairing,
  test_count: Size,
  first: Size,
  second: Size,
) {
  require first < test_count, second < test_count, first != second
  require runs.size >= order_count(pairing, test_count), are_opening(runs, pairing, test_count)
  claim any run in runs { are_paired(pairing, run.order, first, second) }

  if pairing == :back_to_back {
    each_test_directly_follows_each_other(runs, test_count, first, second)
  } else if first > second {
    // The second run is the usual order backward.
    prove runs[1].order[test_count - 1 - first] == first
      and runs[1].order[test_count - 1 - second] == second
  }
}

proof fn each_test_directly_follows_each_other(
  runs: [Run],
  test_count: Size,
  first: Size,
  second: Size,
) {
  require first < test_count, second < test_count, first != second
  require runs.size >= square_size(test_count), are_opening(runs, :back_to_back, test_count)
  claim any run in runs { are_adjacent(run.order, first, second) }

  // Find the step of the zigzag that's as long as the gap between their seats.
  size = square_size(test_count)
  difference = seat_of(size, second) - seat_of(size, first)
  gap = if difference > 0 { difference } else { difference + size }
  at = if gap % 2 == 1 { gap - 1 } else { size - gap - 1 }
  turn = seat_of(size, first) - seat_of(size, at)
  row = if turn >= 0 { turn } else { turn + size }
  prove 0 <= at < size - 1 and 0 <= row < size
  prove test_in_row(size, row, at) == first
  prove test_in_row(size, row, at + 1) == second
  place = if size > test_count and position_in_row(size, row, test_count) < at {
    at - 1
  } else {
    at
  }

  // They're still neighbors once the spare test has been skipped.
  prove runs[row].order[place] == first and runs[row].order[place + 1] == second
}

spec fn are_adjacent(tests: [Int], first: Int, second: Int) -> Bool {
  any at in 0..tests.size - 1 { tests[at] == first and tests[at + 1] == second }
}
