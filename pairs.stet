// The opening orders of a search, which run each pair of tests both ways round. Tests are numbered
// from 0, in the order that the caller gave them.

// How closely each pair of tests is put together.
pub type Pairing =
  // Each test runs directly after each other one, so that no cleaner can come between them. That
  // takes about one run of the whole suite for each test.
  | back_to_back
  // The suite runs forward and backward, and then each test runs alone.
  | any_distance

pub fn order_count(pairing: Pairing, test_count: Size) -> Int {
  if test_count <= 1 { return test_count }
  match pairing {
    :back_to_back => square_size(test_count)
    :any_distance => test_count + 2
  }
}

// Returns one of the opening orders. The first is the caller's own, and each test leads at least
// one of them, which shows how it does alone.
pub fn order(pairing: Pairing, test_count: Size, number: Size) -> List<Int> {
  require number < order_count(pairing, test_count)

  match pairing {
    :back_to_back => square_row(test_count, number)
    :any_distance => match number {
      0 => List.filled_by(test_count, at => at)
      1 => List.filled_by(test_count, at => test_count - 1 - at)
      else => [number - 2]
    }
  }
}

// The back-to-back orders are the rows of a Williams square. Seat the tests around a table. Each
// row starts at another seat, and zigzags out from it: one to the right, one to the left, two to
// the right, and so on. No two of those steps have the same length around the table, so over all
// the rows, each test follows each other one exactly once.
//
// That needs an even number of seats, so an odd suite has a spare test, which each row skips.
fn square_size(test_count: Size) -> Int { test_count + test_count % 2 }

fn square_row(test_count: Size, row: Size) -> List<Int> {
  size = square_size(test_count)
  spare_at = if size == test_count { size } else { position_in_row(size, row, test_count) }
  List.filled_by(test_count, at => test_in_row(size, row, if at < spare_at { at } else { at + 1 }))
}

fn test_in_row(size: Int, row: Int, at: Int) -> Int {
  seat = seat_of(size, at) + row
  test_in_seat(size, if seat < size { seat } else { seat - size })
}

fn position_in_row(size: Int, row: Int, test: Int) -> Int {
  seat = seat_of(size, test) - row
  test_in_seat(size, if seat >= 0 { seat } else { seat + size })
}

// The tests are seated along the first row's zigzag, which makes that row the caller's own order.
fn seat_of(size: Int, test: Int) -> Int {
  if test == 0 { 0 } else if test % 2 == 1 { (test + 1) / 2 } else { size - test / 2 }
}

fn test_in_seat(size: Int, seat: Int) -> Int {
  if seat == 0 { 0 } else if 2 * seat <= size { 2 * seat - 1 } else { 2 * (size - seat) }
}
