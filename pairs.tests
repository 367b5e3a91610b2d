fn all_orders(pairing: Pairing, test_count: Size) -> List<List<Int>> {
  List.filled_by(order_count(pairing, test_count), number => order(pairing, test_count, number))
}

expect all_orders(:back_to_back, 4) == [[0, 1, 2, 3], [1, 3, 0, 2], [3, 2, 1, 0], [2, 0, 3, 1]]
expect all_orders(:any_distance, 3) == [[0, 1, 2], [2, 1, 0], [0], [1], [2]]
expect all_orders(each(Pairing.all), 1) == [[0]]
expect all_orders(each(Pairing.all), 0).is_empty()

test "back to back, each test directly follows each other one" {
  test_count = each(1..=30)
  var neighbors = Set<(Int, Int)>()
  for row in all_orders(:back_to_back, test_count) {
    expect row.sorted() == List.filled_by(test_count, at => at)
    for at in 1..row.size { neighbors.add((row[at - 1], row[at])) }
  }

  expect neighbors.size == test_count * (test_count - 1)
}

test "the usual order comes first, and each test leads an order" {
  test_count = each(1..=30)
  orders = all_orders(each(Pairing.all), test_count)
  expect orders[0] == List.filled_by(test_count, at => at)
  expect Set.of(orders.map(row => row[0])).size == test_count
}
