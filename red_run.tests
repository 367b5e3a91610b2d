const names: List<Text> = ["a", "b", "c", "d"]

test "a red run may have just some of the tests, in any order" {
  expect read(names, ["c", "a"], [:passed, :failed])
    == Run { order: [2, 0], outcomes: [:passed, :failed] }
}

expect read(names, [], []) fails :no_failure
expect read(names, ["a"], [:failed, :failed]) fails :wrong_outcome_count(1, 2)

test "a red run with several faults is refused for the first" {
  expect read(names, ["x", "a", "a"], []) fails :unknown_test("x")
  expect read(names, ["a", "a", "x"], []) fails :repeated_test("a")
  expect read(names, ["a", "b"], [:passed]) fails :wrong_outcome_count(2, 1)
}

test "the tests that are asked about come once each, in their usual order" {
  red = Run { order: [3, 1, 2, 0], outcomes: [:failed, :passed, :failed, :failed] }
  expect asked_tests(names, red, []) == [0, 2, 3]
  expect asked_tests(names, red, ["d", "a", "d"]) == [0, 3]
  expect asked_tests(names, red, ["a", "x", "b"]) fails :did_not_fail("x")
}
