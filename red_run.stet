// Checks a failed run that the caller already has, and puts it in terms of the tests' numbers.
import ./history { Outcome, Run }

pub type RedRunError =
  | unknown_test(Text)
  | repeated_test(Text)
  | wrong_outcome_count(Int, Int)  // The number of tests in the order, and of outcomes.
  | no_failure
  | did_not_fail(Text)  // This test was asked about, but it passed or didn't run.

RedRunError is Shown {
  fn text(self) -> Text {
    match self {
      :unknown_test(name) => "the red run has {name}, which isn't one of the tests"
      :repeated_test(name) => "the red run has {name} twice"
      :wrong_outcome_count(tests, outcomes) => "the red run has {outcomes.with_noun("outcome", "outcomes")} for {tests.with_noun("test", "tests")}"
      :no_failure => "no test failed in the red run"
      :did_not_fail(name) => "{name} was asked about, but didn't fail in the red run"
    }
  }
}

pub fn read(names: [Text], order: [Text], outcomes: [Outcome]) -> Run fails RedRunError {
  var numbers = Map<Text, Int>()
  for test, name in names { numbers[name] = test }

  var tests = List<Int>(), seen = Set<Text>()
  for name in order {
    tests.push(numbers.get(name) else fail :unknown_test(name))
    if seen.has(name) { fail :repeated_test(name) }
    seen.add(name)
  }

  if outcomes.size != order.size { fail :wrong_outcome_count(order.size, outcomes.size) }
  if not outcomes.has(:failed) { fail :no_failure }
  Run { order: tests, outcomes: outcomes.list() }
}

// Returns the tests that are asked about, in their usual order. If `asked` is empty, they're all
// that failed.
pub fn asked_tests(names: [Text], red: Run, asked: [Text]) -> List<Int> fails RedRunError {
  var failed = Set<Text>()
  for at, test in red.order {
    if red.outcomes[at] == :failed { failed.add(names[test]) }
  }

  if asked.first_where(name => not failed.has(name)) is some(name) { fail :did_not_fail(name) }
  wanted = if asked.is_empty() { failed } else { Set.of(asked) }
  history.usual_order(names.size).filter(test => wanted.has(names[test]))
}
