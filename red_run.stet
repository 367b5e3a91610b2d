// The failed run that a search explains. It's validated, put in terms of the tests' numbers, and
// then read back from the search's history.
import ./history { History, Outcome, Run, counted_in, failed_in, is_order, usual_order }

// The red run is the first of the history.
const place = 0

pub type RedRunError =
  | unknown_test(Text)
  | repeated_test(Text)
  | wrong_outcome_count(Int, Int)  // The number of tests in the order, and of outcomes.
  | no_failure
  | did_not_fail(Text)  // This test was asked about, but it passed or didn't run.

RedRunError is Shown {
  fn text(self) -> Text {
    match self {
      :unknown_test(name) => "the red run has {name}, which isn't one of the tests"
      :repeated_test(name) => "the red run has {name} twice"
      :wrong_outcome_count(tests, outcomes) => "the red run has {outcomes.with_noun("outcome", "outcomes")} for {tests.with_noun("test", "tests")}"
      :no_failure => "no test failed in the red run"
      :did_not_fail(name) => "{name} was asked about, but didn't fail in the red run"
    }
  }
}

pub fn read(names: [Text], order: [Text], outcomes: [Outcome]) -> Run fails RedRunError {
  proved require names.all_distinct(name => name)
  claim never panics
  claim succeeds == is_red_run(names, order, outcomes)
  claim if succeeds {
    is_order(result.order, names.size)
      and result.outcomes == outcomes
      and not result.is_check
      and result.order.size == order.size
      and every at, test in result.order { names[test] == order[at] }
  }

  var numbers = Map<Text, Int>()
  for test, name in names {
    invariant every known, number in numbers { 0 <= number < test and names[number] == known }
    invariant every i in 0..test { numbers.has(names[i]) }

    numbers[name] = test
  }

  var tests = List<Int>(), seen = Set<Text>()
  for at, name in order {
    invariant tests.size == at and is_order(tests, names.size)
    invariant every i, test in tests { names[test] == order[i] }
    invariant every other: Text { seen.has(other) == order[..at].has(other) }

    tests.push(numbers.get(name) else fail :unknown_test(name))
    if seen.has(name) { fail :repeated_test(name) }
    seen.add(name)
  }

  if outcomes.size != order.size { fail :wrong_outcome_count(order.size, outcomes.size) }
  if not outcomes.has(:failed) { fail :no_failure }
  Run { order: tests, outcomes: outcomes.list() }
}

// Returns the tests that are asked about, in their usual order. If `asked` is empty, they're all
// that failed.
pub fn asked_tests(names: [Text], red: Run, asked: [Text]) -> List<Int> fails RedRunError {
  proved require names.all_distinct(name => name) and is_order(red.order, names.size)
  claim never panics
  claim succeeds == every name in asked { has_failed(names, red, name) }
  claim if succeeds {
    (every test in result { 0 <= test < names.size }) and every test, name in names {
      result.has(test) == (failed_in(red, test) and (asked.is_empty() or asked.has(name)))
    }
  }

  var failed = Set<Text>()
  for at, test in red.order {
    invariant every name: Text {
      failed.has(name)
        == any i in 0..at { red.outcomes[i] == :failed and names[red.order[i]] == name }
    }

    if red.outcomes[at] == :failed { failed.add(names[test]) }
  }

  if asked.first_where(name => not failed.has(name)) is some(name) { fail :did_not_fail(name) }
  wanted = if asked.is_empty() { failed } else { Set.of(asked) }
  usual_order(names.size).filter(test => wanted.has(names[test]))
}

pub fn tests_before(test: Int, history: History) -> [Int] {
  proved require failed_in_red_run(test, history.runs)
  claim never panics
  claim result == red_run_before(test, history.runs)
  claim (result + [test]).is_prefix_of(red_run_order(history.runs))

  history.runs[place].tests_before(test)
}

pub fn failed_tests(history: History) -> List<Int> {
  proved require not history.runs.is_empty()
  claim never panics
  claim every test: Int { result.has(test) == failed_in(history.runs[place], test) }

  history.runs[place].failed_tests()
}

// Returns the red run's order if that may have crashed, and hasn't been run again.
pub fn order_to_retry(history: History) -> List<Int>? {
  proved require not history.runs.is_empty()
  claim never panics
  claim if result is some(order) {
    order == red_run_order(history.runs) and counted_in(history.runs, order) < 2
  }

  history.order_to_retry(place)
}

// The rest of this file is only for proofs.

pub spec fn is_red_run(names: [Text], order: [Text], outcomes: [Outcome]) -> Bool {
  order.all_distinct(name => name)
    and (every name in order { names.has(name) })
    and outcomes.size == order.size
    and outcomes.has(:failed)
}

pub spec fn has_failed(names: [Text], red: Run, name: Text) -> Bool {
  any at, test in red.order { red.outcomes[at] == :failed and names.get(test) == name }
}

pub spec fn red_run_order(runs: [Run]) -> [Int] {
  if runs.get(place) is some(red) { red.order } else { [] }
}

pub spec fn red_run_before(test: Int, runs: [Run]) -> [Int] {
  if runs.get(place) is some(red) { red.ahead_of(test) } else { [] }
}

pub spec fn failed_in_red_run(test: Int, runs: [Run]) -> Bool {
  runs.get(place) is some(red) and red.order.find(test) is some(at) and red.outcomes[at] == :failed
}
