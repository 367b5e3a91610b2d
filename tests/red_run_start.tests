// Starting a search from a red run, which then counts like any other.
import spoilers { DuplicateTest, Options, Outcome, RedRunError, Search }
import ./support/searching { checked_explanation, explain_suite }
import ./support/suites { shop }

fn start(red: [Text], outcomes: [Outcome], asked: [Text] = []) -> Search {
  Search.for_red_run(["a", "b", "broken"], red, outcomes, asked)
}

test "each kind of bad red run is refused for its own reason" {
  expect start(["a", "broken", "a"], [:passed, :failed, :passed]) fails :repeated_test("a")
  expect start(["stranger", "broken"], [:passed, :failed]) fails :unknown_test("stranger")
  expect start(["a", "broken"], [:failed]) fails :wrong_outcome_count(2, 1)
  expect start(["a", "b"], [:passed, :passed]) fails :no_failure
  expect start(["a", "broken"], [:passed, :failed], ["a"]) fails :did_not_fail("a")
  expect start(["a", "broken"], [:passed, :failed], ["b"]) fails :did_not_fail("b")
}

expect Search.for_red_run(["a", "b", "a"], ["b"], [:failed]) fails DuplicateTest { name: "a" }

test "each refusal says what was wrong, and names the test" {
  expect "{RedRunError.repeated_test("a")}" == "the red run has a twice"
  expect "{RedRunError.unknown_test("x")}" == "the red run has x, which isn't one of the tests"
  expect "{RedRunError.wrong_outcome_count(2, 1)}" == "the red run has 1 outcome for 2 tests"
  expect "{RedRunError.no_failure}" == "no test failed in the red run"
  expect "{RedRunError.did_not_fail("a")}" == "a was asked about, but didn't fail in the red run"
}

test "the usual order is run second, unless the red run was that" {
  usual: List<Text> = ["a", "b", "broken"]
  expect start(["b", "broken"], [:passed, :failed]).next_order() == usual
  expect start(["a", "b"], [:passed, :failed]).next_order() == usual
  expect start(usual, [:passed, :passed, :failed]).next_order() != usual
}

test "the red run counts toward flakiness, as run 1" {
  explained = checked_explanation(["a", "b"], ["a"], [:failed], [], Options {}, order => {
    order.map(_ => Outcome.passed)
  })

  expect "{explained.report}" == """
    No dependencies were found.
    Flaky: a passed in run 2 and failed in run 1, after the same tests
    Safe order: a, b
    """
}

test "the red run counts both as a repeat and as a turn" {
  explained = explain_suite(shop(["total", "sale"]), ["sale", "total"], [], Options { repeats: 2 })
  expect explained.runs[1..].map(run => run.order.join(" "))
    == ["total sale", "total", "sale total", "total"]
  expect "{explained.report}" == """
    Polluter: sale makes total fail
      passed in run 3: total
      failed in run 1: sale, total
    Safe order: total, sale
    """
}

test "a red run of a suite's only test needs no other run" {
  search = Search.for_red_run(["a"], ["a"], [:failed])
  report = search.report() else panic("the search should have finished")
  expect search.next_order() is none and report.run_count == 1
  expect "{report}" == """
    No dependencies were found.
    Never passed: a
    Safe order: a
    """
}
