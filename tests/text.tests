import spoilers { DuplicateTest, RecordError }
import ./support/searching { headlines, search_suite }
import ./support/suites { named }

expect "{search_suite([named("a"), named("b")])}" == "No dependencies were found.\nSafe order: a, b"

test "the text says what can't be put right" {
  suite = [
    named("login", [:sets(0)]),
    named("logout", [:needs_set(0), :clears(0)]),
    named("expire", [:needs_set(0), :clears(0)]),
    named("broken", [:needs_set(1)]),
  ]

  expect "{search_suite(suite)}" == """
    Missing setup: logout fails alone, and passes after login
      passed in run 5: login, logout
      failed in run 6: logout
    Spoiled setup: expire undoes what login does for logout
      passed in run 5: login, logout
      failed in run 20: login, expire, logout
    Missing setup: expire fails alone, and passes after login
      passed in run 32: login, expire
      failed in run 30: expire
    Spoiled setup: logout undoes what login does for expire
      passed in run 32: login, expire
      failed in run 47: login, logout, expire
    Never passed: broken
    No safe order was found. The best was: login, logout, expire, broken
      It still fails: expire
    """
}

test "the text names each test of a group" {
  suite = [
    named("a", [:sets(0)]),
    named("b", [:copies(0, 1)]),
    named("victim", [:needs_clear(1)]),
    named("tidy", [:clears(1)]),
  ]

  expect headlines(search_suite(suite)) == """
    Polluter: a + b makes victim fail
    Cleaner: tidy hides what a + b does to victim
    Safe order: victim, a, b, tidy
    """
}

test "each refusal says what was wrong" {
  duplicate = DuplicateTest { name: "a" }
  expect "{duplicate}" == "two tests are named a"
  expect "{RecordError.already_finished}" == "the search has finished, and needs no more runs"
  expect "{RecordError.not_the_proposed_order}"
    == "the tests weren't run in the order that was proposed"
  expect "{RecordError.wrong_outcome_count(2, 1)}" == "got 1 outcome for 2 tests"
}

test "names aren't quoted in the text, so only the fields tell a name from a group" {
  report = search_suite([named("adds 1 + 2", [:sets(0)]), named("sum(1, 2)", [:needs_clear(0)])])
  expect "{report}".starts_with("Polluter: adds 1 + 2 makes sum(1, 2) fail\n")
  [found] = report.dependencies else panic("there should be one dependency")
  expect found.culprits == ["adds 1 + 2"]
  expect found.failing.outcome_of("adds 1 + 2") == :passed
  expect found.passing.outcome_of("adds 1 + 2") is none
}
