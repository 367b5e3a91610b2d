// Tests that fail in all the opening orders, and are then tried after each other test.
import random
import spoilers { Options, Pairing, Report, TryLimit }
import ./support/searching { checked_search, culprits, search_suite }
import ./support/suites { Test, bystanders, named, names_of, run_steadily }

// No opening order of these four runs `profile` after `login` and before `dirty`.
fn suite_with_hidden_setup() -> List<Test> {
  [
    named("login", [:sets(0)]),
    named("dirty", [:sets(1)]),
    named("profile", [:needs_set(0), :needs_clear(1)]),
    named("a"),
  ]
}

test "a setup that's spoiled in every opening order is named, and so is its spoiler" {
  report = search_suite(suite_with_hidden_setup(), Options { pairing: each(Pairing.all) })
  expect culprits(report, "profile", :setup) == ["login"]
  expect culprits(report, "profile", :setup_spoiler) == ["dirty"]
  expect report.never_passed.is_empty()
  :safe(order) = report.suggestion else panic("no safe order was found")
  expect order.filter(name => name != "a") == ["login", "profile", "dirty"]
}

test "a search of just a test and its setup finds the dependency" {
  suite =
    suite_with_hidden_setup().filter(other => other.name == "login" or other.name == "profile")
  report = search_suite(suite)
  expect culprits(report, "profile", :setup) == ["login"] and report.never_passed.is_empty()
}

test "once one order lets a test pass, its setup and what spoils it are both named" {
  var suite = suite_with_hidden_setup()
  suite.swap(1, 2)
  report = search_suite(suite, Options { pairing: each(Pairing.all) })
  expect culprits(report, "profile", :setup) == ["login"]
  expect culprits(report, "profile", :setup_spoiler) == ["dirty"]
  expect report.suggestion == :safe(["login", "profile", "dirty", "a"])
}

type SpoilerCount = Int where 1 <= it <= 8

test "however many spoilers it has among fifty tests, a test's setup is found" (
  seed: u64,
  spoiler_count: SpoilerCount,
  pairing: Pairing,
) {
  set_time_limit(120s)
  spoiling = List.filled_by(spoiler_count, number => named("dirty{number}", [:sets(1)]))
  var suite = [named("login", [:sets(0)]), named("profile", [:needs_set(0), :needs_clear(1)])]
    + spoiling
    + bystanders(48 - spoiler_count)
  var rng = random.new(seed)
  rng.shuffle(edit suite)
  report = search_suite(suite, Options { pairing, repeats: 2 })
  expect culprits(report, "profile", :setup) == ["login"]
  expect culprits(report, "profile", :setup_spoiler) == names_of(spoiling)
  expect report.never_passed.is_empty() and report.suggestion is :safe(_)
}

fn broken(name: Str) -> Test { named(name, [:needs_set(-1)]) }

// Returns the report, and each order of two tests that was proposed, as in "a broken".
fn search_with_pairs(suite: [Test], options: Options) -> (Report, List<Text>) {
  var pairs = List<Text>()
  report = checked_search(names_of(suite), options, order => {
    if order.size == 2 { pairs.push(order.join(" ")) }
    run_steadily(suite, order)
  })

  (report, pairs)
}

test "a broken test is tried after each other one" {
  (report, pairs) = search_with_pairs([named("a"), broken("broken"), named("b")], Options {
    pairing: each(Pairing.all),
  })

  expect pairs == ["a broken", "b broken"]
  expect "{report}" == """
    No dependencies were found.
    Never passed: broken
    Safe order: a, broken, b
    """
}

test "with a try limit of 0 a broken test gets no tries, and the report says so" {
  (report, pairs) = search_with_pairs([named("a"), broken("broken"), named("b")], Options {
    pairing: each(Pairing.all),
    try_limit: 0,
  })

  expect pairs.is_empty()
  expect "{report}" == """
    No dependencies were found.
    Never passed: broken
    Not tried after each test: broken
    Safe order: a, broken, b
    """
}

expect TryLimit.of(-1) is none

test "a suite that's broken throughout doesn't cost a run for every pair" {
  set_time_limit(120s)
  suite = List.filled_by(200, number => broken("t{number}"))
  names = names_of(suite)
  report = search_suite(suite, Options { pairing: each(Pairing.all) })
  expect report.never_passed == names and report.not_tried == names[10..]
  expect report.run_count <= 2500
}

test "the tries stop once a test passes, and it still counts toward the limit" {
  suite = suite_with_hidden_setup() + [broken("x"), broken("y")]
  (report, pairs) = search_with_pairs(suite, Options { pairing: :any_distance, try_limit: 1 })
  expect pairs.all(pair => pair == "login profile")
  expect report.never_passed == ["x", "y"]
  expect "{report}".contains("\nNever passed: x, y\nNot tried after each test: x, y\n")
  expect search_suite(suite, Options { pairing: :any_distance, try_limit: 2 }).not_tried == ["y"]
}
