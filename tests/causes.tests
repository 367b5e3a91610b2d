import spoilers { Options, Pairing }
import ./support/searching { checked_search, culprits, search_suite }
import ./support/suites { bystanders, named }

test "a polluter is named, wherever it is in the suite" {
  var suite = [named("victim", [:needs_clear(0)])] + bystanders(6)
  suite.insert(each(0..=7), named("dirty", [:sets(0)]))
  report = search_suite(suite, Options { pairing: each(Pairing.all) })
  expect culprits(report, "victim", :polluter) == ["dirty"] and report.dependencies.size == 1
}

test "a test that secretly provides setup is named" {
  suite = [named("login", [:sets(0)])] + bystanders(5) + [named("profile", [:needs_set(0)])]
  report = search_suite(suite, Options { pairing: each(Pairing.all) })
  expect culprits(report, "profile", :setup) == ["login"] and report.dependencies.size == 1
}

test "setup that takes two tests is one dependency" {
  suite = [named("a", [:sets(0)]), named("b", [:sets(1)])]
    + bystanders(5)
    + [named("both", [:needs_set(0), :needs_set(1)])]
  expect culprits(search_suite(suite), "both", :setup) == ["a+b"]
}

test "a flaky test blames nobody" {
  suite = bystanders(11) + [named("dice", [:fails_one_time_in(each(2, 3, 5))])]
  report = search_suite(suite, seed: u64(each(0..20)))
  expect report.dependencies.is_empty()
}

test "a flaky test can still be a polluter" {
  suite = [named("dice", [:fails_one_time_in(2), :sets(0)]), named("victim", [:needs_clear(0)])]
  report = search_suite(suite)
  expect report.flaky.map(flaky => flaky.test) == ["dice"]
  expect culprits(report, "victim", :polluter) == ["dice"]
}

test "a test that turns out to be flaky takes back the blame that it gave" {
  // The first victim's cause is settled before the second is looked into. That starts with a run of
  // the usual order, in which the first now passes.
  var has_seen_given_order = false
  report = checked_search(["dirty", "first", "second"], Options {}, order => {
    is_repeat = order == ["dirty", "first", "second"] and replace(edit has_seen_given_order, true)
    dirty_at = order.find("dirty") else order.size
    List.filled_by(order.size, at => {
      if at <= dirty_at or (is_repeat and order[at] == "first") { :passed } else { :failed }
    })
  })

  expect report.flaky.map(flaky => flaky.test) == ["first"]
  expect report.dependencies.map(found => found.test) == ["second"]
}

test "a cleaner is named, and so is the polluter that it hides in both directions" {
  suite = [
    named("victim", [:needs_clear(0)]),
    named("tidy", [:clears(0)]),
    named("dirty", [:sets(0)]),
    named("neat", [:clears(0)]),
  ]

  report = search_suite(suite)
  expect culprits(report, "victim", :polluter) == ["dirty"]
  expect culprits(report, "victim", :cleaner) == ["neat", "tidy"]
  expect report.dependencies.all(found => found.role == :polluter or found.cancels == ["dirty"])
}

test "each of a test's polluters has its own cleaner named" {
  suite = [
    named("victim", [:needs_clear(0), :needs_clear(1)]),
    named("dirty", [:sets(0)]),
    named("messy", [:sets(1)]),
    named("tidy", [:clears(0)]),
    named("neat", [:clears(1)]),
  ]

  cleaners = search_suite(suite).dependencies.filter(found => found.role == :cleaner)
  expect cleaners.map(found => "{found.culprits.join("+")} {found.cancels.join("+")}").sorted()
    == ["neat messy", "tidy dirty"]
}

test "the cheaper pairing misses a polluter that always has a cleaner behind it" {
  suite = [
    named("victim", [:needs_clear(0)]),
    named("tidy", [:clears(0)]),
    named("dirty", [:sets(0)]),
  ]
  expect search_suite(suite, Options { pairing: :any_distance }).dependencies.is_empty()
}

test "a test that hides pollution by getting in first is a cleaner" {
  suite = [
    named("good_config", [:sets(1)]),
    named("bad_config", [:sets_unless(0, 1)]),
    named("victim", [:needs_clear(0)]),
  ]

  [_, cleaner] = search_suite(suite).dependencies else panic("expected two dependencies")
  expect cleaner.role == :cleaner
    and cleaner.passing.order == ["good_config", "bad_config", "victim"]
}

test "a polluter that only acts after another test is named along with it" {
  suite = [named("victim", [:needs_clear(1)]), named("b", [:copies(0, 1)]), named("a", [:sets(0)])]
  expect culprits(search_suite(suite), "victim", :polluter) == ["a+b"]
}

test "a test that spoils setup in the usual order is named, though a later one tidies up" {
  suite = [
    named("login", [:sets(0)]),
    named("dirty", [:sets(1)]),
    named("profile", [:needs_set(0), :needs_clear(1)]),
    named("tidy", [:clears(1)]),
  ]

  report = search_suite(suite + bystanders(each(0..=2)))
  expect culprits(report, "profile", :setup) == ["login"]
  expect culprits(report, "profile", :setup_spoiler) == ["dirty"]
}

test "a cleaner in the usual order is named, though a later test brings the harm back" {
  suite = [
    named("dirty", [:sets(0), :sets(1)]),
    named("tidy", [:clears(1)]),
    named("victim", [:needs_clear(1)]),
    named("reload", [:copies(0, 1)]),
  ]

  expect culprits(search_suite(suite), "victim", :cleaner) == ["tidy"]
}

test "a cleaner that only works between two polluters is named" {
  suite = [
    named("a", [:sets(0)]),
    named("tidy", [:clears(0)]),
    named("b", [:copies(0, 1)]),
    named("t0"),
    named("victim", [:needs_clear(1)]),
  ]

  [_, cleaner] = search_suite(suite).dependencies else panic("expected two dependencies")
  expect cleaner.role == :cleaner and cleaner.passing.order == ["a", "tidy", "b", "victim"]
}

type Places = List<u8> where it.size <= 20

// Two tests cause it, and it takes two others to cancel that. The usual order shows the
// cause, since no other order is sure to.
test "a cleaner or a setup spoiler that takes two tests is named with no bystander" (
  places: Places,
  needs_setup: Bool,
  is_from_ahead: Bool,
) {
  var names: List<Text> = ["cause_a", "cause_b", "affected", "cancel_a", "cancel_b"]
  for number, place in places { names.insert(Int(place) % (names.size + 1), "t{number}") }
  report = checked_search(names, Options {}, order => {
    List.filled_by(order.size, at => {
      if order[at] != "affected" { return :passed }
      parts = order[..at].filter(name => not name.starts_with("t")).map(name => name.cut('_').0)
      is_canceled = parts
        == if is_from_ahead {
          ["cancel", "cancel", "cause", "cause"]
        } else {
          ["cause", "cause", "cancel", "cancel"]
        }

      is_caused = parts.count(part => part == "cause") == 2
      if (is_caused and not is_canceled) == needs_setup { :passed } else { :failed }
    })
  })

  [cause, cancel] = report.dependencies else panic("expected two dependencies")
  expect cause.role == if needs_setup { :setup } else { :polluter }
  expect cause.culprits == ["cause_a", "cause_b"]
  expect cancel.role == if needs_setup { :setup_spoiler } else { :cleaner }
  expect cancel.culprits == ["cancel_a", "cancel_b"] and cancel.cancels == cause.culprits
}

type Effect = nothing | sets | clears
type Effects = List<Effect> where it.size <= 12

test "with one piece of shared state, each test that touches it is named" (
  effects: Effects,
  at: u8,
  needs_setup: Bool,
) {
  var suite = List.filled_by(effects.size, number => match effects[number] {
    :nothing => named("t{number}")
    :sets => named("t{number}", [:sets(0)])
    :clears => named("t{number}", [:clears(0)])
  })

  setters = suite.filter(other => other.steps == [:sets(0)]).map(other => other.name).sorted()
  clearers = suite.filter(other => other.steps == [:clears(0)]).map(other => other.name).sorted()
  affected = named("affected", [if needs_setup { :needs_set(0) } else { :needs_clear(0) }])
  suite.insert(Int(at) % (suite.size + 1), affected)

  report = search_suite(suite)
  expect culprits(report, "affected", if needs_setup { :setup } else { :polluter }) == setters
  if setters.is_empty() {
    expect report.dependencies.is_empty()
  } else {
    expect culprits(report, "affected", if needs_setup { :setup_spoiler } else { :cleaner })
      == clearers
    expect report.dependencies.size == setters.size + clearers.size
  }
}
