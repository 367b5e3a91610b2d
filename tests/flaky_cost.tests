// Failures that were only bad luck are called flaky within a few runs of the suite.
import random
import spoilers { Options, Outcome, Report, Search }
import ./support/searching { checked_search, finish_unchecked }
import ./support/suites { numbered }

type Odds = Int where 2 <= it <= 100
type Repeats = Int where 2 <= it <= 6

// Fails as soon as the search has taken more than `limit` results.
fn finish_within(take search: Search, limit: Int, run: fn([Text]) -> List<Outcome>) -> Report {
  var result_count = 0
  finish_unchecked(search, order => {
    result_count += order.size
    expect result_count <= limit
    run(order)
  })
}

// The red run is in the usual order, and counts as one of the `suites`.
fn explain_within(
  names: [Text],
  outcomes: [Outcome],
  suites: Int,
  run: fn([Text]) -> List<Outcome>,
) -> Report {
  finish_within(Search.for_red_run(names, names, outcomes), (suites - 1) * names.size, run)
}

fn is_only_flaky(report: Report, names: [Text]) -> Bool {
  report.dependencies.is_empty() and report.flaky.map(flaky => flaky.test) == names
}

// `unlucky` fails at these times that it's run, and at every 20th.
fn run_unlucky(order: [Text], unlucky: Str, bad_times: [Int], edit times: Int) -> List<Outcome> {
  order.map(name => {
    if name != unlucky { return :passed }
    times += 1
    if bad_times.has(times) or times % 20 == 0 { :failed } else { :passed }
  })
}

test "one of 2,000 tests that fails a few times by bad luck takes at most 50 suites to explain" {
  names = numbered("t", 2000)
  (unlucky, bad_times) = each(("t_1999", [1, 3].list()), ("t_1000", [1, 3, 4].list()))
  var times = 0
  outcomes = run_unlucky(names, unlucky, bad_times, edit times)
  report =
    explain_within(names, outcomes, 50, order => run_unlucky(order, unlucky, bad_times, edit times))
  expect is_only_flaky(report, [unlucky])
}

test "one of 2,000 tests that fails a few times by bad luck takes a full search at most 50 suites" {
  search = Search.new(numbered("t", 2000), Options { pairing: :any_distance })
  var times = 0
  report =
    finish_within(search, 50 * 2000, order => run_unlucky(order, "t_1999", [1, 4], edit times))
  expect is_only_flaky(report, ["t_1999"])
}

test "none of 1,000 searches takes over 100 suites for a test that fails one time in 20" {
  set_time_limit(120s)
  names = numbered("t", 200)
  outcomes = names.map(name => if name == "t_199" { Outcome.failed } else { :passed })
  var rng = random.new(1)
  for _ in 0..1000 {
    _ = explain_within(names, outcomes, 100, order => {
      order.map(name => if name == "t_199" and rng.below(20) == 0 { :failed } else { :passed })
    })
  }
}

// Half of the test's first five runs fail, and then one in `odds`. It may also have a real
// polluter, which bad luck can make the search let go of.
test "wherever a flaky test is and however its luck runs, a search takes at most 50 suites" (
  seed: u64,
  odds: Odds,
  repeats: Repeats,
) {
  set_time_limit(120s)
  names = numbered("t", 400)
  var rng = random.new(seed), times = 0
  unlucky = names[rng.below(names.size)]
  polluter = if each(true, false) { names[rng.below(names.size)] } else { unlucky }
  options = Options { pairing: :any_distance, repeats }
  search = if each(true, false) {
    Search.new(names, options)
  } else {
    outcomes = names.map(name => if name == unlucky { Outcome.failed } else { :passed })
    Search.for_red_run(names, names, outcomes, [], options)
  }

  _ = finish_within(search, 50 * names.size, order => {
    List.filled_by(order.size, at => {
      if order[at] != unlucky { return :passed }
      times += 1
      is_bad_luck = rng.below(if times <= 5 { 2 } else { odds }) == 0
      if is_bad_luck or order[..at].has(polluter) { :failed } else { :passed }
    })
  })
}

// Each result is an arbitrary function of the earlier tests. If the checks that are made while a
// group is narrowed counted as repeats, this search would find one dependency fewer.
test "checking for a fluke doesn't change what's found where there's none" {
  names = List.filled_by(8, number => "{number}")
  report = checked_search(names, Options { pairing: :any_distance }, order => {
    var seed: u64 = 52437
    order.map(name => {
      var rng = random.new(seed *% 31 +% u64(name[0] - '0' + 1))
      seed = u64(rng.below(1 << 40))
      if rng.below(6) == 0 { :failed } else { :passed }
    })
  })

  expect report.dependencies.size == 48
}

test "a build in which all 2,000 tests failed just once takes at most 20 suites to explain" {
  names = numbered("t", 2000)
  outcomes = names.map(_ => Outcome.failed)
  report = explain_within(names, outcomes, 20, order => order.map(_ => Outcome.passed))
  expect is_only_flaky(report, names)
    and report.suggestion == :safe(names)
    and report.run_count == 3
}

// The crash is in the red run, or in the forward or backward run of a full search.
test "whichever tests fail in one crashed run, they're all called flaky within 20 suites" (
  seed: u64,
) {
  set_time_limit(120s)
  names = numbered("t", 300)
  var rng = random.new(seed), run_count = 0
  (start, odds) = (rng.below(names.size), 1 + rng.below(3))
  crashed = names.filter(name => name == names[start] or rng.below(odds) == 0)
  var search = Search.new(names, Options { pairing: :any_distance })
  crash = each(0, 1, 2)
  if crash == 0 {
    var red = copy names
    for _ in 0..rng.below(4) { red.swap(rng.below(red.size), rng.below(red.size)) }
    asked = if rng.below(2) == 0 { crashed.list() } else { [] }
    search = Search.for_red_run(names, red, run_crashing(red, crashed), asked)
  }

  report = finish_within(search, 20 * names.size, order => {
    run_count += 1
    run_crashing(order, if run_count == crash { crashed } else { [] })
  })

  expect is_only_flaky(report, crashed)
}

fn run_crashing(order: [Text], crashed: [Text]) -> List<Outcome> {
  failing = Set.of(crashed)
  order.map(name => if failing.has(name) { :failed } else { :passed })
}
