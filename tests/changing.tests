// A test whose behavior changes partway through a search, as when a service that it uses goes down.
import random
import spoilers { Options, Outcome, Pairing, Report, Search }
import ./support/drawing { RedRun, draw_red_run, draw_suite }
import ./support/searching { checked_explanation, checked_search, culprits, finish_unchecked }
import ./support/suites { names_of, numbered, run_shop, run_steadily }

type TestCount = Int where 2 <= it <= 10
type Repeats = Int where 2 <= it <= 5

// In the runs from `start` up to `end`, these tests have this outcome whatever ran before them.
data Change {
  tests: List<Text> = ["total"],
  outcome: Outcome,
  start: Int,
  end: Int = Int.max_value(),
}

// Counts a run, and returns its outcomes as the change leaves them.
fn Change.apply(
  self,
  order: [Text],
  take outcomes: List<Outcome>,
  edit run_count: Int,
) -> List<Outcome> {
  run_count += 1
  for at, name in order {
    if @start <= run_count < @end and @tests.has(name) { outcomes[at] = @outcome }
  }

  outcomes
}

fn Change.apply_to_shop(self, order: [Text], edit run_count: Int) -> List<Outcome> {
  @apply(order, run_shop(order), edit run_count)
}

fn is_flaky_or_blames_just_sale(report: Report) -> Bool {
  match report.dependencies[..] {
    [] => report.flaky.map(flaky => flaky.test) == ["total"]
    [found] => found.test == "total" and found.role == :polluter and found.culprits == ["sale"]
    else => false
  }
}

fn names_only_sales(report: Report) -> Bool {
  report.dependencies.all(found => found.culprits.all(name => name.starts_with("sale")))
}

const usual: List<Text> = ["total", "sale", "a", "b"]

test "a victim that starts to fail for good blames no innocent test in a red run" {
  (repeats, last_start) = each((5, 40), (50, 200))
  red: List<Text> = ["a", "b", "sale", "total"]
  for start in 3..=last_start {
    change = Change { outcome: :failed, start }
    var run_count = 0
    outcomes = change.apply_to_shop(red, edit run_count)
    explained = checked_explanation(usual, red, outcomes, [], Options { repeats }, order => {
      change.apply_to_shop(order, edit run_count)
    })

    expect is_flaky_or_blames_just_sale(explained.report)
  }
}

test "a victim that's fixed partway through a full search gets no cleaners" {
  change = Change { outcome: :passed, start: each(5..41) }
  var run_count = 0
  report = checked_search(usual, Options {}, order => change.apply_to_shop(order, edit run_count))
  expect is_flaky_or_blames_just_sale(report)
}

test "none of 194 innocent tests is named if a victim of five starts to fail for good" {
  set_time_limit(120s)
  (sales, idle) = (numbered("sale", 5), numbered("idle", 194))
  red = idle[..97] + sales + idle[97..] + ["total"]
  for start in 3..=150 {
    change = Change { outcome: :failed, start }
    var run_count = 0
    search =
      Search.for_red_run(["total"] + sales + idle, red, change.apply_to_shop(red, edit run_count))
    expect names_only_sales(
      finish_unchecked(search, order => change.apply_to_shop(order, edit run_count))
    )
  }
}

test "none of 194 innocent tests is named after a short outage in a full search" {
  set_time_limit(120s)
  change_size = each(10, 20)

  // The opening orders are the same for each search, so they're only run once.
  var opened = Search.new(["total"] + numbered("sale", 5) + numbered("idle", 194)), opened_count = 0
  while opened_count < 200 and opened.next_order() is some(order) {
    opened_count += 1
    opened.record(order, run_shop(order))
  }

  for start in 201..=350 {
    change = Change { outcome: :failed, start, end: start + change_size }
    var run_count = opened_count
    expect names_only_sales(
      finish_unchecked(opened, order => change.apply_to_shop(order, edit run_count))
    )
  }
}

test "whenever an outage or a fix comes, each dependency's two runs show what the suite really does" (
  seed: u64,
  size: TestCount,
  outcome: Outcome,
  pairing: Pairing,
  repeats: Repeats,
) {
  set_time_limit(120s)
  var rng = random.new(seed), run_count = 0
  suite = draw_suite(edit rng, size, is_steady: true)
  names = names_of(suite)
  changed = names.filter(_ => rng.below(2) == 0)
  start = 1 + rng.below(60)
  change = Change { tests: changed, outcome, start, end: start + 1 + rng.below(each(20, 1000)) }
  options = Options { pairing, repeats, name_other_victims: true }
  report = if each(true, false) {
    checked_search(
      names,
      options,
      order => change.apply(order, run_steadily(suite, order), edit run_count),
    )
  } else {
    RedRun { order: red, outcomes, asked } =
      draw_red_run(names, seed, order => run_steadily(suite, order)) else return
    checked_explanation(names, red, outcomes, asked, options, order => {
      change.apply(order, run_steadily(suite, order), edit run_count)
    }).report
  }

  for found in report.dependencies {
    expect run_steadily(suite, found.passing.order).last() == :passed
    expect run_steadily(suite, found.failing.order).last() == :failed
  }
}

// If the runs that only take a turn were investigated too, `b` wouldn't be named here.
test "taking turns doesn't change what's found where no test changes" {
  failing: List<Text> = ["abc", "abd", "bca", "cdab", "da"]
  options = Options { pairing: :any_distance, repeats: 2 }
  report = checked_search(["a", "b", "c", "d"], options, order => {
    List.filled_by(order.size, at => if failing.has(order[..at + 1].join("")) {
      :failed
    } else {
      :passed
    })
  })

  expect culprits(report, "a", :cleaner) == ["b", "c"]
}

// README.md gives these limits. If one starts to be noticed, change it there.
test "outages that cover just one order's runs can blame an innocent test" {
  names: List<Text> = ["a", "total"]
  var run_count = 1
  explained = checked_explanation(
    names,
    names,
    [:passed, :failed],
    [],
    Options { repeats: 2 },
    order => {
      run_count += 1
      order.map(name => if name == "total" and run_count == 3 { :failed } else { :passed })
    },
  )

  expect culprits(explained.report, "total", :polluter) == ["a"]
}

test "a short change while a polluter is narrowed can leave an innocent test in its group" {
  red: List<Text> = ["a", "sale", "total"]
  change = Change { outcome: :passed, start: 5, end: 7 }
  var run_count = 0
  outcomes = change.apply_to_shop(red, edit run_count)
  explained = checked_explanation(usual, red, outcomes, [], Options {}, order => {
    change.apply_to_shop(order, edit run_count)
  })

  expect culprits(explained.report, "total", :polluter) == ["a+sale"]
}
