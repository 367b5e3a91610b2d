// A test whose behavior changes partway through a search, as when a service that it uses goes down.
import spoilers { Options, Outcome, Report, Search }
import ./explaining { checked_explanation }
import ./suites { checked_search, finish_unchecked, numbered }

// In the runs from `start` up to `end`, `total` has this outcome whatever ran before it.
data Change { outcome: Outcome, start: Int, end: Int = Int.max_value() }

// In any other run, it fails if a sale has run.
fn run_shop(order: [Text], change: Change, edit run_count: Int) -> List<Outcome> {
  run_count += 1
  var is_on_sale = false
  order.map(name => {
    if name.starts_with("sale") { is_on_sale = true }
    if name != "total" { return :passed }
    if change.start <= run_count < change.end { return change.outcome }
    if is_on_sale { :failed } else { :passed }
  })
}

fn is_flaky_or_blames_just_sale(report: Report) -> Bool {
  match report.dependencies[..] {
    [] => report.flaky.map(flaky => flaky.test) == ["total"]
    [found] => found.test == "total" and found.role == :polluter and found.culprits == ["sale"]
    else => false
  }
}

fn names_only_sales(report: Report) -> Bool {
  report.dependencies.all(found => found.culprits.all(name => name.starts_with("sale")))
}

const usual: List<Text> = ["total", "sale", "a", "b"]

test "a victim that starts to fail for good blames no innocent test in a red run" {
  (repeats, last_start) = each((5, 40), (50, 200))
  red: List<Text> = ["a", "b", "sale", "total"]
  for start in 3..=last_start {
    change = Change { outcome: :failed, start }
    var run_count = 0
    outcomes = run_shop(red, change, edit run_count)
    explained = checked_explanation(usual, red, outcomes, [], Options { repeats }, order => {
      run_shop(order, change, edit run_count)
    })

    expect is_flaky_or_blames_just_sale(explained.report)
  }
}

test "a victim that's fixed partway through a full search gets no cleaners" {
  change = Change { outcome: :passed, start: each(5..41) }
  var run_count = 0
  report = checked_search(usual, Options {}, order => run_shop(order, change, edit run_count))
  expect is_flaky_or_blames_just_sale(report)
}

test "none of 194 innocent tests is named if a victim of five starts to fail for good" {
  set_time_limit(120s)
  (sales, idle) = (numbered("sale", 5), numbered("idle", 194))
  red = idle[..97] + sales + idle[97..] + ["total"]
  for start in 3..=150 {
    change = Change { outcome: :failed, start }
    var run_count = 0
    search =
      Search.for_red_run(["total"] + sales + idle, red, run_shop(red, change, edit run_count))
    expect names_only_sales(
      finish_unchecked(search, order => run_shop(order, change, edit run_count))
    )
  }
}

test "nor is one named after a short outage in a full search" {
  set_time_limit(120s)
  change_size = each(10, 20)

  // The opening orders are the same for each search, so they're only run once.
  var opened = Search.new(["total"] + numbered("sale", 5) + numbered("idle", 194)), opened_count = 0
  while opened_count < 200 and opened.next_order() is some(order) {
    opened.record(
      order,
      run_shop(order, Change { outcome: :failed, start: 201 }, edit opened_count),
    )
  }

  for start in 201..=350 {
    change = Change { outcome: :failed, start, end: start + change_size }
    var run_count = opened_count
    expect names_only_sales(
      finish_unchecked(opened, order => run_shop(order, change, edit run_count))
    )
  }
}
