// Explaining a red run takes few runs, however large the suite.
import random
import spoilers { Options, Outcome }
import ./support/searching { Explained, checked_explanation }
import ./support/suites { numbered, run_shop }

fn explain(names: [Text], red: [Text], asked: [Text], options: Options = Options {}) -> Explained {
  checked_explanation(names, red, run_shop(red), asked, options, run_shop)
}

test "one polluter among 2,000 tests takes at most 60 runs and 24,000 results" {
  set_time_limit(120s)
  idle = numbered("idle", 1998)
  names = ["total", "sale"] + idle
  (sale_at, total_at) =
    each((0, 1), (0, 1999), (1998, 1999), (999, 1999), (1000, 1999), (417, 1337))
  var red = copy idle, rng = random.new(1)
  rng.shuffle(edit red)
  red.insert(sale_at, "sale")
  red.insert(total_at, "total")
  explained = explain(names, red, [])
  [found] = explained.report.dependencies else panic("there should be one dependency")
  expect found.role == :polluter and found.culprits == ["sale"] and found.test == "total"
  expect explained.runs.size <= 60 and explained.runs.sum(run => run.order.size) <= 24_000
  expect explain(names, red, [], Options { pairing: :any_distance }).runs == explained.runs
}

test "20 victims and 40 cleaners take at most 700 runs, or 60 to ask about one" {
  set_time_limit(120s)
  (victims, cleaners, idle) = (numbered("total", 20), numbered("reset", 40), numbered("idle", 139))
  names = victims + ["sale"] + cleaners + idle
  var rest = victims + idle, rng = random.new(each(1, 2, 3))
  rng.shuffle(edit rest)
  red = cleaners + ["sale"] + rest
  report = explain(names, red, []).report
  expect report.dependencies.map(found => found.test) == victims and report.run_count <= 700
  expect report.dependencies.all(found => found.role == :polluter and found.culprits == ["sale"])
  for victim in victims {
    one = explain(names, red, [victim]).report
    expect one.dependencies.size == 1 and one.run_count <= 60
    expect one.not_looked_into == victims.filter(other => other != victim)
  }
}

test "asking about one of 20 victims and naming the rest takes at most 300 runs and 4,000 results" {
  set_time_limit(120s)
  (victims, cleaners, idle) = (numbered("total", 20), numbered("reset", 40), numbered("idle", 139))
  names = victims + ["sale"] + cleaners + idle
  var rest = idle + victims, rng = random.new(1)
  for _ in 0..each(0, 1, 2, 3) { rng.shuffle(edit rest) }
  red = cleaners + ["sale"] + rest
  for victim in victims {
    Explained { report, runs } = explain(names, red, [victim], Options { name_other_victims: true })
    expect report.dependencies.map(found => found.test) == victims
    expect report.dependencies.all(found => found.role == :polluter and found.culprits == ["sale"])
    expect report.not_looked_into.is_empty()
    expect runs.size <= 300 and runs.sum(run => run.order.size) <= 4000
  }
}

test "the other victims share one long run" {
  (victims, idle) = (numbered("total", 5), numbered("idle", 50))
  names = victims + ["sale"] + idle
  red = ["sale"] + idle[..25] + victims + idle[25..]
  without = explain(names, red, ["total_0"]).runs
  added =
    explain(names, red, ["total_0"], Options { name_other_victims: true }).runs[without.size..]
  expect added.filter(run => run.order.size > 2).map(run => run.order) == [idle[..25] + victims]
  expect added.size == 4 * 11 + 1
}

// Narrowing runs the failing order again once four parts of it have all seemed to be needed.
test "a run that checks for a fluke counts as one of its order's repeats" {
  names = numbered("t", 8) + ["victim"]
  outcomes = names.map(name => if name == "victim" { Outcome.failed } else { :passed })
  explained = checked_explanation(names, names, outcomes, [], Options {}, order => {
    if order == names { outcomes } else { order.map(_ => Outcome.passed) }
  })

  expect explained.runs.count(run => run.order == names) == 5
}

// README.md gives this limit. The other failures have another cause, but each is tried after each
// of `total`'s polluters.
test "naming the other victims can take more runs than asking about every failure" {
  (sales, views) = (numbered("sale", 60), numbered("view", 30))
  red = sales + ["cache", "edit"] + views + ["total"]
  one = explain(red.reversed(), red, ["total"], Options { name_other_victims: true }).report
  all = explain(red.reversed(), red, []).report
  expect one.not_looked_into == views.reversed() and all.not_looked_into.is_empty()
  expect one.run_count > all.run_count
}
