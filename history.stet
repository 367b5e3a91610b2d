// Every run that the caller has reported, and what can be read straight from those runs.

pub type Outcome = passed | failed

// The tests that ran, by number, and how each one did.
pub data Run { order: List<Int>, outcomes: List<Outcome> } where outcomes.size == order.size

// Two runs, by their places in the history, that were the same up to a test and disagreed on it.
pub data Flake { passing_run: Size, failing_run: Size }

pub type History {
  pub readonly runs: List<Run> = [],
  pub readonly flakes: Map<Int, Flake> = Map(),
  // How each test did when nothing had run before it.
  alone: Map<Int, Outcome> = Map(),
  ever_passed: Set<Int> = Set(),
}

pub fn History.new() -> History { History {} }

pub fn History.add(edit self, take run: Run) {
  for number, earlier in @runs {
    // A test is only blamed on what ran before it, so it doesn't matter how two orders go on.
    for at in 0..earlier.order.common_prefix(run.order).size {
      if earlier.outcomes[at] == run.outcomes[at] or @flakes.has(run.order[at]) { continue }
      @flakes[run.order[at]] = match run.outcomes[at] {
        :passed => Flake { passing_run: @runs.size, failing_run: number }
        :failed => Flake { passing_run: number, failing_run: @runs.size }
      }
    }
  }

  for at, test in run.order {
    if at == 0 { @alone[test] = run.outcomes[at] }
    if run.outcomes[at] == :passed { @ever_passed.add(test) }
  }

  @runs.push(run)
}

pub fn History.is_flaky(self, test: Int) -> Bool { @flakes.has(test) }

pub fn History.has_passed(self, test: Int) -> Bool { @ever_passed.has(test) }

pub fn History.outcome_alone(self, test: Int) -> Outcome {
  @alone.get(test) else panic("each test leads one of the opening orders")
}

// Returns the place of the first run in just this order.
pub fn History.find(self, order: [Int]) -> Size? { @runs.find_where(run => run.order == order) }

pub fn History.times_run(self, order: [Int]) -> Int { @runs.count(run => run.order == order) }

// How the last test of the run at this place did.
pub fn History.last_outcome(self, place: Size) -> Outcome {
  @runs[place].outcomes.last() else panic("no order is empty")
}

// The tests that failed in a run, though they aren't flaky and have passed in another.
pub fn History.avoidable_failures(self, run: Run) -> List<Int> {
  var failures = List<Int>()
  for at, test in run.order {
    if run.outcomes[at] == :failed and @has_passed(test) and not @is_flaky(test) {
      failures.push(test)
    }
  }

  failures
}
