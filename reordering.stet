// Looks for an order in which each test has its setup. It runs the whole suite, moves the tests
// that lacked setup to the end, and runs it again. This goes by results and not by findings, which
// miss the setup of a test that hasn't passed yet, and can show a group in an order that doesn't
// work.
import ./history {
  History, Run, counted_in, did_alone, failed_in, has_led, is_order, same_up_to, was_seen,
}

// The order that's being tried is these three lists, one after another.
pub type Reordering {
  // None of these lacked setup, so they stay where they are.
  placed: List<Int> = [],
  // One of these may be able to go next.
  hopeful: List<Int>,
  // These can't go next: each has lacked setup even though all the placed tests had run.
  waiting: List<Int> = [],
}

// Starts from an order of the whole suite, but with the tests that have never passed at the end.
pub fn Reordering.new(order: [Int], history: History) -> Reordering {
  claim is_permutation(result.tests(), order) and result.is_borne_out(history)

  Reordering {
    hopeful: order.filter(test => history.has_passed(test))
      + order.filter(test => not history.has_passed(test)),
  }
}

// Goes as far as the history allows, and returns the order that it needs next. Returns none when
// no more tests can be placed.
pub fn Reordering.advance(edit self, history: History) -> List<Int>? {
  proved require @is_borne_out(history) and every test in @tests() { has_led(history.runs, test) }
  claim terminates
  claim never panics
  claim is_permutation(@tests(), (old self).tests())
  claim if result is some(order) { order == @tests() and counted_in(history.runs, order) == 0 }
  claim @is_borne_out(history) and (result is not none or @is_done())

  while not @hopeful.is_empty() {
    invariant is_permutation(@tests(), (old self).tests()) and @is_borne_out(history)
    decreases (@hopeful.size + @waiting.size, @hopeful.size)

    left = copy @hopeful + copy @waiting
    order = @placed + left
    place = history.find(order) else return order
    lacking = history.lacking_setup(history.runs[place])
    ready_count = left.find_where(test => lacking.has(test)) else left.size
    if ready_count > 0 {
      @placed.extend(left[..ready_count])
      @hopeful = left[ready_count..].list()
      @waiting = []
    }

    prove ready_count > 0 or lacking.has(@hopeful[0])
    stuck = @hopeful.filter(test => lacking.has(test))
    moving = @hopeful.filter(test => not lacking.has(test))
    prove stuck.size + moving.size == @hopeful.size and (ready_count > 0 or stuck.size > 0)
    @waiting = stuck + @waiting
    @hopeful = moving
  }

  none
}

// The rest of this file is only for proofs.

pub spec fn Reordering.tests(self) -> [Int] { @placed + @hopeful + @waiting }

// Whether it has each test of the suite once.
pub spec fn Reordering.fits(self, test_count: Int) -> Bool {
  is_order(@tests(), test_count) and @tests().size == test_count
}

pub spec fn Reordering.is_done(self) -> Bool { @hopeful.is_empty() }

// Whether the runs show what the comments on the three lists say.
pub spec fn Reordering.is_borne_out(self, history: History) -> Bool {
  (every at in 0..@placed.size { has_setup(history, @placed, at) })
    and (every test in @waiting {
      any run in history.runs { @placed.is_prefix_of(run.order) and failed_in(run, test) }
    })
    and (@placed.is_empty() or any run in history.runs {
      @placed.is_prefix_of(run.order) and run.order.size == @tests().size
    })
}

// Whether the test at `at` has passed there or alone, or is flaky.
spec fn has_setup(history: History, order: [Int], at: Int) -> Bool {
  test = order.get(at) else return false
  history.flakes.has(test) or did_alone(history.runs, test, :passed) or any run in history.runs {
    at < run.order.size
      and run.outcomes[at] == :passed
      and every i in 0..at + 1 { run.order[i] == order[i] }
  }
}

pub spec fn passed_before(run: Run, end: Int, test: Int) -> Bool {
  any at, same in run.order { at < end and same == test and run.outcomes[at] == :passed }
}

pub spec fn passes_all(run: Run, tests: [Int]) -> Bool {
  every test in tests { passed_before(run, run.order.size, test) }
}

// Whether these tests behaved in every run as if they only provide setup and need it, and work in
// this order. None is flaky, and none failed if it passes alone, or once the ones ahead of it in
// this order had passed.
pub spec fn only_need_setup(working: [Int], history: History) -> Bool {
  every number, test in working {
    not history.flakes.has(test) and every run in history.runs {
      every at, same in run.order {
        if same == test and run.outcomes[at] == :failed {
          not did_alone(history.runs, test, :passed)
            and any i in 0..number { not passed_before(run, at, working[i]) }
        }
      }
    }
  }
}

// The first of the working order that wasn't placed would have passed after those that were.
pub proof fn Reordering.places_all(self, history: History, working: [Int], test_count: Int) {
  require @fits(test_count), @is_borne_out(history), @is_done()
  require not working.is_empty(), is_order(working, test_count), only_need_setup(working, history)
  require every run in history.runs { is_order(run.order, test_count) }
  claim any run in history.runs { run.order.size == test_count and passes_all(run, working) }

  prove every run in history.runs {
    every at, test in @placed {
      if @placed.is_prefix_of(run.order) and working.has(test) { run.outcomes[at] == :passed }
    }
  } by {
    if @placed.is_prefix_of(run.order) and working.has(test) {
      placed_test_passes(history, working, @placed, at, run)
    }
  }

  prove every test in working { @tests().has(test) } by { has_each_test(@tests(), test) }

  if working.find_where(test => not @placed.has(test)) is some(number) {
    // This test is waiting, so it failed in some run that began with the placed tests.
    test = working[number]
    prove every run in history.runs {
      every at, same in run.order {
        if @placed.is_prefix_of(run.order) and same == test {
          at >= @placed.size and every i in 0..number { passed_before(run, at, working[i]) }
        }
      }
    }
  }
}

proof fn placed_test_passes(history: History, working: [Int], placed: [Int], at: Int, run: Run) {
  require 0 <= at < placed.size, has_setup(history, placed, at), working.has(placed[at])
  require history.runs.has(run), placed.is_prefix_of(run.order), only_need_setup(working, history)
  claim run.outcomes[at] == :passed
}

pub proof fn safe_run_passes_all(history: History, run: Run, tests: [Int]) {
  require is_order(run.order, run.order.size), history.is_safe(run)
  require every test in tests {
    0 <= test < run.order.size
      and not history.flakes.has(test)
      and was_seen(history.runs, test, :passed)
  }

  claim passes_all(run, tests)

  prove every test in tests { run.order.has(test) } by { has_each_test(run.order, test) }
}

// If no other test has ever passed, a run that passes these is safe.
pub proof fn only_broken_tests_are_left(history: History, run: Run, tests: [Int], test_count: Int) {
  require is_order(run.order, test_count), passes_all(run, tests)
  require every test in 0..test_count {
    tests.has(test) or not was_seen(history.runs, test, :passed)
  }

  claim history.is_safe(run)

  prove every at, test in run.order { run.outcomes[at] == :passed or not tests.has(test) }
}

// An order that's as long as the suite leaves no test out.
proof fn has_each_test(order: [Int], test: Int) {
  require is_order(order, order.size), 0 <= test < order.size
  claim order.has(test)

  if not order.has(test) {
    pigeonhole_in_range(order + [test], other => other, 0, order.size)
  }
}
