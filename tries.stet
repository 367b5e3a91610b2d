// Tries a test that has never passed after each other test, in an order of just those two. That
// shows a setup which something spoils in every longer order.
import ./history { History, Run, counted_in, is_order, was_seen }

pub type Tries {
  // The tests that get no tries, and use none of the limit.
  pub readonly exempt: Set<Int>,
  // The tests that have been given tries, in the usual order. Only the last can have any left.
  pub readonly tests: List<Int> = [],
  // The test that the last one is to be tried after next.
  next_other: Size = 0,
}

pub fn Tries.new(exempt: [Int] = []) -> Tries {
  claim result.tests.is_empty()
  claim every test: Int { result.exempt.has(test) == exempt.has(test) }

  Tries { exempt: Set.of(exempt) }
}

// Goes as far as the history allows, and returns the order that it needs next. Returns none when
// each test is exempt, has passed or has had its tries, or else `limit` tests have had them.
pub fn Tries.advance(edit self, history: History, test_count: Size, limit: Int) -> List<Int>? {
  proved require @fits(test_count, limit) and @are_borne_out(history.runs, test_count)
  claim terminates
  claim never panics
  claim @fits(test_count, limit) and @are_borne_out(history.runs, test_count)
  claim result is not none or @are_done(history.runs, test_count, limit)
  claim if result is some(order) {
    is_order(order, test_count) and counted_in(history.runs, order) == 0
  }

  // Each test that's tried counts toward the limit.
  claim (old @tests).is_prefix_of(@tests) and identical(@exempt, old @exempt)
  claim if result is some(order) { order.size == 2 and order.last() == @tests.last() }

  loop {
    invariant @fits(test_count, limit) and @are_borne_out(history.runs, test_count)
    decreases (test_count - (@tests.last() else -1), max(test_count - @next_other, 0))

    if @tests.last() is some(test) and not history.has_passed(test) and @next_other < test_count {
      order: List<Int> = [@next_other, test]
      if @next_other != test and history.find(order) is none { return order }
      @next_other += 1
    } else {
      if @tests.size >= limit { return none }
      next = try @untried(history, test_count).first_where(test => not @exempt.has(test))

      // Without this, the proof takes a long search.
      prove not @exempt.has(next) and @left_out(history.runs, test_count).has(next)
      prove (@tests.last() else -1) < next < test_count
      prove @tests.size <= next
      @tests.push(next)
      @next_other = 0
    }
  }
}

// The tests that have never passed, and haven't been given tries.
pub fn Tries.untried(self, history: History, test_count: Size) -> List<Int> {
  claim result == @left_out(history.runs, test_count)

  last = @tests.last() else -1
  history.never_passed(test_count).filter(test => test > last or @exempt.has(test))
}

// The rest of this file is only for proofs.

pub spec fn Tries.fits(self, test_count: Int, limit: Int) -> Bool {
  @tests.size <= limit and every at, test in @tests {
    at <= test < test_count and not @exempt.has(test) and (at == 0 or @tests[at - 1] < test)
  }
}

// Whether each test up to the last one is exempt, has passed, or has been tried as far as the tries
// have come.
pub spec fn Tries.are_borne_out(self, runs: [Run], test_count: Int) -> Bool {
  last = @tests.last() else return true
  every test in 0..last + 1 {
    @exempt.has(test)
      or was_seen(runs, test, :passed)
      or (@tests.has(test)
        and was_tried(runs, test, if test == last { @next_other } else { test_count }))
  }
}

// Whether a test has been run after each other one below `end`, with nothing else.
pub spec fn was_tried(runs: [Run], test: Int, end: Int) -> Bool {
  every other in 0..end {
    other == test or any run in runs { run.order == [other, test] }
  }
}

pub spec fn Tries.are_done(self, runs: [Run], test_count: Int, limit: Int) -> Bool {
  (if @tests.last() is some(last) { was_seen(runs, last, :passed) or @next_other >= test_count })
    and (@tests.size == limit or every test in @left_out(runs, test_count) { @exempt.has(test) })
}

pub spec fn Tries.left_out(self, runs: [Run], test_count: Int) -> [Int] {
  last = @tests.last() else -1
  range_list(0, test_count)
    .filter(test => not was_seen(runs, test, :passed))
    .filter(test => test > last or @exempt.has(test))
}
