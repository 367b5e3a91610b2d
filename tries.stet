// Tries a test that has never passed after each other test, in an order of just those two. That
// shows a setup which something spoils in every longer order.
import ./history { History, is_order, times_in }

pub type Tries {
  // The tests that have been given tries, in the caller's order. Only the last can have any left.
  pub readonly tests: List<Int> = [],
  // The test that the last one is to be tried after next.
  next_other: Size = 0,
}

pub fn Tries.new() -> Tries {
  claim result.tests.is_empty()

  Tries {}
}

// Goes as far as the history allows, and returns the order that it needs next. Returns none when
// each test has passed or had its tries, or else `limit` tests have had them.
pub fn Tries.advance(edit self, history: History, test_count: Size, limit: Int) -> List<Int>? {
  proved require @fits(test_count)
  claim terminates
  claim never panics
  claim @fits(test_count)
  claim if result is some(order) {
    is_order(order, test_count) and times_in(history.runs, order) == 0
  }

  loop {
    invariant @fits(test_count)
    decreases (test_count - (@tests.last() else -1), max(test_count - @next_other, 0))

    if @tests.last() is some(test) and not history.has_passed(test) and @next_other < test_count {
      order: List<Int> = [@next_other, test]
      if @next_other != test and history.find(order) is none { return order }
      @next_other += 1
    } else {
      if @tests.size >= limit { return none }
      @tests.push(try @untried(history, test_count).first())
      @next_other = 0
    }
  }
}

// The tests that have never passed, and haven't been given tries.
pub fn Tries.untried(self, history: History, test_count: Size) -> List<Int> {
  last = @tests.last() else -1
  history.never_passed(test_count).filter(test => test > last)
}

// The rest of this file is only for proofs.

pub spec fn Tries.fits(self, test_count: Int) -> Bool {
  every at, test in @tests { at <= test < test_count }
}
