// Looks for an order in which each test has its setup. It runs the whole suite, moves the tests
// that lacked setup to the end, and runs it again. This goes by results and not by findings, which
// miss the setup of a test that hasn't passed yet, and can show a group in an order that doesn't
// work.
import ./history { History, is_order, times_in }

// The order that's being tried is these three lists, one after another.
pub type Reordering {
  // None of these lacked setup, so they stay where they are.
  placed: List<Int> = [],
  // One of these may be able to go next.
  hopeful: List<Int>,
  // These can't go next: each has lacked setup even though all the placed tests had run.
  waiting: List<Int> = [],
}

// Starts from an order of the whole suite, but with the tests that have never passed at the end.
pub fn Reordering.new(order: [Int], history: History) -> Reordering {
  claim is_permutation(result.tests(), order)

  Reordering {
    hopeful: order.filter(test => history.has_passed(test))
      + order.filter(test => not history.has_passed(test)),
  }
}

// Goes as far as the history allows, and returns the order that it needs next. Returns none when
// no more tests can be placed.
pub fn Reordering.advance(edit self, history: History) -> List<Int>? {
  claim terminates
  claim never panics
  claim is_permutation(@tests(), (old self).tests())
  claim if result is some(order) { order == @tests() and times_in(history.runs, order) == 0 }

  while not @hopeful.is_empty() {
    invariant is_permutation(@tests(), (old self).tests())
    decreases (@hopeful.size + @waiting.size, @hopeful.size)

    left = copy @hopeful + copy @waiting
    order = @placed + left
    place = history.find(order) else return order
    lacking = history.lacking_setup(history.runs[place])
    ready_count = left.find_where(test => lacking.has(test)) else left.size
    if ready_count > 0 {
      @placed.extend(left[..ready_count])
      @hopeful = left[ready_count..].list()
      @waiting = []
    }

    prove ready_count > 0 or lacking.has(@hopeful[0])
    stuck = @hopeful.filter(test => lacking.has(test))
    moving = @hopeful.filter(test => not lacking.has(test))
    prove stuck.size + moving.size == @hopeful.size and (ready_count > 0 or stuck.size > 0)
    @waiting = stuck + @waiting
    @hopeful = moving
  }

  none
}

// The rest of this file is only for proofs.

pub spec fn Reordering.tests(self) -> [Int] { @placed + @hopeful + @waiting }

// Whether it has each test of the suite once.
pub spec fn Reordering.fits(self, test_count: Int) -> Bool {
  is_order(@tests(), test_count) and @tests().size == test_count
}
