// The different orders that have been run, sorted as words are in a dictionary. A search can take
// hundreds of thousands of runs, so it can't look through them all for each one.
import ./history { Run, counted_in, same_up_to }

// An order, by the place in the history of its first run, and how many times it has been run, apart
// from checks.
pub data Entry { first_run: Size, count: Int }

// Returns where this order's entry is, or else where it would go.
fn rank(entries: [Entry], runs: [Run], order: [Int]) -> Size {
  proved require is_catalog(entries, runs)
  claim never panics
  claim is_rank(entries, runs, order, result)

  prove every later, entry in entries {
    every other in entries[..later] {
      if precedes(order_of(entry, runs), order) { precedes(order_of(other, runs), order) }
    }
  } by {
    precedes_is_transitive(order_of(other, runs), order_of(entry, runs), order)
  }

  entries.partition_point(entry => is_before(runs[entry.first_run].order, order))
}

pub fn find(entries: [Entry], runs: [Run], order: [Int]) -> Entry? {
  proved require is_catalog(entries, runs)
  claim never panics
  claim if result is some(entry) { entries.has(entry) and order_of(entry, runs) == order }
  claim if result is none {
    every run in runs { run.order != order }
  }

  at = rank(entries, runs, order)
  entry = try entries.get(at)
  if runs[entry.first_run].order == order { entry } else { none }
}

// Returns the entry of an order that begins with these tests. Any such order is sorted right where
// they would be by themselves.
pub fn find_beginning(entries: [Entry], runs: [Run], tests: [Int]) -> Entry? {
  proved require is_catalog(entries, runs)
  claim never panics
  claim if result is some(entry) {
    entries.has(entry) and tests.is_prefix_of(order_of(entry, runs))
  }

  claim if result is none {
    every run in runs { not tests.is_prefix_of(run.order) }
  }

  entry = try entries.get(rank(entries, runs, tests))
  if runs[entry.first_run].order.starts_with(tests) { entry } else { none }
}

// Counts a run that's about to be added to `runs`.
pub fn add(edit entries: List<Entry>, runs: [Run], run: Run) {
  proved require is_catalog(entries, runs)
  proved require not run.is_check or counted_in(runs, run.order) > 0
  claim never panics
  claim is_catalog(entries, runs + [run])

  at = rank(entries, runs, run.order)
  proof is_only_at_rank(entries, runs, run.order, at)
  if at < entries.size and runs[entries[at].first_run].order == run.order {
    if not run.is_check { entries[at].count += 1 }
  } else {
    prove every entry in entries[at..] { precedes(run.order, order_of(entry, runs)) } by {
      precedes_is_total(run.order, order_of(entry, runs))
    }

    entries.insert(at, Entry { first_run: runs.size, count: 1 })
  }
}

// Returns the places of at most two runs. No other run begins as much like this one as one of them.
pub fn closest(entries: [Entry], runs: [Run], run: Run) -> List<Size> {
  proved require is_catalog(entries, runs)
  claim never panics
  claim result.size <= 2 and are_closest(result, runs, run)

  at = rank(entries, runs, run.order)
  var places = List<Size>()
  if at > 0 { places.push(entries[at - 1].first_run) }
  if at < entries.size { places.push(entries[at].first_run) }
  prove every number, entry in entries {
    every end in 0..run.order.size {
      if same_up_to(runs[entry.first_run], run, end) {
        any place in places { same_up_to(runs[place], run, end) }
      }
    }
  } by {
    // On either side, the neighbor is between this run and any other entry.
    if number < at {
      between_begins_alike(runs[entry.first_run], runs[entries[at - 1].first_run], run, end)
    } else {
      between_begins_alike(run, runs[entries[at].first_run], runs[entry.first_run], end)
    }
  }

  places
}

fn is_before(a: [Int], b: [Int]) -> Bool {
  claim result == precedes(a, b)

  at = a.common_prefix(b).size
  at < b.size and (at == a.size or a[at] < b[at])
}

// The rest of this file is only for proofs.

pub spec fn is_catalog(entries: [Entry], runs: [Run]) -> Bool {
  (every entry in entries {
    entry.first_run < runs.size
      and not runs[entry.first_run].is_check
      and entry.count == counted_in(runs, order_of(entry, runs))
      and every place in 0..entry.first_run { runs[place].order != order_of(entry, runs) }
  })
    and (every run in runs {
      any entry in entries { order_of(entry, runs) == run.order }
    })
    and every later in 0..entries.size {
      every earlier in 0..later {
        precedes(order_of(entries[earlier], runs), order_of(entries[later], runs))
      }
    }
}

pub spec fn are_closest(places: [Size], runs: [Run], run: Run) -> Bool {
  (every place in places { place < runs.size }) and every other in runs {
    every end in 0..run.order.size {
      if same_up_to(other, run, end) {
        any place in places { same_up_to(runs[place], run, end) }
      }
    }
  }
}

pub spec fn order_of(entry: Entry, runs: [Run]) -> [Int] {
  if entry.first_run < runs.size { runs[entry.first_run].order } else { [] }
}

spec fn is_rank(entries: [Entry], runs: [Run], order: [Int], at: Int) -> Bool {
  0 <= at <= entries.size
    and every number, entry in entries { precedes(order_of(entry, runs), order) == (number < at) }
}

spec fn precedes(a: [Int], b: [Int]) -> Bool {
  any at in 0..b.size { parts_at(a, b, at) }
}

// Whether two orders are the same before `at`, where the first one ends or has the lower test.
spec fn parts_at(a: [Int], b: [Int], at: Int) -> Bool {
  0 <= at <= a.size
    and at < b.size
    and (at == a.size or a[at] < b[at])
    and every i in 0..at { a[i] == b[i] }
}

proof fn precedes_is_transitive(a: [Int], b: [Int], c: [Int]) {
  claim if precedes(a, b) and precedes(b, c) { precedes(a, c) }
}

proof fn precedes_is_total(a: [Int], b: [Int]) {
  claim precedes(a, b) or precedes(b, a) or a == b

  at = range_list(0, min(a.size, b.size)).find_where(i => a[i] != b[i]) else min(a.size, b.size)
  prove parts_at(a, b, at) or parts_at(b, a, at) or a == b
}

proof fn between_begins_alike(a: Run, b: Run, c: Run, end: Int) {
  require a.order == b.order or precedes(a.order, b.order)
  require b.order == c.order or precedes(b.order, c.order)
  claim if same_up_to(a, c, end) { same_up_to(a, b, end) and same_up_to(b, c, end) }
}

proof fn is_only_at_rank(entries: [Entry], runs: [Run], order: [Int], at: Int) {
  require is_catalog(entries, runs), is_rank(entries, runs, order, at)
  claim every number, entry in entries { number == at or order_of(entry, runs) != order }
}
