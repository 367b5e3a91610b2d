// Chooses the run of the whole suite whose order is suggested.
import ./history { History, Run, same_up_to, usual_order }

// Returns the place of a safe run that isn't doubtful, or else of one with the fewest avoidable
// failures. Either way, a tie goes to the run that's preferred.
pub fn best_run(history: History, test_count: Size) -> Size {
  spec runs = history.runs
  spec usual = range_list(0, test_count)

  // A `proved require` would slow each importer's proof, as reporting.stet explains.
  require history.find(usual_order(test_count)) is not none
  claim never panics
  claim result < runs.size and runs[result].order.size == test_count
  claim every run in runs {
    if run.order.size == test_count {
      history.avoidable_failures_in(runs[result]).size <= history.avoidable_failures_in(run).size
    }
  }

  claim every place, run in runs {
    if is_sure(history, run, test_count) {
      is_sure(history, runs[result], test_count) and is_preferred(runs, result, place, test_count)
    }
  }

  claim every run in runs {
    if run.order == usual and history.is_safe(run) {
      runs[result].order == usual or is_sure(history, runs[result], test_count)
    }
  }

  places = by_preference(history.runs, test_count)
  if places.first_where(place => works_beyond_doubt(history, history.runs[place])) is some(place) {
    return place
  }

  failure_counts = places.map(place => history.avoidable_failures(history.runs[place]).size)
  places[failure_counts.find_min_by(count => count) else panic("the usual order has been run")]
}

// The places of the runs of the whole suite. Those in the usual order come first, and then the
// others from the latest, which is normally the planned one.
fn by_preference(runs: [Run], test_count: Size) -> List<Size> {
  claim never panics
  claim every place in result { place < runs.size and runs[place].order.size == test_count }
  claim every place, run in runs { run.order.size != test_count or result.has(place) }
  claim every later, other in result {
    every place in result[..later] { is_preferred(runs, place, other, test_count) }
  }

  usual = usual_order(test_count)
  var in_usual_order = List<Size>(), others = List<Size>()
  for place, run in reverse runs {
    if run.order == usual {
      in_usual_order.push(place)
    } else if run.order.size == test_count {
      others.push(place)
    }
  }

  in_usual_order + others
}

// Whether a run is safe, and each flaky test in it has been seen to pass after the same tests as
// there. One that hasn't may fail there every time, and be flaky only because another run crashed.
fn works_beyond_doubt(history: History, run: Run) -> Bool {
  claim never panics

  // The caller always meets this condition, which is here for the same reason as `best_run`'s.
  claim if history.runs.has(run) {
    result == (history.is_safe(run) and not is_doubtful(history, run))
  }

  if not history.avoidable_failures(run).is_empty() { return false }
  if not run.failed_tests().any(test => history.is_flaky(test)) { return true }
  var is_doubted = run.order.map(test => history.is_flaky(test))
  for done, other in history.runs {
    invariant is_doubted.size == run.order.size and every at, test in run.order {
      is_doubted[at]
        == (history.flakes.has(test) and not has_passed_as_in(history.runs[..done], run, at))
    }

    for at in 0..other.order.common_prefix(run.order).size {
      if other.outcomes[at] == :passed { is_doubted[at] = false }
    }
  }

  not is_doubted.has(true)
}

// The rest of this file is only for proofs.

// Whether a run has a flaky test that was never seen to pass after the same tests as there.
pub spec fn is_doubtful(history: History, run: Run) -> Bool {
  any at, test in run.order {
    history.flakes.has(test) and not has_passed_as_in(history.runs, run, at)
  }
}

spec fn has_passed_as_in(runs: [Run], run: Run, at: Int) -> Bool {
  any other in runs { same_up_to(other, run, at) and other.outcomes[at] == :passed }
}

// Whether this is a safe run of the whole suite, and isn't doubtful.
pub spec fn is_sure(history: History, run: Run, test_count: Int) -> Bool {
  run.order.size == test_count and history.is_safe(run) and not is_doubtful(history, run)
}

// Whether the run at `place` is in the usual order, or else neither is and it's not the earlier.
pub spec fn is_preferred(runs: [Run], place: Int, other: Int, test_count: Size) -> Bool {
  usual = range_list(0, test_count)
  (runs.get(place) is some(run) and run.order == usual)
    or (runs.get(other) is some(run) and run.order != usual and other <= place)
}
