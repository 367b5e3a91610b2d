// What a search asks its caller to run next.
import ./history { Run, counted_in, lacks_turn }

// The code that needs a run says whether it's a check, and the run is recorded as that.
pub data Proposal { order: List<Int>, is_check: Bool = false }

// Asks for an order again, only to see whether a test has changed.
pub fn Proposal.check(take order: List<Int>) -> Proposal {
  claim result.order == old order and result.is_check

  Proposal { order, is_check: true }
}

// The rest of this file is only for proofs.

pub spec fn Proposal.is_called_for(self, runs: [Run], repeats: Int) -> Bool {
  may_run(runs, @order, @is_check, repeats)
}

// An order gets up to `repeats` runs that count, and a check only to take a turn with another.
pub spec fn may_run(runs: [Run], order: [Int], is_check: Bool, repeats: Int) -> Bool {
  if not is_check { return counted_in(runs, order) < repeats }
  any run in runs { lacks_turn(runs, order, run.order) }
}
