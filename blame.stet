// What one test's findings say about its failure in the red run. They're its polluters, or else
// one setup and then the spoilers of that. The polluters and the spoilers are *blamed*.
import ./history { Run, did_after }
import ./narrowing { Finding, has_in_order, leave_out }
import ./red_run { red_run_before }

// It's empty for a test that passes alone.
pub fn setup_of(found: [Finding]) -> [Int] {
  claim result == setup_in(found)

  if found.first() is some(first) and first.outcome == :passed { first.trial.suspects } else { [] }
}

pub fn leave_out_blamed(before: [Int], found: [Finding]) -> List<Int> {
  claim never panics
  claim result == unblamed(before, found)

  harmful = found.filter(finding => finding.outcome == :failed)
  blamed = harmful.flat_map(finding => finding.trial.suspects)
  prove every test: Int { blamed.has(test) == is_blamed(found, test) }
  leave_out(before, blamed)
}

// The rest of this file is only for proofs.

pub spec fn setup_in(found: [Finding]) -> [Int] {
  if not found.is_empty() and found[0].outcome == :passed { found[0].trial.suspects } else { [] }
}

pub spec fn is_blamed(found: [Finding], test: Int) -> Bool {
  any finding in found {
    finding.outcome == :failed and finding.trial.suspects.has(test)
  }
}

pub spec fn unblamed(before: [Int], found: [Finding]) -> [Int] {
  before.filter(test => not is_blamed(found, test))
}

// Whether a test has no findings, or its setup hadn't run in the red run, or else it has passed
// after the same tests as there, less those that are blamed.
pub spec fn accounts_for_failure(test: Int, found: [Finding], runs: [Run]) -> Bool {
  before = red_run_before(test, runs)
  found.is_empty()
    or not has_in_order(before, setup_in(found))
    or did_after(runs, unblamed(before, found), test, :passed)
}

// Each polluter or spoiler that's found leaves fewer tests to blame.
pub proof fn blame_grows(before: [Int], found: [Finding], finding: Finding) {
  claim unblamed(before, found + [finding]).size <= unblamed(before, found).size
  claim if finding.outcome == :failed
      and (any culprit in finding.trial.suspects {
        before.has(culprit) and not is_blamed(found, culprit)
      }) {
    unblamed(before, found + [finding]).size < unblamed(before, found).size
  }

  if not before.is_empty() { blame_grows(before[..before.size - 1], found, finding) }
}

pub proof fn unblamed_keep_their_order(before: [Int], found: [Finding], group: [Int]) {
  require every test in group { not is_blamed(found, test) }
  claim unblamed(before, found).filter(test => group.has(test))
    == before.filter(test => group.has(test))

  if not before.is_empty() {
    unblamed_keep_their_order(before[..before.size - 1], found, group)
  }
}
