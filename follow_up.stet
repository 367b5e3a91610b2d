// The trials that a full search makes after each finding. All the tests that haven't been named for
// the affected test are tried together, in several places, since any of them may have a role that
// no run has shown yet.
import ./history { is_order }
import ./narrowing { Finding, Trial, middle_comes_apart, sides_come_apart, suspects_fit }

// Where the unnamed tests go. A cause or a spoiler is given by its place among the test's findings.
pub type FollowUp =
  | by_themselves  // These two look for another cause.
  | by_themselves_backward
  | after_cause(Size)  // These two look for something that cancels this cause.
  | before_cause(Size)
  | around_spoiler(Size, Placing)  // This looks for a repair.

// Where they go among a setup and its spoiler. They're also tried backward, in case one of them
// undoes another's repair.
pub type Placing = after_spoiler | after_spoiler_backward | before_spoiler | first | last

// Returns the follow-ups of a test that has these findings, in the order that they're tried.
pub fn follow_ups(found: [Finding]) -> List<FollowUp> {
  claim never panics
  claim every follow_up in result { follow_up.applies_to(found) }

  var listed: List<FollowUp> = [:by_themselves, :by_themselves_backward]
  for at, finding in found {
    if finding.is_cause() { listed.extend([:after_cause(at), :before_cause(at)]) }
  }

  for at, finding in found {
    if not finding.is_spoiler() { continue }
    for placing in Placing.all { listed.push(:around_spoiler(at, placing)) }
  }

  listed
}

pub fn FollowUp.trial(self, test: Int, found: [Finding], test_count: Size) -> Trial {
  proved require 0 <= test < test_count and are_runnable_for(found, test, test_count)
  proved require @applies_to(found)
  claim never panics
  claim result.fits(test_count) and result.test == test and can_add(result, found)

  suspects = unnamed(found, test, test_count)
  match self {
    :by_themselves => Trial.new(suspects, test)
    :by_themselves_backward => Trial.new(suspects.reversed(), test)
    :after_cause(at) | :before_cause(at) => {
      cause = found[at].trial.suspects
      proof sides_come_apart(cause, suspects)
      proof suspects_fit(found[at].trial, test_count)
      earlier = if self is :after_cause(_) { cause + suspects } else { suspects + cause }
      prove is_order(earlier + [test], test_count)
      Trial.new(earlier, test, cause)
    }
    :around_spoiler(at, placing) => repair_trial(found[at].trial, suspects, placing, test_count)
  }
}

fn repair_trial(spoiler: Trial, suspects: [Int], placing: Placing, test_count: Size) -> Trial {
  proved require spoiler.fits(test_count) and not spoiler.suspects.is_empty()
  proved require is_order(suspects + [spoiler.test], test_count)
  proved require every other in spoiler.earlier { not suspects.has(other) }
  claim never panics
  claim result.fits(test_count) and result.test == spoiler.test
  claim result.kind() == :repair and result.cause == spoiler.earlier
  claim every suspect in result.suspects { suspects.has(suspect) }

  at = position_for(placing, spoiler)
  placed = if placing == :after_spoiler_backward { suspects.reversed() } else { suspects.list() }
  proof middle_comes_apart(spoiler.earlier, at, placed, spoiler.test, test_count)
  earlier = spoiler.earlier[..at] + placed + spoiler.earlier[at..]
  Trial.new(earlier, spoiler.test, spoiler.earlier, is_spoiled: true)
}

fn position_for(placing: Placing, spoiler: Trial) -> Size {
  proved require spoiler.is_whole() and not spoiler.suspects.is_empty()
  claim never panics
  claim result <= spoiler.earlier.size

  Trial { earlier, suspects, .. } = spoiler
  start = earlier.find(suspects[0]) else panic("each culprit is an earlier test")
  end = earlier.find(suspects[suspects.size - 1]) else panic("each culprit is an earlier test")
  match placing {
    :after_spoiler | :after_spoiler_backward => end + 1
    :before_spoiler => start
    :first => 0
    :last => earlier.size
  }
}

// The other tests of the suite that aren't culprits in any of a test's findings.
fn unnamed(findings: [Finding], test: Int, test_count: Size) -> List<Int> {
  claim is_order(result, test_count) and not result.has(test)
  claim every finding in findings {
    every culprit in finding.trial.suspects { not result.has(culprit) }
  }

  named = Set.of(findings.flat_map(finding => finding.trial.suspects))
  List.filled_by(test_count, other => other).filter(other => other != test and not named.has(other))
}

// The rest of this file is only for proofs.

pub spec fn FollowUp.applies_to(self, found: [Finding]) -> Bool {
  match self {
    :by_themselves | :by_themselves_backward => true
    :after_cause(at) | :before_cause(at) => at < found.size and found[at].is_cause()
    :around_spoiler(at, _) => at < found.size and found[at].is_spoiler()
  }
}

pub spec fn are_runnable_for(found: [Finding], test: Int, test_count: Int) -> Bool {
  every finding in found {
    finding.trial.test == test
      and finding.trial.fits(test_count)
      and not finding.trial.suspects.is_empty()
      and is_grounded(finding.trial, found)
  }
}

pub spec fn can_add(trial: Trial, found: [Finding]) -> Bool {
  is_new(trial, found) and is_grounded(trial, found)
}

// Whether what the suspects would cancel or repair has been found.
pub spec fn is_grounded(trial: Trial, found: [Finding]) -> Bool {
  match trial.kind() {
    :cause => true
    :canceler => any cause in found { cause.is_cause() and cause.trial.suspects == trial.cause }
    :repair => any spoiler in found {
      spoiler.is_spoiler() and spoiler.trial.earlier == trial.cause
    }
  }
}

// Whether no suspect has been named in the same way. A repair's aren't part of a cause either.
spec fn is_new(trial: Trial, found: [Finding]) -> Bool {
  every finding in found {
    if finding.trial.kind() == trial.kind() or (finding.is_cause() and trial.kind() == :repair) {
      every suspect in trial.suspects { not finding.trial.suspects.has(suspect) }
    }
  }
}
