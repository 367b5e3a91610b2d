// Guesses from the findings which tests an order would fail, so that planning needs no runs.
import ./history { is_order }
import ./narrowing { Finding, are_runnable }

// Returns the tests that have findings and are expected to fail. The order has to hold every test.
pub fn failures(findings: [List<Finding>], order: [Int]) -> List<Int> {
  proved require are_runnable(findings)
  proved require is_order(order, findings.size) and order.size == findings.size
  claim never panics
  claim every test in result { 0 <= test < findings.size }

  var positions = List.filled(order.size, 0)
  for at, test in order { positions[test] = at }
  order.filter(test => is_expected_to_fail(findings[test], positions))
}

// A test does as it does alone, unless one of its causes runs and isn't canceled.
fn is_expected_to_fail(findings: [Finding], positions: [Int]) -> Bool {
  first = findings.first() else return false

  // Each canceler was only tried with one cause. It's taken to work on the others too, from the
  // same side. One that's mixed in with its cause has no side, and is left out of the guess. So is
  // a repair.
  var canceled_before = 0, canceled_after = positions.size
  for finding in findings {
    if not finding.is_canceler() { continue }
    span = span_of(finding, positions) else continue
    if finding.trial.earlier.starts_with(finding.trial.cause) {
      canceled_before = max(canceled_before, span.first)
    } else if finding.trial.earlier.ends_with(finding.trial.cause) {
      canceled_after = min(canceled_after, span.last)
    }
  }

  is_changed = findings.any(finding => {
    span = span_of(finding, positions) else return false
    finding.is_cause() and span.last >= canceled_before and span.first <= canceled_after
  })

  // The first finding is always a cause.
  is_changed == (first.outcome == :failed)
}

data Span { first: Int, last: Int }

// Where a finding's culprits are, if they all run before the affected test, in the order that was
// tried.
fn span_of(finding: Finding, positions: [Int]) -> Span? {
  culprits = finding.trial.suspects
  var last = -1
  for culprit in culprits {
    if not (last < positions[culprit] < positions[finding.trial.test]) { return none }
    last = positions[culprit]
  }

  Span { first: positions[culprits[0]], last }
}
