// Arranges the whole suite so that, going by the findings, as few tests as possible fail.
import ./forecast
import ./history { is_order }
import ./narrowing { Finding }

// `findings` has an entry for each test. The result stays close to the caller's own order.
pub fn plan(findings: [List<Finding>]) -> List<Int> {
  proved require are_runnable(findings)
  claim is_order(result, findings.size)

  var order = sort_by_rules(findings)
  while improved(findings, order) is some(better) {
    decreases forecast.failures(findings, order).size

    order = better
  }

  order
}

// For each test, the tests that should wait for it. A victim goes before its polluters. A test that
// needs setup goes after one provider of that, and before whatever would spoil it. This leans on no
// cleaner, so it only falls short where the rules go round in a circle.
fn followers(findings: [List<Finding>]) -> List<List<Int>> {
  var waiting = List.filled_by(findings.size, _ => List<Int>())
  for test, found in findings {
    for number, finding in found {
      if finding.outcome == :failed {
        waiting[test].extend(finding.trial.suspects)
      } else if number == 0 {
        chain = finding.trial.order_with()
        for at in 1..chain.size { waiting[chain[at - 1]].push(chain[at]) }
      }
    }
  }

  waiting
}

// Takes the first test that waits for nothing, or in a circle, the one that waits for least.
fn sort_by_rules(findings: [List<Finding>]) -> List<Int> {
  claim is_order(result, findings.size)

  waiting = followers(findings)
  var wait_counts = List.filled(findings.size, 0)
  for test in waiting.flatten() { wait_counts[test] += 1 }

  var left = List.filled_by(findings.size, test => test), order = List<Int>()
  while left.find_min_by(test => wait_counts[test]) is some(at) {
    invariant is_order(order, findings.size) and is_order(left, findings.size)
    invariant every placed in order { not left.has(placed) }

    test = left.remove(at)
    order.push(test)
    for follower in waiting[test] { wait_counts[follower] -= 1 }
  }

  order
}

// Looks for one move that leaves fewer tests failing. A move puts a failing test directly behind
// tests that help it, and puts that block at the start or where one of its members was.
fn improved(findings: [List<Finding>], order: [Int]) -> List<Int>? {
  proved require is_order(order, findings.size)
  proved require are_runnable(findings)
  claim if result is some(better) { is_order(better, findings.size) }
  claim if result is some(better) {
    forecast.failures(findings, better).size < forecast.failures(findings, order).size
  }

  failing = forecast.failures(findings, order)
  for test in failing {
    for block in passing_blocks(findings, test) {
      for at, other in order {
        if at > 0 and not block.has(other) { continue }
        candidate = with_block_at(order, block, at)
        if forecast.failures(findings, candidate).size < failing.size { return candidate }
      }
    }
  }

  none
}

// The short orders that should make a test pass: by itself, or behind its setup or a cleaner.
fn passing_blocks(findings: [List<Finding>], test: Int) -> List<List<Int>> {
  proved require 0 <= test < findings.size and are_runnable(findings)
  claim every block in result { is_order(block, findings.size) }

  var blocks: List<List<Int>> = [[test]]
  for finding in findings[test] {
    invariant every block in blocks { is_order(block, findings.size) }

    if finding.outcome == :passed { blocks.push(finding.trial.suspects + [test]) }
  }

  blocks
}

fn with_block_at(order: [Int], block: [Int], at: Size) -> List<Int> {
  claim every test_count: Size {
    if is_order(order, test_count) and is_order(block, test_count) { is_order(result, test_count) }
  }

  order[..at].filter(test => not block.has(test))
    + block
    + order[at..].filter(test => not block.has(test))
}

pub spec fn are_runnable(findings: [List<Finding>]) -> Bool {
  every test, found in findings {
    every finding in found {
      finding.trial.test == test and finding.trial.fits(findings.size)
    }
  }
}
