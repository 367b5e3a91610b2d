// Arranges the whole suite so that, going by the findings, as few tests as possible fail.
import ./forecast
import ./history { is_order }
import ./narrowing { Finding, are_runnable, suspects_fit }

// `findings` has an entry for each test. The result stays close to the usual order.
pub fn plan(findings: [List<Finding>]) -> List<Int> {
  proved require are_runnable(findings)
  claim never panics
  claim is_order(result, findings.size) and result.size == findings.size

  sorted = sort_by_rules(findings)
  var draft = Draft { failing: forecast.failures(findings, sorted), order: sorted }
  while improved(findings, draft) is some(better) {
    decreases draft.failing.size

    draft = better
  }

  draft.order
}

// An order of the whole suite, and the tests that are expected to fail in it.
data Draft { order: List<Int>, failing: List<Int> }

// For each test, the tests that should wait for it. A victim goes before its polluters. A test that
// needs setup goes after one provider of that, and before whatever would spoil it. This leans on no
// cleaner, so it only falls short where the rules go round in a circle.
fn followers(findings: [List<Finding>]) -> List<List<Int>> {
  proved require are_runnable(findings)
  claim never panics
  claim are_tests(result, findings.size)

  var waiting = List.filled_by(findings.size, _ => List<Int>())
  for test, found in findings {
    invariant are_tests(waiting, findings.size)

    for number, finding in found {
      if finding.outcome == :failed {
        waiting[test].extend(finding.trial.suspects)
      } else if number == 0 {
        chain = finding.trial.order_with()
        for at in 1..chain.size { waiting[chain[at - 1]].push(chain[at]) }
      }
    }
  }

  waiting
}

// Takes the first test that waits for nothing, or in a circle, the one that waits for least.
fn sort_by_rules(findings: [List<Finding>]) -> List<Int> {
  proved require are_runnable(findings)
  claim never panics
  claim is_order(result, findings.size) and result.size == findings.size

  waiting = followers(findings)
  var wait_counts = List.filled(findings.size, 0)
  waits = waiting.flatten()
  for test in waits { wait_counts[test] += 1 }

  var left = List.filled_by(findings.size, test => test), order = List<Int>()
  prove left.map(test => waiting[test].size) == waiting.map(tests => tests.size)
  prove waits.size == waiting.sum(tests => tests.size) by { sizes_add_up(waiting) }
  while left.find_min_by(test => wait_counts[test]) is some(at) {
    invariant is_order(order, findings.size) and is_order(left, findings.size)
    invariant every placed in order { not left.has(placed) }

    // The counts can't overflow, since each wait is only taken off once.
    invariant every count in wait_counts {
      count >= left.sum(other => waiting[other].size) - waits.size
    }

    test = left.remove(at)
    order.push(test)
    spec waits_left = left.sum(other => waiting[other].size)
    for done, follower in waiting[test] {
      invariant every count in wait_counts {
        count >= waits_left + waiting[test].size - done - waits.size
      }

      wait_counts[follower] -= 1
    }
  }

  order
}

// Looks for one move that leaves fewer tests failing. A move puts a failing test directly behind
// tests that help it, and puts that block at the start or where one of its members was.
fn improved(findings: [List<Finding>], draft: Draft) -> Draft? {
  proved require draft.fits(findings.size) and are_runnable(findings)
  claim never panics
  claim if result is some(better) {
    better.fits(findings.size) and better.failing.size < draft.failing.size
  }

  for test in draft.failing {
    for block in passing_blocks(findings, test) {
      for at, other in draft.order {
        if at > 0 and not block.has(other) { continue }
        order = with_block_at(draft.order, block, at)
        failing = forecast.failures(findings, order)
        if failing.size < draft.failing.size { return Draft { order, failing } }
      }
    }
  }

  none
}

// The short orders that should make a test pass: by itself, or behind its setup or a cleaner.
fn passing_blocks(findings: [List<Finding>], test: Int) -> List<List<Int>> {
  proved require 0 <= test < findings.size and are_runnable(findings)
  claim every block in result { is_order(block, findings.size) }

  var blocks: List<List<Int>> = [[test]]
  for finding in findings[test] {
    if finding.outcome == :passed and not finding.is_repair() {
      // Without this, the proof takes a long search.
      proof suspects_fit(finding.trial, findings.size)
      blocks.push(finding.trial.suspects + [test])
    }
  }

  blocks
}

fn with_block_at(order: [Int], block: [Int], at: Size) -> List<Int> {
  claim every test_count: Size {
    if is_order(order, test_count) and is_order(block, test_count) { is_order(result, test_count) }
  }

  claim if is_order(order, order.size) and is_order(block, order.size) { result.size == order.size }

  moved = order[..at].filter(test => not block.has(test))
    + block
    + order[at..].filter(test => not block.has(test))
  prove if is_order(order, order.size) and is_order(block, order.size) {
    moved.size == order.size
  } by {
    prove is_order(moved, order.size)
    pigeonhole_in_range(moved, test => test, 0, order.size)
    prove every test in order { moved.has(test) }
    pigeonhole(order, test => test, moved)
  }

  moved
}

// The rest of this file is only for proofs.

spec fn Draft.fits(self, test_count: Int) -> Bool {
  is_order(@order, test_count)
    and @order.size == test_count
    and every test in @failing { 0 <= test < test_count }
}

// Whether there's a list for each test, which holds only tests.
spec fn are_tests(lists: [List<Int>], test_count: Int) -> Bool {
  lists.size == test_count and every tests in lists {
    every test in tests { 0 <= test < test_count }
  }
}

// An importer proves this again, and without the lemma it takes a long search.
proof fn sizes_add_up(lists: [List<Int>]) {
  claim lists.flat_map(tests => tests).size == lists.sum(tests => tests.size)

  if not lists.is_empty() { sizes_add_up(lists[..lists.size - 1]) }
}
