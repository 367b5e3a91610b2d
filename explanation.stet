// Explains why some tests failed in a red run, which is the first run of the history. Unlike an
// investigation, it leaves every other result unexplained.
import ./history { usual_order }
import ./narrowing { Finding, leave_out }

pub type Explanation {
  // The tests that failed in the red run and are asked about, in their usual order.
  pub readonly asked: List<Int>,
  // For each test of the suite, what has been found to change its result.
  pub readonly findings: List<List<Finding>>,
}

pub fn Explanation.new(test_count: Size, asked: [Int]) -> Explanation {
  Explanation { asked: asked.list(), findings: List.filled_by(test_count, _ => List<Finding>()) }
}

pub fn Explanation.other_tests(self) -> List<Int> { leave_out(usual_order(@findings.size), @asked) }
