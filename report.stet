// What a search tells its caller, with the tests under their own names.
import ./history { Outcome }

// A run that the caller reported. Runs are numbered from 1, in the order that they were recorded.
pub data Run { number: Int, order: List<Text>, outcomes: List<Outcome> }
  where outcomes.size == order.size

// Returns none if the test wasn't in this run.
pub fn Run.outcome_of(self, test: Str) -> Outcome? {
  @outcomes[try @order.find_where(name => name == test)]
}

// A test that passed in one run and failed in another, though the same tests had run before it, in
// the same order. One long run can show that thousands of tests are flaky, so they share it.
pub data Flaky { test: Text, passing: Frozen<Run>, failing: Frozen<Run> }

// What a dependency's culprits do to the affected test.
pub type Role =
  | polluter       // It passes alone, and fails after them.
  | setup          // It fails alone, and passes after them.
  | cleaner        // A polluter or a setup spoiler would make it fail, but they hide that.
  | setup_spoiler  // Its setup would make it pass, but they spoil that.

// The test had one result when the culprits ran before it, and the other when they didn't. The two
// runs are otherwise the same. There are several culprits only if no one of them can be left out.
pub data Dependency {
  test: Text,
  role: Role,
  culprits: List<Text>,
  // What the culprits cancel, which is in both runs: a polluter, a setup, or a setup and its
  // spoiler in the order that they ran. It's empty for a polluter or a setup itself.
  cancels: List<Text>,
  passing: Run,
  failing: Run,
}

pub table role_of(is_cause: Bool, outcome_with_culprits: Outcome) -> Role {
  true  | :failed => :polluter
  true  | :passed => :setup
  false | :passed => :cleaner
  false | :failed => :setup_spoiler
}

// The order to run the whole suite in, which has been tried. Neither case counts the failures of
// flaky tests, or of those that never passed.
pub type Suggestion =
  | safe(List<Text>)
  // Each order that was tried failed some test. This one failed fewest, and they're listed second.
  | best_found(List<Text>, List<Text>)

pub data Report {
  // In the order of the affected tests.
  dependencies: List<Dependency>,
  flaky: List<Flaky>,
  // The tests that failed in every order that was tried.
  never_passed: List<Text>,
  // Those of them that weren't tried after each other test, because of `try_limit` or because they
  // weren't asked about.
  not_tried: List<Text>,
  // The tests that passed and failed, and aren't flaky, but weren't asked about and have no
  // dependency. A full search has none.
  not_looked_into: List<Text>,
  suggestion: Suggestion,
  run_count: Int,
}

Report is Shown {
  fn text(self) -> Text {
    var lines = List<Text>()
    for dependency in @dependencies {
      lines.push(headline(dependency))
      lines.push(
        "  passed in run {dependency.passing.number}: {dependency.passing.order.join(", ")}"
      )
      lines.push(
        "  failed in run {dependency.failing.number}: {dependency.failing.order.join(", ")}"
      )
    }

    if @dependencies.is_empty() { lines.push("No dependencies were found.") }
    for flaky in @flaky {
      lines.push(
        "Flaky: {flaky.test} passed in run {flaky.passing.number} and failed in run {flaky.failing.number}, after the same tests"
      )
    }

    if not @never_passed.is_empty() { lines.push("Never passed: {@never_passed.join(", ")}") }
    if not @not_tried.is_empty() {
      lines.push("Not tried after each test: {@not_tried.join(", ")}")
    }

    if not @not_looked_into.is_empty() {
      lines.push("Not looked into: {@not_looked_into.join(", ")}")
    }

    match @suggestion {
      :safe(order) => lines.push("Safe order: {order.join(", ")}")
      :best_found(order, failing) => {
        lines.push("No safe order was found. The best was: {order.join(", ")}")
        lines.push("  It still fails: {failing.join(", ")}")
      }
    }

    lines.join("\n")
  }
}

fn headline(dependency: Dependency) -> Text {
  test = dependency.test
  culprits = dependency.culprits.join(" + ")
  canceled = dependency.cancels.join(" + ")
  match dependency.role {
    :polluter => "Polluter: {culprits} makes {test} fail"
    :setup => "Missing setup: {test} fails alone, and passes after {culprits}"
    :cleaner => "Cleaner: {culprits} hides what {canceled} does to {test}"
    :setup_spoiler => "Spoiled setup: {culprits} undoes what {canceled} does for {test}"
  }
}
