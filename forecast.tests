import ./narrowing { Trial }

// The tests of these cases: 0 is the affected one, 1 and 2 are its cause, and 3 and 4 cancel that.
const cause = Trial.new([1, 2], 0)
const from_behind = Trial.new([1, 2, 3, 4], 0, cause: [1, 2])
const from_ahead = Trial.new([3, 4, 1, 2], 0, cause: [1, 2])

// Whether the cause is expected to have its effect, both as a polluter and as a setup.
fn has_effect(canceler: Trial, order: [Int]) -> Bool {
  is_polluted = is_failing(true, canceler, order)
  expect is_failing(false, canceler, order) == not is_polluted
  is_polluted
}

fn is_failing(is_polluter: Bool, canceler: Trial, order: [Int]) -> Bool {
  var findings = List.filled_by(5, _ => List<Finding>())
  findings[0] = [finding_of(cause, is_polluter), finding_of(canceler, not is_polluter)]
  failing = failures(findings, order)
  expect failing.all(test => test == 0)
  not failing.is_empty()
}

fn finding_of(trial: Trial, is_harmful: Bool) -> Finding {
  Finding {
    trial,
    outcome: if is_harmful { :failed } else { :passed },
    run_with: 0,
    run_without: 0,
  }
}

test "a cause needs all its culprits ahead of the test, in the order that was tried" {
  canceler = each(from_behind, from_ahead)
  expect has_effect(canceler, [1, 2, 0, 3, 4])
  expect not has_effect(canceler, [1, 0, 2, 3, 4])
  expect not has_effect(canceler, [2, 1, 0, 3, 4])
}

test "a canceler that was tried after the cause has to run wholly between it and the test" {
  expect not has_effect(from_behind, [1, 2, 3, 4, 0])
  expect has_effect(from_behind, [1, 3, 2, 4, 0])
  expect has_effect(from_behind, [1, 2, 3, 0, 4])
  expect has_effect(from_behind, [3, 4, 1, 2, 0])
}

test "a canceler that was tried before the cause has to run wholly before it" {
  expect not has_effect(from_ahead, [3, 4, 1, 2, 0])
  expect has_effect(from_ahead, [3, 1, 4, 2, 0])
  expect has_effect(from_ahead, [1, 2, 3, 4, 0])
}

test "a canceler that was mixed in with the cause isn't relied on from either side" {
  mixed = Trial.new([1, 3, 4, 2], 0, cause: [1, 2])
  expect has_effect(mixed, [1, 2, 3, 4, 0]) and has_effect(mixed, [3, 4, 1, 2, 0])
}
