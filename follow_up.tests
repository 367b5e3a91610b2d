import ./history { Outcome }

fn finding(trial: Trial, outcome: Outcome) -> Finding {
  Finding { trial, outcome, run_with: 0, run_without: 0 }
}

// Test 0 has the setups 1 and 3, and 2 spoils the first. Nothing is known of 4 and 5.
test "the unnamed tests are tried by themselves, beside each cause, and around each spoiler" {
  found = [
    finding(Trial.new([1], 0), :passed),
    finding(Trial.new([1, 2], 0, cause: [1]), :failed),
    finding(Trial.new([3], 0), :passed),
  ]

  trials = follow_ups(found).map(follow_up => follow_up.trial(0, found, 6))
  expect trials.map(trial => trial.earlier.map(test => "{test}").join(""))
    == ["45", "54", "145", "451", "345", "453", "1245", "1254", "1452", "4512", "1245"]
  expect trials.all(trial => trial.suspects.sorted() == [4, 5])
}
