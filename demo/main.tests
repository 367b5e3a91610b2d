import system { FakeLog, FakeStdout }

test "the demo finds each of the shop's problems" {
  var stdout = FakeStdout.new()
  code = with Console = edit stdout, Log = FakeLog.new() { main() }
  expect code == 0
  expect stdout.out.utf8_lossy() == """
    Polluter: start_sale makes checkout_total fail
      passed in run 8: checkout_total
      failed in run 10: start_sale, checkout_total
    Cleaner: reset_prices hides what start_sale does to checkout_total
      passed in run 26: start_sale, reset_prices, checkout_total
      failed in run 10: start_sale, checkout_total
    Missing setup: show_profile fails alone, and passes after create_customer
      passed in run 43: create_customer, show_profile
      failed in run 36: show_profile
    Flaky: ping_bank passed in run 4 and failed in run 21, after the same tests
    Safe order: create_customer, reset_prices, checkout_total, start_sale, ping_bank, show_profile

    """
}
