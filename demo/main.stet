// Searches a small suite of tests for a shop, which share more than they should. To search your
// own, replace `run_in_order` with code that starts your test runner.
import spoilers { Outcome, Search }

// The state that the tests share.
type Shop { discount_percent: Int = 0, has_customer: Bool = false }

type Test = create_customer | reset_prices | start_sale | checkout_total | ping_bank | show_profile

// `tick` stands for the time of day, which a test shouldn't depend on.
fn passes(test: Test, edit shop: Shop, tick: Int) -> Bool {
  match test {
    :start_sale => shop.discount_percent = 20
    :reset_prices => shop.discount_percent = 0
    :create_customer => shop.has_customer = true
    :checkout_total => return 500 * (100 - shop.discount_percent) / 100 == 500
    :show_profile => return shop.has_customer
    :ping_bank => return tick % 3 != 0
  }

  true
}

fn run_in_order(order: [Text], tick: Int) -> List<Outcome> {
  var shop = Shop {}  // Each run has a clean start.
  order.map(name => {
    test = Test.from_name(name) else panic("the search only proposes the tests that it was given")
    if passes(test, edit shop, tick) { :passed } else { :failed }
  })
}

fn main() {
  var search = Search.new(Test.all.map(test => "{test.name}")), tick = 0
  while search.next_order() is some(order) {
    tick += 1
    search.record(order, run_in_order(order, tick))
  }

  if search.report() is some(report) { Console.print("{report}") }
}
