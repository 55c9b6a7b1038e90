// Which of a loop's runs are recorded.
//
// A recorded run has more chunks, and the caller then learns from it, which together take a few
// microseconds for each thread. So that this doesn't slow a short loop, each record is paid for
// with running time.

import ./area { Count }

// A record's price is this much for each thread.
const nanos_per_record = 300_000

// A long run pays for several records. Otherwise a long run that follows a short one would never be
// recorded.
const most_records_saved = 8

// `nanos` is the running time that hasn't been spent.
pub type Budget { price: Count, nanos: Count }

// A new loop can just pay for its first run's record.
pub fn Budget.new(threads: Int) -> Budget {
  claim result.can_pay()

  price = nanos_per_record * threads
  Budget { price, nanos: price }
}

pub fn Budget.can_pay(self) -> Bool { @nanos >= @price }

pub fn Budget.pay(edit self) { @nanos -= @price }

pub fn Budget.earn(edit self, nanos: Count) {
  @nanos = min(@nanos + nanos, most_records_saved * @price)
}

// Makes sure that the next run is recorded.
pub fn Budget.top_up(edit self) { @nanos = max(@nanos, @price) }
