// How the memory limit is shared out.
must only panic explicitly

import runtime

// No change takes the data past 70% of the limit, so a start that allows a little more serves all
// that was accepted. The rest is for connections, and for the windows that are out.
const most_served_percent = 72

// The most data that a server can start with, in bytes.
pub fn most_served() -> Int { percent_of_limit(most_served_percent) }

// The bytes that outlast any connection.
pub fn data_size() -> Int { runtime.read(:memory_long_lived) else 0 }

fn percent_of_limit(percent: Int) -> Int {
  require 0 <= percent <= 100

  limit = runtime.read(:memory_limit) else return Int.max_value()
  limit / 100 * percent
}
