// Shares out the memory limit, which no other module reads:
// - Readings and new names are refused once the data takes half.
// - Slow producers can take it to 70%.
// - The rest is for connections, and for the windows that are out.
must only panic explicitly

import net
import runtime
import server/config
import ./shape { max_overlap }
import ./stream { Stream }

// ## The data

// This is where `config.has_memory_for_growth` draws the line.
const most_data_percent = 70

// Readings and new names stop this far short of that, and at least this many bytes, so that even a
// small server has room for the connections that drain it.
const spare_percent = 20
const min_spare_bytes = 4 << 20

const max_bytes_per_window = 128  // This allows for the spare room in a SortedMap.

// The producers' order takes more memory as they change places, since its nodes end up part empty.
// That can't be refused, so this much is kept free for each.
const spare_bytes_per_producer = 64

// A borrowed window takes under 100 bytes, so this keeps them all to a tenth of the limit.
const limit_per_reserved_window = 1_024

// Whether there's no room for a reading or a new name, except from a slow producer's share.
pub fn is_short(stream: Stream) -> Bool {
  claim result == config.has_memory_for_growth returned false

  spare = max(percent_of_limit(spare_percent), min_spare_bytes)
  growth = stream.shape.overlap() * max_bytes_per_window
  not has_room(stream, max(growth, spare))
}

pub fn has_room_to_lend(stream: Stream, window_count: Size) -> Bool {
  proved require window_count <= max_overlap
  claim result == config.has_memory_for_growth returned true

  has_room(stream, window_count * max_bytes_per_window)
}

fn has_room(stream: Stream, bytes: Size) -> Bool {
  config.has_memory_for_growth(bytes + stream.producers.known.size * spare_bytes_per_producer)
}

// How many windows the slow producers can borrow between them.
pub fn reserve_size() -> Size { limit() / limit_per_reserved_window }

// ## The windows that are out

const max_windows_out = 100_000

// A lease takes up to 200 bytes, so this keeps them all to a twentieth of the limit.
const limit_per_lease = 4_096

// Windows are still offered when memory is short, since that's how it gets freed. So their leases
// have to fit in the memory that readings can't take.
pub fn most_windows_out() -> Size {
  claim 1 <= result <= 100_000
  claim result == 100_000 or any limit returned bytes { bytes < 400 << 20 }

  (limit() / limit_per_lease).clamp(1, max_windows_out)
}

// ## Connections

// A connection takes up to about 50 KB while it runs a batch of requests. The listener allows each
// this much, out of half of the limit, which makes 8 connections for each MB.
pub const bytes_per_busy_connection = 64 << 10

// It takes less between batches, and a consumer that waits with a backlog then takes the most. They
// may all be doing that at once, so this much for each has to fit beside the data.
const bytes_per_waiting_connection = 34 << 10

// Near this, the runtime stops connections that grow.
const most_in_use_percent = 85

// So every connection that the listener allows has room to wait, unless the data takes over 58%.
expect most_in_use_percent - (50 * bytes_per_waiting_connection).ceil_div(bytes_per_busy_connection)
  == 58

pub fn connections_beside_data() -> Int {
  (percent_of_limit(most_in_use_percent) - data_size()) / bytes_per_waiting_connection
}

// ## A start

// This is a little more than any change can take the data to.
const most_served_percent = most_data_percent + 2

// Replaying the log can leave the stream twice as large as it need be. So it's packed afterward if
// it takes over half of what can be served.
const most_unpacked_percent = most_served_percent / 2

// Once it has been packed during the replay, it's packed again whenever it has grown by an eighth.
const repack_growth_divisor = 8

// Returns the limit that the data needs, in MB, or none if it can be served within this one.
pub fn larger_limit_needed() -> Int? {
  if data_size() <= percent_of_limit(most_served_percent) { return none }
  (data_size() * 100 / most_data_percent).ceil_div(1 << 20)
}

// Keeps the stream small as the log is replayed. Nothing stops a start at the limit, but a
// container that it outgrew would kill it.
pub type ReplayBudget { pack_above: Int }

pub fn ReplayBudget.new() -> ReplayBudget {
  ReplayBudget { pack_above: percent_of_limit(most_served_percent) }
}

pub fn ReplayBudget.pack_if_over(edit self, edit stream: Stream) {
  if data_size() <= @pack_above { return }
  stream.pack()
  packed = data_size()
  @pack_above = max(@pack_above, packed + packed / repack_growth_divisor)
}

pub fn pack_after_replay(edit stream: Stream) {
  if data_size() > percent_of_limit(most_unpacked_percent) { stream.pack() }
}

// ## Measuring

// The bytes that outlast any connection.
fn data_size() -> Size { size_of(:memory_long_lived) else 0 }

fn limit() -> Size { size_of(:memory_limit) else Size.max_items() }

fn size_of(metric: net.Metric) -> Size? {
  bytes = try runtime.read(metric)
  size = Size.of(bytes) else panic("memory is under 2^56 bytes")
  size
}

fn percent_of_limit(percent: Int) -> Size {
  require 0 <= percent <= 100

  limit() / 100 * percent
}
