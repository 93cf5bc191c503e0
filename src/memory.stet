// How the memory limit is shared out:
// - Readings and new names are refused once the data takes half.
// - Slow producers can take it to 70%, which is where `has_memory_for_growth` draws the line.
// - The rest is for connections, and for the windows that are out.
must only panic explicitly

import net
import runtime
import server/config
import ./shape { max_overlap }
import ./stream { Stream }

// This is a little more than any change can take the data to.
const most_served_percent = 72

const max_bytes_per_window = 128  // This allows for the spare room in a SortedMap.

// The producers' order takes more memory as they change places, since its nodes end up part empty.
// That can't be refused, so this much is kept free for each.
const spare_bytes_per_producer = 64

// Readings and new names stop this far short of 70%, and at least this many bytes, so that even a
// small server has room for the connections that drain it.
const spare_percent = 20
const min_spare_bytes = 4 << 20

// A borrowed window takes under 100 bytes, so this keeps them all to a tenth of the limit.
const limit_per_reserved_window = 1_024

// Near this, the runtime stops connections that grow. A consumer with a backlog takes the most.
const most_in_use_percent = 85
const bytes_per_consumer = 34 << 10

pub fn connections_beside_data() -> Int {
  (percent_of_limit(most_in_use_percent) - data_size()) / bytes_per_consumer
}

// Whether there's no room for a reading or a new name, except from a slow producer's share.
pub fn is_short(stream: Stream) -> Bool {
  claim result == config.has_memory_for_growth returned false

  spare = max(percent_of_limit(spare_percent), min_spare_bytes)
  growth = stream.shape.overlap() * max_bytes_per_window
  not has_room(stream, max(growth, spare))
}

pub fn has_room_to_lend(stream: Stream, window_count: Size) -> Bool {
  proved require window_count <= max_overlap
  claim result == config.has_memory_for_growth returned true

  has_room(stream, window_count * max_bytes_per_window)
}

fn has_room(stream: Stream, bytes: Size) -> Bool {
  config.has_memory_for_growth(bytes + stream.producers.known.size * spare_bytes_per_producer)
}

// How many windows the slow producers can borrow between them.
pub fn reserve_size() -> Size { limit() / limit_per_reserved_window }

// The most data that a server can start with, in bytes.
pub fn most_served() -> Int { percent_of_limit(most_served_percent) }

// The bytes that outlast any connection.
pub fn data_size() -> Size { size_of(:memory_long_lived) else 0 }

fn limit() -> Size { size_of(:memory_limit) else Size.max_items() }

fn size_of(metric: net.Metric) -> Size? {
  bytes = try runtime.read(metric)
  size = Size.of(bytes) else panic("memory is under 2^56 bytes")
  size
}

fn percent_of_limit(percent: Int) -> Size {
  require 0 <= percent <= 100

  limit() / 100 * percent
}
