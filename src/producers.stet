// The producers that have given a name, and which of them is the slowest.
must only panic explicitly

import sorted { SortedMap }
import ./packing
import ./shape { Time, has_reached }

const max_name_size = 64
const max_number = 999_999_999_999_999

pub type Name = Text where 1 <= it.size <= max_name_size and it.bytes.all(c => is_name_byte(c))

const least_name: Name = "-"

pub type Number = Int where 1 <= it <= max_number

// What tells a numbered reading from every other.
pub data Serial { name: Name, number: Number }

// A producer's highest accepted reading number, or 0.
pub type Last = Int where 0 <= it <= max_number

pub data Producer { watermark: Time? = none, last: Last = 0, is_active: Bool = true }

fn is_name_byte(c: u8) -> Bool { c is 'a'..='z' | 'A'..='Z' | '0'..='9' | '.' | '_' | '-' }

// Whether a producer that was `before` could have become this. It's none if the name is new.
pub fn Producer.follows(self, before: Producer?) -> Bool {
  was = before else return true
  @last >= was.last
    and if was.watermark is some(time) { has_reached(@watermark, time) } else { true }
}

const retired_rank = Int.max_value()

// Orders producers from the slowest to the fastest, and then those that are retired.
fn Producer.rank(self) -> Int {
  if @is_active { @watermark else Int.min_value() } else { retired_rank }
}

pub type Producers {
  pub readonly known: SortedMap<Name, Producer> = SortedMap.new(),
  // This has the retired ones too, so bringing one back takes no more memory and needn't be
  // refused.
  by_rank: SortedMap<(Int, Name), ()> = SortedMap.new(),
}
  claim @known.is_valid() and @by_rank.is_valid()
  claim every entry in @known.entries() { @by_rank.has((entry.value.rank(), entry.key)) }
  claim every entry in @by_rank.entries() {
    @known.get(entry.key.1) is some(producer) and producer.rank() == entry.key.0
  }

pub fn Producers.new() -> Producers {
  claim every name: Name { not result.known.has(name) }

  Producers {}
}

pub spec fn Producers.is_same_as(self, other: Producers) -> Bool {
  every name: Name { @known.get(name) == other.known.get(name) }
}

pub spec fn Producers.is_after_put(
  self,
  before: Producers,
  name: Name,
  producer: Producer,
) -> Bool {
  every other: Name {
    @known.get(other) == if other == name { producer } else { before.known.get(other) }
  }
}

pub fn Producers.put(edit self, name: Name, producer: Producer) {
  claim @is_after_put(old self, name, producer)

  if @known.put(name, producer) is some(before) {
    if before.rank() == producer.rank() { return }
    _ = @by_rank.remove((before.rank(), name))
  }

  _ = @by_rank.put((producer.rank(), name), ())
}

pub fn Producers.pack(edit self) {
  claim @is_same_as(old self)

  packing.pack(edit @known)
  packing.pack(edit @by_rank)
}

// Whether a reading's producer is known, and has had none accepted with as high a number.
pub fn Producers.is_new(self, serial: Serial) -> Bool {
  @known.get(serial.name) is some(producer) and serial.number > producer.last
}

// The reading's number, if it has one, has become its producer's last.
pub spec fn Producers.is_after_reading(self, before: Producers, serial: Serial?) -> Bool {
  if serial is some(Serial { name, number }) {
    before.known.get(name) is some(was)
      and @is_after_put(before, name, Producer { ..was, last: number })
  } else {
    @is_same_as(before)
  }
}

pub fn Producers.accept(edit self, serial: Serial) {
  proved require @is_new(serial)
  claim @is_after_reading(old self, serial)

  producer = @known.get(serial.name) else panic("a new reading's producer is known")
  @put(serial.name, Producer { ..producer, last: serial.number })
}

pub spec fn Producers.is_active(self, name: Name) -> Bool {
  @known.get(name) is some(producer) and producer.is_active
}

// Whether this is the active producer with the smallest watermark. Having none is smallest, and a
// tie goes to the first name.
pub spec fn Producers.is_slowest(self, name: Name, producer: Producer) -> Bool {
  @known.get(name) == producer and producer.is_active and every other: Name {
    if @known.get(other) is some(rival) and rival.is_active {
      if rival.watermark == producer.watermark {
        name <= other
      } else {
        rival.watermark is some(time) and if producer.watermark is some(own) { own < time }
      }
    }
  }
}

pub fn Producers.slowest(self) -> (Name, Producer)? {
  claim if result is some((name, producer)) {
    @is_slowest(name, producer)
  } else {
    every name: Name { not @is_active(name) }
  }

  name = (try @by_rank.first()).key.1
  producer = @known.get(name) else panic("a producer that has a rank is known")
  if producer.is_active { (name, producer) } else { none }
}

pub fn Producers.any_active(self) -> Bool {
  claim result == any name: Name { @is_active(name) }

  @slowest() is not none
}

pub fn Producers.active_count(self) -> Size {
  @by_rank.iter().less_than((retired_rank, least_name)).count()
}

// Whether a producer is active, and either has the smallest watermark or is behind another.
pub fn Producers.is_slow(self, name: Name) -> Bool {
  claim if result { @is_active(name) }
  claim if @known.get(name) is some(producer) and @is_slowest(name, producer) { result }

  producer = @known.get(name) else return false
  if not producer.is_active { return false }
  var fastest_first = @by_rank.iter().less_than((retired_rank, least_name)).descending()
  producer.watermark == @least_watermark()
    or (fastest_first.next() is some(fastest) and producer.rank() < fastest.key.0)
}

// Whether there are active producers, and each has a watermark of `time` or more.
pub spec fn Producers.have_reached(self, time: Time) -> Bool {
  (any name: Name { @is_active(name) }) and every name: Name {
    if @is_active(name) { has_reached(@known.get(name)?.watermark, time) }
  }
}

// Returns the smallest of the active producers' watermarks, if each has one.
pub fn Producers.least_watermark(self) -> Time? {
  claim every time: Time { has_reached(result, time) == @have_reached(time) }

  (try @slowest()).1.watermark
}
