test "a name has 1 to 64 ASCII letters, digits, dots, underscores and hyphens" {
  expect Name.of(each("a", "Gateway-7.eu_west", "z".repeat(64))) is not none
  expect Name.of(each("", "a/b", "a b", "é", "a\0", "z".repeat(65))) is none
}

fn Producers.slowest_name(self) -> Name? { @slowest()?.0 }

test "the slowest producer has the smallest watermark, and having none is smallest" {
  var producers = Producers.new()
  expect producers.slowest() is none
  producers.put("a", Producer { watermark: 5 })
  producers.put("b", Producer { watermark: -999_999_999_999_999, last: 3 })
  expect producers.slowest() == ("b", Producer { watermark: -999_999_999_999_999, last: 3 })
  producers.put("c", Producer {})
  expect producers.slowest_name() == "c"
  for name in ["b", "c"] { producers.put(Name(name), Producer { watermark: 6 }) }
  expect producers.slowest_name() == "a"
}

test "a tie goes to the first name in byte order, and a retired producer is never the slowest" {
  var producers = Producers.new()
  watermark: Time? = each(none, 999_999_999_999_999)
  names: List<Name> = ["-", ".", "10", "9", "B", "_", "a", "aa"]
  for name in reverse names { producers.put(name, Producer { watermark }) }
  for name in names {
    expect producers.slowest_name() == name
    producers.put(name, Producer { watermark, is_active: false })
  }

  expect producers.slowest() is none
}

test "an active producer is slow unless it's ahead of one other and behind none" (
  states: List<(u8?, Bool)>,
) {
  var producers = Producers.new()
  names = List.filled_by(states.size, at => Name("-".repeat(at % 3 + 1) + "{at}"))
  for at, (mark, is_active) in states {
    producers.put(names[at], Producer { watermark: mark.map(n => Time(n % 3)), is_active })
  }

  places = states.map(((mark, _)) => mark.map(n => Int(n % 3)) else -1)
  rivals = List.filled_by(states.size, at => at).filter(at => states[at].1).map(at => places[at])
  expect producers.active_count() == rivals.size and not producers.is_slow("unknown")
  for at, place in places {
    leads = rivals.any(other => other < place) and not rivals.any(other => other > place)
    expect producers.is_slow(names[at]) == (states[at].1 and not leads)
  }
}
