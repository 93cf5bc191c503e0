test "a name has 1 to 64 ASCII letters, digits, dots, underscores and hyphens" {
  expect Name.of(each("a", "Gateway-7.eu_west", "z".repeat(64))) is not none
  expect Name.of(each("", "a/b", "a b", "é", "a\0", "z".repeat(65))) is none
}

fn Producers.slowest_name(self) -> Name? { @slowest()?.0 }

test "the slowest producer has the smallest watermark, and having none is smallest" {
  var producers = Producers.new()
  expect producers.slowest() is none
  producers.put("a", Producer { watermark: 5 })
  producers.put("b", Producer { watermark: -999_999_999_999_999, last: 3 })
  expect producers.slowest() == ("b", Producer { watermark: -999_999_999_999_999, last: 3 })
  producers.put("c", Producer {})
  expect producers.slowest_name() == "c"
  for name in ["b", "c"] { producers.put(Name(name), Producer { watermark: 6 }) }
  expect producers.slowest_name() == "a"
}

test "a tie goes to the first name in byte order, and a retired producer is never the slowest" {
  var producers = Producers.new()
  watermark: Time? = each(none, 999_999_999_999_999)
  names: List<Name> = ["-", ".", "10", "9", "B", "_", "a", "aa"]
  for name in reverse names { producers.put(name, Producer { watermark }) }
  for name in names {
    expect producers.slowest_name() == name
    producers.put(name, Producer { watermark, is_active: false })
  }

  expect producers.slowest() is none
}
