import system { FakeDisk }

with Fs, Disk, FileInfo, FileControl = FakeDisk.new()

type Count = Int where 0 <= it <= 12
type Step = add(period: u8, kilos: Count, more: u8) | drop(kilos: Count, more: u8)
type Steps = List<Step> where it.size <= 10

fn Backlog.bytes(self) -> List<u8> {
  var bytes = List<u8>()
  @each_piece(piece => bytes.extend(piece))
  bytes
}

test "a backlog gives back the bytes that were added, whether or not it can make a file" (
  steps: Steps,
  has_folder: Bool,
) {
  if has_folder { io.make_folders("data") }
  var backlog = Backlog.new("data"), plain = List<u8>()
  for first, step in steps {
    match step {
      :add(period, kilos, more) => {
        size = min(kilos * 1_024 + more, max_size - plain.size)
        bytes = List.filled_by(size, at => u8.wrap(first + at % (Int(period) + 1)))
        backlog.extend(bytes)
        plain.extend(bytes)
      }
      :drop(kilos, more) => for count in List.filled(kilos, 1_024) + [Int(more)] {
        backlog.drop_first(min(count, plain.size))
        plain.remove_range(0, min(count, plain.size))
      }
    }

    expect backlog.size == plain.size and backlog.bytes() == plain
    expect plain.starts_with(backlog.head()) and backlog.head().size >= min(plain.size, 2_048)
  }
}

test "a backlog that's kept full never writes over a block that it still has" {
  io.make_folders("data")
  all = List.filled_by(3 * max_size, at => u8.wrap(at % 251))
  var backlog = Backlog.new("data")
  backlog.extend(all[..max_size])
  for at in 0..2 * max_size - 1_000 by 1_000 {
    expect backlog.head().starts_with(all[at..at + 1_000])
    backlog.drop_first(1_000)
    backlog.extend(all[max_size + at..max_size + at + 1_000])
  }

  expect backlog.blocks.all(block => block is :in_file(_))
}

test "requests that repeat need no file" {
  lines = each("NEXT\n", "NEXT 60000\r\n", "STATS\nNEXT\n")
  io.make_folders("data")
  var backlog = Backlog.new("data")
  backlog.extend(lines.repeat(max_size / lines.size))
  expect backlog.file is none
}
