// The requests that have been read from behind a NEXT, and not yet run. It's a queue of up to 64 KB
// that takes about 7 KB of memory. Every connection may have a full one, and they wouldn't all fit
// beside the windows.
import file_changes
import io

pub const max_size = 64 << 10

const block_size = 2 << 10
const max_blocks = max_size / block_size
const max_period = 64

type Block =
  // It's this, over and over. Thousands of NEXTs need no more, and so don't depend on the disk.
  | repeating(pattern: List<u8>)
  | in_file(offset: Size)
  // The disk refused it.
  | in_memory(bytes: List<u8>)

pub type Backlog {
  pub readonly size: Size = 0,
  // The bytes are those of `front` that haven't been dropped, then the blocks, and then `back`.
  front: List<u8> = [],
  dropped: Size = 0,
  blocks: Deque<Block> = Deque(),
  back: List<u8> = [],
  // The file has no name, so it goes when it's closed. Blocks take its slots in rotation.
  folder: Path,
  file: io.File? = none,
  next_slot: Size = 0,
}

pub fn Backlog.new(folder: Path) -> Backlog { Backlog { folder } }

// The first bytes, which are all of them or at least 2 KB.
pub fn Backlog.head(self) -> [u8] { @front[@dropped..] }

pub fn Backlog.extend(edit self, bytes: [u8]) {
  require @size + bytes.size <= max_size

  @size += bytes.size
  var rest = bytes
  while not rest.is_empty() {
    is_front_short = @head().size < block_size
    piece = rest.first_items(block_size - if is_front_short { @head().size } else { @back.size })
    rest = rest[piece.size..]
    if is_front_short { @add_to_front(piece) } else { @back.extend(piece) }
    if @back.size == block_size {
      block = @store(replace(edit @back, []))
      @blocks.push_back(block)
    }
  }
}

// It fails if the file can't be read, and then the backlog is of no more use.
pub fn Backlog.drop_first(edit self, count: Size) {
  require count <= @head().size

  @size -= count
  @dropped += count
  while @head().size < min(block_size, @size) {
    bytes = if @blocks.pop_front() is some(block) { @load(block) } else { replace(edit @back, []) }
    @add_to_front(bytes)
    if @blocks.is_empty() { @file = none }
  }
}

// Calls `f` with all of the bytes, in order.
pub fn Backlog.each_piece(self, f: fn([u8])) {
  f(@head())
  for block in @blocks { f(@load(block)) }
  f(@back)
}

fn Backlog.add_to_front(edit self, bytes: [u8]) {
  @front = @head() + bytes
  @dropped = 0
}

fn Backlog.store(edit self, take bytes: List<u8>) -> Block {
  for period in 1..=max_period {
    if bytes.starts_with(bytes[period..]) { return :repeating(copy bytes[..period]) }
  }

  :in_file(@write(bytes) catch _ { return :in_memory(bytes) })
}

fn Backlog.write(edit self, bytes: [u8]) -> Size {
  if @file is none { @file = file_changes.create_unnamed(@folder) }
  offset = @next_slot * block_size
  @open_file().write_at(offset, bytes)
  @next_slot = (@next_slot + 1) % max_blocks
  offset
}

fn Backlog.load(self, block: Block) -> List<u8> {
  match block {
    :repeating(pattern) => List.filled_by(block_size, at => pattern[at % pattern.size])
    :in_file(offset) =>
      @open_file().read_exact(offset, block_size) else panic("the file has what was written")
    :in_memory(bytes) => bytes
  }
}

fn Backlog.open_file(self) -> read io.File { @file else panic("it's open while it has a block") }
