// The input that arrives while a reply is waiting for the client to read. A dispatcher may send all
// of her vans before she reads anything, and if the server stopped reading too, both would wait.
//
// The listener can buffer this itself, but only up to a size that's fixed before the wait, however
// short memory gets in the meantime.
import net
import tasks
import ./memory
import ./protocol { max_line_size }

const max_size = 20 * max_line_size  // twenty of the largest vans
const chunk_size = 64 << 10

// How long a reply waits before input is read ahead, and how often room is looked for after that.
const pause = 20ms

// The first `taken` bytes of the first chunk are gone, and aren't in `size`.
pub type Backlog { chunks: Deque<Frozen<List<u8>>> = Deque(), taken: Size = 0, size: Size = 0 }

pub fn Backlog.new() -> Backlog { Backlog {} }

pub fn Backlog.is_empty(self) -> Bool { @chunks.is_empty() }

// Reads from the socket whenever there's room, until it's canceled. If the input ends, the
// connection's next read finds that too.
pub fn Backlog.fill(edit self, socket: net.ConnId) {
  while tasks.sleep(pause) is :woke {
    while @size <= max_size - chunk_size and memory.has_room() {
      var chunk = List<u8>()
      if Net.read(socket, edit chunk, chunk_size) is not :ok(_) { break }
      @size += chunk.size
      @chunks.push_back(Frozen.of(chunk))
    }
  }
}

// Moves bytes to `line`, up to the next newline or the end of a chunk. Returns whether it found a
// newline, which it drops.
pub fn Backlog.move_to(edit self, edit line: List<u8>) -> Bool {
  chunk = @chunks[0]
  (text, rest) = chunk.value[@taken..].cut('\n')
  line.extend(text)
  has_newline = rest is not none
  count = text.size + Int(has_newline)
  @size -= count
  @taken += count
  if @taken == chunk.value.size {
    _ = @chunks.pop_front()
    @taken = 0
  }

  has_newline
}
