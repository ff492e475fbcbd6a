// These tests run the real main, with a client who sends more before she reads what's waiting.
import runtime
import server/scenarios { wait }
import ./client { accept, closing_lines, done_line, plan, with_server }

with scenarios

fn unknown(call: Str) -> Text {
  `{"type":"refused","call":"` + call + `","reason":"no_such_call"}`
}

const long_name = "n".repeat(200)

// Returns a connection with one open call, whose replies are more than the network holds.
fn stalled() -> net.Conn {
  :ok(socket) = Net.connect("127.0.0.1", scenarios.port) else panic("the server is listening")
  expect Net.write(socket, plan("a", deadline_ms: 300_000) + accept(long_name).repeat(400)) is :sent
  wait(1s)
  socket
}

// Reads for this long, and returns the lines after those that `stalled` asked for.
fn later_lines(socket: net.Conn, time: Duration) -> List<Text> {
  var bytes = List<u8>()
  tasks.limit_waits(time, () => while Net.read(socket, edit bytes, 1 << 16) is :ok(_) {})
  text = bytes.utf8_lossy()
  expect text.lines()[1..401].all(line => line == unknown(long_name))
  text.lines()[401..].map(line => "{line}")
}

// These are in steps of 500 bytes, so that lines end all over the backlog's chunks.
type Paddings = List<u8> where it.size <= 8

test "requests that are read ahead are answered once each, in order" (sizes: Paddings, held: u16) {
  requests = List.filled_by(sizes.size, i => " ".repeat(500 * Int(sizes[i])) + accept("{i}"))
  text = requests.join("")
  early = text.size - min(Int(held), text.size)
  with_server(() => {
    socket = stalled()
    expect Net.write(socket, text[..early]) is :sent
    (answers, _) = tasks.all(
      () => later_lines(socket, 5s),
      () => {
        wait(1s)
        expect Net.write(socket, text[early..]) is :sent
      },
    )

    expect answers == List.filled_by(sizes.size, i => unknown("{i}"))
  })
}

test "a line that's read ahead has the same limit, and the last needs no newline" {
  over = each(0, 1)
  with_server(() => {
    socket = stalled()
    expect Net.write(socket, accept("b").trim_end().pad_start(max_line_size + over)) is :sent
    Net.shutdown(socket)
    expect later_lines(socket, 1s)
      == if over == 0 { [unknown("b")] } else { closing_lines("line_too_long") }
  })
}

test "a client who stops in the middle of a line that was read ahead is closed" {
  with_server(() => {
    socket = stalled()
    expect Net.write(socket, `{"type"`) is :sent
    wait(1s)
    time = each(59s, 61s)
    expect later_lines(socket, time) == if time < 60s { [] } else { closing_lines("idle") }
  })
}

test "while memory is short nothing is read ahead, and plans are refused once she reads" {
  with_server(() => {
    socket = stalled()
    runtime.simulate_memory_shortage(true)
    began = Clock.monotonic()
    _ = tasks.all(
      () => {
        expect Net.write(socket, " ".repeat(1 << 20) + plan("b") + accept("a")) is :sent
        expect Clock.monotonic() - began >= 10s
      },
      () => {
        wait(10s)
        expect later_lines(socket, 1s)
          == [`{"type":"refused","call":"b","reason":"busy"}`, done_line("a", "accepted")]
      },
    )
  })
}
