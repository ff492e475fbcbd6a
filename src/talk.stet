// Handles one connection. A single loop reads its requests, runs its searches and sends its
// replies, so a call's messages can't overtake each other.
import cores
import net
import tasks
import server/listener
import ./desk { Desk }
import ./lines { Lines }
import ./protocol { CallId, Farewell, Goodbye, Refused, Reply }

// A dispatcher may send all of her vans before she reads anything. This is twenty of the largest.
const max_unread_input = 20 * protocol.max_line_size

pub const options: listener.Options = listener.Options {
  shutdown_timeout: 4s,
  files_per_connection: 0,
  memory_per_connection: 64 << 20,
  limits: tasks.Limits { cpu: :per_slice(10s), memory: 512 << 20 },
}

pub fn handle_connection(edit connection: listener.Connection) fails listener.EndReason {
  var desk = Desk.new(), input = Lines.new()
  loop {
    send(edit connection, desk.end_overdue(Clock.monotonic()))
    if desk.is_empty() { connection.mark_idle() }

    if input.next(edit connection) is some(line) {
      // The client may be speaking some other protocol.
      reply = answer(edit desk, line) else return connection.send(goodbye(:bad_line))
      send(edit connection, [reply])
    } else if desk.next_deadline() is some(deadline) {
      next = desk.next_to_search(cores.count())
      wait = if next.is_empty() { deadline - Clock.monotonic() } else { 0s }
      if not lines.wait_for_input(edit connection, wait) {
        send(edit connection, search(edit desk, next, deadline))
      }
    } else if not lines.wait_for_input(edit connection, options.idle_timeout) {
      fail :idle
    }
  }
}

// Returns none for a line that isn't a request and names no call.
fn answer(edit desk: Desk, line: [u8]) -> Reply? {
  now = Clock.monotonic()
  request = protocol.parse_request(line) catch bad {
    return :refused(Refused { call: try bad.call, reason: :invalid, detail: bad.detail })
  }

  match take request {
    :plan(plan) => desk.plan(plan, now)
    :accept(accept) => desk.accept(accept.call)
  }
}

// Runs a slice of each search on the helper threads, but never waits for them past a deadline.
fn search(edit desk: Desk, ids: [CallId], deadline: MonotonicTime) -> List<Reply> {
  slices = tasks.limit_waits(deadline - Clock.monotonic(), () => {
    tasks.map(ids, id => cores.compute(() => desk.search(id)))
  })

  var replies = List<Reply>()
  for slice in take slices { replies.append(desk.record(slice else continue)) }
  replies
}

fn send(edit connection: listener.Connection, replies: [Reply]) {
  if replies.is_empty() { return }
  connection.send_while_reading(replies.map(reply => reply.line()).join(""), max_unread_input)
}

fn goodbye(reason: Farewell) -> Text { Reply.goodbye(Goodbye { reason }).line() }

// The listener calls this whenever a connection ends, unless handle_connection returned normally.
pub fn send_goodbye(socket: net.Conn, reason: listener.EndReason) {
  match reason {
    :full => _ = Net.write(socket, goodbye(:full))
    :too_long => _ = Net.write(socket, goodbye(:line_too_long))
    :idle => _ = Net.write(socket, goodbye(:idle))
    :draining | :stopped(_) | :closed | :aborted => {}
  }
}
