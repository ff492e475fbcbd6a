// Handles one connection. A single loop reads its requests, starts its searches and sends its
// replies, so a call's messages can't overtake each other.
import cores
import net
import runtime
import serving
import tasks
import server/listener
import ./desk { Desk }
import ./helpers { Helpers, Turn }
import ./lines { Lines }
import ./memory
import ./protocol { BadLine, CallId, Farewell, Goodbye, Reply, refusal }

// A shutdown doesn't end the wait for a deadline, so the loop wakes this often to look for one.
const longest_rest = 250ms

// No caller should get near these. They're there so that a bug ends one connection and not the
// server. The 10 s without a pause is the listener's default, and the slowest request takes 0.3 s.
// The memory is sixteen times what a connection is expected to need.
const backstop = tasks.Limits { cpu: :per_slice(10s), memory: 512 << 20 }

pub const options: listener.Options = listener.Options {
  shutdown_timeout: 4s,
  queues_new_callers: false,  // In line behind others' long requests, she could wait for seconds.
  files_per_connection: 0,
  memory_per_connection: memory.per_connection,
  limits: backstop,
}

// A line that names no call, so it can't be refused. The client may be speaking another protocol.
type NamelessLine {}

// The server had no memory to parse a line, which may well have been a good one.
data ShortOfMemory { call: CallId? }

pub fn handle_connection(edit connection: listener.Connection) fails listener.EndReason {
  // The runtime gives equal turns to tenants, and the listener makes one tenant of each address. A
  // tenant of 0, or `behind_proxy`, would still go by the address.
  runtime.set_tenant(1 + Random.below(1 << 62))

  var desk = Desk.new(), input = Lines.new()
  serve_with_helpers(edit connection, edit input, edit desk) catch e {
    // Whatever closes the connection, the open calls get their best rounds if she can still hear.
    if e is not listener.EndReason(:aborted) { send(edit connection, edit input, desk.end_all()) }
    connection.mark_idle()
    match e {
      listener.EndReason(reason) => fail reason
      NamelessLine(_) => connection.send(goodbye(:bad_line))
    }
  }
}

fn serve_with_helpers(edit connection: listener.Connection, edit input: Lines, edit desk: Desk) {
  with Helpers = Turn.new() {
    tasks.cancel_when(
      () => serve(edit connection, edit input, edit desk),
      () => helpers.run_slices(),
    )
  }
}

// Returns once the caller has sent all that she's going to, and her calls have ended.
fn serve(edit connection: listener.Connection, edit input: Lines, edit desk: Desk) {
  loop {
    var replies = List<Reply>()
    for progress in Helpers.take_finished() { replies.append(desk.record(progress)) }
    replies.append(desk.end_overdue(Clock.monotonic()))
    send(edit connection, edit input, replies)
    if desk.is_empty() and not input.has_backlog() { connection.mark_idle() }

    if input.next(edit connection) is some(line) {
      send(edit connection, edit input, [answer(edit desk, line)])
    } else if desk.next_deadline() is some(deadline) {
      if listener.is_draining() { fail listener.EndReason.draining }
      if input.has_ended { desk.end_requests(Clock.monotonic()) }
      if Helpers.is_over() {
        // Requests come before more searching.
        if wait_for_input(edit connection, edit input, desk, 0s) { continue }
        Helpers.start(desk.next_to_search(cores.count()).map(id => desk.next_slice(id)))
      }

      rest = min(deadline - Clock.monotonic(), longest_rest)
      _ = wait_for_input(edit connection, edit input, desk, rest)
    } else if input.has_ended {
      return
    } else if not wait_for_input(edit connection, edit input, desk, options.idle_timeout) {
      fail listener.EndReason.idle
    }
  }
}

// Waits for input, or for a slice while any call is open. Returns whether there's more input.
fn wait_for_input(
  edit connection: listener.Connection,
  edit input: Lines,
  desk: Desk,
  timeout: Duration,
) -> Bool {
  has_calls = not desk.is_empty()
  input.wait_or(
    edit connection,
    Helpers.changed(),
    timeout,
    () => has_calls and Helpers.has_finished(),
  )
}

// One thread serves every connection, and reading a line or building a first round can take a tenth
// of a second, so both pause for the others. On a helper thread they'd wait behind the searches.
fn answer(edit desk: Desk, line: [u8]) -> Reply {
  now = Clock.monotonic()
  request = parse(line) catch e {
    match e {
      BadLine(bad) => return refusal(bad.call else fail NamelessLine {}, :invalid, bad.detail)
      ShortOfMemory(short) => return refusal(short.call else fail NamelessLine {}, :busy)
      listener.EndReason(reason) => fail reason
    }
  }

  match take request {
    :plan(plan) => if memory.has_room() {
      serving.yielding(() => desk.plan(plan, now))
    } else {
      refusal(plan.call, :busy)
    }
    :accept(accept) => desk.accept(accept.call)
  }
}

// A long line is parsed under a memory limit.
fn parse(line: [u8]) -> protocol.Request {
  if line.size <= memory.safe_to_parse {
    return serving.yielding(() => protocol.parse_request(line))
  }

  limits = tasks.Limits { memory: memory.for_parsing, queues_new_callers: false }
  tasks.isolated(
    limits,
    () => serving.yielding(() => protocol.parse_request(line)),
  ) catch tasks.StopReport(stop) {
    if stop.reason != :memory { fail listener.EndReason.stopped(stop.reason) }
    call = serving.yielding(() => protocol.named_call(line))
    if stop.out_of_shared_memory { fail ShortOfMemory { call } }
    fail BadLine { call, detail: protocol.too_large }
  }
}

// Sends at once. She may not read until she has sent all of her requests, so those are taken in.
fn send(edit connection: listener.Connection, edit input: Lines, replies: [Reply]) {
  if replies.is_empty() { return }
  text = replies.map(reply => reply.line()).join("")
  socket = connection.socket
  input.read_ahead_during(socket, () => {
    connection.send(text)
    connection.flush()
  })
}

fn goodbye(reason: Farewell) -> Text { Reply.goodbye(Goodbye { reason }).line() }

// The listener calls this whenever a connection ends, unless handle_connection returned normally.
pub fn send_goodbye(socket: net.Conn, reason: listener.EndReason) {
  match reason {
    :full => _ = Net.write(socket, goodbye(:full))
    :too_long => _ = Net.write(socket, goodbye(:line_too_long))
    :idle => _ = Net.write(socket, goodbye(:idle))
    :draining => _ = Net.write(socket, goodbye(:shutdown))
    :stopped(_) | :closed | :aborted => {}
  }
}
