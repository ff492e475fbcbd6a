// Reads lines without waiting for the end of one, so that the open calls carry on while a large
// request is arriving.
import tasks
import server/listener
import ./backlog { Backlog }
import ./memory
import ./protocol { max_line_size }

const never_woken = tasks.Notify.new()

// In the order that it came, the input is `begun`, the connection's buffer, and then the backlog.
// A long line is gathered in `begun`, or the buffer would grow to twice its size and stay so.
pub type Lines {
  begun: List<u8> = [],
  scanned: Size = 0,  // This many bytes of the connection's buffer are known to have no newline.
  backlog: Backlog = Backlog.new(),
  grew_at: MonotonicTime? = none,  // when `begun` last grew
  pub readonly has_ended: Bool = false,
}

pub fn Lines.new() -> Lines { Lines {} }

pub fn Lines.has_backlog(self) -> Bool { not @backlog.is_empty() }

// Takes the next line, if all of it has arrived. The last one needs no newline.
pub fn Lines.next(edit self, edit connection: listener.Connection) -> List<u8>?
    fails listener.EndReason {
  buffered = connection.buffered()
  @scanned += buffered[@scanned..].find_or_end('\n')
  size = @begun.size + @scanned
  if size > max_line_size { fail :too_long }
  is_whole = @scanned < buffered.size or (@has_ended and size > 0)
  if not is_whole and @backlog.is_empty() and @scanned < memory.short_line { return none }

  @begun.extend(buffered[..@scanned])
  connection.skip(@scanned + 1)
  @scanned = 0
  if is_whole or @finish_from_backlog() { replace(edit @begun, []) } else { none }
}

// Returns whether the backlog had the rest of the line.
fn Lines.finish_from_backlog(edit self) -> Bool fails listener.EndReason {
  while not @backlog.is_empty() {
    is_whole = @backlog.move_to(edit @begun)
    if @begun.size > max_line_size { fail :too_long }
    if is_whole { return true }
  }

  @grew_at = Clock.monotonic()
  false
}

// Sends at once, and goes on taking in input for as long as that has to wait for the client.
pub fn Lines.send(edit self, edit connection: listener.Connection, text: Str) {
  socket = connection.socket
  tasks.cancel_when_with(
    edit @backlog,
    () => {
      connection.send(text)
      connection.flush()
    },
    backlog => backlog.fill(socket),
  )
}

// Returns whether there's more input to look at, after waiting at most this long for some.
pub fn Lines.wait(edit self, edit connection: listener.Connection, timeout: Duration) -> Bool {
  @wait_or(edit connection, never_woken, timeout, () => false)
}

// Like `wait`, but it also stops once `test` is true, which it asks after each wake of `key`.
pub fn Lines.wait_or(
  edit self,
  edit connection: listener.Connection,
  key: tasks.Notify,
  timeout: Duration,
  test: concurrent nonblocking fn() -> Bool,
) -> Bool {
  if @has_ended {
    _ = connection.wait_for(key, timeout, test)
    return false
  }

  event = connection.wait_for_more_input_or(key, timeout, test) catch :closed {
    @has_ended = true  // She may only have closed her sending side, and still be listening.
    @scanned = 0       // If it was a web page, the listener has thrown its input away.
    return true
  }

  // The listener only times the silence in a line of which it holds a part.
  if not @begun.is_empty() and connection.buffered_size() == 0 and @grew_at is some(at) {
    if Clock.monotonic() - at >= connection.idle_timeout { fail listener.EndReason.idle }
  }

  event is :input
}
