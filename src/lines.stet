// Reads lines without waiting for the end of one, so that the open calls carry on while a large
// request is arriving.
import tasks
import server/listener
import ./protocol { max_line_size }

const never_woken = tasks.Notify.new()

// The first `scanned` bytes of the connection's buffer are known to have no newline.
pub type Lines { scanned: Size = 0, pub readonly has_ended: Bool = false }

pub fn Lines.new() -> Lines { Lines {} }

// Takes the next line, if all of it has arrived. The last one needs no newline.
pub fn Lines.next(edit self, edit connection: listener.Connection) -> List<u8>?
    fails listener.EndReason {
  buffered = connection.buffered()
  @scanned += buffered[@scanned..].find_or_end('\n')
  if @scanned > max_line_size { fail :too_long }
  if buffered.is_empty() or (@scanned == buffered.size and not @has_ended) { return none }

  line = copy buffered[..@scanned]
  connection.skip(@scanned + 1)
  @scanned = 0
  line
}

// Returns whether there's more input to look at, after waiting at most this long for some.
pub fn Lines.wait(edit self, edit connection: listener.Connection, timeout: Duration) -> Bool {
  @wait_or(edit connection, never_woken, timeout, () => false)
}

// Like `wait`, but it also stops once `test` is true, which it asks after each wake of `key`.
pub fn Lines.wait_or(
  edit self,
  edit connection: listener.Connection,
  key: tasks.Notify,
  timeout: Duration,
  test: concurrent nonblocking fn() -> Bool,
) -> Bool {
  if @has_ended {
    _ = connection.wait_for(key, timeout, test)
    return false
  }

  event = connection.wait_for_more_input_or(key, timeout, test) catch :closed {
    @has_ended = true  // She may only have closed her sending side, and still be listening.
    @scanned = 0       // If it was a web page, the listener has thrown its input away.
    return true
  }

  event is :input
}
