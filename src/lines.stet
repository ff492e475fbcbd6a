// Reads lines without waiting for the end of one, so that the open calls carry on while a large
// request is arriving.
//
// Input is in three places, from the oldest to the newest: the line that's being gathered, the
// connection's buffer, and the backlog.
import net
import tasks
import server/listener
import ./backlog { Backlog }
import ./protocol { max_line_size }

// An unfinished line is moved out of the connection's buffer once it's this long, or the buffer
// would grow to twice the line's size and stay so.
pub const buffer_limit = 64 << 10

pub type Lines {
  gathered: List<u8> = [],
  gathered_at: MonotonicTime? = none,  // when that last grew, if it's waiting for the rest
  scanned: Size = 0,  // This many bytes of the connection's buffer are known to have no newline.
  backlog: Backlog = Backlog.new(),
  pub readonly has_ended: Bool = false,
}

pub fn Lines.new() -> Lines { Lines {} }

pub fn Lines.has_backlog(self) -> Bool { not @backlog.is_empty() }

// Takes the next line, if all of it has arrived.
pub fn Lines.next(edit self, edit connection: listener.Connection) -> List<u8>?
    fails listener.EndReason {
  if @scan_for_end(connection.buffered()) {
    @gather_scanned(edit connection)
    return @take_line()
  }

  if @scanned < buffer_limit and not @has_backlog() { return none }

  @gather_scanned(edit connection)
  while @has_backlog() {
    has_newline = @backlog.move_to(edit @gathered)
    check_size(@gathered.size)
    if has_newline { return @take_line() }
  }

  @gathered_at = Clock.monotonic()
  none
}

// Returns whether the line ends in the buffer. The last line needs no newline.
fn Lines.scan_for_end(edit self, buffered: [u8]) -> Bool fails listener.EndReason {
  @scanned += buffered[@scanned..].find_or_end('\n')
  size = @gathered.size + @scanned
  check_size(size)
  has_newline = @scanned < buffered.size
  has_newline or (@has_ended and size > 0)
}

fn check_size(line_size: Int) fails listener.EndReason {
  if line_size > max_line_size { fail :too_long }
}

// Also drops the newline, if there is one.
fn Lines.gather_scanned(edit self, edit connection: listener.Connection) {
  @gathered.extend(connection.buffered()[..@scanned])
  connection.skip(@scanned + 1)
  @scanned = 0
}

fn Lines.take_line(edit self) -> List<u8> {
  @gathered_at = none
  replace(edit @gathered, [])
}

// Takes input into the backlog for as long as `work` has to wait.
pub fn Lines.read_ahead_during(edit self, socket: net.ConnId, work: fn() fails listener.EndReason) {
  tasks.cancel_when_with(edit @backlog, work, backlog => backlog.fill(socket))
}

// Waits at most this long for more input, or until `test` is true, which it asks after each wake of
// `key`. Returns whether there's more input to look at.
pub fn Lines.wait_or(
  edit self,
  edit connection: listener.Connection,
  key: tasks.Notify,
  timeout: Duration,
  test: concurrent nonblocking fn() -> Bool,
) -> Bool {
  if @has_ended {
    _ = connection.wait_for(key, timeout, test)
    return false
  }

  event = connection.wait_for_more_input_or(key, timeout, test) catch :closed {
    @has_ended = true  // She may only have closed her sending side, and still be listening.
    @scanned = 0       // If it was a web page, the listener has thrown its input away.
    return true
  }

  if @has_stalled(connection) { fail listener.EndReason.idle }
  event is :input
}

// Whether she has been silent for too long in the middle of a line. The listener times that itself
// while its buffer has a part of the line, but it can't know of one that has all been gathered.
fn Lines.has_stalled(self, connection: listener.Connection) -> Bool {
  since = @gathered_at else return false
  connection.buffered_size() == 0 and Clock.monotonic() - since >= connection.idle_timeout
}
