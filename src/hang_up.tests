// These tests are of callers who hang up, or who close their sending side and keep listening.
import net
import tasks
import server/listener
import server/scenarios { close, send_sigterm, wait }
import ./client { accept, done_line, first_update, goodbye_line, plan, send }
import ./talk

with scenarios

// A simulated process has no memory limit, so this stands in for main to limit the connections.
fn serve_with_room_for(places: Int) -> u8 {
  options = listener.Options { ..talk.options, max_connections: places }
  expect listener.serve(
    "127.0.0.1",
    scenarios.port,
    options,
    _ => {},
    connection => talk.handle_connection(edit connection),
    talk.send_goodbye,
  )
  0
}

fn with_room_for(places: Int, scenario: fn()) {
  scenarios.run(() => serve_with_room_for(places), scenario)
}

const one_stop =
  `{"start":0,"stops":[{"opens":0,"closes":10,"service":5}],"travel":[[0,10],[10,0]]}`

const its_round = `{"order":[1],"times":[10],"unplaced":[],"seconds":25,"driving":20}`

fn update(call: Str) -> Text { first_update(call, its_round) + "\n" }

fn done(call: Str, reason: Str) -> Text { done_line(call, reason, its_round) + "\n" }

test "eight callers who have hung up leave room for eight more" {
  with_room_for(places: 8, () => {
    for i in 0..8 {
      expect send("gone-{i}", plan("a", one_stop, 300_000)) == update("a")
    }

    expect send("ninth", "") == goodbye_line("full") + "\n"
    for i in 0..8 { close("gone-{i}") }

    wait(7s)
    for i in 0..8 {
      expect send("new-{i}", plan("a", one_stop)) == update("a") + done("a", "deadline")
    }
  })
}

// What a caller hears, and how long after she connected.
type Heard = line(Duration, Text) | closed(Duration)

// A scenario's named connections can't close just one side, so a Caller has a socket of her own.
type Caller { socket: net.Conn, connected_at: MonotonicTime }

fn Caller.new(requests: Str) -> Caller {
  :ok(socket) = Net.connect("127.0.0.1", scenarios.port) else panic("the server is listening")
  caller = Caller { socket, connected_at: Clock.monotonic() }
  expect Net.write(caller.socket, requests) is :sent
  caller
}

// This rounds down to 10 ms, since the simulated network takes a millisecond or so.
fn Caller.elapsed(self) -> Duration { 10ms * ((Clock.monotonic() - @connected_at).ms() / 10) }

fn Caller.listen(self, time: Duration) -> List<Heard> {
  var heard = List<Heard>(), bytes = List<u8>()
  tasks.limit_waits(
    time,
    () => loop {
      match Net.read(@socket, edit bytes, 1 << 16) {
        :ok(_) => while bytes.find('\n') is some(end) {
          heard.push(:line(@elapsed(), bytes[..end + 1].utf8_lossy()))
          bytes.remove_range(0, end + 1)
        }
        :closed => return heard.push(:closed(@elapsed()))
        :timed_out | :canceled => return
        :malformed => panic("the connection was reset")
      }
    },
  )

  expect bytes.is_empty()
  heard
}

type Leaving = stays | closes_sending_side | hangs_up | hangs_up_in_a_line | resets

// These times are in tenths of a second.
type Deadline = Int where 0 <= it <= 120
type Deadlines = List<Deadline> where it.size <= 4
type Pause = Int where 0 <= it <= 30

data Visit { deadlines: Deadlines, leaves_after: Pause, leaving: Leaving }
type Visits = List<Visit> where 1 <= it.size <= 4

// All that a caller who keeps listening should hear, in no particular order.
fn Visit.owed(self) -> List<Heard> {
  left_at = 100ms * @leaves_after
  var owed = List<Heard>(), closed_at = left_at
  for van, tenths in @deadlines {
    (ends_at, reason) = if @leaving == :stays or 100ms * tenths <= left_at + 5s {
      (100ms * tenths, "deadline")
    } else {
      (left_at + 5s, "closing")
    }

    owed.extend([:line(0s, update("{van}")), :line(ends_at, done("{van}", reason))])
    closed_at = max(closed_at, ends_at)
  }

  if @leaving != :stays { owed.push(:closed(closed_at)) }
  owed
}

// Plans the vans and leaves. Just over five seconds later, `newcomer` has to find a free place.
fn Visit.play(self, newcomer: Str) {
  plans = List.filled_by(@deadlines.size, van => plan("{van}", one_stop, 100 * @deadlines[van]))
  caller = Caller(plans.join(""))

  // Her plans are taken up a millisecond after they're sent, but a close is seen at once.
  var heard = caller.listen(1ms + 100ms * @leaves_after)
  match @leaving {
    :stays => {}
    :closes_sending_side => Net.shutdown(caller.socket)
    :hangs_up => Net.close(caller.socket)
    :hangs_up_in_a_line => {
      expect Net.write(caller.socket, `{"type"`) is :sent
      Net.close(caller.socket)
    }
    :resets => net.reset(caller.socket)
  }

  tasks.all(
    () => if @leaving is :stays | :closes_sending_side {
      heard.append(caller.listen(20s))
      expect heard.size == @owed().size and @owed().all(owed => heard.has(owed))
    },
    () => if @leaving != :stays {
      _ = tasks.sleep(5010ms)
      expect send(newcomer, plan("a", one_stop)) == update("a") + done("a", "deadline")
    },
  )
}

test "however a caller leaves, her own calls and her place last five seconds at most" (
  visits: Visits,
) {
  with_room_for(places: visits.size, () => {
    tasks.each_index(visits.size, i => visits[i].play(newcomer: "new-{i}"))
  })
}

// Sends the requests, closes the sending side, and returns all that she hears.
fn send_and_listen(requests: Str) -> List<Heard> {
  caller = Caller(requests)
  Net.shutdown(caller.socket)
  caller.listen(20s)
}

test "a script that sends its van and then only listens gets its deadline" {
  with_room_for(places: 1, () => {
    expect send_and_listen(plan("a", one_stop, 3000))
      == [:line(0s, update("a")), :line(3s, done("a", "deadline")), :closed(3s)]
  })
}

test "a deadline of five seconds is kept, and a longer one is cut short" {
  with_room_for(places: 1, () => {
    expect send_and_listen(plan("a", one_stop, 5000) + plan("b", one_stop, 300_000)) == [
      :line(0s, update("a")),
      :line(0s, update("b")),
      :line(5s, done("a", "deadline")),
      :line(5s, done("b", "closing")),
      :closed(5s),
    ]
  })
}

test "the five seconds count from when her input ends" {
  with_room_for(places: 1, () => {
    caller = Caller(plan("a", one_stop, 300_000))
    expect caller.listen(2s) == [:line(0s, update("a"))]
    Net.shutdown(caller.socket)
    expect caller.listen(20s) == [:line(7s, done("a", "closing")), :closed(7s)]
  })
}

test "a deadline that comes just as the five seconds end is kept, though they began later" {
  visit = Visit { deadlines: [80], leaves_after: 30, leaving: :closes_sending_side }
  with_room_for(places: 1, () => visit.play(newcomer: "bob"))
}

test "a silent caller keeps her whole deadline when another hangs up" {
  with_room_for(places: 2, () => {
    caller = Caller(plan("a", one_stop, 7000))
    expect caller.listen(100ms) == [:line(0s, update("a"))]
    expect send("bob", plan("a", one_stop, 300_000)) == update("a")
    close("bob")
    expect caller.listen(20s) == [:line(7s, done("a", "deadline"))]
  })
}

test "a last accept with no newline is answered at once" {
  with_room_for(places: 1, () => {
    expect send_and_listen(plan("a", one_stop, 300_000) + accept("a").trim_end())
      == [:line(0s, update("a")), :line(0s, done("a", "accepted")), :closed(0s)]
  })
}

test "a shutdown doesn't wait for the five seconds" {
  with_room_for(places: 1, () => {
    caller = Caller(plan("a", one_stop, 300_000))
    Net.shutdown(caller.socket)
    expect caller.listen(900ms) == [:line(0s, update("a"))]
    tasks.all(
      () => send_sigterm(),
      () => {
        expect caller.listen(20s) == [
          :line(1s, done("a", "closing")),
          :line(1s, goodbye_line("shutdown") + "\n"),
          :closed(1s),
        ]
      },
    )
  })
}

// The refusals are more than the 64 KB that the network holds, so her last plan waits for her.
test "the five seconds don't begin while a request has yet to be taken up" {
  mistakes = accept("n".repeat(200)).repeat(400)
  with_room_for(places: 1, () => {
    caller = Caller(plan("a", one_stop, 300_000) + mistakes + plan("b", one_stop, 5000).trim_end())
    Net.shutdown(caller.socket)
    wait(20s)
    expect caller.listen(20s)[401..] == [
      :line(20s, update("b")),
      :line(25s, done("a", "closing")),
      :line(25s, done("b", "deadline")),
      :closed(25s),
    ]
  })
}
