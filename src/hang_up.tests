// These tests are of callers who hang up, or who close their sending side and keep listening.
import server/listener
import server/scenarios { close, wait }
import ./client { plan, send }
import ./talk

with scenarios

// A simulated process has no memory limit, so this stands in for main to limit the connections.
fn serve_with_room_for(places: Int) -> u8 {
  options = listener.Options { ..talk.options, max_connections: places }
  expect listener.serve(
    "127.0.0.1",
    scenarios.port,
    options,
    _ => {},
    connection => talk.handle_connection(edit connection),
    talk.send_goodbye,
  )
  0
}

fn with_server(places: Int, scenario: fn()) {
  scenarios.run(() => serve_with_room_for(places), scenario)
}

const one_stop =
  `{"start":0,"stops":[{"opens":0,"closes":10,"service":5}],"travel":[[0,10],[10,0]]}`

const its_round = `"number":1,"round":{"order":[1],"times":[10],"unplaced":[],"seconds":25}}` + "\n"

fn update(call: Str) -> Text { `{"type":"update","call":"` + call + `",` + its_round }

fn done(call: Str, reason: Str) -> Text {
  `{"type":"done","call":"` + call + `","reason":"` + reason + `",` + its_round
}

test "eight callers who have hung up leave room for eight more" {
  with_server(places: 8, () => {
    for i in 0..8 {
      expect send("gone-{i}", plan("a", one_stop, 300_000)) == update("a")
    }

    expect send("ninth", "") == `{"type":"goodbye","reason":"full"}` + "\n"
    for i in 0..8 { close("gone-{i}") }

    wait(7s)
    for i in 0..8 {
      expect send("new-{i}", plan("a", one_stop)) == update("a") + done("a", "deadline")
    }
  })
}
