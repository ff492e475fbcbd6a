// These tests run the real main on a simulated network and clock.
import server/scenarios { checkpoint, send_sigterm, write_bytes }

with scenarios

fn with_server(scenario: fn()) {
  scenarios.run(main, settings: ["--listen", "127.0.0.1:8090"], scenario)
}

// Sends text on the named connection, which stays open, and returns what arrives within a second.
fn send(connection: Str, text: Str) -> Text {
  write_bytes(connection, text, 1s).bytes().utf8_lossy()
}

// The second of these stops can't be reached in time.
const small_job = `{"start":0,"stops":[{"opens":0,"closes":50},{"opens":0,"closes":5}],`
  + `"travel":[[0,10,20],[10,0,10],[20,10,0]]}`

const small_round = `{"order":[1],"times":[10],"unplaced":[2],"seconds":20}`

fn plan(call: Str, job: Str = small_job) -> Text {
  `{"type":"plan","call":"` + call + `","job":` + job + "}\n"
}

test "a plan is answered with a round" {
  with_server(() => {
    expect send("ann", plan("a")) == `{"type":"done","call":"a","round":` + small_round + "}\n"
  })
}

test "a job that makes no sense is refused, and the connection carries on" {
  with_server(() => {
    for (right, wrong, complaint) in [
      (`"opens":0,"closes":5}`, `"opens":6,"closes":5}`, "can't close before it opens"),
      (`"start":0`, `"start":9,"end":8`, "can't end before it starts"),
      (`,[20,10,0]`, "", "needs a row and a column"),
      (`[20,10,0]`, `[20,10]`, "needs a row and a column"),
      (`[20,10,0]`, `[20,10,1]`, "to itself must be 0"),
      (`[20,10,0]`, `[-1,10,0]`, "job.travel[2][0]"),
      (`"start":0`, `"start":0,"ends":9`, "ends"),
    ] {
      reply = send("ann", plan("a", small_job.replace(right, wrong)))
      expect reply.starts_with(`{"type":"refused","call":"a","reason":"invalid"`)
      expect reply.contains(complaint)
    }

    expect send("ann", plan("a")).contains(small_round)
  })
}

test "a line that names no call closes the connection" {
  with_server(() => {
    reply = write_bytes("ann", "hello\n" + plan("a"), 1s)
    expect reply.bytes() == `{"type":"goodbye","reason":"bad_line"}` + "\n"
    expect reply.is_closed()
  })
}

test "a shutdown doesn't wait for an idle client" {
  with_server(() => {
    _ = send("ann", plan("a"))
    since = checkpoint()
    send_sigterm()
    expect since.exit_codes() == [0]
    expect checkpoint().at - since.at < 1000
  })
}
