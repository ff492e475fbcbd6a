// A dispatcher's side of a connection, for the tests that run the real main.
import json
import server/scenarios { write_bytes, write_bytes_until }
import ./job { Job }
import ./main
import ./model
import ./protocol { Done, Reply }
import ./round { Round }

pub fn with_server(scenario: fn()) {
  scenarios.run(main.main, settings: ["--listen", "127.0.0.1:8090"], scenario)
}

// Sends text on the named connection, which stays open, and returns what arrives within a second.
pub fn send(connection: Str, text: Str) -> Text {
  write_bytes(connection, text, 1s).bytes().utf8_lossy()
}

// The second of these stops can't be reached in time.
pub const small_job = `{"start":0,"stops":[{"opens":0,"closes":50},{"opens":0,"closes":5}],`
  + `"travel":[[0,10,20],[10,0,10],[20,10,0]]}`

pub const small_round = `{"order":[1],"times":[10],"unplaced":[2],"seconds":20,"driving":20}`

pub fn plan(call: Str, job: Str = small_job, deadline_ms: Int = 0) -> Text {
  `{"type":"plan","call":"` + call + `","deadline_ms":` + "{deadline_ms}" + `,"job":` + job + "}\n"
}

pub fn accept(call: Str) -> Text { `{"type":"accept","call":"` + call + `"}` + "\n" }

// These are lines that the server sends, without their newlines.
pub fn first_update(call: Str, round: Str = small_round) -> Text {
  `{"type":"update","call":"` + call + `","number":1,"round":` + round + "}"
}

// For a call that had just one update.
pub fn done_line(call: Str, reason: Str, round: Str = small_round) -> Text {
  `{"type":"done","call":"` + call + `","reason":"` + reason + `","number":1,"round":` + round + "}"
}

pub fn goodbye_line(reason: Str) -> Text { `{"type":"goodbye","reason":"` + reason + `"}` }

// What a client whose only call is "a" hears when the server closes her connection.
pub fn closing_lines(reason: Str) -> List<Text> {
  [done_line("a", "closing"), goodbye_line(reason)]
}

// Sends text, and returns what arrives until `calls` calls are done.
pub fn text_until_done(connection: Str, text: Str, calls: Int) -> Text {
  received = write_bytes_until(connection, text, 100s, so_far => {
    so_far.bytes().utf8_lossy().count(`"type":"done"`) == calls and so_far.bytes().ends_with("\n")
  })

  received.bytes().utf8_lossy()
}

pub fn replies_until_done(connection: Str, text: Str, calls: Int = 1) -> List<Reply> {
  decoded(text_until_done(connection, text, calls))
}

pub fn decoded(text: Str) -> List<Reply> {
  text.lines().map(line => json.decode_strict<Reply>(line))
}

// Checks all that one call was sent, and returns its last message.
pub fn expect_whole_call(replies: [Reply], id: Str, job: Job) -> Done {
  var rounds = List<Round>(), ends = List<Done>()
  for reply in replies {
    if reply is :done(done) and done.call == id { ends.push(done) }
    if reply is :update(update) and update.call == id {
      round = update.round
      expect ends.is_empty() and update.number == rounds.size + 1
      model.expect_fit_to_send(job, round)
      if rounds.last() is some(last) {
        expect (round.unplaced.size, round.seconds) < (last.unplaced.size, last.seconds)
      }

      rounds.push(round)
    }
  }

  expect ends.size == 1
  done = ends[0]
  expect done.number == rounds.size
  model.expect_last_word(job, done.round, rounds.last() else panic("a call had no update"))
  done
}

pub fn pause(opens: Int, closes: Int, seconds: Int) -> Text {
  "\{\"opens\":{opens},\"closes\":{closes},\"seconds\":{seconds}}"
}

pub fn with_breaks(job: Str, breaks: [Text]) -> Text {
  job.trim_suffix("}") + `,"breaks":[` + breaks.join(",") + "]}"
}

pub fn stop(opens: Int, closes: Int, service: Int) -> Text {
  "\{\"opens\":{opens},\"closes\":{closes},\"service\":{service}}"
}

// Unless `travel` says otherwise, each place is 10 seconds from the others.
pub fn job_of(stops: [Text], travel: Str? = none, shift: Str = `"start":0`) -> Text {
  places = stops.size + 1
  even = json.encode(List.filled_by(places, a => List.filled_by(places, b => 10 * Int(a != b))))
  `{` + shift + `,"stops":[` + stops.join(",") + `],"travel":` + (travel else even) + "}"
}

// Checks every update against the model, and the text of the `done`.
pub fn expect_round(job: Str, round: Str, deadline_ms: Int = 500) {
  text = text_until_done("ann", plan("a", job, deadline_ms), calls: 1)
  _ = expect_whole_call(decoded(text), "a", json.decode<Job>(job))
  expect text.ends_with(`"round":` + round + "}\n")
}
