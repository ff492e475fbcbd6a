// These tests run the real main on a simulated network and clock.
import json
import tasks
import server/scenarios { checkpoint, close, run_command, send_sigterm, wait, write_bytes }
import ./alone { search_alone }
import ./client {
  accept, closing_lines, decoded, done_line, expect_round, expect_whole_call, first_update,
  goodbye_line, plan, replies_until_done, send, small_job, small_round, with_server,
}
import ./lines
import ./model
import ./samples { town }

with scenarios

test "a first round comes at once, and the call ends at its deadline" {
  with_server(() => {
    expect send("ann", plan("a", deadline_ms: 1500))
      == `{"type":"update","call":"a","number":1,"round":` + small_round + "}\n"
    expect send("ann", "") == ""
    expect send("ann", "")
      == `{"type":"done","call":"a","reason":"deadline","number":1,"round":` + small_round + "}\n"
  })
}

const example: [u8] = embed "../examples/van.jsonl"

test "the README's example gets the rounds that it shows" {
  first = `"number":1,"round":{"order":[1],"times":[700],"unplaced":[2,3,4],`
    + `"seconds":1520,"driving":1400}}`
  best = `"number":2,"round":{"order":[3,2,4],"times":[200,600,920],"unplaced":[1],`
    + `"seconds":1440,"driving":1000}}`
  with_server(() => {
    expect client.text_until_done("ann", example.utf8_lossy(), calls: 1).lines() == [
      `{"type":"update","call":"van 1",` + first,
      `{"type":"update","call":"van 1",` + best,
      `{"type":"done","call":"van 1","reason":"deadline",` + best,
    ]
  })
}

test "twenty vans on one connection each get every better round, and then the best" {
  jobs = List.filled_by(20, van => town(u32(van), 10, 1500, squeeze: 2))
  with_server(() => {
    requests = List.filled_by(20, van => plan("van {van}", json.encode(jobs[van]), 3000))
    replies = replies_until_done("ann", requests.join(""), calls: 20)
    expect replies.size > 3 * 20
    for van, job in jobs {
      done = expect_whole_call(replies, "van {van}", job)
      orders = search_alone(job).orders()
      expect done.reason == :deadline and done.number == model.updates_among(job, orders).size
      expect done.round.order == orders.last()
    }
  })
}

test "a call with no time, or no stops, still gets a round" {
  job = town(1, each(0, 30), 1500)
  with_server(() => {
    expect expect_whole_call(
      replies_until_done("ann", plan("a", json.encode(job))),
      "a",
      job,
    ).number == 1
  })
}

const one_stop = `{"start":0,"stops":[{"opens":0,"closes":50}],"travel":[[0,10],[10,0]]}`
const its_round = `{"order":[1],"times":[10],"unplaced":[],"seconds":20,"driving":20}`

test "a line may end in a carriage return and a newline" {
  with_server(() => {
    expect send("ann", plan("a", one_stop).replace("\n", "\r\n")).lines()
      == [first_update("a", its_round), done_line("a", "deadline", its_round)]
  })
}

test "half a request doesn't hold up another call's deadline" {
  with_server(() => {
    second = plan("b")
    expect replies_until_done("ann", plan("a", deadline_ms: 500) + second[..40]).size == 2
    expect send("ann", second[40..]).contains(`"done","call":"b"`)
  })
}

test "a name can't be used again until its call has ended" {
  with_server(() => {
    replies = replies_until_done("ann", plan("a", deadline_ms: 500) + plan("a"))
    expect replies.size == 3 and replies[1] is :refused(refused) and refused.reason == :call_in_use
    expect send("ann", plan("a")).contains(small_round)
  })
}

test "accepting a call ends it at once, and leaves the others open" {
  job = town(1, 10, 1500, squeeze: 2)
  with_server(() => {
    requests = plan("a", json.encode(job), 9000) + plan("b", json.encode(job), 9000)
    var replies = decoded(send("ann", requests))
    replies.append(decoded(send("ann", accept("b"))))
    expect expect_whole_call(replies, "b", job).reason == :accepted

    replies.append(replies_until_done("ann", ""))
    expect expect_whole_call(replies, "a", job).reason == :deadline
    _ = expect_whole_call(replies, "b", job)
  })
}

test "a call that has ended can't be accepted, and nor can someone else's" {
  unknown = `{"type":"refused","call":"a","reason":"no_such_call"}` + "\n"
  with_server(() => {
    _ = send("ann", plan("a", deadline_ms: 9000))
    expect send("bob", accept("a")) == unknown
    expect send("ann", accept("a")).contains(`"reason":"accepted"`)
    expect send("ann", accept("a")) == unknown
  })
}

// `simulate` runs this many times, with the server's tasks in a different order each time.
test "dispatchers who use the same name at once each get their own rounds" {
  jobs = List.filled_by(3, i => town(u32(i), 4 + i, 1500))
  with_server(() => {
    replies = simulate(only: [], () => tasks.map_index(3, i => {
      request = plan("a", json.encode(jobs[i]), 200)
      replies_until_done("client-{i}", if i == 0 { request + accept("a") } else { request })
    }))

    for i, job in jobs { _ = expect_whole_call(replies[i], "a", job) }
  })
}

test "a connection holds a hundred calls, and has room again when one ends" {
  with_server(() => {
    opened = send("ann", List.filled_by(100, i => plan("{i}", deadline_ms: 9000)).join(""))
    expect opened.count(`"update"`) == 100
    expect send("ann", plan("a"))
      == `{"type":"refused","call":"a","reason":"too_many_calls"}` + "\n"
    expect send("bob", plan("a")).contains(small_round)
    expect send("ann", accept("7") + plan("a")).contains(`"done","call":"a"`)
  })
}

test "on a connection with a hundred calls, a name that's in use is refused as that" {
  with_server(() => {
    opened = send("ann", List.filled_by(100, i => plan("{i}", one_stop, 9000)).join(""))
    expect opened.count(`"update"`) == 100
    expect send("ann", plan("7", one_stop) + plan("a", one_stop)).lines() == [
      `{"type":"refused","call":"7","reason":"call_in_use"}`,
      `{"type":"refused","call":"a","reason":"too_many_calls"}`,
    ]
  })
}

test "a deadline is from none to five minutes" {
  with_server(() => {
    expect send("ann", plan("a", deadline_ms: each(-1, 300_001))).contains(`"reason":"invalid"`)
    expect send("ann", plan("a", deadline_ms: 300_000)).contains(small_round)
  })
}

test "a job that makes no sense is refused, and the connection carries on" {
  with_server(() => {
    for (right, wrong, complaint) in [
      (`"opens":0,"closes":5}`, `"opens":6,"closes":5}`, "can't close before it opens"),
      (`"start":0`, `"start":9,"end":8`, "can't end before it starts"),
      (`,[20,10,0]`, "", "needs a row and a column"),
      (`[20,10,0]`, `[20,10]`, "needs a row and a column"),
      (`[20,10,0]`, `[20,10,1]`, "to itself must be 0"),
      (`[20,10,0]`, `[-1,10,0]`, "job.travel[2][0]"),
      (`"start":0`, `"start":0,"ends":9`, "ends"),
    ] {
      reply = send("ann", plan("a", small_job.replace(right, wrong)))
      expect reply.starts_with(`{"type":"refused","call":"a","reason":"invalid"`)
      expect reply.contains(complaint)
    }

    expect send("ann", plan("a")).contains(small_round)
  })
}

test "so is a fraction, a field that's repeated or null, and an unknown type of request" {
  with_server(() => {
    for (line, complaint) in [
      (plan("a", one_stop.replace("[0,10]", "[0,10.5]")), "must be a whole number"),
      (plan("a", one_stop.replace(`"start":0`, `"start":0,"start":0`)), "appears twice"),
      (plan("a", one_stop.replace(`"start":0`, `"start":0,"end":null`)), "is null"),
      (`{"type":"cancel","call":"a"}` + "\n", "must be plan or accept"),
    ] {
      reply = send("ann", line)
      expect reply.starts_with(`{"type":"refused","call":"a","reason":"invalid"`)
      expect reply.contains(complaint)
    }

    expect_round(one_stop, its_round, deadline_ms: 0)
  })
}

fn expect_closed(reply: scenarios.Reply, reason: Str) {
  expect reply.is_closed()
  expect reply.bytes().utf8_lossy().lines().map(line => copy line) == closing_lines(reason)
}

test "a line that names no call closes the connection, once its calls have their rounds" {
  with_server(() => {
    _ = send("ann", plan("a", deadline_ms: 9000))
    expect_closed(write_bytes("ann", each("hello\n", "\n", "\{}\n") + plan("b"), 1s), "bad_line")
  })
}

test "a name is from 1 to 200 bytes, and a line with any other names no call" {
  with_server(() => {
    expect send("bob", plan("n".repeat(200))).contains(small_round)
    _ = send("ann", plan("a", deadline_ms: 9000))
    expect_closed(write_bytes("ann", plan("n".repeat(each(0, 201))), 1s), "bad_line")
  })
}

test "a name is measured in bytes, and not in characters" {
  with_server(() => {
    expect send("bob", plan("é".repeat(100), one_stop)).count(its_round) == 2
    reply = write_bytes("ann", plan("é".repeat(101), one_stop), 1s)
    expect reply.is_closed()
    expect reply.bytes().utf8_lossy() == goodbye_line("bad_line") + "\n"
  })
}

test "a web page can't make a call" {
  with_server(() => {
    reply = write_bytes("page", "POST / HTTP/1.1\r\nHost: a\r\n\r\n" + plan("a"), 1s)
    expect reply.is_closed() and not reply.bytes().contains("round")
  })
}

test "wherever its first bytes are split, only a dispatcher's connection gets a round" {
  (opening, is_dispatcher) = each(
    (concat([accept("b")]), true),
    (concat(["POST /a-long-path HTTP/1.1\r\nHost: a\r\n\r\n"]), false),
    (concat([[0x16, 3, 1, 0, 9, 1, 0, 0, 5, 3, 3, 0, 0, 10]]), false),         // TLS
    (concat([[0, 1, 0, 0, 0x21, 0x12, 0xa4, 0x42], "transaction\n"]), false),  // STUN
  )

  split = each(1..opening.size)
  with_server(() => {
    first = write_bytes("ann", opening[..split], 1s)
    last = if first.is_closed() {
      first
    } else {
      write_bytes("ann", concat([opening[split..], plan("a")]), 1s)
    }

    expect last.bytes().contains(small_round) == is_dispatcher
    expect last.is_closed() != is_dispatcher
  })
}

test "a shutdown ends each open call with its best round" {
  with_server(() => {
    _ = send("ann", plan("a", deadline_ms: 90_000))
    since = checkpoint()
    send_sigterm()
    expect since.exit_codes() == [0]
    expect_closed(write_bytes("ann", "", 1s), "shutdown")
  })
}

test "a client who waits for a deadline isn't idle until a minute after it" {
  with_server(() => {
    expect replies_until_done("ann", plan("a", deadline_ms: 90_000)).size == 2
    wait(55s)
    expect send("ann", "") == ""
    wait(5s)
    expect send("ann", "") == goodbye_line("idle") + "\n"
  })
}

test "a client who stops in the middle of a line is closed" {
  with_server(() => {
    size = each(7, lines.buffer_limit, 100_000)
    _ = send("ann", plan("a", deadline_ms: 90_000))
    _ = send("ann", `{"type"`.pad_start(size))
    wait(61s)
    expect_closed(write_bytes("ann", "", 1s), "idle")
  })
}

test "a client who hangs up doesn't disturb another" {
  with_server(() => {
    _ = send("bob", plan("a", deadline_ms: 2000))
    _ = send("ann", plan("a", deadline_ms: 3000))
    close("bob")
    expect replies_until_done("ann", "") is [:done(done)] and done.reason == :deadline
  })
}

test "a shutdown doesn't wait for an idle client" {
  with_server(() => {
    _ = send("ann", plan("a"))
    since = checkpoint()
    send_sigterm()
    expect since.exit_codes() == [0]
    expect checkpoint().at - since.at < 1000
  })
}

test "a server that can't start says why, and exits with 2 for a bad option or 1 for a used port" {
  (arguments, exit_code, complaint) = each(
    ("", 2, "--listen is needed"),
    ("--listen nonsense", 2, "--listen has to be HOST:PORT"),
    ("--listen 127.0.0.1:8090", 1, "already in use"),
  )

  with_server(() => {
    ended = run_command(arguments)
    expect ended.exit_code == exit_code and ended.stdout == ""
    expect ended.stderr.contains(complaint)
  })
}
