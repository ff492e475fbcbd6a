// These tests ask the real main to choose among rounds, on a simulated network and clock.
import server/scenarios { send_sigterm, write_bytes }
import ./client {
  accept, done_line, expect_round, first_update, job_of, pause, plan, stop, text_until_done,
  with_breaks, with_server,
}

with scenarios

// The late window makes [1,2,3] and [2,1,3] equally quick.
fn tied_job(travel: Str) -> Text {
  job_of([stop(0, 100, 0), stop(0, 100, 0), stop(200, 200, 0)], travel)
}

test "of two equally quick rounds, a call ends with the one that drives less" {
  job = tied_job("[[0,20,10,30],[20,0,10,10],[10,10,0,20],[30,10,20,0]]")
  round = `{"order":[2,1,3],"times":[10,20,200],"unplaced":[],"seconds":230,"driving":60`
  with_server(() => {
    expect_round(job, round + "}")
    expect_round(
      with_breaks(job, [pause(120, 130, 30)]),
      round + `,"breaks":[{"at":1,"begins":120}]}`,
    )

    _ = write_bytes("ann", plan("a", job, 60_000), 500ms)
    expect text_until_done("ann", accept("a"), calls: 1).ends_with(round + "}}\n")
  })
}

test "that round is no update, and comes in the done whatever ends the call" {
  // The first two stops have changed places, so that the first round is the one that wanders.
  job = tied_job("[[0,10,20,30],[10,0,10,20],[20,10,0,10],[30,20,10,0]]")
  (request, reason): (Text?, Str) = each(
    (accept("a"), "accepted"),
    ("", "deadline"),
    ("a bad line\n", "closing"),
    (none, "closing"),  // a shutdown
  )

  with_server(() => {
    expect write_bytes("ann", plan("a", job, 60_000), 500ms).bytes().utf8_lossy().lines() == [
      first_update(
        "a",
        `{"order":[2,1,3],"times":[20,30,200],"unplaced":[],"seconds":230,"driving":80}`,
      ),
    ]

    if request is none { send_sigterm() }
    expect text_until_done("ann", request else "", calls: 1).lines().first() == done_line(
      "a",
      reason,
      `{"order":[1,2,3],"times":[10,20,200],"unplaced":[],"seconds":230,"driving":60}`,
    )
  })
}

test "a done may serve other stops than the last update" {
  job = job_of(
    [stop(100, 100, 0), stop(101, 101, 0), stop(500, 500, 0)],
    "[[0,50,10,10],[50,0,50,50],[10,50,0,10],[10,50,10,0]]",
  )

  with_server(() => {
    expect text_until_done("ann", plan("a", job, 500), calls: 1).lines() == [
      first_update(
        "a",
        `{"order":[1,3],"times":[100,500],"unplaced":[2],"seconds":510,"driving":110}`,
      ),
      done_line(
        "a",
        "deadline",
        `{"order":[2,3],"times":[101,500],"unplaced":[1],"seconds":510,"driving":30}`,
      ),
    ]
  })
}

test "less driving isn't worth one second, or one stop" {
  with_server(() => {
    expect_round(
      job_of([stop(51, 100, 0), stop(0, 100, 0)], "[[0,10,20],[19,0,10],[10,20,0]]"),
      `{"order":[2,1],"times":[20,51],"unplaced":[],"seconds":70,"driving":59}`,
    )
    expect_round(
      job_of([stop(0, 100, 0), stop(200, 200, 0)], "[[0,90,10],[90,0,90],[10,90,0]]"),
      `{"order":[1,2],"times":[90,200],"unplaced":[],"seconds":210,"driving":190}`,
    )
  })
}
