// These tests ask the real main for breaks, on a simulated network and clock.
import json
import server/scenarios
import ./client {
  accept, done_line, expect_round, expect_whole_call, first_update, job_of, pause, plan,
  replies_until_done, send, small_job, small_round, stop, text_until_done, with_breaks, with_server,
}
import ./samples

with scenarios

const example: [u8] = embed "../examples/lunch.jsonl"

test "the README's example of a lunch gets the round that it shows" {
  round = `"number":1,"round":{"order":[1,2,3],"times":[41100,45300,48600],"unplaced":[],`
    + `"seconds":10800,"driving":6000,"breaks":[{"at":1,"begins":41700}]}}`
  with_server(() => {
    expect text_until_done("ann", example.utf8_lossy(), calls: 1).lines() == [
      `{"type":"update","call":"van 2",` + round,
      `{"type":"done","call":"van 2","reason":"deadline",` + round,
    ]
  })
}

const unserved = `{"order":[],"times":[],"unplaced":[1],"seconds":0,"driving":0,"breaks":[]}`

test "only the road counts as driving, each way, and not a wait, a delivery or a break" {
  (stops, travel) = ([stop(100, 110, 5)], "[[0,10],[30,0]]")
  served = `{"order":[1],"times":[100],"unplaced":[],`
  (job, round): (Text, Text) = each(
    (job_of(stops, travel), served + `"seconds":135,"driving":40}`),
    (
      job_of(stops, travel, `"start":0,"end":134`),
      `{"order":[],"times":[],"unplaced":[1],"seconds":0,"driving":0}`,
    ),
    (
      with_breaks(job_of(stops, travel), [pause(105, 110, 20)]),
      served + `"seconds":155,"driving":40,"breaks":[{"at":1,"begins":105}]}`,
    ),
  )

  with_server(() => {
    expect text_until_done("ann", plan("a", job, each(0, 500)), calls: 1).lines()
      == [first_update("a", round), done_line("a", "deadline", round)]
  })
}

test "a break uses time that the van would have spent waiting" {
  job = job_of([stop(0, 10, 5), stop(100, 110, 5)])
  round = `{"order":[1,2],"times":[10,100],"unplaced":[],"seconds":115,"driving":30`
  with_server(() => {
    expect_round(with_breaks(job, [pause(20, 60, 30)]), round + `,"breaks":[{"at":1,"begins":20}]}`)
    expect_round(with_breaks(job, []), round + "}")
  })
}

test "two breaks are taken at one stop, and a third is left for the depot" {
  job = job_of([stop(0, 10, 5), stop(100, 110, 5)])
  with_server(
    () => expect_round(
      with_breaks(job, [pause(20, 20, 10), pause(20, 40, 15), pause(115, 200, 30)]),
      `{"order":[1,2],"times":[10,100],"unplaced":[],"seconds":115,"driving":30,`
        + `"breaks":[{"at":1,"begins":20},{"at":1,"begins":30}]}`,
    )
  )
}

test "a break is only left out if the van is back by its close, and counts toward the shift" {
  rested = `{"order":[1],"times":[10],"unplaced":[],"seconds":60,"driving":20,`
    + `"breaks":[{"at":1,"begins":20}]}`
  unrested = `{"order":[1],"times":[10],"unplaced":[],"seconds":25,"driving":20,"breaks":[]}`
  (closes, shift, round) = each(
    (25, `"start":0`, unrested),
    (24, `"start":0`, rested),
    (24, `"start":0,"end":60`, rested),
    (24, `"start":0,"end":59`, unserved),
  )

  job = with_breaks(job_of([stop(0, 10, 5)], shift: shift), [pause(20, closes, 30)])
  with_server(() => expect_round(job, round, deadline_ms: 0))
}

test "a break is taken before the van leaves, and outranks a stop" {
  with_server(() => {
    expect_round(
      with_breaks(job_of([stop(0, 40, 50)]), [pause(0, 20, 30)]),
      `{"order":[1],"times":[40],"unplaced":[],"seconds":100,"driving":20,`
        + `"breaks":[{"at":0,"begins":0}]}`,
    )
    expect_round(with_breaks(job_of([stop(0, 39, 50)]), [pause(0, 20, 30)]), unserved)
  })
}

test "a van with no stops takes no break, even one that closes as its shift starts" {
  with_server(
    () => expect_round(
      with_breaks(job_of([]), [pause(0, 0, 5)]),
      `{"order":[],"times":[],"unplaced":[],"seconds":0,"driving":0,"breaks":[]}`,
      deadline_ms: 0,
    )
  )
}

test "a break turns the order around" {
  job = job_of([stop(0, 100, 5), stop(0, 30, 5)], "[[0,10,20],[20,0,10],[10,20,0]]")
  with_server(() => {
    expect_round(job, `{"order":[1,2],"times":[10,25],"unplaced":[],"seconds":40,"driving":30}`)
    expect_round(
      with_breaks(job, [pause(25, 25, 30)]),
      `{"order":[2,1],"times":[20,75],"unplaced":[],"seconds":100,"driving":60,`
        + `"breaks":[{"at":2,"begins":25}]}`,
    )
  })
}

test "a break goes where it gets the van back soonest, in every update" {
  job = job_of([stop(0, 100, 5), stop(0, 100, 5)], "[[0,10,20],[40,0,10],[40,10,0]]")
  with_server(
    () => expect_round(
      with_breaks(job, [pause(30, 60, 20)]),
      `{"order":[1,2],"times":[10,25],"unplaced":[],"seconds":90,"driving":60,`
        + `"breaks":[{"at":2,"begins":30}]}`,
      deadline_ms: each(0, 500),
    )
  )
}

test "a break may close as the shift starts, and its times may be the largest that there are" {
  last = (1 << 32) - 1
  job = job_of([stop(0, last, 5)], shift: `"start":7`)
  with_server(() => {
    expect_round(
      with_breaks(job, [pause(0, 7, 1), pause(last, last, last)]),
      `{"order":[1],"times":[18],"unplaced":[],"seconds":26,"driving":20,`
        + `"breaks":[{"at":0,"begins":7}]}`,
    )
    expect_round(with_breaks(job, [pause(0, 7, last), pause(7, last, last)]), unserved)
    expect_round(with_breaks(job, [pause(7, 7, 1), pause(7, 7, 1)]), unserved)
  })
}

test "twenty vans with breaks get better rounds, and the same job gets the same ones" {
  jobs =
    List.filled_by(10, i => samples.with_drawn_breaks(u32(i), samples.town(u32(i), 8, 1500), 3000))
  with_server(() => {
    requests = List.filled_by(20, van => plan("{van}", json.encode(jobs[van % 10]), 3000))
    replies = replies_until_done("ann", requests.join(""), calls: 20)
    expect replies.size > 2 * 20
    for van, job in jobs {
      done = expect_whole_call(replies, "{van}", job)
      twin = expect_whole_call(replies, "{van + 10}", job)
      expect (done.number, done.round) == (twin.number, twin.round)
    }
  })
}

test "breaks that make no sense are refused, and another call carries on" {
  (start, breaks, complaint): (Int, List<Text>, Str) = each(
    (0, List.filled(4, pause(9, 9, 1)), "at most 3 breaks"),
    (0, [pause(10, 20, 0)], "can't last 0 seconds"),
    (0, [`{"opens":10,"closes":20}`], "seconds"),
    (0, [`{"opens":10,"seconds":5}`], "closes"),
    (0, [`{"closes":20,"seconds":5}`], "opens"),
    (0, [pause(-1, 20, 5)], "job.breaks[0].opens"),
    (0, [pause(10, 20, 1 << 32)], "job.breaks[0].seconds"),
    (0, [pause(21, 20, 5)], "a break can't close before it opens"),
    (21, [pause(10, 20, 5)], "can't close before the shift starts"),
    (0, [pause(10, 20, 5), pause(19, 40, 5)], "can't open before the previous one closes"),
  )

  job = with_breaks(small_job.replace(`"start":0`, "\"start\":{start}"), breaks)
  with_server(() => {
    _ = send("ann", plan("other", deadline_ms: 9000))
    reply = send("ann", plan("a", job))
    expect reply.starts_with(`{"type":"refused","call":"a","reason":"invalid"`)
    expect reply.contains(complaint)
    expect send("ann", accept("other")).contains(`"accepted","number":1,"round":` + small_round)
  })
}
