// These tests ask the real main for breaks, on a simulated network and clock.
import server/scenarios
import ./client { accept, plan, send, small_job, small_round }
import ./main

with scenarios

fn with_server(scenario: fn()) {
  scenarios.run(main.main, settings: ["--listen", "127.0.0.1:8090"], scenario)
}

fn pause(opens: Int, closes: Int, seconds: Int) -> Text {
  "\{\"opens\":{opens},\"closes\":{closes},\"seconds\":{seconds}}"
}

fn with_breaks(job: Str, breaks: [Text]) -> Text {
  job.trim_suffix("}") + `,"breaks":[` + breaks.join(",") + "]}"
}

test "breaks that make no sense are refused, and another call carries on" {
  (start, breaks, complaint): (Int, List<Text>, Str) = each(
    (0, List.filled(4, pause(9, 9, 1)), "at most 3 breaks"),
    (0, [pause(10, 20, 0)], "can't last 0 seconds"),
    (0, [`{"opens":10,"closes":20}`], "seconds"),
    (0, [`{"opens":10,"seconds":5}`], "closes"),
    (0, [`{"closes":20,"seconds":5}`], "opens"),
    (0, [pause(-1, 20, 5)], "job.breaks[0].opens"),
    (0, [pause(10, 20, 1 << 32)], "job.breaks[0].seconds"),
    (0, [pause(21, 20, 5)], "a break can't close before it opens"),
    (21, [pause(10, 20, 5)], "can't close before the shift starts"),
    (0, [pause(10, 20, 5), pause(19, 40, 5)], "can't open before the previous one closes"),
  )

  job = with_breaks(small_job.replace(`"start":0`, "\"start\":{start}"), breaks)
  with_server(() => {
    _ = send("ann", plan("other", deadline_ms: 9000))
    reply = send("ann", plan("a", job))
    expect reply.starts_with(`{"type":"refused","call":"a","reason":"invalid"`)
    expect reply.contains(complaint)
    expect send("ann", accept("other")).contains(`"accepted","number":1,"round":` + small_round)
  })
}
