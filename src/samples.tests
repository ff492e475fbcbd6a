// Jobs for the tests.
import random
import ./job { Job, Seconds, Stop }

pub fn window(opens: Seconds, closes: Seconds, service: Seconds = 0) -> Stop {
  Stop { opens, closes, service }
}

// The stops are along one road, 10 seconds apart, and the depot is at its end.
pub fn along_a_road(stops: [Stop], start: Seconds = 0, end: Seconds = 10_000) -> Job {
  places = stops.size + 1
  travel = List.filled_by(places, a => List.filled_by(places, b => Seconds(10 * (a - b).abs())))
  Job { start, end, stops, travel }
}

// Windows and travel times at random, so the way back differs and a detour is often quicker. The
// times are coarse, to make ties and windows that are only just kept.
pub fn scrambled(seed: u32, count: Size) -> Job {
  var rng = random.new(seed)
  day = 1 + rng.below(8 * count + 1)
  width = 1 + rng.below(day)
  stops = List.filled_by(count, _ => {
    opens = rng.below(day)
    window(Seconds(opens), Seconds(opens + rng.below(width)), Seconds(rng.below(3)))
  })

  travel = List.filled_by(count + 1, a => {
    List.filled_by(count + 1, b => if a == b { Seconds(0) } else { Seconds(rng.below(10)) })
  })

  start = rng.below(4)
  Job { start: Seconds(start), end: Seconds(start + day + rng.below(20)), stops, travel }
}
