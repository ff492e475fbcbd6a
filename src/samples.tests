// Jobs for the tests.
import ./job { Job, Seconds, Stop }

pub fn window(opens: Seconds, closes: Seconds, service: Seconds = 0) -> Stop {
  Stop { opens, closes, service }
}

// The stops are along one road, 10 seconds apart, and the depot is at its end.
pub fn along_a_road(stops: [Stop], start: Seconds = 0, end: Seconds = 10_000) -> Job {
  places = stops.size + 1
  travel = List.filled_by(places, a => List.filled_by(places, b => Seconds(10 * (a - b).abs())))
  Job { start, end, stops, travel }
}
