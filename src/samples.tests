// Jobs for the tests.
import random
import ./job { Break, Job, Seconds, Stop, depot }

pub fn window(opens: Seconds, closes: Seconds, service: Seconds = 0) -> Stop {
  Stop { opens, closes, service }
}

// The stops are along one road, 10 seconds apart, and the depot is at its end.
pub fn along_a_road(stops: [Stop], start: Seconds = 0, end: Seconds = 10_000) -> Job {
  places = stops.size + 1
  travel = List.filled_by(places, a => List.filled_by(places, b => Seconds(10 * (a - b).abs())))
  Job { start, end, stops, travel }
}

// Windows and travel times at random, so the way back differs and a detour is often quicker. The
// times are coarse, to make ties and windows that are only just kept.
pub fn scrambled(seed: u32, count: Size) -> Job {
  var rng = random.new(seed)
  day = 1 + rng.below(8 * count + 1)
  width = 1 + rng.below(day)
  stops = List.filled_by(count, _ => {
    opens = rng.below(day)
    window(Seconds(opens), Seconds(opens + rng.below(width)), Seconds(rng.below(3)))
  })

  travel = List.filled_by(count + 1, a => {
    List.filled_by(count + 1, b => if a == b { Seconds(0) } else { Seconds(rng.below(10)) })
  })

  start = rng.below(4)
  Job { start: Seconds(start), end: Seconds(start + day + rng.below(20)), stops, travel }
}

// The travel times between places on a grid of streets.
fn streets(places: Size, edit rng: random.Rng) -> List<List<Seconds>> {
  times_between(List.filled_by(places, _ => (rng.below(600), rng.below(600))))
}

fn times_between(corners: [(Int, Int)]) -> List<List<Seconds>> {
  corners.map(a => corners.map(b => Seconds((a.0 - b.0).abs() + (a.1 - b.1).abs())))
}

// Stops on a grid of streets. Their windows are `width` long and lie around a hidden round, so they
// can all be served, unless `squeeze` is over 1 and packs the windows that many times closer.
pub fn town(seed: u32, count: Size, width: Size, squeeze: Int = 1) -> Job {
  var rng = random.new(seed)
  travel = streets(count + 1, edit rng)

  // The hidden round always goes to one of the two nearest stops, which leaves little slack.
  var left = List.filled_by(count, i => i + 1), stops = List.filled(count, window(0, 0))
  var now = 0, here = 0
  while not left.is_empty() {
    left.sort_by(other => travel[here][other])
    stop = left.remove(rng.below(min(2, left.size)))
    now += travel[here][stop]
    closes = now / squeeze + rng.below(width + 1)
    stops[stop - 1] = window(Seconds(max(closes - width, 0)), Seconds(closes), service: 60)
    now += 60
    here = stop
  }

  Job { start: 0, stops, travel }
}

// Stops on a grid of streets whose customers chose their own windows, all early in the day. So they
// compete, and the round that serves the most is often a roundabout one.
pub fn rush_hour(seed: u32, count: Size, width: Size) -> Job {
  var rng = random.new(seed)
  travel = streets(count + 1, edit rng)
  stops = List.filled_by(count, _ => {
    opens = rng.below(100 * count)
    window(Seconds(opens), Seconds(opens + width), service: 30)
  })

  Job { start: 0, stops, travel }
}

// Each village is an hour from the depot and two from the other. It's given as its number of stops,
// and when their windows close.
pub fn two_villages(first: (Size, Seconds), second: (Size, Seconds)) -> Job {
  stops =
    List.filled(first.0, window(0, first.1, 60)) + List.filled(second.0, window(0, second.1, 60))
  villages = [0] + List.filled(first.0, 1) + List.filled(second.0, 2)
  travel = List.filled_by(villages.size, a => List.filled_by(villages.size, b => {
    if a == b { return Seconds(0) }
    if a == depot or b == depot { return 3600 }
    if villages[a] == villages[b] { 30 } else { 7200 }
  }))

  Job { start: 0, stops, travel }
}

// Two to four villages on a map, too far apart for a van to do justice to all. They differ in size
// and in their hours, and one may be around the depot. Returns the job and each village's stops.
pub fn countryside(seed: u32) -> (Job, List<List<Int>>) {
  var rng = random.new(seed), centers: List<(Int, Int)> = [(3600, 0), (-3600, 0), (0, 3600), (0, 0)]
  rng.shuffle(edit centers)
  var corners: List<(Int, Int)> = [(0, 0)], stops = List<Stop>(), villages = List<List<Int>>()
  for (x, y) in centers[..rng.between(2, 4)] {
    (count, side) = (rng.between(15, 80), rng.between(100, 500))
    closes = Seconds(x.abs() + y.abs() + 3600 + 50 * count + rng.below(900))
    opens = if (x, y) == (0, 0) { Seconds(3600) } else { Seconds(0) }
    villages.push(List.filled_by(count, i => stops.size + 1 + i))
    for _ in 0..count {
      corners.push((x + rng.below(side), y + rng.below(side)))
      stops.push(window(opens, closes, service: 60))
    }
  }

  (Job { start: 0, stops, travel: times_between(corners) }, villages)
}

// Addresses that are whole blocks apart, with windows of whole hours, and deliveries that take no
// time.
pub fn addresses(seed: u32, count: Size) -> Job {
  var rng = random.new(seed)
  corners = List.filled_by(count + 1, _ => (600 * rng.below(7), 600 * rng.below(7)))
  stops = List.filled_by(count, _ => {
    opens = 3600 * rng.below(4)
    window(Seconds(opens), Seconds(opens + 3600 * rng.between(1, 4)))
  })

  Job { start: 0, stops, travel: times_between(corners) }
}

// The same day with just these stops. One that's listed again is another parcel for its address.
pub fn only(job: Job, stops: [Int]) -> Job {
  places = [depot] + stops
  travel = places.map(a => places.map(b => job.travel[a][b]))
  Job { ..job, stops: stops.map(stop => job.stop(stop)), travel }
}

// Makes the last stop's window so late that it settles when the van gets back.
pub fn with_late_stop(job: Job) -> Job {
  stops = job.stops[..job.stops.size - 1] + [window(100_000, 100_000)]
  Job { ..job, stops, end: 200_000 }
}

// Adds one to three breaks at random, within `day` of the start, or else within the shift. Their
// windows may touch, or be a single second, and one may last beyond the close of the next.
pub fn with_drawn_breaks(seed: u32, job: Job, day: Int? = none) -> Job {
  var rng = random.new(Int(seed) + 1)
  length = day else Int(job.end - job.start)
  count = rng.between(1, 3)
  edges = List.filled_by(2 * count, _ => Seconds(job.start + rng.below(length + 1))).sorted()
  breaks = List.filled_by(count, i => Break {
    opens: edges[2 * i + Int(rng.chance(0.2))],
    closes: edges[2 * i + 1],
    seconds: Seconds(1 + rng.below(length / 6 + 1)),
  })

  Job { ..job, breaks }
}
