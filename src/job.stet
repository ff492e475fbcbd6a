// One van's work, as the caller describes it. Its rules are tested as it's read.
import json { Json }

pub const max_stops = 500
pub const max_breaks = 3

// Places are numbered as the rows of `Job.travel` are: the depot, and then the stops from 1.
pub const depot = 0

// A length of time, or a time of day counted from any zero that the caller likes.
pub type Seconds = u32

// A delivery has to begin between `opens` and `closes`, and then takes `service`.
pub data Stop is Json { opens: Seconds, closes: Seconds, service: Seconds = 0 }
  where opens <= closes, "a window can't close before it opens"

// The driver has to begin it between `opens` and `closes`, unless the van is back by `closes`.
pub data Break is Json { opens: Seconds, closes: Seconds, seconds: Seconds }
  where opens <= closes, "a break can't close before it opens",
    seconds > 0, "a break can't last 0 seconds"

// The van leaves the depot at `start`, and has to be back by `end`. `travel[a][b]` is the time from
// place a to place b. The way back may take another time, and a detour may be quicker.
pub data Job is Json {
  start: Seconds,
  end: Seconds = Seconds.max_value(),
  stops: List<Stop>,
  travel: List<List<Seconds>>,
  breaks: List<Break> = [],
}
  where start <= end, "the shift can't end before it starts",
    stops.size <= max_stops, "a van can have at most 500 stops",
    travel.size == stops.size + 1 and travel.all(row => row.size == stops.size + 1),
    "travel needs a row and a column for the depot and for each stop",
    every place in 0..travel.size { travel[place][place] == 0 },
    "travel from a place to itself must be 0",
    breaks.size <= max_breaks, "a driver can have at most 3 breaks",
    breaks.all(pause => pause.closes >= start), "a break can't close before the shift starts",
    every i in 1..breaks.size { breaks[i - 1].closes <= breaks[i].opens },
    "a break can't open before the previous one closes"

pub fn Job.stop(self, number: Int) -> Stop { @stops[number - 1] }

pub spec fn Job.has_stop(self, number: Int) -> Bool { 1 <= number <= @stops.size }

pub spec fn Job.has_place(self, place: Int) -> Bool { 0 <= place <= @stops.size }

pub spec fn Job.travel_time(self, from: Int, to: Int) -> Int {
  claim result >= 0

  if @has_place(from) and @has_place(to) { @travel[from][to] } else { 0 }
}
