// A run of places in a fixed order, boiled down to a few numbers. Two stretches can be joined in
// constant time, so the search can judge a change without walking the whole round again.
import ./job { Job, depot }

// A van that gets to `first` at time t keeps every window if t <= `latest_start`. It can then leave
// `last` at max(t + `busy`, `earliest_end`).
pub data Stretch { first: Int, last: Int, busy: Int, earliest_end: Int, latest_start: Int }

pub fn leaving_depot(job: Job) -> Stretch {
  Stretch { first: depot, last: depot, busy: 0, earliest_end: job.start, latest_start: job.start }
}

pub fn back_at_depot(job: Job) -> Stretch {
  Stretch { first: depot, last: depot, busy: 0, earliest_end: job.start, latest_start: job.end }
}

pub inline fn visiting(job: Job, number: Int) -> Stretch {
  stop = job.stop(number)
  Stretch {
    first: number,
    last: number,
    busy: stop.service,
    earliest_end: Int(stop.opens) + stop.service,
    latest_start: stop.closes,
  }
}

// Returns this stretch followed by `next`, or none if that would always miss a window.
pub inline fn Stretch.then(self, job: Job, next: Stretch) -> Stretch? {
  drive = Int(job.travel[@last][next.first])
  if @earliest_end + drive > next.latest_start { return none }

  Stretch {
    first: @first,
    last: next.last,
    busy: @busy + drive + next.busy,
    earliest_end: max(@earliest_end + drive + next.busy, next.earliest_end),
    latest_start: min(@latest_start, next.latest_start - drive - @busy),
  }
}
