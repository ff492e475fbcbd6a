// A run of places in a fixed order, boiled down to a few numbers. Two stretches can be joined in
// constant time, so the search can judge a change without walking the whole round again.
part proofs/stretch

import ./job { Job, depot }
import ./timing { back_at, free_at, too_late }

// A van that gets to `first` at time t keeps every window if t <= `latest_start`. It can then leave
// `last` at max(t + `busy`, `earliest_end`).
pub data Stretch { first: Int, last: Int, busy: Int, earliest_end: Int, latest_start: Int }

// It tells the truth about these places, and they can be visited in this order.
pub spec fn Stretch.covers(self, job: Job, places: [Int]) -> Bool {
  places.size > 0 and span(job, places) == @as_span()
}

// The van is at the depot no sooner than its shift starts, and no later than it ends.
pub fn at_depot(job: Job) -> Stretch {
  claim result.covers(job, [depot])

  Stretch { first: depot, last: depot, busy: 0, earliest_end: job.start, latest_start: job.end }
}

pub inline fn visiting(job: Job, number: Int) -> Stretch {
  claim result.covers(job, [number])

  stop = job.stop(number)
  Stretch {
    first: number,
    last: number,
    busy: stop.service,
    earliest_end: Int(stop.opens) + stop.service,
    latest_start: stop.closes,
  }
}

// Returns this stretch followed by `next`, or none if that would always miss a window.
pub inline fn Stretch.then(self, job: Job, next: Stretch) -> Stretch? {
  claim if result is some(both) {
    both.as_span() == join(job, @as_span(), next.as_span())
  } else {
    not join(job, @as_span(), next.as_span()).is_possible
  }

  drive = Int(job.travel[@last][next.first])
  if @earliest_end + drive > next.latest_start { return none }

  Stretch {
    first: @first,
    last: next.last,
    busy: @busy + drive + next.busy,
    earliest_end: max(@earliest_end + drive + next.busy, next.earliest_end),
    latest_start: min(@latest_start, next.latest_start - drive - @busy),
  }
}
