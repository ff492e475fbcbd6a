// Works out times for every placing of the driver's breaks at once. Being early never hurts, so of
// the placings that have taken the same number of breaks by some place, only the quickest matters.
import ./job { Job, Seconds, depot, max_breaks }

// These stand for a time that no placing achieves. Every real time lies between them.
const too_early = -1
const too_late = 1 << 34

type Time = Int where too_early <= it <= too_late

// One time for each number of breaks that have been taken.
type Times = [Time; max_breaks + 1]

// The start of a round, up to `place`, and the soonest that the van can leave there.
pub type Head { place: Int, soonest: Times }

// The rest of a round, from `place` on, and the latest that the van may get there.
pub type Tail { place: Int, latest: Times }

// When a delivery or a break is over, if the driver is ready for it at `ready`.
inline fn over_at(ready: Int, opens: Seconds, closes: Seconds, seconds: Seconds) -> Time {
  if ready <= closes { max(ready, Int(opens)) + seconds } else { too_late }
}

// When the driver has to be ready for a delivery or a break, for it to be over by `over`.
inline fn ready_by(over: Int, opens: Seconds, closes: Seconds, seconds: Seconds) -> Time {
  if Int(opens) + seconds <= over { min(over - seconds, Int(closes)) } else { too_early }
}

pub fn Head.at_depot(job: Job) -> Head {
  var free: Times = [too_late; max_breaks + 1]
  free[0] = job.start
  resting(job, depot, free)
}

// Returns this head followed by one more stop.
pub inline fn Head.then(self, job: Job, number: Int) -> Head {
  stop = job.stop(number)
  drive = job.travel[@place][number]
  var free = copy @soonest
  for taken in 0..free.size {
    free[taken] = over_at(free[taken] + drive, stop.opens, stop.closes, stop.service)
  }

  resting(job, number, free)
}

// Once the driver is free at a place, any number of the next breaks may be taken there.
inline fn resting(job: Job, place: Int, take free: Times) -> Head {
  for taken in 0..max_breaks {
    pause = job.breaks.get(taken) else break
    rested = over_at(free[taken], pause.opens, pause.closes, pause.seconds)
    free[taken + 1] = min(free[taken + 1], rested)
  }

  Head { place, soonest: free }
}

// The van has to be back by `back_by`, and before any break that's left out has closed.
pub fn Tail.at_depot(job: Job, back_by: Seconds) -> Tail {
  var latest: Times = [back_by; max_breaks + 1]
  for taken, pause in job.breaks { latest[taken] = min(back_by, pause.closes) }
  Tail { place: depot, latest }
}

// Returns this tail with one more stop in front of it.
pub inline fn Tail.after(self, job: Job, number: Int) -> Tail {
  stop = job.stop(number)
  drive = job.travel[number][@place]
  var latest = copy @latest, free_by = too_early
  for taken in reverse 0..latest.size {
    leave_by = latest[taken] - drive
    free_by = if job.breaks.get(taken) is some(pause) {
      max(leave_by, ready_by(free_by, pause.opens, pause.closes, pause.seconds))
    } else {
      leave_by
    }

    latest[taken] = ready_by(free_by, stop.opens, stop.closes, stop.service)
  }

  Tail { place: number, latest }
}

// When a van that has taken this many breaks has to leave `place`, to drive straight to this tail.
pub fn Tail.leave_by(self, job: Job, place: Int, taken: Int) -> Int {
  @latest[taken] - job.travel[place][@place]
}

// Whether some placing of the breaks lets the van drive this head and then that tail.
pub inline fn Head.reaches(self, job: Job, tail: Tail) -> Bool {
  drive = job.travel[@place][tail.place]
  for taken in 0..@soonest.size {
    if @soonest[taken] + drive <= tail.latest[taken] { return true }
  }

  false
}

// The same with one stop between them. It's `then` and `reaches` in one pass, which is quicker.
pub inline fn Head.reaches_via(self, job: Job, number: Int, tail: Tail) -> Bool {
  stop = job.stop(number)
  (there, onward) = (job.travel[@place][number], job.travel[number][tail.place])
  var free: Time = too_late
  for taken in 0..@soonest.size {
    free = min(free, over_at(@soonest[taken] + there, stop.opens, stop.closes, stop.service))
    if free == too_late { continue }
    if free + onward <= tail.latest[taken] { return true }
    pause = job.breaks.get(taken) else break
    free = over_at(free, pause.opens, pause.closes, pause.seconds)
  }

  false
}

// The driving and the delivery, if this stop goes between the head and the tail.
pub inline fn Head.time_via(self, job: Job, stop: Int, tail: Tail) -> Int {
  Int(job.travel[@place][stop]) + job.stop(stop).service + job.travel[stop][tail.place]
}

// A limit on `time_via` for any stop that fits. It ignores waiting, so a quicker one may not fit.
pub inline fn Head.gap_to(self, job: Job, tail: Tail) -> Int {
  var gap = too_early, free_by = too_early
  for taken in reverse 0..@soonest.size {
    var limit: Int = tail.latest[taken]
    if job.breaks.get(taken) is some(pause) and Int(pause.opens) + pause.seconds <= free_by {
      free_by = max(limit, free_by - pause.seconds)
      if @soonest[taken] <= pause.closes { limit = free_by }
    } else {
      free_by = limit
    }

    gap = max(gap, limit - @soonest[taken])
  }

  gap
}

// The soonest that the van is back if it serves no more stops, or none if it's always late.
pub fn Head.back_at(self, job: Job) -> Seconds? {
  home = Tail.at_depot(job, job.end)
  var soonest = too_late
  for taken, left in @soonest {
    back = left + job.travel[@place][depot]
    if back <= home.latest[taken] { soonest = min(soonest, back) }
  }

  Seconds.of(soonest)
}

// The soonest that the van is back from these stops, or none if it's late wherever the breaks go.
pub fn soonest_back(job: Job, order: [Int]) -> Seconds? {
  var head = Head.at_depot(job)
  for stop in order { head = head.then(job, stop) }
  head.back_at(job)
}

// Item i is the head for order[..i].
pub fn heads(job: Job, order: [Int]) -> List<Head> {
  var head = Head.at_depot(job), all = List.filled(order.size + 1, head)
  for i, stop in order {
    head = head.then(job, stop)
    all[i + 1] = head
  }

  all
}

// Item i is the tail for order[i..].
pub fn tails(job: Job, order: [Int], back_by: Seconds) -> List<Tail> {
  var tail = Tail.at_depot(job, back_by), all = List.filled(order.size + 1, tail)
  for i, stop in reverse order {
    tail = tail.after(job, stop)
    all[i] = tail
  }

  all
}
