// Works out times for every placing of the driver's breaks at once. Being early never hurts, so of
// the placings that have taken the same number of breaks by some place, only the quickest matters.
part proofs/timing

import ./job { Job, Seconds, depot, max_breaks }

// These stand for a time that no placing achieves. Every real time lies between them.
const too_early = -1
pub const too_late = 1 << 34

type Soonest = Int where 0 <= it <= too_late
type Latest = Int where too_early <= it < 1 << 32

// Heads and tails have a time for each number of breaks that may have been taken.
const counts = max_breaks + 1

// The start of a round, up to `place`, and the soonest that the van can leave there.
pub type Head { place: Int, soonest: [Soonest; counts] }

// The rest of a round, from `place` on, and the latest that the van may get there.
pub type Tail { place: Int, latest: [Latest; counts] }

pub spec fn last_place(order: [Int]) -> Int { order.last() else depot }

// The soonest that a driver can be free after these deliveries and the first `taken` breaks.
pub spec fn free_at(job: Job, order: [Int], taken: Int) -> Int {
  decreases order.size + taken + 1
  claim 0 <= result <= too_late
  claim result == too_late or every stop in order { job.has_stop(stop) }

  if not (0 <= taken <= job.breaks.size) { return too_late }
  var free = if order.is_empty() and taken == 0 { Int(job.start) } else { too_late }
  if order.last() is some(number) and job.stops.get(number - 1) is some(stop) {
    earlier = order[..order.size - 1]
    arrives = free_at(job, earlier, taken) + job.travel_time(last_place(earlier), number)
    if arrives <= stop.closes { free = max(arrives, Int(stop.opens)) + stop.service }
  }

  if job.breaks.get(taken - 1) is some(pause) {
    ready = free_at(job, order, taken - 1)
    if ready <= pause.closes {
      free = min(free, max(ready, Int(pause.opens)) + pause.seconds)
    }
  }

  free
}

// The soonest that the van is back with just `taken` breaks, if it may then leave out the next.
spec fn back_with(job: Job, order: [Int], taken: Int) -> Int {
  back = free_at(job, order, taken) + job.travel_time(last_place(order), depot)
  if job.breaks.get(taken) is some(next) and back > next.closes { too_late } else { back }
}

// The soonest that the van is back from these deliveries, or none if it's always late.
pub spec fn back_at(job: Job, order: [Int]) -> Int? {
  opaque

  claim result is none or every stop in order { job.has_stop(stop) }

  back = min(
    min(back_with(job, order, 0), back_with(job, order, 1)),
    min(back_with(job, order, 2), back_with(job, order, 3)),
  )
  if back <= job.end { back } else { none }
}

pub spec fn is_back_at(job: Job, order: [Int], time: Seconds?) -> Bool {
  if time is some(back) { back_at(job, order) == Int(back) } else { back_at(job, order) is none }
}

pub spec fn Head.covers(self, job: Job, order: [Int]) -> Bool {
  @place == last_place(order)
    and job.has_place(@place)
    and every taken in 0..=max_breaks { @soonest[taken] == free_at(job, order, taken) }
}

// When a delivery or a break is over, if the driver is ready for it at `ready`.
inline fn over_at(ready: Int, opens: Seconds, closes: Seconds, seconds: Seconds) -> Soonest {
  if ready <= closes { max(ready, Int(opens)) + seconds } else { too_late }
}

// When the driver has to be ready for a delivery or a break, for it to be over by `over`.
inline fn ready_by(over: Int, opens: Seconds, closes: Seconds, seconds: Seconds) -> Latest {
  if Int(opens) + seconds <= over { min(over - seconds, Int(closes)) } else { too_early }
}

// When the next break is over, if a driver who has taken this many is ready for it at `ready`.
inline fn rested(job: Job, taken: Int, ready: Int) -> Soonest {
  pause = job.breaks.get(taken) else return too_late
  over_at(ready, pause.opens, pause.closes, pause.seconds)
}

pub fn Head.at_depot(job: Job) -> Head {
  claim never panics
  claim result.covers(job, [])

  var free: [Soonest; counts] = [too_late; counts]
  free[0] = job.start
  resting(job, depot, free)
}

// Returns this head followed by one more stop.
pub inline fn Head.then(self, job: Job, number: Int) -> Head {
  proved require job.has_place(@place), job.has_stop(number)
  claim never panics

  stop = job.stop(number)
  drive = job.travel[@place][number]
  var free = copy @soonest
  for taken in 0..free.size {
    free[taken] = over_at(free[taken] + drive, stop.opens, stop.closes, stop.service)
  }

  resting(job, number, free)
}

// Once the driver is free at a place, any number of the next breaks may be taken there.
inline fn resting(job: Job, place: Int, take free: [Soonest; counts]) -> Head {
  for taken in 0..max_breaks {
    free[taken + 1] = min(free[taken + 1], rested(job, taken, free[taken]))
  }

  Head { place, soonest: free }
}

// The van has to be back by `back_by`, and before any break that's left out has closed.
pub fn Tail.at_depot(job: Job, back_by: Seconds) -> Tail {
  claim result.is_home(job, back_by)

  var latest: [Latest; counts] = [back_by; counts]
  for taken, pause in job.breaks { latest[taken] = min(back_by, pause.closes) }
  Tail { place: depot, latest }
}

// Returns this tail with one more stop in front of it.
pub inline fn Tail.after(self, job: Job, number: Int) -> Tail {
  claim result.precedes(job, number, self)

  stop = job.stop(number)
  drive = job.travel[number][@place]
  var latest = copy @latest, free_by = too_early
  for taken in reverse 0..latest.size {
    leave_by = latest[taken] - drive
    free_by = if job.breaks.get(taken) is some(pause) {
      max(leave_by, ready_by(free_by, pause.opens, pause.closes, pause.seconds))
    } else {
      leave_by
    }

    latest[taken] = ready_by(free_by, stop.opens, stop.closes, stop.service)
  }

  Tail { place: number, latest }
}

// When a van that has taken this many breaks has to leave `place`, to drive straight to this tail.
pub fn Tail.leave_by(self, job: Job, place: Int, taken: Int) -> Int {
  @latest[taken] - job.travel[place][@place]
}

// Whether some placing of the breaks lets the van drive this head and then that tail.
pub inline fn Head.reaches(self, job: Job, tail: Tail) -> Bool {
  proved require job.has_place(@place), job.has_place(tail.place)
  claim never panics

  drive = job.travel[@place][tail.place]
  for taken in 0..@soonest.size {
    if @soonest[taken] + drive <= tail.latest[taken] { return true }
  }

  false
}

// The same with one stop between them. It's `then` and `reaches` in one pass, which is quicker.
pub inline fn Head.reaches_via(self, job: Job, number: Int, tail: Tail) -> Bool {
  proved require job.has_place(@place), job.has_stop(number), job.has_place(tail.place)
  claim never panics
  claim result == @then(job, number).reaches(job, tail)

  stop = job.stop(number)
  (there, onward) = (job.travel[@place][number], job.travel[number][tail.place])
  var free: Soonest = too_late
  for taken in 0..@soonest.size {
    free = min(free, over_at(@soonest[taken] + there, stop.opens, stop.closes, stop.service))
    if free == too_late { continue }
    if free + onward <= tail.latest[taken] { return true }
    free = rested(job, taken, free)
  }

  false
}

// The driving and the delivery, if this stop goes between the head and the tail.
pub inline fn Head.time_via(self, job: Job, stop: Int, tail: Tail) -> Int {
  Int(job.travel[@place][stop]) + job.stop(stop).service + job.travel[stop][tail.place]
}

// A limit on `time_via` for any stop that fits. It ignores waiting, so a quicker one may not fit.
pub inline fn Head.gap_to(self, job: Job, tail: Tail) -> Int {
  proved require job.has_place(@place), job.has_place(tail.place)
  claim @has_gap(job, tail, result)

  var gap = too_early, free_by = too_early
  for taken in reverse 0..@soonest.size {
    var limit: Int = tail.latest[taken]
    if job.breaks.get(taken) is some(pause) and Int(pause.opens) + pause.seconds <= free_by {
      free_by = max(limit, free_by - pause.seconds)
      if @soonest[taken] <= pause.closes { limit = free_by }
    } else {
      free_by = limit
    }

    gap = max(gap, limit - @soonest[taken])
  }

  gap
}

// The soonest that the van is back if it serves no more stops, or none if it's always late.
pub fn Head.back_at(self, job: Job) -> Seconds? {
  proved require job.has_place(@place)
  claim never panics

  home = Tail.at_depot(job, job.end)
  var soonest = too_late
  for taken, left in @soonest {
    back = left + job.travel[@place][depot]
    if back <= home.latest[taken] { soonest = min(soonest, back) }
  }

  Seconds.of(soonest)
}

// The soonest that the van is back from these stops, or none if it's late wherever the breaks go.
pub fn soonest_back(job: Job, order: [Int]) -> Seconds? {
  proved require every stop in order { job.has_stop(stop) }
  claim never panics
  claim is_back_at(job, order, result)

  var head = Head.at_depot(job)
  for done, stop in order {
    invariant head.covers(job, order[..done])

    proof head_grows(job, head, order[..done], stop)
    head = head.then(job, stop)
  }

  proof head_gets_back(job, head, order)
  head.back_at(job)
}

// Item i is the head for order[..i].
pub fn heads(job: Job, order: [Int]) -> List<Head> {
  proved require every stop in order { job.has_stop(stop) }
  claim never panics
  claim result.size == order.size + 1
  claim every i, head in result { head.covers(job, order[..i]) }

  var head = Head.at_depot(job), all = List.filled(order.size + 1, head)
  for i, stop in order {
    invariant head.covers(job, order[..i])
    invariant every done in 0..=i { all[done].covers(job, order[..done]) }

    proof head_grows(job, head, order[..i], stop)
    head = head.then(job, stop)
    all[i + 1] = head
  }

  all
}

// Item i is the tail for order[i..].
pub fn tails(job: Job, order: [Int], back_by: Seconds) -> List<Tail> {
  proved require every stop in order { job.has_stop(stop) }
  claim never panics
  claim are_tails(job, order, back_by, result)

  var tail = Tail.at_depot(job, back_by), all = List.filled(order.size + 1, tail)
  for i, stop in reverse order {
    invariant tail == all[i] and all[order.size].is_home(job, back_by)

    // Each tail so far is the next one with its stop in front.
    invariant every at in i..order.size { all[at].precedes(job, order[at], all[at + 1]) }

    tail = tail.after(job, stop)
    all[i] = tail
  }

  all
}
