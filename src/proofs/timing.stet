// Why heads and tails can be trusted. A stop can pass from a tail to a head without changing
// whether they meet, so they meet just when the van can drive the whole round.
part of timing

// The latest that a driver who has taken this many breaks can be free at `place`, and still get to
// this tail in time.
pub spec fn Tail.free_by(self, job: Job, place: Int, taken: Int) -> Int {
  decreases counts - taken

  if not (0 <= taken <= max_breaks) { return too_early }
  leaves = @latest[taken] - job.travel_time(place, @place)
  pause = job.breaks.get(taken) else return leaves
  over = @free_by(job, place, taken + 1)
  max(leaves, latest_ready(over, pause.opens, pause.closes, pause.seconds))
}

spec fn latest_ready(over: Int, opens: Int, closes: Int, seconds: Int) -> Int {
  if opens + seconds <= over { min(over - seconds, closes) } else { too_early }
}

pub spec fn Tail.is_in(self, job: Job) -> Bool { job.has_place(@place) }

pub spec fn Tail.is_home(self, job: Job, back_by: Seconds) -> Bool {
  @place == depot and every taken in 0..=max_breaks {
    @latest[taken] == min(back_by, job.breaks.get(taken)?.closes else back_by)
  }
}

pub spec fn Tail.precedes(self, job: Job, number: Int, rest: Tail) -> Bool {
  @place == number and job.stops.get(number - 1) is some(stop) and every taken in 0..=max_breaks {
    @latest[taken]
      == latest_ready(rest.free_by(job, number, taken), stop.opens, stop.closes, stop.service)
  }
}

pub spec fn are_tails(job: Job, order: [Int], back_by: Seconds, all: [Tail]) -> Bool {
  all.size == order.size + 1
    and (every stop in order { job.has_stop(stop) })
    and (every tail in all { job.has_place(tail.place) })
    and all[order.size].is_home(job, back_by)
    and every i, stop in order { all[i].precedes(job, stop, all[i + 1]) }
}

pub proof fn head_grows(job: Job, head: Head, order: [Int], stop: Int) {
  require head.covers(job, order), job.has_stop(stop)
  claim head.then(job, stop).covers(job, order + [stop])
}

pub proof fn head_gets_back(job: Job, head: Head, order: [Int]) {
  require head.covers(job, order)
  claim is_back_at(job, order, head.back_at(job))
}

proof fn stop_changes_sides(job: Job, head: Head, stop: Int, longer: Tail, tail: Tail) {
  require job.has_place(head.place), job.has_place(tail.place), longer.precedes(job, stop, tail)
  claim head.then(job, stop).reaches(job, tail) == head.reaches(job, longer)
}

// No stop fits between them if it takes longer than `gap`.
pub spec fn Head.has_gap(self, job: Job, tail: Tail, gap: Int) -> Bool {
  job.has_place(@place) and job.has_place(tail.place) and every stop in 1..=job.stops.size {
    if @reaches_via(job, stop, tail) { @time_via(job, stop, tail) <= gap }
  }
}

pub proof fn head_meets_tail(
  job: Job,
  head: Head,
  front: [Int],
  order: [Int],
  back_by: Seconds,
  all: [Tail],
  from: Int,
) {
  require head.covers(job, front), are_tails(job, order, back_by, all)
  require back_by <= job.end, 0 <= from <= order.size
  decreases order.size - from
  claim head.reaches(job, all[from])
    == (back_at(job, front + order[from..]) is some(back) and back <= back_by)

  if from < order.size {
    stop = order[from]
    head_grows(job, head, front, stop)
    stop_changes_sides(job, head, stop, all[from], all[from + 1])
    head_meets_tail(job, head.then(job, stop), front + [stop], order, back_by, all, from + 1)
  }
}

pub proof fn van_starts_in_time(job: Job, order: [Int], back: Seconds, all: [Tail]) {
  require back_at(job, order) == Int(back), are_tails(job, order, back, all)
  claim job.start <= all[0].free_by(job, depot, 0)

  head_meets_tail(job, Head.at_depot(job), [], order, back, all, 0)
}
