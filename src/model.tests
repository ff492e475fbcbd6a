// A slow, plain model of the rules, which shares no code with the server.
import ./job { Break, Job }
import ./round { Round }

// Drives to the stops in this order, with every placing of the breaks. Returns the least time that
// takes, or none if the van is always late.
pub fn drive(job: Job, order: [Int]) -> Int? { drive_on(job, order, 0, job.start, job.breaks) }

// The driver is free `here` at `clock`, and has yet to take the `owed` breaks. Any of them may be
// left out, even one before a break that's taken, so long as the van is back by its close.
fn drive_on(job: Job, order: [Int], here: Int, clock: Int, owed: [Break]) -> Int? {
  var best: Int? = none
  if order.first() is some(next) {
    stop = job.stops[next - 1]
    begins = max(clock + job.travel[here][next], Int(stop.opens))
    if begins <= stop.closes {
      best = drive_on(job, order[1..], next, begins + stop.service, owed)
    }
  } else {
    back = clock + job.travel[here][0]
    if back <= job.end and owed.all(pause => back <= pause.closes) { best = back - job.start }
  }

  for i, pause in owed {
    begins = max(clock, Int(pause.opens))
    if begins > pause.closes { continue }
    time = drive_on(job, order, here, begins + pause.seconds, owed[i + 1..]) else continue
    if owed[..i].all(skipped => job.start + time <= skipped.closes) {
      best = min(time, best else time)
    }
  }

  best
}

pub fn driving(job: Job, order: [Int]) -> Int {
  places = [0] + order + [0]
  List.filled_by(order.size + 1, leg => Int(job.travel[places[leg]][places[leg + 1]])).sum()
}

// Follows a round as its driver would, and checks every time in it.
pub fn expect_drivable(job: Job, round: Round) {
  expect (round.breaks is none) == job.breaks.is_empty() and round.times.size == round.order.size
  breaks = round.breaks else []
  var clock = Int(job.start), here = 0, taken = 0
  for i, next in round.order + [0] {
    while taken < breaks.size and breaks[taken].at == here {
      pause = job.breaks[taken]
      if clock < pause.opens { clock = pause.opens }
      expect breaks[taken].begins == clock and clock <= pause.closes
      clock += pause.seconds
      taken += 1
    }

    clock += job.travel[here][next]
    here = next
    if next == 0 { break }
    stop = job.stops[next - 1]
    if clock < stop.opens { clock = stop.opens }
    expect round.times[i] == clock and clock <= stop.closes
    clock += stop.service
  }

  expect clock == job.start + round.seconds and clock <= job.end
  expect round.driving == driving(job, round.order)
  expect taken == breaks.size and job.breaks[taken..].all(pause => clock <= pause.closes)
}

// Returns whether a stop that isn't in `order` could be slotted in anywhere.
pub fn has_room(job: Job, order: [Int]) -> Bool {
  for stop in 1..=job.stops.size {
    if order.has(stop) { continue }
    for at in 0..=order.size {
      if drive(job, order[..at] + [stop] + order[at..]) is not none { return true }
    }
  }

  false
}

pub fn expect_fit_to_send(job: Job, round: Round) {
  expect (round.order + round.unplaced).sorted() == List.filled_by(job.stops.size, i => i + 1)
  expect_drivable(job, round)
  expect drive(job, round.order) == round.seconds
  expect not has_room(job, round.order)
}

// A call ends with its last update's round, or with one that's just as quick and drives less.
pub fn expect_last_word(job: Job, done: Round, update: Round) {
  if done == update { return }
  expect_fit_to_send(job, done)
  expect done.order.size == update.order.size and done.seconds == update.seconds
  expect done.driving < update.driving
}

// The stops left out, the time taken and the driving. Less is better, in that order.
pub fn score(job: Job, order: [Int]) -> (Int, Int, Int) {
  time = drive(job, order) else panic("the van is late")
  (job.stops.size - order.size, time, driving(job, order))
}

// The orders that serve more stops than all before them, or as many in less time.
pub fn updates_among(job: Job, orders: [List<Int>]) -> List<List<Int>> {
  var updates = List<List<Int>>(), best: (Int, Int)? = none
  for order in orders {
    (left_out, time, _) = score(job, order)
    if best is some(so_far) and so_far <= (left_out, time) { continue }
    best = (left_out, time)
    updates.push(order)
  }

  updates
}

// Tries every order that begins with `prefix`, and returns the least score.
pub fn optimum(job: Job, prefix: [Int] = []) -> (Int, Int, Int)? {
  var scores = List<(Int, Int, Int)>()
  if drive(job, prefix) is not none { scores.push(score(job, prefix)) }
  for stop in 1..=job.stops.size {
    if not prefix.has(stop) and optimum(job, prefix + [stop]) is some(least) { scores.push(least) }
  }

  scores.min()
}
