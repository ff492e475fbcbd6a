// A round as the caller sees it, and the rules that it has to keep. Whatever chooses the order of
// the stops only proposes it, and `Round.of` decides.
part proofs/round

import json { Json }
import ./job { Job, depot, max_stops }
import ./timing { Tail, back_at, free_at, last_place, van_starts_in_time }

pub type Round {
  pub readonly order: List<Int>,  // the stops that are served
  pub readonly times: List<Int>,  // when each of those deliveries begins
  pub readonly unplaced: List<Int>,  // the other stops
  pub readonly seconds: Int,  // from the van's start until it's back at the depot
  pub readonly driving: Int,  // how many of those seconds it's on the road
  pub readonly breaks: List<TakenBreak>? = none,  // none if the job has no breaks
}

// One of the job's breaks, at a stop after its delivery, or at the depot before the van leaves.
pub data TakenBreak { at: Int, begins: Int }

pub Round is Json

// Every stop is listed exactly once, and nothing else is.
pub spec fn Round.lists_each_stop_once(self, job: Job) -> Bool {
  (every stop in @order { 1 <= stop <= job.stops.size })
    and (every stop in @unplaced { 1 <= stop <= job.stops.size })
    and every stop in 1..=job.stops.size { @order.count_of(stop) + @unplaced.count_of(stop) == 1 }
}

pub spec fn Round.breaks_taken(self) -> [TakenBreak] { @breaks else [] }

// When a driver is free who has made these deliveries at these times, and taken the job's first
// breaks as listed. It's none unless each began in its window, and as soon as it could.
spec fn free_after(job: Job, order: [Int], times: [Int], breaks: [TakenBreak]) -> Int? {
  decreases order.size + breaks.size
  claim if result is not none { times.size == order.size and breaks.size <= job.breaks.size }

  if breaks.last() is some(taken) and taken.at == last_place(order) {
    pause = try job.breaks.get(breaks.size - 1)
    free = try free_after(job, order, times, breaks[..breaks.size - 1])
    if taken.begins != max(free, Int(pause.opens)) or taken.begins > pause.closes { return none }
    return taken.begins + pause.seconds
  }

  if order.is_empty() and times.is_empty() and breaks.is_empty() { return job.start }
  number = try order.last()
  begins = try times.last()
  stop = try job.stops.get(number - 1)
  earlier = order[..order.size - 1]
  left = try free_after(job, earlier, times[..times.size - 1], breaks)
  arrives = left + job.travel_time(last_place(earlier), number)
  if begins != max(arrives, Int(stop.opens)) or begins > stop.closes { return none }
  begins + stop.service
}

// The van can keep to it and is back before its shift ends, and before the close of any break
// that's left out.
pub spec fn Round.is_on_time(self, job: Job) -> Bool {
  back = job.start + @seconds
  free_after(job, @order, @times, @breaks_taken()) is some(left)
    and back == left + job.travel_time(last_place(@order), depot)
    and back <= job.end
    and (every i in @breaks_taken().size..job.breaks.size { back <= job.breaks[i].closes })
    and (@breaks is none) == job.breaks.is_empty()
}

// The travel times from the depot, through these stops, and back.
pub spec fn road_time(job: Job, order: [Int]) -> Int { road_time_to(job, order, depot) }

spec fn road_time_to(job: Job, order: [Int], place: Int) -> Int {
  last = order.last() else return job.travel_time(depot, place)
  road_time_to(job, order[..order.size - 1], last) + job.travel_time(last, place)
}

pub spec fn Round.is_sound(self, job: Job) -> Bool {
  @lists_each_stop_once(job) and @is_on_time(job) and @driving == road_time(job, @order)
}

// No other placing of the breaks gets the van back sooner, as `sound_rounds_have_good_orders`
// shows.
pub spec fn Round.is_quickest(self, job: Job) -> Bool {
  back_at(job, @order) == job.start + @seconds
}

// It serves more stops, or the same number in less time.
pub spec fn Round.beats(self, other: Round) -> Bool {
  @order.size > other.order.size or (@order.size == other.order.size and @seconds < other.seconds)
}

pub spec fn Round.is_as_quick_as(self, other: Round) -> Bool {
  @order.size == other.order.size and @seconds == other.seconds
}

// It serves more stops, or as many and gets the van back sooner.
pub spec fn is_worth_an_update(job: Job, order: [Int], other: [Int]) -> Bool {
  order.size > other.size
    or (order.size == other.size
      and back_at(job, order) is some(back)
      and back_at(job, other) is some(other_back)
      and back < other_back)
}

// Driving only decides between orders that serve as many stops and get the van back as soon.
pub spec fn is_better(job: Job, order: [Int], other: [Int]) -> Bool {
  if order.size == other.size and back_at(job, order) == back_at(job, other) {
    road_time(job, order) < road_time(job, other)
  } else {
    is_worth_an_update(job, order, other)
  }
}

// The order repeats no stop, and the van can keep to it.
pub spec fn is_good_order(job: Job, order: [Int]) -> Bool {
  back_at(job, order) is not none and every stop in 1..=job.stops.size { order.count_of(stop) <= 1 }
}

// Wherever a stop that's left out was slotted in, the van would be late.
pub spec fn leaves_no_room(job: Job, order: [Int]) -> Bool {
  every stop in 1..=job.stops.size {
    every at in 0..=order.size {
      order.has(stop) or back_at(job, order[..at] + [stop] + order[at..]) is none
    }
  }
}

// What the search promises of each order that it finds.
pub spec fn is_fit_to_send(job: Job, order: [Int]) -> Bool {
  is_good_order(job, order) and leaves_no_room(job, order)
}

// Returns the round that serves these stops in this order and is back soonest, or none if every
// such round would break a rule.
pub fn Round.of(job: Job, order: [Int]) -> Round? {
  claim never panics
  claim if result is some(round) { round.order == order and round.is_sound(job) }
  claim (result is not none) == is_good_order(job, order)
  claim if result is some(round) { round.is_quickest(job) } by {
    if result is some(round) { sound_rounds_have_good_orders(job, round) }
  }

  unplaced = try left_out(job, order)
  back = try timing.soonest_back(job, order)
  tails = timing.tails(job, order, back)
  proof van_starts_in_time(job, order, back, tails)

  var van = Van { place: depot, free_at: job.start }
  for done, number in order {
    invariant van.order == order[..done]
      and van.keeps_the_rules(job)
      and van.can_finish(job, tails[done])

    proof good_order_repeats_no_stop(job, order, done)
    van.take_due_breaks(job, tails[done])
    van.deliver(job, number)
  }

  van.take_due_breaks(job, tails[order.size])
  Van { place, free_at: left, times, breaks, .. } = take van
  Round {
    order,
    times,
    unplaced,
    seconds: left + job.travel[place][depot] - job.start,
    driving: driving_of(job, order),
    breaks: if job.breaks.is_empty() { none } else { breaks },
  }
}

pub fn driving_of(job: Job, order: [Int]) -> Int {
  proved require is_good_order(job, order)
  claim never panics
  claim result == road_time(job, order) and 0 <= result <= (max_stops + 1) << 32

  proof good_order_is_short(job, order)
  var total = 0, here = depot
  for done, stop in order {
    invariant 0 <= total <= done * (1 << 32) and job.has_place(here)

    total += job.travel[here][stop]
    here = stop
  }

  total + job.travel[here][depot]
}

// Returns the stops that aren't in `order`, or none if it repeats a stop or has something else.
fn left_out(job: Job, order: [Int]) -> List<Int>? {
  claim never panics
  claim (result is not none)
    == ((every stop in order { job.has_stop(stop) })
      and every stop in 1..=job.stops.size { order.count_of(stop) <= 1 })
  claim if result is some(others) {
    (every stop in others { job.has_stop(stop) })
      and every stop in 1..=job.stops.size { order.count_of(stop) + others.count_of(stop) == 1 }
  }

  var is_served = List.filled(job.stops.size + 1, false)
  for done, number in order {
    invariant every n in 1..is_served.size { order[..done].count_of(n) == Int(is_served[n]) }

    if not (1 <= number <= job.stops.size) or is_served[number] { return none }
    is_served[number] = true
  }

  var unplaced = List<Int>()
  for number in 1..is_served.size {
    invariant every n in 1..is_served.size {
      unplaced.count_of(n) == Int(n < number and not is_served[n])
    }

    if not is_served[number] { unplaced.push(number) }
  }

  unplaced
}

// A van that's partway through its round, and what it has done so far.
type Van {
  place: Int,
  free_at: Int,
  order: List<Int> = [],
  times: List<Int> = [],
  breaks: List<TakenBreak> = [],
}

spec fn Van.keeps_the_rules(self, job: Job) -> Bool {
  @place == last_place(@order)
    and job.has_place(@place)
    and @free_at >= 0
    and free_after(job, @order, @times, @breaks) == @free_at
    and every taken in @breaks { taken.at == depot or @order.has(taken.at) }
}

spec fn Van.can_finish(self, job: Job, rest: Tail) -> Bool {
  @free_at <= rest.free_by(job, @place, @breaks.size)
}

// Takes each break that can't be put off until later in the round.
fn Van.take_due_breaks(edit self, job: Job, rest: Tail) {
  proved require rest.is_in(job), @keeps_the_rules(job), @can_finish(job, rest)
  claim never panics
  claim @keeps_the_rules(job) and @free_at <= rest.leave_by(job, @place, @breaks.size)

  while @free_at > rest.leave_by(job, @place, @breaks.size) {
    invariant @keeps_the_rules(job) and @can_finish(job, rest)

    pause = job.breaks[@breaks.size]
    begins = max(@free_at, Int(pause.opens))
    @breaks.push(TakenBreak { at: @place, begins })
    @free_at = begins + pause.seconds
  }
}

fn Van.deliver(edit self, job: Job, number: Int) {
  stop = job.stop(number)
  begins = max(@free_at + job.travel[@place][number], Int(stop.opens))
  @order.push(number)
  @times.push(begins)
  @place = number
  @free_at = begins + stop.service
}
