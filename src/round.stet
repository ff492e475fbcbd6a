// A round as the caller sees it, and the rules that it has to keep. Whatever chooses the order of
// the stops only proposes it, and `Round.of` decides.
part proofs/round

import json { Json }
import ./job { Job, depot }
import ./timing { Tail }

pub type Round {
  pub readonly order: List<Int>,  // the stops that are served
  pub readonly times: List<Int>,  // when each of those deliveries begins
  pub readonly unplaced: List<Int>,  // the other stops
  pub readonly seconds: Int,  // from the van's start until it's back at the depot
  pub readonly breaks: List<TakenBreak>? = none,  // none if the job has no breaks
}

// One of the job's breaks, at a stop after its delivery, or at the depot before the van leaves.
pub data TakenBreak { at: Int, begins: Int }

pub Round is Json

// Every stop is listed exactly once, and nothing else is.
pub spec fn Round.lists_each_stop_once(self, job: Job) -> Bool {
  (every stop in @order { 1 <= stop <= job.stops.size })
    and (every stop in @unplaced { 1 <= stop <= job.stops.size })
    and every stop in 1..=job.stops.size { @order.count_of(stop) + @unplaced.count_of(stop) == 1 }
}

// When a van that has made the first `count` of these deliveries can get to `place`.
spec fn arrival(job: Job, order: [Int], times: [Int], count: Int, place: Int) -> Int {
  if count == 0 { return job.start + job.travel[depot][place] }
  last = order[count - 1]
  times[count - 1] + job.stops[last - 1].service + job.travel[last][place]
}

// The van only waits for a window to open, misses none, and is back before its shift ends.
pub spec fn Round.is_on_time(self, job: Job) -> Bool {
  @times.size == @order.size
    and (every i, stop in @order {
      @times[i] == max(arrival(job, @order, @times, i, stop), job.stops[stop - 1].opens)
        and @times[i] <= job.stops[stop - 1].closes
    })
    and job.start + @seconds == arrival(job, @order, @times, @order.size, depot)
    and job.start + @seconds <= job.end
}

pub spec fn Round.is_sound(self, job: Job) -> Bool {
  @lists_each_stop_once(job) and @is_on_time(job)
}

// It serves more stops, or the same number in less time.
pub spec fn Round.beats(self, other: Round) -> Bool {
  @order.size > other.order.size or (@order.size == other.order.size and @seconds < other.seconds)
}

// When a van that makes these deliveries can leave the last of them, or none if it misses a window.
pub spec fn free_at(job: Job, order: [Int]) -> Int? {
  claim if result is not none {
    every stop in order { 1 <= stop <= job.stops.size }
  }

  number = order.last() else return job.start
  if not (1 <= number <= job.stops.size) { return none }
  earlier = order[..order.size - 1]
  left = try free_at(job, earlier)
  stop = job.stops[number - 1]
  begins = max(left + job.travel[earlier.last() else depot][number], Int(stop.opens))
  if begins <= stop.closes { begins + stop.service } else { none }
}

// When the van is back from these deliveries, or none if it misses a window or the end of its
// shift.
pub spec fn back_at(job: Job, order: [Int]) -> Int? {
  left = try free_at(job, order)
  back = left + job.travel[order.last() else depot][depot]
  if back <= job.end { back } else { none }
}

// The order repeats no stop, and the van can keep to it.
pub spec fn is_good_order(job: Job, order: [Int]) -> Bool {
  back_at(job, order) is not none and every stop in 1..=job.stops.size { order.count_of(stop) <= 1 }
}

// Wherever a stop that's left out was slotted in, the van would be late.
pub spec fn leaves_no_room(job: Job, order: [Int]) -> Bool {
  every stop in 1..=job.stops.size {
    every at in 0..=order.size {
      order.has(stop) or back_at(job, order[..at] + [stop] + order[at..]) is none
    }
  }
}

// What the search promises of each order that it finds.
pub spec fn is_fit_to_send(job: Job, order: [Int]) -> Bool {
  is_good_order(job, order) and leaves_no_room(job, order)
}

// So `Round.of` turns away no order that any sound round has.
pub proof fn sound_rounds_have_good_orders(job: Job, round: Round) {
  require round.is_sound(job)
  claim is_good_order(job, round.order) and back_at(job, round.order) == job.start + round.seconds

  sound_round_is_driven(job, round, round.order.size)
}

// Returns the round that serves these stops in this order and is back soonest, or none if there's
// none that keeps the rules.
pub fn Round.of(job: Job, order: [Int]) -> Round? {
  claim never panics
  claim if result is some(round) { round.order == order and round.is_sound(job) }
  claim (result is not none) == is_good_order(job, order)

  unplaced = try left_out(job, order)
  tails = timing.tails(job, order, try timing.soonest_back(job, order))
  var van = Van { place: depot, free_at: job.start }
  for done, number in order {
    van.take_due_breaks(job, tails[done])
    van.deliver(job, number)
  }

  van.take_due_breaks(job, tails[order.size])
  Van { place, free_at: left, times, breaks } = take van
  Round {
    order,
    times,
    unplaced,
    seconds: left + job.travel[place][depot] - job.start,
    breaks: if job.breaks.is_empty() { none } else { breaks },
  }
}

// Returns the stops that aren't in `order`, or none if it repeats a stop or has something else.
fn left_out(job: Job, order: [Int]) -> List<Int>? {
  var is_served = List.filled(job.stops.size + 1, false)
  for done, number in order {
    invariant every n in 1..is_served.size { order[..done].count_of(n) == Int(is_served[n]) }

    if not (1 <= number <= job.stops.size) or is_served[number] { return none }
    is_served[number] = true
  }

  var unplaced = List<Int>()
  for number in 1..is_served.size {
    invariant every n in 1..is_served.size {
      unplaced.count_of(n) == Int(n < number and not is_served[n])
    }

    if not is_served[number] { unplaced.push(number) }
  }

  unplaced
}

// A van that's partway through its round, and what it has done so far.
type Van { place: Int, free_at: Int, times: List<Int> = [], breaks: List<TakenBreak> = [] }

// Takes each break that the rest of the round has no time for.
fn Van.take_due_breaks(edit self, job: Job, rest: Tail) {
  while @free_at > rest.leave_by(job, @place, @breaks.size) {
    pause = job.breaks[@breaks.size]
    begins = max(@free_at, Int(pause.opens))
    @breaks.push(TakenBreak { at: @place, begins })
    @free_at = begins + pause.seconds
  }
}

fn Van.deliver(edit self, job: Job, number: Int) {
  stop = job.stop(number)
  begins = max(@free_at + job.travel[@place][number], Int(stop.opens))
  @times.push(begins)
  @place = number
  @free_at = begins + stop.service
}
