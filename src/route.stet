// The search's working copy of a round, and the changes that it can make. Each change keeps every
// window, or else isn't made.
part proofs/route

import random
import ./job { Job, Seconds, depot }
import ./round { is_good_order, leaves_no_room }
import ./stretch { Stretch, can_visit, join, span, span_agrees_with_driving, spans_join }
import ./timetable { Timetable, can_skip_is_exact, has_room_is_exact }
import ./timing { back_at }

const longest_move = 3  // Up to this many stops in a row are moved together.

pub type Route {
  places: List<Int>,             // the stops in order, with the depot at both ends
  heads: List<Stretch>,          // heads[i] covers places[..=i]
  tails: List<Stretch>,          // tails[i] covers places[i..]
  timetable: Timetable? = none,  // none if the job has no breaks
  pub readonly unplaced: List<Int>,

  // In choosing a slot, a move or a reversal, it counts for nothing to be back before this. Only
  // `draft` sets it, so it stays the same for that route and its copies.
  pub readonly soon_enough: Int = 0,
}

// What the search keeps low. A late window often fixes when the van gets back, whatever comes
// before it. So less work breaks the tie, and that makes room for later changes.
pub data Cost is Ordered { back_at: Int, busy: Int }

// A position in `places` that a change involves, and what the route would cost afterward.
data Choice { at: Int, cost: Cost }

// The van can keep to it, and each stop is either in it or unplaced, just once.
pub spec fn Route.is_sound(self, job: Job) -> Bool {
  @is_on_time(job) and @keeps_breaks(job) and lists_each_stop_once(job, @places, @unplaced)
}

pub spec fn Route.is_full(self, job: Job) -> Bool {
  every stop in @unplaced { fits_nowhere(job, @places, stop) }
}

// Builds a first route, trying the stops whose windows close soonest first.
pub fn Route.new(job: Job) -> Route {
  claim never panics
  claim result.is_sound(job) and result.is_full(job)

  stops = List.filled_by(job.stops.size, i => i + 1)
  prove stops == range_list(1, job.stops.size + 1)
  unplaced = stops.sorted_by(stop => job.stop(stop).closes)
  proof numbers_are_listed_once(job.stops.size)

  var route = Route { places: [depot, depot], heads: [], tails: [], unplaced }
  route.measure(job)
  route.fill(job)
  route
}

// Returns a copy to make changes in, with its own `soon_enough`.
pub fn Route.draft(self, soon_enough: Int) -> Route { Route { ..self, soon_enough } }

pub fn Route.order(self) -> [Int] { @places[1..@places.size - 1] }

// The travel time to each stop in `order`, and then back to the depot.
pub fn Route.legs(self, job: Job) -> List<Seconds> {
  proved require @is_sound(job)
  claim never panics
  claim result.size == @order().size + 1

  List.filled_by(@places.size - 1, at => job.travel[@places[at]][@places[at + 1]])
}

pub fn Route.cost(self) -> Cost {
  cost = Cost { back_at: @tails[0].earliest_end, busy: @tails[0].busy }
  if @timetable is some(times) { Cost { ..cost, back_at: times.back_at } } else { cost }
}

inline fn Route.cost_of_choice(self, whole: Stretch) -> Cost {
  Cost { back_at: max(whole.earliest_end, @soon_enough), busy: whole.busy }
}

// Works out `heads`, `tails` and `timetable` again after `places` has changed.
fn Route.measure(edit self, job: Job) {
  proved require is_tour(job, @places), has_time_for_breaks(job, @places)
  claim never panics
  claim @is_on_time(job) and @keeps_breaks(job)
  claim @places == old @places and @unplaced == old @unplaced

  last = @places.size - 1
  @heads = List.filled(last + 1, stretch.at_depot(job))
  @tails = List.filled(last + 1, stretch.at_depot(job))
  prove @places[..1] == [depot] and @places[last..] == [depot]
  for at in 1..last {
    invariant every i in 0..at { @heads[i].covers(job, @places[..i + 1]) }

    proof run_grows(job, @places, 0, at + 1)
    @heads[at] = joined(job, @heads[at - 1], @visit(job, at))
  }

  for at in reverse 1..last {
    invariant every i in at..last + 1 { @tails[i].covers(job, @places[i..]) }

    proof run_grows(job, @places, at, last + 1)
    @tails[at] = joined(job, @visit(job, at), @tails[at + 1])
  }

  proof run_grows(job, @places, 0, last + 1)
  @tails[0] = joined(job, @heads[0], @tails[1])
  @heads[last] = @tails[0]
  @timetable = if job.breaks.is_empty() {
    none
  } else {
    Timetable.of(job, @order()) else panic("every change leaves room for the breaks")
  }
}

inline fn joined(job: Job, first: Stretch, second: Stretch) -> Stretch {
  proved require join(job, first.as_span(), second.as_span()).is_possible

  first.then(job, second) else panic("every change keeps the windows")
}

inline fn Route.visit(self, job: Job, at: Int) -> Stretch { stretch.visiting(job, @places[at]) }

// Returns the cheaper of `best` and the route that these three parts make.
inline fn Route.cheaper(
  self,
  job: Job,
  best: Choice?,
  at: Int,
  head: Stretch,
  middle: Stretch,
  tail: Stretch,
) -> Choice? {
  front = head.then(job, middle) else return best
  cost = @cost_of_choice(front.then(job, tail) else return best)
  if best is some(choice) and choice.cost <= cost { best } else { Choice { at, cost } }
}

// Only a slot with room for the breaks is chosen, but the costs leave them out. Exact costs would
// make each step several times slower, and a large job's rounds worse. The search judges the whole
// route with its breaks afterward.
fn Route.cheapest_slot(self, job: Job, stop: Int) -> Choice? {
  proved require @is_on_time(job), @keeps_breaks(job), 1 <= stop <= job.stops.size
  claim never panics
  claim if result is some(slot) {
    1 <= slot.at < @places.size and can_drive(job, inserted(@places, slot.at, stop))
  }

  claim if result is some(slot) { slot.cost.busy >= 0 }
  claim if result is none { fits_nowhere(job, @places, stop) }

  // Each call gets its own copy of the loop, so that a job with no breaks pays nothing for them.
  if job.breaks.is_empty() {
    @scan_slots(job, stop, has_breaks: false)
  } else {
    @scan_slots(job, stop, has_breaks: true)
  }
}

inline fn Route.scan_slots(self, job: Job, stop: Int, has_breaks: Bool) -> Choice? {
  proved require @is_on_time(job), 1 <= stop <= job.stops.size
  proved require @keeps_breaks(job), has_breaks or job.breaks.is_empty()
  claim never panics
  claim if result is some(slot) {
    1 <= slot.at < @places.size and can_drive(job, inserted(@places, slot.at, stop))
  }

  claim if result is some(slot) { slot.cost.busy >= 0 }
  claim if result is none { fits_nowhere(job, @places, stop) }

  visit = stretch.visiting(job, stop)
  var best: Choice? = none
  for at in 1..@places.size {
    invariant if best is some(slot) {
      1 <= slot.at < at and can_drive(job, inserted(@places, slot.at, stop))
    }

    invariant if best is some(slot) { slot.cost.busy >= 0 }
    invariant if best is none {
      every tried in 1..at { not can_drive(job, inserted(@places, tried, stop)) }
    }

    proof three_join(job, @places[..at], [stop], @places[at..])

    if @heads[at - 1].earliest_end > visit.latest_start {
      prove every later in at..@places.size {
        not can_visit(job, inserted(@places, later, stop))
      } by {
        too_late_from_here_on(job, @places, at, later, stop)
      }

      break
    }

    if @tails[at].latest_start < visit.earliest_end { continue }
    if has_breaks and not @keeps_breaks_with(job, at, stop) { continue }
    best = @cheaper(job, best, at, @heads[at - 1], visit, @tails[at])
  }

  best
}

// Whether the driver could still have the breaks, if this stop went in at `at`.
inline fn Route.keeps_breaks_with(self, job: Job, at: Int, stop: Int) -> Bool {
  proved require @keeps_breaks(job), 1 <= at < @places.size, job.has_stop(stop)
  claim never panics
  claim result == has_time_for_breaks(job, inserted(@places, at, stop))

  times = @timetable else return true
  proof timetable_judges_slot(job, times, @places, at, stop)
  times.has_room(job, at - 1, stop)
}

// Slots in unplaced stops, in their order, until none fits. A detour can be quicker than the direct
// way, so a stop that didn't fit is tried again once another has gone in.
pub fn Route.fill(edit self, job: Job) {
  proved require @is_sound(job)
  claim never panics
  claim @is_sound(job) and @is_full(job)

  loop {
    invariant @is_sound(job)

    waiting = replace(edit @unplaced, [])
    for done, stop in waiting {
      invariant @is_on_time(job) and @keeps_breaks(job)
      invariant lists_each_stop_once(job, @places, @unplaced + waiting[done..])
      invariant if @unplaced.size == done { @is_full(job) }

      if @cheapest_slot(job, stop) is some(slot) {
        @places.insert(slot.at, stop)
        @measure(job)
      } else {
        @unplaced.push(stop)
      }
    }

    if @unplaced.size == waiting.size { return }
  }
}

// Makes each change that lowers the cost and begins at this stop or just after it. It does nothing
// for a stop that's unplaced.
pub fn Route.improve_around(edit self, job: Job, stop: Int) {
  proved require @is_sound(job), stop != depot
  claim never panics
  claim @is_sound(job)

  for length in 1..=longest_move { @move_run(job, @places.find(stop) else return, length) }
  for offset in 0..=1 {
    @reverse_from(job, (@places.find(stop) else return) + offset)
  }
}

// Moves the `length` stops that begin at `from` to the best place for them, if that's cheaper.
fn Route.move_run(edit self, job: Job, from: Int, length: Int) {
  proved require @is_sound(job), 1 <= from <= @places.size, 1 <= length <= longest_move
  claim never panics
  claim @is_sound(job)

  end = from + length
  if end >= @places.size { return }

  var run = @visit(job, from)
  prove @places[from..from + 1] == [@places[from]]
  for at in from + 1..end {
    invariant run.covers(job, @places[from..at])

    proof run_grows(job, @places, from, at + 1)
    run = joined(job, run, @visit(job, at))
  }

  var best: Choice? = none, head = @heads[from - 1], tail = @tails[end]
  for at in end..@places.size - 1 {
    invariant head.covers(job, @places[..from] + @places[end..at])
    invariant if best is some(choice) { can_move(job, @places, from, end, choice.at) }

    prove @places[..from] + @places[end..at + 1]
      == @places[..from] + @places[end..at] + [@places[at]]
    proof spans_join(job, @places[..from] + @places[end..at], [@places[at]])
    proof three_join(
      job,
      @places[..from] + @places[end..at + 1],
      @places[from..end],
      @places[at + 1..],
    )

    head = head.then(job, @visit(job, at)) else break
    if head.earliest_end > run.latest_start { break }
    best = @cheaper(job, best, at, head, run, @tails[at + 1])
  }

  for at in reverse 1..from {
    invariant tail.covers(job, @places[at..from] + @places[end..])
    invariant if best is some(choice) { can_move(job, @places, from, end, choice.at) }

    prove @places[at..from] + @places[end..]
      == [@places[at]] + (@places[at + 1..from] + @places[end..])
    proof spans_join(job, [@places[at]], @places[at + 1..from] + @places[end..])
    proof three_join(job, @places[..at], @places[from..end], @places[at..from] + @places[end..])

    tail = @visit(job, at).then(job, tail) else break
    if tail.latest_start < run.earliest_end { break }
    best = @cheaper(job, best, at, @heads[at - 1], run, tail)
  }

  Choice { at: passed, cost } = @gain(best) else return
  var places = copy @places
  if passed < from {
    swap_parts(edit places[passed..end], from - passed)
  } else {
    swap_parts(edit places[from..passed + 1], length)
  }

  prove places == moved(@places, from, end, passed)
  @rearrange(job, places, cost.busy)
}

// Puts the first `count` items after the others.
fn swap_parts(edit items: [Int], count: Int) {
  claim items == (old items)[count..] + (old items)[..count]

  items[..count].reverse()
  items[count..].reverse()
  items.reverse()
}

// Reverses the best stretch that begins at `from`, if that's cheaper.
fn Route.reverse_from(edit self, job: Job, from: Int) {
  proved require @is_sound(job), from >= 1
  claim never panics
  claim @is_sound(job)

  if from >= @places.size - 1 { return }

  var best: Choice? = none, reversed = @visit(job, from)
  prove @places[from..from + 1].reversed() == [@places[from]]
  for at in from + 1..@places.size - 1 {
    invariant reversed.covers(job, @places[from..at].reversed())
    invariant if best is some(choice) {
      from < choice.at < at and can_visit(job, turned(@places, from, choice.at))
    }

    prove @places[from..at + 1].reversed() == [@places[at]] + @places[from..at].reversed()
    proof spans_join(job, [@places[at]], @places[from..at].reversed())
    proof three_join(job, @places[..from], @places[from..at + 1].reversed(), @places[at + 1..])

    reversed = @visit(job, at).then(job, reversed) else break
    best = @cheaper(job, best, at, @heads[from - 1], reversed, @tails[at + 1])
  }

  Choice { at: last, cost } = @gain(best) else return
  var places = copy @places
  places[from..last + 1].reverse()
  prove places == turned(@places, from, last)
  @rearrange(job, places, cost.busy)
}

// Returns the choice if it's cheaper than the route as it stands, leaving the breaks out of both.
fn Route.gain(self, choice: Choice?) -> Choice? {
  if choice is some(found) and found.cost < @cost_of_choice(@tails[0]) { found } else { none }
}

// Changes to an order that's cheaper without breaks, unless the breaks would undo that gain.
fn Route.rearrange(edit self, job: Job, take places: List<Int>, busy: Int) {
  proved require @is_sound(job), is_tour(job, places), lists_each_stop_once(job, places, @unplaced)
  claim never panics
  claim @is_sound(job)

  if @timetable is not none {
    back = timing.soonest_back(job, places[1..places.size - 1]) else return
    cost = Cost { back_at: back, busy }
    if cost >= @cost() { return }
  }

  @places = places
  @measure(job)
}

// Takes out the `length` stops that begin at index `from` of `order`. It leaves them in if the van
// would be late without them, as it can be when they're a short cut.
pub fn Route.take_out(edit self, job: Job, from: Int, length: Int) {
  proved require @is_sound(job), from >= 0, length >= 1, from + length <= @order().size
  claim never panics
  claim @is_sound(job) and @order().size <= (old self).order().size

  if @heads[from].then(job, @tails[from + length + 1]) is none { return }
  if @timetable is some(times) {
    proof timetable_judges_cut(job, times, @places, from, from + length)
    if not times.can_skip(job, from, from + length) { return }
  }

  proof spans_join(job, @places[..from + 1], @places[from + length + 1..])
  @unplaced.extend(@places[from + 1..from + length + 1])
  @places.remove_range(from + 1, from + length + 1)
  @measure(job)
}

// Tries one unplaced stop in one slot, both picked at random, and leaves it there if it fits.
pub fn Route.try_any_slot(edit self, job: Job, edit rng: random.Rng) {
  proved require @is_sound(job)
  claim never panics
  claim @is_sound(job)

  if @unplaced.is_empty() { return }

  which = rng.below(@unplaced.size)
  stop = @unplaced[which]
  prove job.has_stop(stop)
  at = rng.between(1, @places.size - 1)
  front = @heads[at - 1].then(job, stretch.visiting(job, stop)) else return
  if front.then(job, @tails[at]) is none { return }
  if not @keeps_breaks_with(job, at, stop) { return }

  proof three_join(job, @places[..at], [stop], @places[at..])
  @places.insert(at, @unplaced.remove(which))
  @measure(job)
}

// Fills the route with the stops that are nearest to `center` first.
pub fn Route.fill_around(edit self, job: Job, center: Int) {
  proved require @is_sound(job), job.has_stop(center)
  claim never panics
  claim @is_sound(job) and @is_full(job)

  distances = job.travel[center]
  @unplaced = @unplaced.sorted_by(stop => distances[stop])
  @fill(job)
}

// Fills the route in a random order, or else roughly with the cheapest stops first. The first finds
// room for awkward stops, and the second serves more of them when they can't all fit.
pub fn Route.refill(edit self, job: Job, edit rng: random.Rng) {
  proved require @is_sound(job)
  claim never panics
  claim @is_sound(job)

  rng.shuffle(edit @unplaced)
  prove @tails.size > 0 and @tails[0].busy >= 0
  if rng.chance(0.5) {
    var ranked = List<(F64, Int)>()
    for done, stop in @unplaced {
      invariant ranked.map(((_, each)) => each) == @unplaced[..done]

      slot = @cheapest_slot(job, stop)
      extra = if slot is some(found) {
        F64(found.cost.busy - @cost().busy)
      } else {
        F64.max_value()
      }

      ranked.push((extra * (0.5 + 0.5 * rng.float()), stop))
    }

    @unplaced = ranked.sorted_by(((extra, _)) => extra).map(((_, stop)) => stop)
  }

  @fill(job)
}
