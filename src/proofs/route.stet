// What a route's changes rely on, and the lemmas that cut a list of places up and put it together.
part of route

// The van can go round these places, from the depot and back to it.
spec fn is_tour(job: Job, places: [Int]) -> Bool {
  places.size >= 2
    and places[0] == depot
    and places[places.size - 1] == depot
    and (every at in 1..places.size - 1 { 1 <= places[at] <= job.stops.size })
    and can_visit(job, places)
}

// The van can keep to it, and its heads and tails are up to date.
spec fn Route.is_on_time(self, job: Job) -> Bool {
  is_tour(job, @places)
    and @heads.size == @places.size
    and @tails.size == @places.size
    and (every i, head in @heads { head.covers(job, @places[..i + 1]) })
    and every i, tail in @tails { tail.covers(job, @places[i..]) }
}

spec fn inner(places: [Int]) -> [Int] {
  if places.size < 2 { [] } else { places[1..places.size - 1] }
}

// It has a timetable just if the job has breaks, and that's up to date.
spec fn Route.keeps_breaks(self, job: Job) -> Bool {
  times = @timetable else return job.breaks.is_empty()
  not job.breaks.is_empty() and times.is_for(job, inner(@places))
}

spec fn has_time_for_breaks(job: Job, places: [Int]) -> Bool {
  job.breaks.is_empty() or back_at(job, inner(places)) is not none
}

spec fn can_drive(job: Job, places: [Int]) -> Bool {
  can_visit(job, places) and has_time_for_breaks(job, places)
}

proof fn timetable_judges_slot(job: Job, times: Timetable, places: [Int], at: Int, stop: Int) {
  require times.is_for(job, inner(places)), 1 <= at < places.size, job.has_stop(stop)
  claim times.has_room(job, at - 1, stop)
    == (back_at(job, inner(inserted(places, at, stop))) is not none)

  has_room_is_exact(job, times, inner(places), at - 1, stop)
}

proof fn timetable_judges_cut(job: Job, times: Timetable, places: [Int], from: Int, end: Int) {
  require times.is_for(job, inner(places)), 0 <= from <= end < places.size - 1
  claim times.can_skip(job, from, end)
    == (back_at(job, inner(places[..from + 1] + places[end + 1..])) is not none)

  order = inner(places)
  can_skip_is_exact(job, times, order, from, end)
}

// The depot is there twice, and nothing else is but the job's stops.
spec fn lists_each_stop_once(job: Job, places: [Int], unplaced: [Int]) -> Bool {
  every place: Int {
    places.count_of(place) + unplaced.count_of(place)
      == if place == depot { 2 } else { Int(1 <= place <= job.stops.size) }
  }
}

proof fn numbers_are_listed_once(count: Int) {
  require count >= 0
  claim every n: Int { range_list(1, count + 1).count_of(n) == Int(1 <= n <= count) }

  if count > 0 { numbers_are_listed_once(count - 1) }
}

pub proof fn sound_route_has_good_order(job: Job, route: Route) {
  require route.is_sound(job)
  claim is_good_order(job, route.order())

  order = route.order()
  span_agrees_with_driving(job, order)
}

pub proof fn sound_route_knows_its_time(job: Job, route: Route) {
  require route.is_sound(job)
  claim back_at(job, route.order()) == route.cost().back_at

  order = route.order()
  span_agrees_with_driving(job, order)
}

pub proof fn sound_route_counts_its_stops(job: Job, route: Route) {
  require route.is_sound(job)
  claim route.order().size + route.unplaced.size == job.stops.size

  numbers_are_listed_once(job.stops.size)
  prove is_permutation(
    route.places + route.unplaced,
    [depot, depot] + range_list(1, job.stops.size + 1),
  )
}

proof fn splits(job: Job, places: [Int], at: Int) {
  require 0 < at < places.size
  claim span(job, places) == join(job, span(job, places[..at]), span(job, places[at..]))
}

// Any run of a possible tour is possible, and can be built up from either end.
proof fn run_grows(job: Job, places: [Int], from: Int, end: Int) {
  require can_visit(job, places), 0 <= from, from + 1 < end <= places.size
  claim can_visit(job, places[from..end])
  claim span(job, places[from..end])
    == join(job, span(job, places[from..end - 1]), span(job, [places[end - 1]]))
  claim span(job, places[from..end])
    == join(job, span(job, [places[from]]), span(job, places[from + 1..end]))

  if end < places.size { splits(job, places, end) } else { prove places[..end] == places }
  if from > 0 { splits(job, places[..end], from) }
  spans_join(job, places[from..end - 1], [places[end - 1]])
}

proof fn three_join(job: Job, head: [Int], middle: [Int], tail: [Int]) {
  require head.size > 0, middle.size > 0, tail.size > 0
  claim span(job, head + middle + tail)
    == join(job, join(job, span(job, head), span(job, middle)), span(job, tail))

  spans_join(job, head, middle)
}

spec fn inserted(places: [Int], at: Int, stop: Int) -> [Int] {
  places[..at] + [stop] + places[at..]
}

spec fn fits_nowhere(job: Job, places: [Int], stop: Int) -> Bool {
  every at in 1..places.size { not can_drive(job, inserted(places, at, stop)) }
}

// Once the van can't leave a place before a window closes, it can't leave any later place in time.
proof fn too_late_from_here_on(job: Job, places: [Int], at: Int, later: Int, stop: Int) {
  require 1 <= at <= later < places.size
  require span(job, places[..at]).earliest_end > span(job, [stop]).latest_start
  claim not can_visit(job, inserted(places, later, stop))

  if at < later { splits(job, places[..later], at) }
  three_join(job, places[..later], [stop], places[later..])
}

pub proof fn full_route_leaves_no_room(job: Job, route: Route) {
  require route.is_sound(job), route.is_full(job)
  claim leaves_no_room(job, route.order())

  order = route.order()
  prove every stop in 1..=job.stops.size {
    every at in 0..=order.size {
      order.has(stop) or back_at(job, order[..at] + [stop] + order[at..]) is none
    }
  } by {
    left_out_stop_makes_it_late(job, route, stop, at)
  }
}

proof fn left_out_stop_makes_it_late(job: Job, route: Route, stop: Int, at: Int) {
  require route.is_sound(job), route.is_full(job)
  require 1 <= stop <= job.stops.size, 0 <= at <= route.order().size
  claim route.order().has(stop)
    or back_at(job, route.order()[..at] + [stop] + route.order()[at..]) is none

  order = route.order()
  longer = order[..at] + [stop] + order[at..]
  prove inserted(route.places, at + 1, stop) == [depot] + longer + [depot]
  prove inner(inserted(route.places, at + 1, stop)) == longer
  span_agrees_with_driving(job, longer)
  if not order.has(stop) { prove route.unplaced.count_of(stop) == 1 }
}

// The run from `from` up to `end` has gone past the place at `passed`.
spec fn moved(places: [Int], from: Int, end: Int, passed: Int) -> [Int] {
  if passed < from {
    places[..passed] + places[from..end] + (places[passed..from] + places[end..])
  } else {
    places[..from] + places[end..passed + 1] + places[from..end] + places[passed + 1..]
  }
}

spec fn can_move(job: Job, places: [Int], from: Int, end: Int, passed: Int) -> Bool {
  (1 <= passed < from or end <= passed < places.size - 1)
    and can_visit(job, moved(places, from, end, passed))
}

spec fn turned(places: [Int], from: Int, last: Int) -> [Int] {
  places[..from] + places[from..last + 1].reversed() + places[last + 1..]
}
