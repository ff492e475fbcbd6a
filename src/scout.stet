// Looks for a better district. No shake gets there from the search's own route, since a few stops
// in another district are never worth the drive. And a new route can't be judged at first sight
// against one that has long been polished, so a scout works on its own for a while.
import random
import ./job { Job }
import ./route { Route }
import ./shake { shake }

// A new route is worth working on if its new stops come to one in this many of the search's own.
const worthwhile = 3

pub type Scout { pub readonly route: Route, patience: Size, idle_steps: Size = 0 }

pub spec fn Scout.is_for(self, job: Job) -> Bool { @route.is_sound(job) and @route.is_full(job) }

// Builds a new route around one of the stops that `home` leaves out. The scout gives up on it after
// `patience` steps without serving more stops, or at once if it's much like `home`. It takes
// over `home`'s `soon_enough` and keeps that to the end, whatever the search aims at meanwhile.
pub fn Scout.new(job: Job, home: Route, patience: Size, edit rng: random.Rng) -> Scout {
  proved require home.is_sound(job), not home.unplaced.is_empty()
  claim never panics
  claim result.is_for(job)

  var route = home.draft(home.soon_enough)
  if not home.order().is_empty() { route.take_out(job, 0, home.order().size) }
  route.fill_around(job, home.unplaced[rng.below(home.unplaced.size)])
  new_stops = route.order().count(stop => home.unplaced.has(stop))
  Scout { route, patience: if new_stops > home.order().size / worthwhile { patience } else { 0 } }
}

pub fn Scout.has_given_up(self) -> Bool { @idle_steps >= @patience }

// Shakes the route, and keeps the result unless it's worse.
pub fn Scout.step(edit self, job: Job, edit rng: random.Rng) {
  proved require @is_for(job), not @has_given_up()
  claim never panics
  claim @is_for(job)

  var trial = copy @route
  _ = shake(job, edit trial, :scouting, random_slots: 0, edit rng)
  @idle_steps = if trial.unplaced.size < @route.unplaced.size { 0 } else { @idle_steps + 1 }
  if (trial.unplaced.size, trial.cost()) <= (@route.unplaced.size, @route.cost()) { @route = trial }
}
