// Looks for better and better routes for one job, a slice of work at a time. Most steps give the
// current route a small shake. Some of the work goes to wide ones, and to scouting other districts.
import random
import ./job { Job }
import ./round { driving_of, is_better, is_fit_to_send, road_time }
import ./route {
  Route, full_route_leaves_no_room, sound_route_counts_its_stops, sound_route_has_good_order,
  sound_route_knows_its_time,
}
import ./scout { Scout }
import ./shake { shake }
import ./tactic { Tactic, refill_effort, step_effort }
import ./timing { back_at }

const most_random_slots = 4
const random_slot_chance = 0.3
const cooling_steps_per_stop = 30

// For each pair of stops, the steps without an update after which a search is stuck, and the
// fruitless steps after which it gives up.
const stuck_after = 20
const patience = 30

// In the units of tactic.stet.
const slice_effort = 400_000

// A step takes about this many times as long if the job has breaks.
const slowdown_with_breaks = 3

// Small shakes get this many times the effort of each other tactic, as those gain little in an even
// town.
const small_shakes_share = 10

// The steps without an update after which a search sends out scouts.
const scout_after = 30

// A scout's patience starts at this many steps, and grows by one for each so many of the search's.
const scout_patience = 20
const steps_per_scout_patience = 256

// A route to consider, and the effort that it took to make.
data Trial { route: Route, effort: Int }

pub type Search {
  current: Route,  // where the next step starts, which may be worse than the best so far
  scout: Scout? = none,
  best: Rank,
  effort: [Size; 3] = [0; 3],  // what has gone into each Tactic
  rng: random.Rng,
  pub readonly steps: Size = 0,
  steps_since_update: Size = 0,  // since it last served more stops or got the van back sooner
  fruitless_steps: Size = 0,     // since it last did that or saved any driving
}

// What the caller cares about. Less is better.
data Rank is Ordered { unplaced: Int, back_at: Int, driving: Int }

fn rank(job: Job, route: Route) -> Rank {
  proved require route.is_sound(job)
  claim never panics
  claim result.unplaced == job.stops.size - route.order().size
  claim back_at(job, route.order()) == result.back_at
  claim result.driving == road_time(job, route.order())

  proof sound_route_has_good_order(job, route)
  proof sound_route_knows_its_time(job, route)
  proof sound_route_counts_its_stops(job, route)
  driving = driving_of(job, route.order())
  Rank { unplaced: route.unplaced.size, back_at: route.cost().back_at, driving }
}

// So the search and the call agree on which of two rounds is better.
pub proof fn ranks_are_right(job: Job, route: Route, other: Route) {
  require route.is_sound(job), other.is_sound(job)
  claim (rank(job, route) < rank(job, other)) == is_better(job, route.order(), other.order())
}

pub spec fn Search.is_for(self, job: Job) -> Bool {
  @current.is_sound(job) and if @scout is some(scout) { scout.is_for(job) }
}

// The seed is fixed, so a job always gets the same rounds in the same order.
pub fn Search.new(job: Job) -> Search {
  claim never panics
  claim result.is_for(job) and is_fit_to_send(job, result.order())

  first = Route.new(job)
  proof full_route_leaves_no_room(job, first)
  Search { current: first, best: rank(job, first), rng: random.new(0) }
}

pub fn Search.order(self) -> [Int] { @current.order() }

// Searches for a millisecond or two. Returns each order that's better than all before it.
pub fn Search.run_slice(edit self, job: Job) -> List<List<Int>> {
  proved require @is_for(job)
  claim never panics except [Search.run_slice, Search.step]  // They count effort and steps.
  claim @is_for(job) and every order in result { is_fit_to_send(job, order) }

  slowdown = if job.breaks.is_empty() { 1 } else { slowdown_with_breaks }
  limit = @total_effort() + slice_effort / slowdown
  var found = List<List<Int>>()
  while @total_effort() < limit and not @is_exhausted(job) {
    if @step(job) is some(order) { found.push(order) }
  }

  found
}

inline fn Search.effort_on(self, tactic: Tactic) -> Size { @effort[Int(tactic)] }

inline fn Search.total_effort(self) -> Int {
  @effort_on(:small_shake) + @effort_on(:wide_shake) + @effort_on(:scouting)
}

// Tries one more route, and returns its order if it's the best so far.
fn Search.step(edit self, job: Job) -> List<Int>? {
  proved require @is_for(job), job.stops.size > 0
  claim never panics except [Search.step]
  claim @is_for(job) and if result is some(order) { is_fit_to_send(job, order) }

  tactic = @next_tactic()
  Trial { route: trial, effort } = @trial(job, tactic)
  @effort[Int(tactic)] += effort

  // These turn what's known of a route into what's promised of its order.
  proof sound_route_has_good_order(job, trial)
  proof full_route_leaves_no_room(job, trial)

  @steps += 1
  @steps_since_update += 1
  @fruitless_steps += 1
  var found: List<Int>? = none
  ranked = rank(job, trial)
  if ranked < @best {
    if ranked.unplaced < @best.unplaced or ranked.back_at < @best.back_at {
      @steps_since_update = 0
    }

    @best = ranked
    @fruitless_steps = 0
    found = trial.order()
  }

  if @moves_on_to(job, trial) { @current = trial }
  found
}

// Whether it has gone so long without a better round that more time would be wasted.
pub fn Search.is_exhausted(self, job: Job) -> Bool {
  @fruitless_steps >= patience * job.stops.size * job.stops.size
}

fn Search.is_stuck(self, job: Job) -> Bool {
  @steps_since_update >= stuck_after * job.stops.size * job.stops.size
}

fn cooling_steps(job: Job) -> Int { cooling_steps_per_stop * job.stops.size }

// Short deliveries and time in hand make room for more stops, so the search usually favors them,
// even if they take more driving. Once that stops paying, every other cooling is for less driving.
fn Search.aims_at_driving(self, job: Job) -> Bool {
  cycle = cooling_steps(job)
  @steps_since_update >= cycle and (@steps / cycle) % 2 == 1
}

// For the next shake, which chooses its changes by their costs without breaks. If a break settles
// when the van gets back, that would spend driving on time that the van only waits away.
fn Search.soon_enough(self, job: Job) -> Int {
  if not job.breaks.is_empty() and @aims_at_driving(job) { @best.back_at } else { 0 }
}

// Scouts wait until updates slow down. Before that, one in the search's own district could take
// over just by its head start, and end up with fewer stops.
fn Search.next_tactic(self) -> Tactic {
  share = @effort_on(:small_shake) / small_shakes_share
  may_scout = @steps_since_update >= scout_after and not @current.unplaced.is_empty()
  if may_scout and @effort_on(:scouting) < share {
    :scouting
  } else if @effort_on(:wide_shake) < share {
    :wide_shake
  } else {
    :small_shake
  }
}

fn Search.trial(edit self, job: Job, tactic: Tactic) -> Trial {
  proved require @is_for(job), job.stops.size > 0, tactic == @next_tactic()
  claim never panics
  claim result.route.is_sound(job) and result.route.is_full(job) and @is_for(job)

  match tactic {
    :small_shake => @small_shake(job)
    :wide_shake => @wide_shake(job)
    :scouting => @scouted(job)
  }
}

// A refill puts each stop in its cheapest slot, and some rounds can't be reached that way. Trying
// other slots mostly wastes the step, so here it's the last resort. A slot's cost leaves the breaks
// out, so with those it can take several stops that are out of their cheapest slots.
fn Search.small_shake(edit self, job: Job) -> Trial {
  proved require @is_for(job), job.stops.size > 0
  claim never panics
  claim result.route.is_sound(job) and result.route.is_full(job) and @is_for(job)

  var random_slots = 0
  if @is_stuck(job) {
    random_slots = if job.breaks.is_empty() { 1 } else { @rng.between(1, most_random_slots) }
  }

  var route = @current.draft(@soon_enough(job))
  _ = shake(job, edit route, :small_shake, random_slots, edit @rng)
  effort = step_effort(job, route)
  Trial { route, effort }
}

fn Search.wide_shake(edit self, job: Job) -> Trial {
  proved require @is_for(job), job.stops.size > 0
  claim never panics
  claim result.route.is_sound(job) and result.route.is_full(job) and @is_for(job)

  var random_slots = 0
  if @rng.chance(random_slot_chance) { random_slots = @rng.between(1, most_random_slots) }

  var route = @current.draft(@soon_enough(job))
  proof sound_route_counts_its_stops(job, route)
  cut_out = shake(job, edit route, :wide_shake, random_slots, edit @rng)
  effort = refill_effort(job, route, cut_out)
  Trial { route, effort }
}

// Returns the scout's route after one more step, or a new scout's. Later scouts are more patient,
// so that more time can tell apart districts that are nearly as good as each other.
fn Search.scouted(edit self, job: Job) -> Trial {
  proved require @is_for(job), not @current.unplaced.is_empty()
  claim never panics
  claim result.route.is_sound(job) and result.route.is_full(job) and @is_for(job)

  if edit @scout is some(scout) and not scout.has_given_up() {
    scout.step(job, edit @rng)
    return Trial { route: scout.route, effort: step_effort(job, scout.route) }
  }

  scout = Scout.new(job, @current, scout_patience + @steps / steps_per_scout_patience, edit @rng)
  @scout = scout
  proof sound_route_counts_its_stops(job, scout.route)
  Trial { route: scout.route, effort: refill_effort(job, scout.route, scout.route.order().size) }
}

// Simulated annealing: a trial may be worse by up to the time that an average stop takes. That
// allowance shrinks to nothing and then starts again, since the call may be accepted at any moment.
fn Search.moves_on_to(edit self, job: Job, trial: Route) -> Bool {
  proved require @is_for(job), trial.is_sound(job), job.stops.size > 0
  claim never panics
  claim identical(@current, old @current) and identical(@scout, old @scout)

  if trial.unplaced.size != @current.unplaced.size {
    return trial.unplaced.size < @current.unplaced.size
  }

  (was, now) = (@current.cost(), trial.cost())
  extra_work = if @aims_at_driving(job) {
    rank(job, trial).driving - rank(job, @current).driving
  } else {
    now.busy - was.busy
  }

  loss = now.back_at - was.back_at + extra_work
  cycle = cooling_steps(job)
  heat = 1.0 - F64(@steps % cycle) / F64(cycle)
  F64(loss) <= heat * @rng.float() * F64(was.busy) / F64(trial.order().size + 1)
}
