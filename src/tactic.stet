// The kinds of step that a search takes, and the effort that a step counts as.
//
// Work is counted and not timed, so that it's repeatable. A unit of effort is about one slot tried
// for a stop, and a scan tries one stop in every slot of a route. The figures are rough estimates,
// but they decide which tactic goes next, so changing one changes the rounds that jobs get.
import ./job { Job, max_stops }
import ./route { Route, sound_route_counts_its_stops }

pub type Tactic =
  | small_shake  // cuts a few stops out of the search's route
  | wide_shake   // cuts out whole addresses or villages, since one stop left there saves no driving
  | scouting     // makes small shakes of a scout's route, which is in another district

// What it costs to begin a scan, however short the route is.
const effort_per_scan = 10

// Every step copies a route, puts a few stops back and polishes around them.
const scans_per_step = 40

// To place a stop, a refill may rank it, and then finds its slot and measures the route again.
const scans_per_placed_stop = 3

// The effort of any step that ends with this route. It also scans for each stop that's left out.
pub fn step_effort(job: Job, route: Route) -> Int {
  proved require route.is_sound(job)
  claim never panics
  claim 0 <= result < 1 << 20

  proof sound_route_counts_its_stops(job, route)
  (route.unplaced.size + scans_per_step) * scan_effort(route)
}

// The effort of a step that also had to place this many stops, which may be a whole route's.
pub fn refill_effort(job: Job, route: Route, stops: Int) -> Int {
  proved require route.is_sound(job), 0 <= stops <= max_stops
  claim never panics

  step_effort(job, route) + stops * scans_per_placed_stop * scan_effort(route)
}

inline fn scan_effort(route: Route) -> Int { route.order().size + effort_per_scan }
