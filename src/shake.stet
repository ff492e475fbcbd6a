// Moves and reversals alone soon get stuck. A shake takes some stops out of a route, and then puts
// back whichever fit, wherever they now fit best.
import random
import ./job { Job, Seconds }
import ./route { Route }
import ./tactic { Tactic }

const longest_small_cut = 10

data Cut { from: Int, length: Int }

// Cuts out up to three stretches, refills the route and polishes it. Before the refill, it tries
// `random_slots` stops in slots that may not be their cheapest. Returns how many it cut out.
pub fn shake(
  job: Job,
  edit route: Route,
  tactic: Tactic,
  random_slots: Int,
  edit rng: random.Rng,
) -> Int {
  proved require route.is_sound(job)
  claim never panics
  claim route.is_sound(job) and route.is_full(job)
  claim 0 <= result <= (old route).order().size

  served = route.order().size
  var touched = List<Int>()
  for _ in 0..=rng.below(3) {
    if route.order().is_empty() { break }
    Cut { from, length } = match tactic {
      :small_shake | :scouting => small_cut(route.order().size, edit rng)
      :wide_shake => wide_cut(route.legs(job), edit rng)
    }

    touched.push(route.order()[from])
    route.take_out(job, from, length)
  }

  cut_out = served - route.order().size
  for _ in 0..random_slots { route.try_any_slot(job, edit rng) }
  route.refill(job, edit rng)
  for stop in touched { route.improve_around(job, stop) }

  route.fill(job)
  cut_out
}

fn small_cut(stops: Size, edit rng: random.Rng) -> Cut {
  proved require stops > 0
  claim never panics
  claim result.from >= 0 and result.length >= 1 and result.from + result.length <= stops

  length = rng.between(1, min(stops, rng.between(1, longest_small_cut)))
  Cut { from: rng.between(0, stops - length), length }
}

// Cuts at two legs, each picked in proportion to its length, and the second more often near the
// first. Every leg counts a second more, since all of them may take no time.
fn wide_cut(legs: [Seconds], edit rng: random.Rng) -> Cut {
  proved require legs.size >= 2
  claim never panics
  claim result.from >= 0 and result.length >= 1 and result.from + result.length < legs.size

  lengths = legs.map(leg => F64(leg) + 1.0)
  from = pick(lengths[..legs.size - 1], edit rng)
  var odds = copy lengths[from + 1..], so_far = lengths[from]
  for edit chance in odds {
    so_far += chance
    chance /= so_far
  }

  Cut { from, length: 1 + pick(odds, edit rng) }
}

// Returns a position in `odds`, in proportion to the number there. Unlike `rng.weighted`, it
// always has an answer.
fn pick(odds: [F64], edit rng: random.Rng) -> Int {
  proved require odds.size > 0
  claim never panics
  claim 0 <= result < odds.size

  var left = rng.float() * odds.sum()
  for at, chance in odds {
    left -= chance
    if left < 0.0 { return at }
  }

  odds.size - 1
}
