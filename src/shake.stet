// Moves and reversals alone soon get stuck. A shake takes some stops out of a route, and then puts
// back whichever fit, wherever they now fit best.
import random
import ./job { Job }
import ./route { Route }

const longest_cut = 10

// Cuts out up to three stretches, refills the route and polishes it. Before the refill, it tries
// `random_slots` stops in slots that may not be their cheapest.
pub fn shake(job: Job, edit route: Route, random_slots: Int, edit rng: random.Rng) {
  proved require route.is_sound(job)
  claim never panics
  claim route.is_sound(job) and route.is_full(job)

  var touched = List<Int>()
  for _ in 0..=rng.below(3) {
    size = route.order().size
    if size == 0 { break }
    length = rng.between(1, min(size, rng.between(1, longest_cut)))
    from = rng.between(0, size - length)
    touched.push(route.order()[from])
    route.take_out(job, from, length)
  }

  for _ in 0..random_slots { route.try_any_slot(job, edit rng) }
  route.refill(job, edit rng)
  for stop in touched { route.improve_around(job, stop) }

  route.fill(job)
}
