// These tests are of days whose stops come in clusters, where a better round needs many stops to
// change at once.
import random
import ./alone { search_alone }
import ./job { Break, Job }
import ./model { score }
import ./round { Round, TakenBreak }
import ./samples { addresses, countryside, only, two_villages, window, with_drawn_breaks }

// A slice takes a few milliseconds, so these searches are far shorter than a dispatcher's.
fn best_round(job: Job, slices: Int) -> Round {
  round = Round.of(job, search_alone(job, slices).best()) else panic("the van is late")
  model.expect_drivable(job, round)
  round
}

fn numbers(first: Int, count: Size) -> List<Int> { List.filled_by(count, i => first + i) }

test "a van serves the larger of two distant villages, whichever is listed first" {
  small = each(31, 28, 40, 60)
  (job, left_out) = each(
    (two_villages((small, 9000), (80, 10_800)), numbers(1, small)),
    (two_villages((80, 10_800), (small, 9000)), numbers(81, small)),
  )

  round = best_round(job, 30)
  expect round.unplaced == left_out and round.seconds == 14_370 and round.driving == 9570
}

test "so does one whose driver needs a break" {
  breaks = [Break { opens: 10_000, closes: 12_000, seconds: 1800 }]
  round = best_round(Job { ..two_villages((31, 9000), (80, 10_800)), breaks }, 60)
  expect round.unplaced == numbers(1, 31) and round.seconds == 16_170 and round.driving == 9570
  expect (round.breaks else []) == [TakenBreak { at: round.order[79], begins: 10_770 }]
}

// A round for one village is also a round for the whole day, so the other stops can only help.
test "a day gets about as many stops as the best of its villages would by itself" {
  set_time_limit(120s)
  seed = u32(each(0..12))
  (plain, villages) = countryside(seed)
  job = if seed % 3 == 0 { with_drawn_breaks(seed, plain, day: 10_000) } else { plain }
  served = best_round(job, 120).order.size
  for village in villages {
    expect 100 * served >= 95 * search_alone(only(job, village), 10).best().size
  }
}

const six_addresses = Job {
  start: 0,
  stops: [
    window(10_800, 25_200),
    window(7200, 10_800),
    window(3600, 7200),
    window(0, 7200),
    window(0, 7200),
    window(3600, 18_000),
  ],
  travel: [
    [0, 2400, 4800, 1800, 3600, 6000, 1200],
    [2400, 0, 3600, 4200, 1200, 4800, 3600],
    [4800, 3600, 0, 4200, 2400, 1200, 3600],
    [1800, 4200, 4200, 0, 5400, 4200, 600],
    [3600, 1200, 2400, 5400, 0, 3600, 4800],
    [6000, 4800, 1200, 4200, 3600, 0, 4800],
    [1200, 3600, 3600, 600, 4800, 4800, 0],
  ],
}

// Each address's number, once for each of its parcels.
fn parcels(addresses: Size, each_has: Size) -> List<Int> {
  numbers(1, addresses).flat_map(address => List.filled(each_has, address))
}

test "a van serves five of six addresses, however many parcels each has" {
  count = each(1, 12, 20)
  round = best_round(only(six_addresses, parcels(6, count)), 60)
  expect round.unplaced == numbers(2 * count + 1, count)
  expect round.seconds == 16_800 and round.driving == 16_800
}

test "a van that can serve ten addresses does so with a dozen parcels for each" {
  job = addresses(12, 10)
  expect best_round(job, 5).unplaced == []
  expect best_round(only(job, parcels(10, 12)), 150).unplaced == []
}

// Such parcels add no time, so each round for the addresses is also one for all of their parcels.
test "more parcels for each address cost neither an address nor a second" {
  set_time_limit(120s)
  seed = u32(each(0..16))
  var rng = random.new(seed)
  plain = addresses(seed, rng.between(6, 10))
  job = if seed % 4 == 3 { with_drawn_breaks(seed, plain, day: 20_000) } else { plain }
  count = rng.between(11, 20)
  var stops = parcels(job.stops.size, count)
  if seed % 2 == 0 { rng.shuffle(edit stops) }

  (one, many) = (best_round(job, 5), best_round(only(job, stops), 150))
  expect (many.unplaced.size, many.seconds) <= (count * one.unplaced.size, one.seconds)
}
