import ./alone { search_alone }
import ./job { Break, Seconds }
import ./model { score }
import ./samples {
  along_a_road, rush_hour, scrambled, town, window, with_drawn_breaks, with_late_stop,
}

type Count = Int where 0 <= it <= 10

fn expect_good_orders(job: Job, orders: [List<Int>]) {
  for i, order in orders {
    expect Set.of(order).size == order.size and not model.has_room(job, order)
    expect i == 0 or score(job, order) < score(job, orders[i - 1])
  }
}

test "each order is on time, beats the last, and has no room for more" (seed: u32, count: Count) {
  job = scrambled(seed, count)
  expect_good_orders(job, search_alone(job, 1).orders())
}

test "so is each order for a driver with breaks" (seed: u32, count: Count) {
  job = with_drawn_breaks(seed, scrambled(seed, count))
  expect_good_orders(job, search_alone(job, 2).orders())
}

test "so is each order for a van of a real size that can't serve every stop" {
  count = each(100, 150, 200)
  job = each(
    town(1, count, 900, squeeze: 2),
    town(2, count, 9000, squeeze: 4),
    Job { ..town(3, count, 90_000), end: 8000 },
    Job { ..scrambled(4, count), end: 90 },
  )

  orders = search_alone(job, 8).orders()
  expect orders.size > 1 and orders.all(order => 20 < order.size < count)
  expect_good_orders(job, orders)
}

test "a small town gets the best round that there is" {
  for seed in 0..20 {
    for (width, squeeze) in [(300, 1), (1500, 1), (1000, 3), (9000, 1)] {
      job = town(u32(seed), 6, width, squeeze)
      expect score(job, search_alone(job, 10).best()) == model.optimum(job)
    }
  }
}

// The rare town that traps a search only shows up among thousands.
test "so does every small town whose windows compete" {
  set_time_limit(120s)
  (count, width) = (each(4, 5, 6), each(800, 1000))
  missed = List.filled_by(1000, seed => u32(seed)).filter(seed => {
    job = rush_hour(seed, count, width)
    score(job, search_alone(job, 10).best()) != model.optimum(job)
  })

  expect missed == []
}

test "so does a small town with breaks, though they often change the best order" {
  set_time_limit(120s)
  (count, width) = (each(4, 5, 6), each(1000, 2500))
  var reordered = 0
  for seed in 0..100 {
    plain = rush_hour(u32(seed), count, width)
    job = with_drawn_breaks(u32(seed), plain, day: 2000)
    best = model.optimum(job)
    expect score(job, search_alone(job, 10).best()) == best

    usual = search_alone(plain, 10).best()
    reordered += Int(model.drive(job, usual) != best?.1)
  }

  expect reordered >= 10
}

// The quickest way round any two of these stops leaves no room for the third.
test "a stop is served even if that takes the others in a slower order" {
  job = Job {
    start: 0,
    stops: [window(251, 1151, 30), window(344, 1244, 30), window(334, 1234, 30)],
    travel: [[0, 530, 106, 241], [530, 0, 577, 333], [106, 577, 0, 328], [241, 333, 328, 0]],
  }

  expect search_alone(job, 10).best() == [2, 3, 1]
}

test "it finds room for stops that the first round left out" {
  job = town(each(1, 2, 3), 60, 1500)
  orders = search_alone(job, 20).orders()
  expect orders[0].size < 60
  expect orders.last()?.size == 60
}

test "a small search soon gives up" {
  job = town(1, each(0, 1, 5), 1000)
  var search = Search.new(job)
  for _ in 0..3 { _ = search.run_slice(job) }
  expect search.is_exhausted(job)
}

test "a search gives up after thirty steps for each pair of stops without a better round" {
  // No stop can be reached in time, so no step is fruitful.
  job = along_a_road(List.filled(10, window(0, 0)))
  var search = Search.new(job)
  while not search.is_exhausted(job) { expect search.run_slice(job) == [] }
  expect search.steps == 30 * 10 * 10
}

test "a better round renews a search's patience" {
  job = town(1, 10, 1500, squeeze: 2)
  var search = Search.new(job)
  while not search.is_exhausted(job) { _ = search.run_slice(job) }
  expect search.steps > 30 * 10 * 10
}

test "so does a round that only drives less" {
  job = with_late_stop(town(1, 10, 9000))
  var search = Search.new(job), last_find = 0
  while not search.is_exhausted(job) {
    if search.step(job) is not none { last_find = search.steps }
  }

  expect search.steps == last_find + 30 * 10 * 10 and search.steps_since_update > 30 * 10 * 10
}

test "a step returns the route that it tried just if that's the best so far" (seed: u32) {
  plain = each(scrambled(seed, 6), with_late_stop(scrambled(seed, 6)))
  job = each(plain, with_drawn_breaks(seed, plain, day: 50))
  var search = Search.new(job), best = score(job, search.order())
  for _ in 0..100 {
    var twin = copy search
    trial = twin.trial(job, search.next_tactic()).route
    tried = score(job, trial.order())
    expect search.step(job) == if tried < best { some(copy trial.order()) } else { none }
    if tried < best { best = tried }
  }
}

test "vans of sixty parcels and a late window drive much less than their last updates" {
  var sent = 0, kept = 0
  for seed in 0..10 {
    job = with_late_stop(town(u32(seed), 60, 30_000))
    orders = search_alone(job, 10).orders()
    sent += model.driving(job, model.updates_among(job, orders).last() else [])
    kept += model.driving(job, orders.last() else [])
  }

  expect 100 * kept <= 92 * sent
}

// Each pair of stops has one window, so the van serves one of each. The farther is quicker overall.
// The search is a heuristic, and misses the nearer stop in one of the twenty pairs.
test "where stops compete, the van ends up at the nearer ones, however long their deliveries take" {
  stops = List.filled_by(41, i => {
    at = Seconds(1000 * (1 + i / 2))
    window(at, at, service: if i % 2 == 0 { 0 } else { 500 })
  })

  travel =
    List.filled_by(42, a => List.filled_by(42, b => Seconds(Int(a != b) * (10 + 20 * (b % 2)))))
  job = with_late_stop(Job { start: 0, stops, travel })
  best = search_alone(job, 30).best()
  expect best.size == 21 and best.count(stop => stop % 2 == 0) >= 19
}

test "a small town gets the least driving when a break settles when the van is back" {
  for seed in 0..100 {
    // The way home is so long that the driver has to wait for the break first.
    plain = rush_hour(u32(seed), 5, 6000)
    stops = plain.stops.map(stop => window(8 * stop.opens, stop.closes, stop.service))
    var travel = copy plain.travel
    for edit row in travel[1..] { row[0] = 20_000 }
    job = Job {
      start: 0,
      stops,
      travel,
      breaks: [Break { opens: 9000, closes: 9000, seconds: 900 }],
    }

    expect score(job, search_alone(job, 10).best()) == model.optimum(job)
  }
}

// A search that made nothing but small shakes served 1,316 stops, with 98,504 seconds of driving.
// Any change to a search moves one van's figures by a few percent either way, so these are totals.
test "the search's other tactics cost busy vans few stops, and little driving" {
  set_time_limit(120s)
  var served = 0, driven = 0
  for width in [900, 3000, 9000] {
    for seed in 0..8 {
      plain = town(u32(seed), 120, width, squeeze: 3)
      job = if seed % 2 == 0 { plain } else { with_drawn_breaks(u32(seed), plain, day: 6000) }
      best = search_alone(job, 60).best()
      served += best.size
      driven += model.driving(job, best)
    }
  }

  expect 100 * served >= 98 * 1316 and 100 * driven <= 102 * 98_504
}
