import ./model
import ./samples { along_a_road, scrambled, window, with_drawn_breaks }

type Count = Int where 0 <= it <= 12

fn expect_sound(job: Job, route: Route) {
  expect (route.order() + route.unplaced).sorted() == List.filled_by(job.stops.size, i => i + 1)
  expect model.drive(job, route.order()) == route.cost().back_at - job.start
}

test "a first route follows the windows, and leaves out a stop that's too far" {
  route = Route.new(along_a_road([window(90, 95), window(0, 19), window(0, 30)]))
  expect route.order() == [3, 1] and route.unplaced == [2]
}

test "a stop that can only be reached by way of another is placed" {
  job = Job {
    start: 0,
    stops: [window(0, 5), window(0, 50)],
    travel: [[0, 99, 1], [1, 0, 1], [1, 1, 0]],
  }

  expect Route.new(job).order() == [2, 1]
}

test "a first route is on time, and has no room for another stop" (seed: u32, count: Count) {
  job = scrambled(seed, count)
  route = Route.new(job)
  expect_sound(job, route)
  expect not model.has_room(job, route.order())
}

fn route_of(job: Job, order: [Int]) -> Route {
  var route = Route { places: [depot] + order + [depot], heads: [], tails: [], unplaced: [] }
  route.measure(job)
  route
}

test "a stop moves earlier or later, and a stretch is reversed" {
  job = along_a_road(List.filled(5, window(0, 1000)))

  var route = route_of(job, [1, 3, 2, 4, 5])
  route.move_run(job, 2, 1)
  expect route.order() == [1, 2, 3, 4, 5]

  route = route_of(job, [3, 4, 1, 2, 5])
  route.move_run(job, 3, 2)
  expect route.order() == [1, 2, 3, 4, 5]

  route = route_of(job, [1, 4, 3, 2, 5])
  route.reverse_from(job, 2)
  expect route.order() == [1, 2, 3, 4, 5]
}

// The soonest that the van gets back by any of these orders.
fn quickest(job: Job, orders: [List<Int>]) -> Int? {
  orders.filter_map(order => model.drive(job, order)).min()
}

test "a move or a reversal is the best of its kind" (seed: u32, count: Count) {
  job = scrambled(seed, count)
  first = Route.new(job)
  order = first.order()
  for from in 0..order.size {
    for length in 1..=min(longest_move, order.size - from) {
      var moved = copy first
      moved.move_run(job, from + 1, length)
      expect_sound(job, moved)

      rest = order[..from] + order[from + length..]
      moves =
        List.filled_by(rest.size + 1, at => rest[..at] + order[from..from + length] + rest[at..])
      expect model.drive(job, moved.order()) == quickest(job, moves)
    }

    var turned = copy first
    turned.reverse_from(job, from + 1)
    expect_sound(job, turned)

    turns = List.filled_by(order.size - from, i => {
      order[..from] + order[from..from + i + 1].reversed() + order[from + i + 1..]
    })

    expect model.drive(job, turned.order()) == quickest(job, turns)
  }
}

test "with breaks, a first route has no room for more, and no change makes it dearer" {
  for seed in 0..400 {
    job = with_drawn_breaks(u32(seed), scrambled(u32(seed), seed % 12))
    var route = Route.new(job)
    expect_sound(job, route)
    expect not model.has_room(job, route.order())

    for stop in 1..=job.stops.size {
      was = route.cost()
      route.improve_around(job, stop)
      expect_sound(job, route)
      expect route.cost() <= was
    }
  }
}
