import ./model
import ./samples { along_a_road, scrambled, window }

type Count = Int where 0 <= it <= 12

fn expect_sound(job: Job, route: Route) {
  expect (route.order() + route.unplaced).sorted() == List.filled_by(job.stops.size, i => i + 1)
  expect model.drive(job, route.order()) == route.cost().back_at - job.start
}

test "a first route follows the windows, and leaves out a stop that's too far" {
  route = Route.new(along_a_road([window(90, 95), window(0, 19), window(0, 30)]))
  expect route.order() == [3, 1] and route.unplaced == [2]
}

test "a stop that can only be reached by way of another is placed" {
  job = Job {
    start: 0,
    stops: [window(0, 5), window(0, 50)],
    travel: [[0, 99, 1], [1, 0, 1], [1, 1, 0]],
  }

  expect Route.new(job).order() == [2, 1]
}

test "a first route is on time, and has no room for another stop" (seed: u32, count: Count) {
  job = scrambled(seed, count)
  route = Route.new(job)
  expect_sound(job, route)
  expect not model.has_room(job, route.order())
}
