import random
import ./model
import ./samples { along_a_road, scrambled, window, with_drawn_breaks }

test "a round counts driving, waiting and service, and lists the stops that it leaves out" {
  job = along_a_road([window(0, 500, 7), window(0, 0), window(200, 300, 5)], start: 100)
  expect Round.of(job, [3, 1])
    == Round { order: [3, 1], times: [200, 225], unplaced: [2], seconds: 142, driving: 60 }
  expect Round.of(job, [])
    == Round { order: [], times: [], unplaced: [1, 2, 3], seconds: 0, driving: 0 }
}

test "the last second of a window or a shift counts, and the next doesn't" {
  expect Round.of(along_a_road([window(0, 10, 5)], end: 25), [1]) is not none
  expect Round.of(along_a_road([window(0, 9, 5)], end: 25), [1]) is none
  expect Round.of(along_a_road([window(0, 10, 5)], end: 24), [1]) is none
}

test "a stop that's repeated or doesn't exist makes no round" {
  job = along_a_road([window(0, 500), window(0, 500)])
  for order in [[1, 1], [1, 0], [1, 3], [1, -1]] { expect Round.of(job, order) is none }
}

type Count = Int where 0 <= it <= 4

test "an order makes a round just when the model can drive it" (seed: u32, count: Count) {
  job = scrambled(seed, 6)
  var rng = random.new(seed)
  order = rng.sample([1, 2, 3, 4, 5, 6], count)
  expect Round.of(job, order)?.seconds == model.drive(job, order)
}

test "a round's breaks can be taken as it says, and no placing gets the van back sooner" {
  var counts = Set<Int>()
  for seed in 0..5000 {
    job = with_drawn_breaks(u32(seed), scrambled(u32(seed), 8))
    var rng = random.new(seed)
    order = rng.sample([1, 2, 3, 4, 5, 6, 7, 8], seed % 5).sorted_by(stop => job.stop(stop).closes)
    expect Round.of(job, order)?.seconds == model.drive(job, order)

    round = Round.of(job, order) else continue
    model.expect_drivable(job, round)
    counts.add((round.breaks else []).size)
  }

  expect counts == Set.of([0, 1, 2, 3])
}
