import random
import ./model
import ./samples { scrambled, with_drawn_breaks }

test "heads and tails agree with trying every placing of the breaks" {
  var drivable = 0, delayed = 0
  for seed in 0..5000 {
    plain = scrambled(u32(seed), 8)
    job = with_drawn_breaks(u32(seed), plain)
    var rng = random.new(seed)
    order = rng.sample([1, 2, 3, 4, 5, 6, 7, 8], seed % 5).sorted_by(stop => job.stop(stop).closes)
    expected = model.drive(job, order).map(seconds => job.start + seconds)

    fronts = heads(job, order)
    expect fronts[order.size].back_at(job).map(back => Int(back)) == expected
    for i, tail in tails(job, order, job.end) {
      expect fronts[i].reaches(job, tail) == (expected is not none)
    }

    drivable += Int(expected is not none)
    delayed += Int(expected is not none and model.drive(job, order) != model.drive(plain, order))
  }

  expect 200 < delayed < drivable < 4000
}
