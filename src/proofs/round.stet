// Lemmas about the times in a round.
part of round

proof fn no_driver_is_free_sooner(job: Job, order: [Int], times: [Int], breaks: [TakenBreak]) {
  require free_after(job, order, times, breaks) is not none
  decreases order.size + breaks.size
  claim free_after(job, order, times, breaks) is some(free)
    and free_at(job, order, breaks.size) <= free

  if breaks.last() is some(taken) and taken.at == last_place(order) {
    no_driver_is_free_sooner(job, order, times, breaks[..breaks.size - 1])
  } else if order.size > 0 {
    no_driver_is_free_sooner(job, order[..order.size - 1], times[..times.size - 1], breaks)
  }
}

proof fn good_order_repeats_no_stop(job: Job, order: [Int], at: Int) {
  require is_good_order(job, order), 0 <= at < order.size
  claim not order[..at].has(order[at])

  prove order[..at + 1].count_of(order[at]) <= order.count_of(order[at]) <= 1
}

proof fn good_order_is_short(job: Job, order: [Int]) {
  require is_good_order(job, order)
  claim order.size <= job.stops.size

  prove every at in 0..order.size { not order[..at].has(order[at]) } by {
    good_order_repeats_no_stop(job, order, at)
  }

  pigeonhole_in_range(order, stop => stop, 1, job.stops.size + 1)
}

proof fn driven_round_fits_in_the_day(job: Job, order: [Int], times: [Int], breaks: [TakenBreak]) {
  require free_after(job, order, times, breaks) is not none
  decreases order.size + breaks.size
  claim free_after(job, order, times, breaks) is some(free)
    and fits_in_the_day(job, order, times, breaks, free)

  if breaks.last() is some(taken) and taken.at == last_place(order) {
    driven_round_fits_in_the_day(job, order, times, breaks[..breaks.size - 1])
  } else if order.size > 0 {
    driven_round_fits_in_the_day(job, order[..order.size - 1], times[..times.size - 1], breaks)
  }
}

proof fn driving_takes_time(job: Job, order: [Int], times: [Int], breaks: [TakenBreak], next: Int) {
  require free_after(job, order, times, breaks) is not none
  decreases order.size + breaks.size
  claim free_after(job, order, times, breaks) is some(free)
    and 0 <= road_time_to(job, order, next)
    and job.start + road_time_to(job, order, next)
      <= free + job.travel_time(last_place(order), next)

  if breaks.last() is some(taken) and taken.at == last_place(order) {
    driving_takes_time(job, order, times, breaks[..breaks.size - 1], next)
  } else if order.last() is some(last) {
    driving_takes_time(job, order[..order.size - 1], times[..times.size - 1], breaks, last)
  }
}
