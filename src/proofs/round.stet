// What follows from the rules for a round, and the lemmas about its times that show it.
part of round

// So `Round.of` turns away no order that any sound round has, and no such round is back sooner.
pub proof fn sound_rounds_have_good_orders(job: Job, round: Round) {
  require round.is_sound(job)
  claim is_good_order(job, round.order)
  claim back_at(job, round.order) is some(back) and back <= job.start + round.seconds

  no_driver_is_free_sooner(job, round.order, round.times, round.breaks_taken())
}

// What must never happen to a customer or the driver, in a round that's sent.
pub proof fn sound_rounds_do_no_harm(job: Job, round: Round) {
  require round.is_sound(job)
  claim fits_in_the_day(
    job,
    round.order,
    round.times,
    round.breaks_taken(),
    job.start + round.seconds,
  )

  // No break is lost.
  claim every i, pause in job.breaks {
    i < round.breaks_taken().size or job.start + round.seconds <= pause.closes
  }

  // The van is never said to drive for longer than it's out.
  claim 0 <= round.driving <= round.seconds

  driven_round_fits_in_the_day(job, round.order, round.times, round.breaks_taken())
  driving_takes_time(job, round.order, round.times, round.breaks_taken(), depot)
}

// Each delivery and each break begins in its window and is over by `until`. Each break is at one of
// the round's places, and no delivery or other break cuts into it.
pub spec fn fits_in_the_day(
  job: Job,
  order: [Int],
  times: [Int],
  breaks: [TakenBreak],
  until: Int,
) -> Bool {
  times.size == order.size
    and breaks.size <= job.breaks.size
    and (every i, number in order {
      job.stops.get(number - 1) is some(stop)
        and stop.opens <= times[i] <= stop.closes
        and times[i] + stop.service <= until
        and every j, taken in breaks {
          times[i] + stop.service <= taken.begins
            or taken.begins + job.breaks[j].seconds <= times[i]
        }
    })
    and every j, taken in breaks {
      job.breaks[j].opens <= taken.begins <= job.breaks[j].closes
        and taken.begins + job.breaks[j].seconds <= until
        and (taken.at == depot or order.has(taken.at))
        and every later in j + 1..breaks.size {
          taken.begins + job.breaks[j].seconds <= breaks[later].begins
        }
    }
}

proof fn no_driver_is_free_sooner(job: Job, order: [Int], times: [Int], breaks: [TakenBreak]) {
  require free_after(job, order, times, breaks) is not none
  decreases order.size + breaks.size
  claim free_after(job, order, times, breaks) is some(free)
    and free_at(job, order, breaks.size) <= free

  if breaks.last() is some(taken) and taken.at == last_place(order) {
    no_driver_is_free_sooner(job, order, times, breaks[..breaks.size - 1])
  } else if order.size > 0 {
    no_driver_is_free_sooner(job, order[..order.size - 1], times[..times.size - 1], breaks)
  }
}

proof fn good_order_repeats_no_stop(job: Job, order: [Int], at: Int) {
  require is_good_order(job, order), 0 <= at < order.size
  claim not order[..at].has(order[at])

  prove order[..at + 1].count_of(order[at]) <= order.count_of(order[at]) <= 1
}

proof fn good_order_is_short(job: Job, order: [Int]) {
  require is_good_order(job, order)
  claim order.size <= job.stops.size

  prove every at in 0..order.size { not order[..at].has(order[at]) } by {
    good_order_repeats_no_stop(job, order, at)
  }

  pigeonhole_in_range(order, stop => stop, 1, job.stops.size + 1)
}

proof fn driven_round_fits_in_the_day(job: Job, order: [Int], times: [Int], breaks: [TakenBreak]) {
  require free_after(job, order, times, breaks) is not none
  decreases order.size + breaks.size
  claim free_after(job, order, times, breaks) is some(free)
    and fits_in_the_day(job, order, times, breaks, free)

  if breaks.last() is some(taken) and taken.at == last_place(order) {
    driven_round_fits_in_the_day(job, order, times, breaks[..breaks.size - 1])
  } else if order.size > 0 {
    driven_round_fits_in_the_day(job, order[..order.size - 1], times[..times.size - 1], breaks)
  }
}

proof fn driving_takes_time(job: Job, order: [Int], times: [Int], breaks: [TakenBreak], next: Int) {
  require free_after(job, order, times, breaks) is not none
  decreases order.size + breaks.size
  claim free_after(job, order, times, breaks) is some(free)
    and 0 <= road_time_to(job, order, next)
    and job.start + road_time_to(job, order, next)
      <= free + job.travel_time(last_place(order), next)

  if breaks.last() is some(taken) and taken.at == last_place(order) {
    driving_takes_time(job, order, times, breaks[..breaks.size - 1], next)
  } else if order.last() is some(last) {
    driving_takes_time(job, order[..order.size - 1], times[..times.size - 1], breaks, last)
  }
}
