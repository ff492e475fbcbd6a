// An order's times with the driver's breaks in it. Stretches leave the breaks out, so a route asks
// its timetable whether a change that they allow still has room for the breaks, wherever they go.
import ./job { Job, Seconds }
import ./timing { Head, Tail, are_tails, head_gets_back, head_grows, head_meets_tail }

// Slot i is just before order[i], and lies between heads[i] and tails[i].
pub type Timetable {
  heads: List<Head>,
  tails: List<Tail>,
  gaps: List<Int>,  // no detour that takes longer than gaps[i] fits in slot i
  pub readonly back_at: Seconds,
}

pub spec fn Timetable.is_for(self, job: Job, order: [Int]) -> Bool {
  timing.back_at(job, order) == Int(@back_at)
    and @heads.size == order.size + 1
    and @gaps.size == order.size + 1
    and (every i, head in @heads { head.covers(job, order[..i]) })
    and are_tails(job, order, job.end, @tails)
    and every i, gap in @gaps { @heads[i].has_gap(job, @tails[i], gap) }
}

pub spec fn Timetable.has_slot(self, job: Job, slot: Int) -> Bool {
  0 <= slot < min(@gaps.size, min(@heads.size, @tails.size))
    and @heads[slot].has_gap(job, @tails[slot], @gaps[slot])
}

// Returns none if the van is late wherever the breaks go.
pub fn Timetable.of(job: Job, order: [Int]) -> Timetable? {
  proved require every stop in order { job.has_stop(stop) }
  claim never panics
  claim if result is some(times) {
    times.is_for(job, order)
  } else {
    timing.back_at(job, order) is none
  }

  heads = timing.heads(job, order)
  proof head_gets_back(job, heads[order.size], order)
  back_at = try heads[order.size].back_at(job)
  tails = timing.tails(job, order, job.end)
  gaps = List.filled_by(order.size + 1, slot => heads[slot].gap_to(job, tails[slot]))
  Timetable { heads, tails, gaps, back_at }
}

// The gap only saves time. On a busy day it rules out nearly every slot.
pub inline fn Timetable.has_room(self, job: Job, slot: Int, stop: Int) -> Bool {
  proved require @has_slot(job, slot), job.has_stop(stop)
  claim never panics

  head = @heads[slot]
  tail = @tails[slot]
  head.time_via(job, stop, tail) <= @gaps[slot] and head.reaches_via(job, stop, tail)
}

// Whether the van can do without order[from..end].
pub fn Timetable.can_skip(self, job: Job, from: Int, end: Int) -> Bool {
  proved require @has_slot(job, from), @has_slot(job, end)
  claim never panics

  @heads[from].reaches(job, @tails[end])
}

pub proof fn has_room_is_exact(job: Job, times: Timetable, order: [Int], slot: Int, stop: Int) {
  require times.is_for(job, order), 0 <= slot <= order.size, job.has_stop(stop)
  claim times.has_room(job, slot, stop)
    == (timing.back_at(job, order[..slot] + [stop] + order[slot..]) is not none)

  head = times.heads[slot]
  head_grows(job, head, order[..slot], stop)
  head_meets_tail(
    job,
    head.then(job, stop),
    order[..slot] + [stop],
    order,
    job.end,
    times.tails,
    slot,
  )
}

pub proof fn can_skip_is_exact(job: Job, times: Timetable, order: [Int], from: Int, end: Int) {
  require times.is_for(job, order), 0 <= from <= end <= order.size
  claim times.can_skip(job, from, end)
    == (timing.back_at(job, order[..from] + order[end..]) is not none)

  head_meets_tail(job, times.heads[from], order[..from], order, job.end, times.tails, end)
}
