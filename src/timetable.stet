// An order's times with the driver's breaks in it. Stretches leave the breaks out, so a route asks
// its timetable whether a change that they allow still has room for the breaks, wherever they go.
import ./job { Job, Seconds }
import ./timing { Head, Tail }

// Slot i is just before order[i], and lies between heads[i] and tails[i].
pub type Timetable {
  heads: List<Head>,
  tails: List<Tail>,
  gaps: List<Int>,  // no detour that takes longer than gaps[i] fits in slot i
  pub readonly back_at: Seconds,
}

// Returns none if the van is late wherever the breaks go.
pub fn Timetable.of(job: Job, order: [Int]) -> Timetable? {
  heads = timing.heads(job, order)
  back_at = try heads[order.size].back_at(job)
  tails = timing.tails(job, order, job.end)
  gaps = List.filled_by(order.size + 1, slot => heads[slot].gap_to(job, tails[slot]))
  Timetable { heads, tails, gaps, back_at }
}

// The gap only saves time. On a busy day it rules out nearly every slot.
pub inline fn Timetable.has_room(self, job: Job, slot: Int, stop: Int) -> Bool {
  head = @heads[slot]
  tail = @tails[slot]
  head.time_via(job, stop, tail) <= @gaps[slot] and head.reaches_via(job, stop, tail)
}

// Whether the van can do without order[from..end].
pub fn Timetable.can_skip(self, job: Job, from: Int, end: Int) -> Bool {
  @heads[from].reaches(job, @tails[end])
}
