// A slow, plain model of the rules, which shares no code with the server.
import ./job { Job }

// Drives to the stops in this order. Returns how long that takes, or none if the van is ever late.
pub fn drive(job: Job, order: [Int]) -> Int? {
  var clock = Int(job.start), here = 0
  for next in order {
    clock += job.travel[here][next]
    stop = job.stops[next - 1]
    if clock < stop.opens { clock = stop.opens }
    if clock > stop.closes { return none }
    clock += stop.service
    here = next
  }

  clock += job.travel[here][0]
  if clock <= job.end { clock - job.start } else { none }
}

// Returns whether a stop that isn't in `order` could be slotted in anywhere.
pub fn has_room(job: Job, order: [Int]) -> Bool {
  for stop in 1..=job.stops.size {
    if order.has(stop) { continue }
    for at in 0..=order.size {
      if drive(job, order[..at] + [stop] + order[at..]) is not none { return true }
    }
  }

  false
}

// Tries every order that begins with `prefix`. Returns the least (stops left out, time taken).
pub fn optimum(job: Job, prefix: [Int] = []) -> (Int, Int)? {
  var scores = List<(Int, Int)>()
  if drive(job, prefix) is some(time) { scores.push((job.stops.size - prefix.size, time)) }
  for stop in 1..=job.stops.size {
    if not prefix.has(stop) and optimum(job, prefix + [stop]) is some(score) { scores.push(score) }
  }

  scores.min()
}
