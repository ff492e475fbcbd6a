// Why stretches can be trusted. `span` boils a list of places down one place at a time. Joining two
// spans gives the span of both lists, and the span of a whole round agrees with driving it.
part of stretch

// A stretch in exact numbers, which may be one that always misses a window.
pub spec data Span {
  is_possible: Bool,
  first: Int,
  last: Int,
  busy: Int,
  earliest_end: Int,
  latest_start: Int,
}

pub spec fn Stretch.as_span(self) -> Span {
  Span {
    is_possible: true,
    first: @first,
    last: @last,
    busy: @busy,
    earliest_end: @earliest_end,
    latest_start: @latest_start,
  }
}

spec fn visit_span(job: Job, place: Int) -> Span {
  if not (1 <= place <= job.stops.size) {
    return Span {
      is_possible: place == depot,
      first: place,
      last: place,
      busy: 0,
      earliest_end: job.start,
      latest_start: job.end,
    }
  }

  stop = job.stops[place - 1]
  Span {
    is_possible: true,
    first: place,
    last: place,
    busy: stop.service,
    earliest_end: stop.opens + stop.service,
    latest_start: stop.closes,
  }
}

pub spec fn join(job: Job, a: Span, b: Span) -> Span {
  drive = job.travel_time(a.last, b.first)
  Span {
    is_possible: a.is_possible and b.is_possible and a.earliest_end + drive <= b.latest_start,
    first: a.first,
    last: b.last,
    busy: a.busy + drive + b.busy,
    earliest_end: max(a.earliest_end + drive + b.busy, b.earliest_end),
    latest_start: min(a.latest_start, b.latest_start - drive - a.busy),
  }
}

pub spec fn span(job: Job, places: [Int]) -> Span {
  claim result.busy >= 0 and result.last == (places.last() else depot)
  claim if result.is_possible {
    0 <= result.first <= job.stops.size
      and 0 <= result.last <= job.stops.size
      and result.busy <= result.earliest_end <= 1 << 33
      and 0 <= result.latest_start <= (1 << 33) - result.busy
  }

  last = visit_span(job, places.last() else depot)
  if places.size <= 1 { last } else { join(job, span(job, places[..places.size - 1]), last) }
}

pub spec fn can_visit(job: Job, places: [Int]) -> Bool { span(job, places).is_possible }

pub proof fn spans_join(job: Job, front: [Int], back: [Int]) {
  require front.size > 0, back.size > 0
  claim span(job, front + back) == join(job, span(job, front), span(job, back))

  shorter = back[..back.size - 1]
  if back.size > 1 { spans_join(job, front, shorter) }
}

proof fn span_agrees_with_free_at(job: Job, order: [Int], taken: Int) {
  require taken >= 0, every stop in order { stop != depot }
  decreases order.size + taken
  claim if free_at(job, order, taken) < too_late {
    can_visit(job, [depot] + order)
      and span(job, [depot] + order).earliest_end <= free_at(job, order, taken)
  }

  claim if taken == 0 and can_visit(job, [depot] + order) {
    span(job, [depot] + order).earliest_end == free_at(job, order, taken)
  }

  if order.size > 0 {
    span_agrees_with_free_at(job, order[..order.size - 1], taken)
  }

  if taken > 0 { span_agrees_with_free_at(job, order, taken - 1) }
}

// Stretches allow every round that the van can drive. If it has no breaks, they allow no other.
pub proof fn span_agrees_with_driving(job: Job, order: [Int]) {
  require every stop in order { stop != depot }
  claim if back_at(job, order) is not none { can_visit(job, [depot] + order + [depot]) }
  claim if job.breaks.is_empty() and can_visit(job, [depot] + order + [depot]) {
    back_at(job, order) == span(job, [depot] + order + [depot]).earliest_end
  }

  span_agrees_with_free_at(job, order, 0)
  span_agrees_with_free_at(job, order, 1)
  span_agrees_with_free_at(job, order, 2)
  span_agrees_with_free_at(job, order, 3)
}
