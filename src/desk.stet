// The open calls of one connection. Nothing here waits or reads the clock, and each change returns
// the replies to send.
import ./call { Call, best_of }
import ./job { Job }
import ./protocol { CallId, Ending, Plan, Reply, refusal }
import ./round { is_fit_to_send }
import ./search { Search }
import ./share { Share, most_credit }

const max_open_calls = 100

// How long calls go on once the caller's input has ended. She may be listening, or have hung up.
const grace_period = 5s

// `closes_at` is when the grace period ends, if it has begun.
pub type Desk { open: List<Open> = [], closes_at: MonotonicTime? = none }
  // A name means one call.
  claim every i in 0..@open.size {
    every j in 0..i { @open[i].call.id != @open[j].call.id }
  }
  claim @open.size <= max_open_calls
  claim every open in @open { open.search.is_for(open.call.job.value) }
  claim every method except [end_requests] { @closes_at == old @closes_at }

data Open { call: Call, search: Search, share: Share }

fn Open.is_searching(self) -> Bool { not @search.is_exhausted(@call.job.value) }

data TimeLimit { at: MonotonicTime, reason: Ending }

// The reason goes by which comes first, even if both have passed when the clock is next read.
fn Open.time_limit(self, closes_at: MonotonicTime?) -> TimeLimit {
  if closes_at is some(at) and at < @call.deadline {
    TimeLimit { at, reason: :closing }
  } else {
    TimeLimit { at: @call.deadline, reason: :deadline }
  }
}

pub fn Desk.new() -> Desk {
  claim result.open.is_empty() and result.closes_at is none

  Desk {}
}

pub fn Desk.is_empty(self) -> Bool { @open.is_empty() }

pub spec fn Desk.has_call(self, id: CallId) -> Bool {
  any open in @open { open.call.id == id }
}

fn Desk.position(self, id: CallId) -> Int? { @open.find_where(open => open.call.id == id) }

// Opens a call, and returns its first round.
pub fn Desk.plan(edit self, take plan: Plan, now: MonotonicTime) -> Reply {
  claim if (old self).has_call((old plan).call) {
    result == refusal((old plan).call, :call_in_use) and identical(self, old self)
  } else if (old @open).size == max_open_calls {
    result == refusal((old plan).call, :too_many_calls) and identical(self, old self)
  } else {
    @open.last() is some(opened)
      and identical(@open, old @open + [opened])
      and opened.call.id == (old plan).call
      and opened.call.job.value == (old plan).job
      and opened.call.deadline == now + Duration.from_ms((old plan).deadline_ms)
      and opened.call.number == 1
      and result == :update(opened.call.best_as_update())
  }

  if @position(plan.call) is not none { return refusal(plan.call, :call_in_use) }
  if @open.size >= max_open_calls { return refusal(plan.call, :too_many_calls) }

  Plan { call: id, deadline_ms, job } = take plan
  search = Search.new(job)
  call = Call.new(id, job, now + Duration.from_ms(deadline_ms), search.order())
  first = call.best_as_update()
  least_spent =
    @open.filter_map(open => if open.is_searching() { open.share.spent } else { none }).min()
  @open.push(Open { call, search, share: Share.new(least_spent else 0) })
  :update(first)
}

// Ends a call early, with its best round.
pub fn Desk.accept(edit self, id: CallId) -> Reply {
  claim @open == (old @open).filter(open => open.call.id != id)
  claim every open in old @open {
    if open.call.id == id { result == :done(open.call.last_word(:accepted)) }
  }

  claim if not (old self).has_call(id) { result == refusal(id, :no_such_call) }

  at = @position(id) else return refusal(id, :no_such_call)
  :done(@open.remove(at).call.last_word(:accepted))
}

// Begins the grace period, since no more requests can come. Saying so again doesn't extend it.
pub fn Desk.end_requests(edit self, now: MonotonicTime) {
  claim @closes_at == some((old @closes_at) else (now + 5s))
  claim identical(@open, old @open)

  if @closes_at is none { @closes_at = now + grace_period }
}

// When the next call runs out of time, at its own deadline or at the end of the grace period.
pub fn Desk.next_deadline(self) -> MonotonicTime? {
  claim (result is none) == @open.is_empty()
  claim if result is some(next) {
    (@closes_at == next or any open in @open { open.call.deadline == next })
      and (if @closes_at is some(closes_at) { next <= closes_at })
      and every open in @open { next <= open.call.deadline }
  }

  @open.map(open => open.time_limit(@closes_at).at).min()
}

pub fn Desk.end_overdue(edit self, now: MonotonicTime) -> List<Reply> {
  claim every open in @open { open.call.deadline > now }
  claim result.size + @open.size == (old @open).size
  claim every open in old @open {
    if open.call.deadline <= now and open.call.deadline <= (@closes_at else now) {
      result.has(:done(open.call.last_word(:deadline)))
    } else if @closes_at is some(closes_at) and closes_at <= now {
      result.has(:done(open.call.last_word(:closing)))
    } else {
      @open.has(open)
    }
  }

  // Whatever deadlines she gave, no call is left to hold the place of a caller who has gone.
  claim if @closes_at is some(closes_at) and closes_at <= now { @open.is_empty() }

  closes_at = @closes_at
  replies = @open
    .filter(open => open.time_limit(closes_at).at <= now)
    .map(open => Reply.done(open.call.last_word(open.time_limit(closes_at).reason)))
  @open.retain(open => open.time_limit(closes_at).at > now)
  replies
}

// Ends every call, because the connection is about to close.
pub fn Desk.end_all(edit self) -> List<Reply> {
  claim @open.is_empty() and result.size == (old @open).size
  claim every i, open in old @open { result[i] == :done(open.call.last_word(:closing)) }

  replace(edit @open, []).map(open => Reply.done(open.call.last_word(:closing)))
}

// Returns up to `count` calls whose searches should run next.
pub fn Desk.next_to_search(self, count: Size) -> List<CallId> {
  claim result.size == min(count, @open.count(open => open.is_searching()))
  claim every id in result {
    any open in @open { open.call.id == id and open.is_searching() }
  }

  // No call takes two of the cores, which would leave another without one.
  claim every i in 0..result.size {
    every j in 0..i { result[i] != result[j] }
  }

  // A call only waits for those that have spent no more than it has.
  claim every waiting in @open {
    every chosen in @open {
      if waiting.is_searching() and not result.has(waiting.call.id) and result.has(chosen.call.id) {
        chosen.share.spent <= waiting.share.spent
      }
    }
  }

  searching = List.filled_by(@open.size, at => at).filter(at => @open[at].is_searching())
  searching.sorted_by(at => @open[at].share.spent).first_items(count).map(at => @open[at].call.id)
}

fn Desk.most_spent(self) -> Int {
  @open.map(open => open.share.spent).max() else panic("only an open call is charged")
}

// The next slice of one call's search. It's a copy, so the desk can go on changing while it runs.
pub type Slice { id: CallId, job: Frozen<Job>, search: Search }
  claim @search.is_for(@job.value)

// What came of a slice that began after `first_step` steps of its search.
pub type Progress {
  id: CallId,
  job: Frozen<Job>,
  first_step: Size,
  search: Search,
  found: List<List<Int>>,
}
  claim @search.is_for(@job.value)
  claim every order in @found { is_fit_to_send(@job.value, order) }

pub fn Desk.next_slice(self, id: CallId) -> Slice {
  proved require @has_call(id)
  claim any open in @open {
    open.call.id == id
      and result.id == id
      and result.job == open.call.job
      and identical(result.search, open.search)
  }

  open = @open[@position(id) else panic("only an open call is searched")]
  Slice { id, job: open.call.job, search: open.search }
}

pub fn Slice.run(self) -> Progress {
  claim result.id == @id and result.job == @job and result.first_step == @search.steps

  var search = copy @search
  found = search.run_slice(@job.value)
  Progress { id: @id, job: @job, first_step: @search.steps, search, found }
}

// A call can end while its slice runs, and a new one can take its name. A job is always searched in
// the same way, so the slice is the new call's next one if it began at the same step of that job.
spec fn Open.awaits(self, progress: Progress) -> Bool {
  @call.id == progress.id and @call.job == progress.job and @search.steps == progress.first_step
}

// Keeps a slice's work if a call awaits it, and returns the updates that come of it.
pub fn Desk.record(edit self, take progress: Progress) -> List<Reply> {
  claim @open.size == (old @open).size
  claim result.is_empty() or any was in old @open { was.awaits(old progress) }
  claim every i, was in old @open {
    if was.awaits(old progress) {
      @open[i].call.follows(was.call, result)
        and was.call.is_owed(result, (old progress).found)
        and @open[i].call.best.order
          == best_of(was.call.job.value, was.call.best.order, (old progress).found)
        and identical(@open[i].search, (old progress).search)
    } else {
      identical(@open[i], was)
    }
  }

  // No call can go on having slices while another waits. Each one adds to what it has spent, and
  // leaves it only a little behind any other call.
  claim every i, was in old @open {
    if was.awaits(old progress) {
      @open[i].share.spent > was.share.spent
        and every other in old @open { @open[i].share.spent > other.share.spent - most_credit }
    }
  }

  Progress { id, job, first_step, search, found } = take progress
  at = @position(id) else return []
  if @open[at].search.steps != first_step or @open[at].call.job != job { return [] }

  most_spent = @most_spent()
  edit open = @open[at]
  open.search = search
  replies = open.call.offer_each(found)
  open.share.charge_slice(has_improved: not found.is_empty(), most_spent)
  replies
}
