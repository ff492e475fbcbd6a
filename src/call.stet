// What one call has been told. Every round that's sent comes from here.
import ./job { Job }
import ./protocol { CallId, Done, Ending, Reply, Update }
import ./round {
  Round, is_better, is_fit_to_send, is_good_order, is_worth_an_update, leaves_no_room, road_time,
  sound_rounds_have_good_orders,
}
import ./timing { back_at }

pub type Call {
  pub readonly id: CallId,
  pub readonly job: Frozen<Job>,
  pub readonly deadline: MonotonicTime,
  pub readonly best: Round,
  // The last update's number. Its round is as quick as `best`, but may drive more.
  pub readonly number: Int = 1,
}
  claim @best.is_sound(@job.value)
  claim @best.is_quickest(@job.value)
  claim leaves_no_room(@job.value, @best.order)

pub fn Call.new(id: CallId, take job: Job, deadline: MonotonicTime, order: [Int]) -> Call {
  proved require is_fit_to_send(job, order)
  claim result.id == id and result.job.value == old job and result.deadline == deadline
  claim result.best.order == order and result.number == 1

  best = checked(job, order)
  Call { id, job: Frozen.of(job), deadline, best }
}

fn checked(job: Job, order: [Int]) -> Round {
  proved require is_good_order(job, order)
  claim never panics
  claim result.order == order and result.is_sound(job) and result.is_quickest(job)

  Round.of(job, order) else panic("the search only proposes orders that keep the rules")
}

pub fn Call.best_as_update(self) -> Update {
  claim result.call == @id and result.number == @number and result.round == @best

  Update { call: @id, number: @number, round: @best }
}

// Makes this order the call's best round if it's better, and returns any update to send. A round
// that only drives less isn't an update, so it's kept for the `done`.
pub fn Call.offer(edit self, order: [Int]) -> Update? {
  proved require is_fit_to_send(@job.value, order)
  claim @id == old @id and @job == old @job and @deadline == old @deadline

  // Which round it keeps.
  claim if is_better(@job.value, order, (old @best).order) {
    @best.order == order
  } else {
    self == old self
  }

  // What she's told. Either way, she loses no delivery, and is only back later for more of them.
  claim if is_worth_an_update(@job.value, order, (old @best).order) {
    result == Update { call: @id, number: @number, round: @best }
      and @number == old @number + 1
      and @best.beats(old @best)
  } else {
    result is none and @number == old @number and @best.is_as_quick_as(old @best)
  }

  // Those are the contract. This is the harm, which doesn't rely on `is_better`: no round with this
  // order beats the one that's kept, wherever its breaks are.
  claim every offered: Round {
    if offered.order == order and offered.is_sound(@job.value) { not offered.beats(@best) }
  }

  round = checked(@job.value, order)
  proof sound_rounds_have_good_orders(@job.value, round)

  // Another sound round with this order only differs in its breaks, and is back no sooner.
  prove every offered: Round {
    if offered.order == order and offered.is_sound(@job.value) { offered.seconds >= round.seconds }
  }

  score = (round.order.size, -round.seconds)
  best_score = (@best.order.size, -@best.seconds)
  if score < best_score { return none }
  if score == best_score {
    if round.driving < @best.driving { @best = round }
    return none
  }

  @best = round
  @number += 1
  @best_as_update()
}

// The best of `first` and `orders`. Of those that tie, it's the earliest.
pub spec fn best_of(job: Job, first: [Int], orders: [List<Int>]) -> [Int] {
  claim result == first or any order in orders { order == result }

  last = orders.last() else return first
  earlier = best_of(job, first, orders[..orders.size - 1])
  if is_better(job, last, earlier) { last } else { earlier }
}

// What must never happen to a dispatcher, whatever was found and in whichever order.
pub proof fn nothing_better_is_lost(job: Job, first: [Int], orders: [List<Int>], found: [Int]) {
  require is_good_order(job, first), every order in orders { is_good_order(job, order) }
  require found == first or any order in orders { order == found }

  spec kept = best_of(job, first, orders)
  claim kept.size >= found.size
  claim if kept.size == found.size {
    back_at(job, kept) is some(back)
      and back_at(job, found) is some(other_back)
      and back <= other_back
      and (back < other_back or road_time(job, kept) <= road_time(job, found))
  }

  if orders.last() is some(last) and last != found {
    nothing_better_is_lost(job, first, orders[..orders.size - 1], found)
  }
}

// Those of `orders` that are worth an update after `best`, and after every order before them.
spec fn improvements(job: Job, best: [Int], orders: [List<Int>]) -> [List<Int>] {
  last = orders.last() else return []
  earlier = improvements(job, best, orders[..orders.size - 1])
  if is_worth_an_update(job, last, earlier.last() else best) { earlier + [last] } else { earlier }
}

// The replies are the updates that take `was` to this call, and each beats the one before it. Its
// best round is the last of them, or else is as quick and drives less.
pub spec fn Call.follows(self, was: Call, replies: [Reply]) -> Bool {
  told = was.best_after(replies, replies.size)
  @id == was.id
    and @job == was.job
    and @deadline == was.deadline
    and @number == was.number + replies.size
    and (@best == told or (@best.is_as_quick_as(told) and @best.driving < told.driving))
    and every i, reply in replies {
      reply is :update(update)
        and update.call == was.id
        and update.number == was.number + i + 1
        and update.round.is_sound(was.job.value)
        and update.round.is_quickest(was.job.value)
        and leaves_no_room(was.job.value, update.round.order)
        and update.round.beats(was.best_after(replies, i))
    }
}

// The best round that she knows of, once she has read `count` of these replies.
spec fn Call.best_after(self, replies: [Reply], count: Int) -> Round {
  if replies.get(count - 1) is some(:update(update)) { update.round } else { @best }
}

// There's one reply for each of `orders` that beats all before it, and none for the others.
pub spec fn Call.is_owed(self, replies: [Reply], orders: [List<Int>]) -> Bool {
  owed = improvements(@job.value, @best.order, orders)
  replies.size == owed.size
    and every i, reply in replies { reply is :update(update) and update.round.order == owed[i] }
}

// Offers each order in turn, and returns the updates to send.
pub fn Call.offer_each(edit self, orders: [List<Int>]) -> List<Reply> {
  proved require every order in orders { is_fit_to_send(@job.value, order) }
  claim @follows(old self, result) and (old self).is_owed(result, orders)
  claim @best.order == best_of(@job.value, (old @best).order, orders)

  var replies = List<Reply>()
  for order in orders {
    if @offer(order) is some(update) { replies.push(:update(update)) }
  }

  replies
}

pub fn Call.last_word(self, reason: Ending) -> Done {
  claim result.call == @id and result.number == @number and result.round == @best
  claim result.reason == reason

  Done { call: @id, reason, number: @number, round: @best }
}
