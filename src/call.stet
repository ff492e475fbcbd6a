// What one call has been told. Every round that's sent comes from here.
import ./job { Job }
import ./protocol { CallId, Done, Ending, Update }
import ./round { Round, sound_rounds_have_good_orders }

pub type Call {
  pub readonly id: CallId,
  pub readonly job: Frozen<Job>,
  pub readonly deadline: MonotonicTime,
  pub readonly best: Round,
  pub readonly number: Int = 1,  // which update `best` is
}
  claim @best.is_sound(@job.value)

pub fn Call.new(id: CallId, take job: Job, deadline: MonotonicTime, order: [Int]) -> Call {
  claim result.id == id and result.job.value == old job and result.deadline == deadline
  claim result.best.order == order and result.number == 1

  best = checked(job, order)
  Call { id, job: Frozen.of(job), deadline, best }
}

fn checked(job: Job, order: [Int]) -> Round {
  claim result.order == order and result.is_sound(job)

  Round.of(job, order) else panic("the search only proposes orders that keep the rules")
}

pub fn Call.latest_update(self) -> Update {
  claim result.call == @id and result.number == @number and result.round == @best

  Update { call: @id, number: @number, round: @best }
}

// Makes this order the call's best round if it beats that, and returns the update to send.
pub fn Call.offer(edit self, order: [Int]) -> Update? {
  claim @id == old @id and @job == old @job and @deadline == old @deadline
  claim if result is some(update) {
    update.round == @best
      and @best.order == order
      and @best.beats(old @best)
      and update.call == @id
      and update.number == @number
      and @number == old @number + 1
  } else {
    self == old self
  }

  // No better round is passed over.
  claim every offered: Round {
    if offered.order == order and offered.is_sound(@job.value) { not offered.beats(@best) }
  }

  // She never loses a delivery to an update, however much time that would save.
  claim @best.order.size >= (old @best).order.size

  round = checked(@job.value, order)
  prove every offered: Round {
    if offered.order == order and offered.is_sound(@job.value) { offered.seconds == round.seconds }
  } by {
    sound_rounds_have_good_orders(@job.value, offered)
    sound_rounds_have_good_orders(@job.value, round)
  }

  if (round.order.size, -round.seconds) <= (@best.order.size, -@best.seconds) { return none }
  @best = round
  @number += 1
  @latest_update()
}

pub fn Call.last_word(self, reason: Ending) -> Done {
  claim result.call == @id and result.number == @number and result.round == @best
  claim result.reason == reason

  Done { call: @id, reason, number: @number, round: @best }
}
