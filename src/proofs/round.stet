// Lemmas that tie `free_at` to the times in a round.
part of round

proof fn lateness_is_never_made_up(job: Job, order: [Int], count: Int) {
  require 0 <= count <= order.size, free_at(job, order[..count]) is none
  claim free_at(job, order) is none

  if count < order.size {
    lateness_is_never_made_up(job, order[..order.size - 1], count)
  }
}

proof fn sound_round_is_driven(job: Job, round: Round, count: Int) {
  require round.is_sound(job), 0 <= count <= round.order.size
  claim free_at(job, round.order[..count]) is some(left)
    and left
      == if count == 0 {
        Int(job.start)
      } else {
        round.times[count - 1] + job.stops[round.order[count - 1] - 1].service
      }

  if count > 0 { sound_round_is_driven(job, round, count - 1) }
}
