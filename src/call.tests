import ./samples { along_a_road, window }

test "an offer is taken only for more stops, or as many in less time" {
  job = along_a_road(List.filled(3, window(0, 1000)))
  var call = Call.new("a", job, Clock.monotonic(), [2])
  expect call.offer([3]) is none
  expect call.offer([1])?.number == 2
  expect call.offer([3, 1])?.number == 3
  expect call.offer([1, 3]) is none
  expect call.offer([1]) is none
  expect call.last_word(:deadline).round.order == [3, 1]
}

test "an offer that only drives less makes no update, and is kept for the call's last word" {
  job = along_a_road([window(0, 1000), window(0, 1000), window(0, 1000), window(500, 500)])
  var call = Call.new("a", job, Clock.monotonic(), [3, 1, 4])
  for (offered, kept) in [
    ([2, 1, 4], [2, 1, 4]),  // less driving
    ([3, 2, 4], [2, 1, 4]),  // just as much
    ([3, 1, 4], [2, 1, 4]),  // more
    ([1, 2, 4], [1, 2, 4]),
  ] {
    expect call.offer(offered) is none
    done = call.last_word(each(Ending.all))
    expect done.number == 1 and done.round.order == kept
  }

  expect call.offer([1]) is none and call.best.order == [1, 2, 4]
  expect call.offer([3, 2, 1, 4])?.number == 2
}
