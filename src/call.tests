import ./samples { along_a_road, window }

test "an offer is taken only for more stops, or as many in less time" {
  job = along_a_road(List.filled(3, window(0, 1000)))
  var call = Call.new("a", job, Clock.monotonic(), [2])
  expect call.offer([3]) is none
  expect call.offer([1])?.number == 2
  expect call.offer([3, 1])?.number == 3
  expect call.offer([1, 3]) is none
  expect call.offer([1]) is none
  expect call.last_word(:deadline).round.order == [3, 1]
}
