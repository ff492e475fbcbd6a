test "a slice costs more as a call stops improving, and is cheap again once it improves" {
  var share = Share.new(0), prices = List<Int>()
  for slice in 1..=200 {
    before = share.spent
    share.charge_slice(has_improved: slice == 200, most_spent: before)
    prices.push(share.spent - before)
  }

  expect prices == List.filled(9, 1) + List.filled(90, 4) + List.filled(100, 16) + [1]
}

test "a call that has fallen far behind keeps only a little of its credit" {
  for (most_spent, expected) in [(0, 1), (32, 1), (33, 2), (1000, 969)] {
    var share = Share.new(0)
    share.charge_slice(has_improved: true, most_spent)
    expect share.spent == expected
  }
}
