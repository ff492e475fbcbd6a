test "a slice costs more as a call stops improving, and is cheap again once it improves" {
  var share = Share.new(0), prices = List<Int>()
  for slice in 1..=200 {
    before = share.spent
    share.charge_slice(has_improved: slice == 200)
    prices.push(share.spent - before)
  }

  expect prices == List.filled(9, 1) + List.filled(90, 4) + List.filled(100, 16) + [1]
}
