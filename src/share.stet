// Divides a connection's search time among its calls, by stride scheduling. The calls that have
// spent the least go next, and a slice costs a call more the longer it has gone without improving.

pub type Share { pub readonly spent: Int, fruitless_slices: Size = 0 }

// So a call that's still improving gets 16 times as many slices as one that has long been stuck.
table price(fruitless_slices: Size) -> Int {
  0..=9   => 1
  10..=99 => 4
  else    => 16
}

// A new call starts level with the one that has spent least, so it isn't owed the time before it
// came.
pub fn Share.new(least_spent: Int) -> Share { Share { spent: least_spent } }

pub fn Share.charge_slice(edit self, has_improved: Bool) {
  @fruitless_slices = if has_improved { 0 } else { @fruitless_slices + 1 }
  @spent += price(@fruitless_slices)
}
