// Divides a connection's search time among its calls, by stride scheduling. The calls that have
// spent the least go next, and a slice costs a call more the longer it has gone without improving.

pub type Share { pub readonly spent: Int, fruitless_slices: Size = 0 }

// So a call that's still improving gets 16 times as many slices as one that has long been stuck.
table price(fruitless_slices: Size) -> Int {
  0..=9   => 1
  10..=99 => 4
  else    => 16
}

// A call can't use more than one core, so with cores to spare a cheap call falls ever further
// behind a dear one. If it kept all that credit, it would shut the other out once the cores were
// busy. Calls that compete are only one slice's price apart, so this limit doesn't affect them.
pub const most_credit = 32

// A new call starts level with the one that has spent least, so it isn't owed the time before it
// came.
pub fn Share.new(least_spent: Int) -> Share { Share { spent: least_spent } }

// `most_spent` is the most that any of the connection's calls has spent.
pub fn Share.charge_slice(edit self, has_improved: Bool, most_spent: Int) {
  @fruitless_slices = if has_improved { 0 } else { @fruitless_slices + 1 }
  @spent = max(@spent, most_spent - most_credit) + price(@fruitless_slices)
}
