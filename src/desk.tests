import ./samples { town }

fn Desk.open_van(edit self, id: CallId, now: MonotonicTime, deadline_ms: Int = 1000) {
  expect @plan(Plan { call: id, deadline_ms, job: town(1, 40, 3000) }, now) is :update(_)
}

// Counts the slices that each call gets, when only `improving` ever finds a better round.
fn Desk.slices_given(edit self, turns: Int, width: Size, improving: Str = "") -> Map<Text, Int> {
  var given = Map<Text, Int>()
  for _ in 0..turns {
    for id in @next_to_search(width) {
      given.increment(id)
      @open[@position(id) else panic("not open")].share.charge_slice(id == improving)
    }
  }

  given
}

test "a call that's improving gets most of the time, and stuck calls still get some" {
  var desk = Desk.new()
  for id in ["a", "b", "c"] { desk.open_van(id, Clock.monotonic()) }
  _ = desk.slices_given(400, 1)
  expect desk.slices_given(1800, 1, improving: "b").get("b") is some(n) and 1580 <= n <= 1600
  expect desk.slices_given(180, 1, improving: "b")
    == Map.of_pairs([("a", 10), ("b", 160), ("c", 10)])
}

test "a latecomer doesn't shut out a call that has run for long" {
  var desk = Desk.new()
  desk.open_van("early", Clock.monotonic())
  _ = desk.slices_given(1000, 1)
  desk.open_van("late", Clock.monotonic())
  expect desk.slices_given(17, 1, improving: "late") == Map.of_pairs([("early", 1), ("late", 16)])
}

test "on several cores, no call is searched twice at once" {
  var desk = Desk.new()
  for id in ["a", "b", "c"] { desk.open_van(id, Clock.monotonic()) }
  expect desk.next_to_search(2) == ["a", "b"]
  expect desk.next_to_search(8) == ["a", "b", "c"]
}

test "a real search is charged by whether it improved" {
  var desk = Desk.new(), expected = Share.new(0), fruitful = 0
  desk.open_van("a", Clock.monotonic())
  for _ in 0..30 {
    updates = desk.record(desk.search("a"))
    fruitful += Int(updates.size > 0)
    expected.charge_slice(updates.size > 0)
    expect desk.open[0].share == expected
  }

  expect 0 < fruitful < 30
}

test "a deadline in the middle of a search returns the last round that was sent" {
  start = Clock.monotonic()
  var desk = Desk.new()
  desk.open_van("a", start)
  desk.open_van("b", start, deadline_ms: 1001)
  [.., :update(last)] = desk.record(desk.search("a")) else panic("no better round")

  expect desk.next_deadline() == start + 1s
  expect desk.end_overdue(start + 999ms) == []
  expect desk.end_overdue(start + 1s) is [:done(done)]
    and done.call == "a"
    and done.round == last.round
  expect desk.next_to_search(8) == ["b"]
}
