import ./alone { search_alone }
import ./model
import ./protocol { Update }
import ./samples { town, with_late_stop }

fn Desk.open_van(edit self, id: CallId, now: MonotonicTime, deadline_ms: Int = 1000) {
  expect @plan(Plan { call: id, deadline_ms, job: town(1, 40, 3000) }, now) is :update(_)
}

// Counts the slices that each call gets, when only `improving` ever finds a better round.
fn Desk.slices_given(edit self, turns: Int, width: Size, improving: Str = "") -> Map<Text, Int> {
  var given = Map<Text, Int>()
  for _ in 0..turns {
    for id in @next_to_search(width) {
      given.increment(id)
      most_spent = @most_spent()
      @open[@position(id) else panic("not open")].share.charge_slice(id == improving, most_spent)
    }
  }

  given
}

test "a call that's improving gets most of the time, and stuck calls still get some" {
  var desk = Desk.new()
  for id in ["a", "b", "c"] { desk.open_van(id, Clock.monotonic()) }
  _ = desk.slices_given(400, 1)
  expect desk.slices_given(1800, 1, improving: "b").get("b") is some(n) and 1580 <= n <= 1600
  expect desk.slices_given(180, 1, improving: "b")
    == Map.of_pairs([("a", 10), ("b", 160), ("c", 10)])
}

test "a latecomer doesn't shut out a call that has run for long" {
  var desk = Desk.new()
  desk.open_van("early", Clock.monotonic())
  _ = desk.slices_given(1000, 1)
  desk.open_van("late", Clock.monotonic())
  expect desk.slices_given(17, 1, improving: "late") == Map.of_pairs([("early", 1), ("late", 16)])
}

test "slices on spare cores aren't held against a call when more vans come" {
  var desk = Desk.new()
  for id in ["improving", "stuck"] { desk.open_van(id, Clock.monotonic()) }
  _ = desk.slices_given(1000, 4, improving: "improving")
  for id in ["a", "b", "c", "d"] { desk.open_van(id, Clock.monotonic()) }
  expect desk.slices_given(20, 4, improving: "improving").has("stuck")
}

test "on several cores, an improving call keeps one, and the stuck calls share the rest" {
  var desk = Desk.new()
  for van in 0..20 { desk.open_van("{van}", Clock.monotonic()) }
  _ = desk.slices_given(1000, 4, improving: "7")
  given = desk.slices_given(190, 4, improving: "7")
  expect given.size == 20 and given.all((id, slices) => slices == if id == "7" { 190 } else { 30 })
}

test "on several cores, no call is searched twice at once" {
  var desk = Desk.new()
  for id in ["a", "b", "c"] { desk.open_van(id, Clock.monotonic()) }
  expect desk.next_to_search(2) == ["a", "b"]
  expect desk.next_to_search(8) == ["a", "b", "c"]
}

test "a real search is charged by whether it improved, if only in its driving" {
  job = each(town(1, 40, 3000), with_late_stop(town(1, 40, 30_000)))
  var desk = Desk.new(), expected = Share.new(0), fruitful = 0
  _ = desk.plan(Plan { call: "a", deadline_ms: 1000, job }, Clock.monotonic())
  for _ in 0..30 {
    driving = desk.open[0].call.best.driving
    updates = desk.record(desk.next_slice("a").run())
    has_improved = updates.size > 0 or desk.open[0].call.best.driving < driving
    fruitful += Int(has_improved)
    expected.charge_slice(has_improved, most_spent: expected.spent)
    expect desk.open[0].share == expected
  }

  expect 0 < fruitful < 30
}

test "a deadline in the middle of a search ends just that call, with its best round so far" {
  start = Clock.monotonic()
  var desk = Desk.new()
  desk.open_van("a", start)
  desk.open_van("b", start, deadline_ms: 1001)
  progress = desk.next_slice("a").run()
  [.., :update(last)] = desk.record(progress) else panic("no better round")
  expect progress.found.last() == last.round.order  // In this town, the best so far is an update.

  expect desk.next_deadline() == start + 1s
  expect desk.end_overdue(start + 999ms) == []
  expect desk.end_overdue(start + 1s) is [:done(done)]
    and done.call == "a"
    and done.round == last.round
  expect desk.next_to_search(8) == ["b"]
}

test "a deadline wins a tie with the grace period, however late the clock is read" {
  start = Clock.monotonic()
  var desk = Desk.new()
  desk.open_van("a", start, deadline_ms: 5000)
  desk.open_van("b", start, deadline_ms: 5001)
  desk.end_requests(start)

  expect desk.end_overdue(start + 4999ms) == []
  expect desk.end_overdue(start + each(5s, 50s)) is [:done(a), :done(b)]
    and a.reason == :deadline
    and b.reason == :closing
}

test "a slice that outlives its call leaves no trace, even on a new call of the same name" {
  now = Clock.monotonic()
  var desk = Desk.new()
  desk.open_van("a", now)
  of_another_job = desk.next_slice("a").run()
  _ = desk.accept("a")
  expect desk.record(of_another_job) == [] and desk.is_empty()

  plan = Plan { call: "a", deadline_ms: 1000, job: town(2, 100, 3000, squeeze: 2) }
  _ = desk.plan(plan, now)
  _ = desk.record(desk.next_slice("a").run())
  further_on = desk.next_slice("a").run()
  _ = desk.accept("a")

  _ = desk.plan(plan, now)
  var untouched = copy desk
  for stale in [of_another_job, further_on] {
    expect stale.found != [] and desk.record(stale) == []
  }

  replies = desk.record(desk.next_slice("a").run())
  expect replies != [] and replies == untouched.record(untouched.next_slice("a").run())
}

type Van = a | b | c
type Step = plan(Van, deadline_ms: u8) | accept(Van) | start_slices | finish_slice | pass(ms: u8)

// What the dispatcher knows of an open call, from its messages alone, and the orders found for it.
data Heard {
  job: Job,
  deadline: MonotonicTime,
  latest: Update? = none,
  found: List<List<Int>> = [],
}

fn hear(edit heard: Map<Text, Heard>, reply: Reply, now: MonotonicTime) {
  match reply {
    :update(update) => {
      edit known = heard.get(update.call) else panic("an update for a call that isn't open")
      expect update.number == (known.latest?.number else 0) + 1
      if update.number == 1 { known.found.push(update.round.order) }
      known.latest = update
    }
    :done(done) => {
      known = heard.swap_remove(done.call) else panic("a call ended twice")
      latest = known.latest else panic("a call ended with no update")
      model.expect_last_word(known.job, done.round, latest.round)
      expect done.round.order == known.found.sorted_by(order => model.score(known.job, order))[0]
      expect done.reason != :deadline or known.deadline <= now
    }
    :refused(refused) => expect heard.has(refused.call) == (refused.reason == :call_in_use)
    :goodbye(_) => panic("only a connection says goodbye")
  }
}

test "every call ends once, when it should, with the best round found" (steps: List<Step>) {
  play(steps)
}

test "so does one whose best round drives less than its only update" {
  seed = 257  // Few towns are like this one, which the test above came upon.
  job = drawn_job(seed)
  orders = search_alone(job, 1).orders()
  expect orders.size > 1 and model.updates_among(job, orders).size == 1

  play([:plan(:a, 1), :start_slices, :finish_slice], first_seed: seed)
}

fn drawn_job(seed: Int) -> Job { town(u32(seed), 5, 900, squeeze: 2) }

// Each step has the next seed, so every plan is for another town.
fn play(steps: [Step], first_seed: Int = 0) {
  var desk = Desk.new(), heard = Map<Text, Heard>(), now = Clock.monotonic()
  var running = Deque<Slice>()
  for i, step in steps {
    match step {
      :plan(van, deadline_ms) => {
        job = drawn_job(first_seed + i)
        is_new = not heard.has(van.name)
        if is_new {
          heard[van.name] = Heard { job, deadline: now + Duration.from_ms(deadline_ms) }
        }

        reply = desk.plan(Plan { call: van.name, deadline_ms, job }, now)
        expect (reply is :update(_)) == is_new
        hear(edit heard, reply, now)
      }
      :accept(van) => {
        hear(edit heard, desk.accept(van.name), now)
        expect not heard.has(van.name)
      }
      :start_slices => for id in desk.next_to_search(2) { running.push_back(desk.next_slice(id)) }
      :finish_slice => if running.pop_front() is some(slice) {
        progress = slice.run()
        is_awaited = desk.open.any(open => {
          open.call.id == slice.id
            and open.call.job == slice.job
            and open.search.steps == slice.search.steps
        })

        if is_awaited and edit heard.get(slice.id) is some(known) {
          known.found.extend(progress.found)
        }

        for reply in desk.record(progress) { hear(edit heard, reply, now) }
      }
      :pass(ms) => now += Duration.from_ms(ms)
    }

    for reply in desk.end_overdue(now) { hear(edit heard, reply, now) }
    expect heard.all((_, known) => known.deadline > now)
  }

  for reply in desk.end_all() { hear(edit heard, reply, now) }
  expect heard.is_empty() and desk.is_empty()
}
