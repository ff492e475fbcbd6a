// These tests run the real main with searches under way. Work takes no time in a simulation, so
// here each look at the clock does, and a deadline or a request can land in the middle of a search.
import json
import sim
import server/scenarios { wait, write_bytes, write_bytes_until }
import ./alone { search_alone }
import ./client { accept, decoded, expect_whole_call, plan, replies_until_done, text_until_done }
import ./main
import ./model
import ./protocol { Update }
import ./samples { town }

with scenarios

shared type SlowClock {}

SlowClock is Clock {
  fn monotonic(self) -> MonotonicTime {
    sim.block_core(1ms)
    Clock.monotonic()
  }

  forward now, monotonic_micros
}

fn slow_main(core_count: Int) -> u8 {
  cores.at_most(core_count)
  with Clock = SlowClock {} { main.main() }
}

fn with_slow_server(core_count: Int, scenario: fn()) {
  scenarios.run(() => slow_main(core_count), settings: ["--listen", "127.0.0.1:8090"], scenario)
}

fn updates(replies: [Reply], id: Str) -> List<Update> {
  replies.filter_map(reply => if reply is :update(update) and update.call == id {
    update
  } else {
    none
  })
}

// The stuck van's one late round shows how far its search has got, among the other van's rounds.
test "an improving van gets four times the slices of a stuck one, which still gets its turn" {
  (improving, stuck) = (town(1, 400, 30_000, squeeze: 3), town(3, 60, 3000, squeeze: 2))
  improving_finds = search_alone(improving, 100).by_slice.map(orders => orders.size)
  stuck_finds = search_alone(stuck, 32).by_slice.map(orders => orders.size)

  // If the search is changed and these no longer hold, pick other towns.
  expect improving_finds.split_where(count => count > 0).all(fruitless => fruitless.size < 10)
  expect stuck_finds.map(count => count > 0)
    == List.filled(2, true) + List.filled(29, false) + [true]

  with_slow_server(core_count: 1, () => {
    requests =
      plan("improving", json.encode(improving), 1200) + plan("stuck", json.encode(stuck), 1200)
    replies = replies_until_done("ann", requests, calls: 2)
    late = updates(replies, "stuck")[1 + stuck_finds[..31].sum()]
    before_late = replies[..replies.find(:update(late)) else panic("it came from there")]

    // They take equal turns for 11 slices, and then it's four to one for the stuck van's next 20.
    // The van that came first wins a tie.
    expect updates(before_late, "improving").size == 1 + improving_finds[..11 + 4 * 20 + 1].sum()
  })
}

// The others' deadlines fall at every point in the loop's turn, so some come while its slices run.
test "other calls' deadlines don't change the rounds that a call gets" {
  job = town(1, 30, 3000, squeeze: 2)
  others = List.filled_by(12, i => town(u32(i), 12, 1500))
  with_slow_server(core_count: each(1, 4), () => {
    requests = List.filled_by(12, i => plan("{i}", json.encode(others[i]), 40 + i))
    survivor = plan("survivor", json.encode(job), 9000)
    replies = replies_until_done("ann", survivor + requests.join(""), calls: 13)

    for i, other in others {
      expect expect_whole_call(replies, "{i}", other).reason == :deadline
    }

    expect expect_whole_call(replies, "survivor", job).reason == :deadline
    expect updates(replies, "survivor").map(update => update.round.order)
      == model.updates_among(job, search_alone(job).orders())
  })
}

test "every van gets its first round before any gets a better one" {
  job = json.encode(town(1, 12, 1500, squeeze: 2))
  with_slow_server(core_count: 4, () => {
    requests = List.filled_by(20, van => plan("{van}", job, 200))
    replies = replies_until_done("ann", requests.join(""), calls: 20)
    expect replies[..20].all(reply => reply is :update(update) and update.number == 1)
    expect replies[20] is :update(update) and update.number == 2
  })
}

// Sends text, and returns how long it is until a call is done.
fn time_until_done(text: Str) -> Duration {
  began = Clock.monotonic()
  _ = write_bytes_until("ann", text, 100s, so_far => so_far.bytes().contains(`"type":"done"`))
  Clock.monotonic() - began - 100ms  // The read goes on for that long after the last byte.
}

test "a deadline or an accept is answered in a few ticks, whether or not a search is running" {
  with_slow_server(core_count: 4, () => {
    _ = client.send("ann", plan("other", json.encode(town(1, each(0, 100), 3000)), 9000))
    expect 300ms <= time_until_done(plan("a", deadline_ms: 300)) <= 315ms
    expect time_until_done(accept("other")) <= 15ms
  })
}

const van_job = town(20, 16, 3000, squeeze: 2)

// Long names, so that the vans' updates soon fill the 64 KB that the network holds.
const van_names: List<Text> = List.filled_by(60, van => "{van}".pad_start(200, '.'))

// Plans every van, and stops reading before their searches have begun. Returns what she did read.
fn plan_and_stop_reading(deadline_ms: Int) -> Text {
  requests = van_names.map(name => plan(name, json.encode(van_job), deadline_ms))
  write_bytes("ann", requests.join(""), 0s).bytes().utf8_lossy()
}

test "a client who stops reading and then resumes misses no update, and holds up nobody else" {
  all_orders = model.updates_among(van_job, search_alone(van_job).orders())
  expect all_orders.size >= 8       // Or her updates might all fit in the network.
  deadline_ms = each(5000, 58_000)  // during her pause, or after it
  with_slow_server(core_count: 4, () => {
    early = plan_and_stop_reading(deadline_ms)
    wait(55s)
    expect client.send("bob", plan("a")).contains(`"type":"done"`)
    replies = decoded(early + text_until_done("ann", "", calls: van_names.size))

    for name in van_names {
      done = expect_whole_call(replies, name, van_job)
      orders = updates(replies, name).map(update => update.round.order)
      expect done.reason == :deadline and orders == all_orders.first_items(orders.size)
    }

    // Her searches waited for her, so they only got to the end if there was time left afterward.
    has_every_round = van_names.all(name => updates(replies, name).size == all_orders.size)
    expect has_every_round == (deadline_ms > 55_000)
  })
}

test "a client who reads nothing for a minute is cut off" {
  with_slow_server(core_count: 4, () => {
    _ = plan_and_stop_reading(deadline_ms: 5000)
    wait(62s)
    rest = write_bytes("ann", "", 1s)
    expect rest.is_closed() and not rest.bytes().contains(`"type":"done"`)
  })
}
