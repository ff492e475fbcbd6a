// These tests run the real main with searches under way. Work takes no time in a simulation, so
// here each look at the clock does, and a deadline or a request can land in the middle of a search.
import json
import sim
import server/scenarios
import ./client { plan, replies_until_done }
import ./job { Job }
import ./main
import ./protocol { Update }
import ./samples { town }
import ./search { Search }

with scenarios

shared type SlowClock {}

SlowClock is Clock {
  fn monotonic(self) -> MonotonicTime {
    sim.block_core(1ms)
    Clock.monotonic()
  }

  forward now, monotonic_micros
}

fn slow_main(core_count: Int) -> u8 {
  cores.at_most(core_count)
  with Clock = SlowClock {} { main.main() }
}

fn with_slow_server(core_count: Int, scenario: fn()) {
  scenarios.run(() => slow_main(core_count), settings: ["--listen", "127.0.0.1:8090"], scenario)
}

// The orders that each of a job's first slices finds, when it's searched on its own.
fn found_alone(job: Job, slices: Size) -> List<List<List<Int>>> {
  var search = Search.new(job), found = List<List<List<Int>>>()
  for _ in 0..slices { found.push(search.run_slice(job)) }
  found
}

fn updates(replies: [Reply], id: Str) -> List<Update> {
  replies.filter_map(reply => if reply is :update(update) and update.call == id {
    update
  } else {
    none
  })
}

// The stuck van's one late round shows how far its search has got, among the other van's rounds.
test "an improving van gets four times the slices of a stuck one, which still gets its turn" {
  (improving, stuck) = (town(1, 400, 30_000, squeeze: 3), town(3, 60, 3000, squeeze: 2))
  improving_finds = found_alone(improving, 100).map(orders => orders.size)
  stuck_finds = found_alone(stuck, 34).map(orders => orders.size)

  // If the search is changed and these no longer hold, pick other towns.
  expect improving_finds.split_where(count => count > 0).all(fruitless => fruitless.size < 10)
  expect stuck_finds.map(count => count > 0)
    == List.filled(4, true) + List.filled(29, false) + [true]

  with_slow_server(core_count: 1, () => {
    requests =
      plan("improving", json.encode(improving), 600) + plan("stuck", json.encode(stuck), 600)
    replies = replies_until_done("ann", requests, calls: 2)
    late = updates(replies, "stuck")[1 + stuck_finds[..33].sum()]
    before_late = replies[..replies.find(:update(late)) else panic("it came from there")]

    // They take equal turns for 13 slices, and then it's four to one for the stuck van's next 20.
    // The van that came first wins a tie.
    expect updates(before_late, "improving").size == 1 + improving_finds[..13 + 4 * 20 + 1].sum()
  })
}
