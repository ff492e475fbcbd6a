# Notes

## Open questions
None.

## What must always hold
1. No stop is lost or visited twice: each is in the round once, or else on the unplaced list once.
2. With its breaks, the van can really drive the round: it makes every delivery inside its window,
   and is back by the end of its shift.
3. Each update serves more stops than the last, or as many in less time.
4. Every call ends exactly once, with the best round found: at its deadline, when I accept it, or as
   my connection closes. That holds too if I close my sending side and keep listening.
5. A stop isn't called unplaced if it could simply be slotted into the round, with breaks moved or
   added as needed.
6. Calls that are still improving get more time, and one van never shuts out the others.
7. Other dispatchers' requests and searches don't hold up the deadlines or the accepts of my open
   calls. In a rush, a plan can wait to be opened.
8. A caller who has hung up doesn't keep a place or a core from me for more than a few seconds.
9. Another caller's hang-up never shortens my calls.
10. No round costs my driver a break: each is taken whole and begins in its window, unless the van
    is back by the time that window closes.
11. A break never keeps the van out longer than that order of stops needs.
12. A round's `driving` is just what its order takes on the road.
13. Saving driving never costs me a delivery, or gets the van back later.
14. I never end up with a round that drives more than another that was found with as many stops in
    the same time.
15. If I keep reading, each call that I opened gets its `done`, however much anyone sends. A short
    memory only refuses new plans.
16. My share of the search doesn't depend on who else is at my address.

## Other rules
- A deadline counts from when the server takes up the request. A deadline of 0 gets the first round.
- A search gives up after 30 steps for each pair of stops without a better round. That doesn't end
  its call.
- A twelfth of a search goes to moving whole addresses or villages. Up to another twelfth goes to
  trying other districts, while stops are unplaced and once 30 steps have brought no update.
- Less driving in the same time renews a search's patience, and counts as improving.
- A call that improved within its last 10 slices of search gets 4 times the slices of one that
  hasn't, and 16 times those of one that has gone 100, but never more than one core. That is within
  one connection.
- Connections take equal turns, whatever they send and wherever they come from, though a new one's
  first slices go ahead. A turn is one slice for each of as many of its calls as there are cores.
- Time that a call got while cores were spare isn't held against it when more vans come.
- Requests that have arrived are taken up before any more searching, so every van gets its first
  round before any gets a better one. A connection's other replies wait while one is taken up, which
  takes about 10 ms for 500 stops, and 0.1 s for the most awkward job. With breaks, that's up to
  20 ms and 0.3 s.
- A job with breaks gets a third as many steps of search in a slice, since each takes longer.
- If a client stops reading, her connection's requests, searches and `done` messages wait for her,
  and it's reset after a minute. Meanwhile the server takes in at most 80 MiB of her requests, and
  no more while memory is short. So she has to read as she goes if she sends more than that.
- If she closes her sending side while the server is waiting for her to read, that waits too, and
  her five seconds begin once she reads again.
- The same job always gets the same rounds in the same order. More time only gets further.
- A round that drives less but gets the van back no sooner isn't an update. The `done` has it, with
  the last update's `number`.
- A round counts as found once its slice of search is back, so a slice that's still under way when
  its call ends adds nothing.
- Where placings of the breaks tie, each break is put off for as long as it can be, or left out.
- Each break that's left out is judged by its own `closes`. It needn't be over by `end`, or before
  the next one's window closes.
- An accept that crosses with the deadline's `done` is refused with `no_such_call`.
- A name belongs to its connection, and can be used again after its `done`.
- An unknown field makes a request invalid, so that a misspelled `end` isn't ignored.
- A line that holds far more than any request can is `invalid` as too large, whatever else is wrong.
- A line that names no call closes the connection. That includes one that's blank or isn't JSON, or
  whose name is empty or too long. So does a minute of silence with no call open, or in the middle
  of a line.
- All callers share the server's memory. It's short once open calls' jobs, and the requests of
  callers who aren't reading, take 37% of its limit. Everyone's new plans are then `busy`.
- A caller whose machine drops off the network, without closing, looks like a quiet one. She keeps
  her place until TCP finds her gone, which takes a few minutes.
- Calls end once their connection is found to be gone, and nothing is saved. A connection that's
  reset gets no `done`.
