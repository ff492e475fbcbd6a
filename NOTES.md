# Notes

## Open questions
None.

## What must always hold
These are in a dispatcher's words.

1. No stop is lost or visited twice: each is in the round once, or else on the unplaced list once.
2. The van can really drive the round. It makes every delivery inside its window, and is back by the
   end of its shift. Each break is taken whole and begins in its window, unless the van is back by
   the time that window closes.
3. A break never keeps the van out longer than that order of stops needs.
4. A stop isn't called unplaced if it could simply be slotted into the round, with breaks moved or
   added as needed.
5. A round's `driving` is just what its order takes on the road.
6. Each update serves more stops than the last, or as many in less time.
7. Every call ends exactly once: at its deadline, when I accept it, or as my connection closes. If I
   keep reading, I get its `done`, even after I close my sending side, and however much anyone
   sends. A short memory only refuses new plans.
8. A call ends with the best round found: the most stops, then the soonest back, and then the least
   driving. So saving driving never costs me a delivery, or gets the van back later.
9. Calls that are still improving get more time, and one van never shuts out the others.
10. Other dispatchers' requests and searches don't hold up the deadlines or the accepts of my open
    calls, and their hang-ups never shorten those calls. In a rush, a plan can wait to be opened.
11. My share of the search doesn't depend on who else is at my address.
12. A caller who has hung up doesn't keep a place or a core from me for more than a few seconds.

## Other rules
The search, which runs in slices of a few milliseconds:
- The same job always gets the same rounds in the same order. More time only gets further.
- A search gives up after 30 steps for each pair of stops without a better round, even one that only
  drives less. That doesn't end its call.
- A twelfth of a search goes to moving whole addresses or villages. Up to another twelfth goes to
  trying other districts, while stops are unplaced and once 30 steps have brought no update.
- A round counts as found once its slice of search is back, so a slice that's still under way when
  its call ends adds nothing.

Breaks:
- Where placings of the breaks tie, each break is put off for as long as it can be, or left out.
- Each break that's left out is judged by its own `closes`. It needn't be over by `end`, or before
  the next one's window closes.
- A job with breaks gets a third as many steps of search in a slice, since each takes longer.

Taking turns:
- Within a connection, a call that found a better round in its last 10 slices, even one that only
  drives less, gets 4 times the slices of one that hasn't, and 16 times those of one that has gone
  100. It never gets more than one core, and time that it got while cores were spare isn't held
  against it when more vans come. A new call starts level with the one that's next in turn.
- Connections take equal turns, whatever they send, though a new one's first slices go ahead. A turn
  is one slice for each of as many of its calls as there are cores.
- Of the plans that have arrived on a connection, each gets its first round before any call gets a
  better one. The connection's other replies wait while one is taken up, which takes 0.1 s for the
  most awkward job. With breaks, it's up to 20 ms for 500 stops, and 0.3 s for the most awkward.

Requests:
- An accept that crosses with the deadline's `done` is refused with `no_such_call`.
- A line that holds far more than any request can is `invalid` as too large, whatever else is wrong.

Connections:
- If a client closes her sending side while the server is waiting for her to read, her five seconds
  begin once she reads again.
- Memory is short once open calls' jobs, and the requests of callers who aren't reading, take 37% of
  the server's limit.
- A caller whose machine drops off the network, without closing, looks like a quiet one. She keeps
  her place until TCP finds her gone, which takes a few minutes.
- Calls end once their connection is found to be gone, and nothing is saved.
