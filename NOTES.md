# Notes

## Open questions
- **What is a round's time?** Here it runs from the van's fixed start until it's back at the depot,
  waiting included. A round that drives less but gets back no sooner isn't an update.
- **Must a delivery end inside its window?** Here it only has to begin there. To have it end there
  too, close the window earlier by the stop's service time.
- **What if a better round is on its way when she accepts?** The call ends with that better round.
  She still has the one that she saw, and may use either.

## What must always hold
1. No stop is lost or visited twice: each is in the round once, or else on the unplaced list once.
2. The van can really drive the round: it makes every delivery inside its window, and is back by
   the end of its shift.
3. Each update serves more stops than the last, or as many in less time.
4. Every call ends exactly once, at its deadline or when I accept it, with the best round found.
5. A stop isn't called unplaced if it could simply be slotted into the round.
6. Calls that are still improving get more time, and one van never shuts out the others.

## Other rules
- A deadline counts from when the server takes up the request. A deadline of 0 gets the first round.
- A call stays open until it's accepted or its deadline comes, even if its search has given up. A
  search gives up after 20 steps for each pair of stops without a better round.
- A call that improved within its last 10 slices of search gets 4 times the slices of one that
  hasn't, and 16 times those of one that has gone 100, but never more than one core. That is within
  one connection. Connections take equal turns, whether or not their calls are improving.
- Time that a call got while cores were spare isn't held against it when more vans come.
- Requests that have arrived are taken up before any more searching, so every van gets its first
  round before any gets a better one.
- No update is skipped. If a client stops reading, her connection's requests, searches and `done`
  messages wait for her, and it's reset after a minute.
- The same job always gets the same rounds in the same order. More time only gets further.
- An accept that crosses with the deadline's `done` is refused with `no_such_call`.
- A name belongs to its connection, and can be used again after its `done`.
- An unknown field makes a request invalid, so that a misspelled `end` isn't ignored.
- A line that names no call, even a blank one, closes the connection. So does a minute of silence
  with no call open, or in the middle of a line.
- A client may close her sending side, and her calls still run to their deadlines.
- Calls end with their connection, and nothing is saved. A connection that's reset, or stopped at
  the process's memory limit, gets no `done`.
