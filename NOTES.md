# Notes

## Open questions
- **What is a round's time?** Here it runs from the van's fixed start until it's back at the depot,
  waiting included. A round that drives less but gets back no sooner isn't an update.
- **Must a delivery end inside its window?** Here it only has to begin there. To have it end there
  too, close the window earlier by the stop's service time.
- **What if a better round is on its way when she accepts?** The call ends with that better round.
  She still has the one that she saw, and may use either.

## What must always hold
1. No stop is lost or visited twice: each is in the round once, or else on the unplaced list once.
2. The van can really drive the round: it makes every delivery inside its window, and is back by
   the end of its shift.
3. Each update serves more stops than the last, or as many in less time.
4. Every call ends exactly once, at its deadline or when I accept it, with the best round found.
5. A stop isn't called unplaced if it could simply be slotted into the round.
6. Calls that are still improving get more time, and one van never shuts out the others.
