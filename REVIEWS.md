# Reviews

## 2027-01-07, at 524de81

One bug, which needs a server that's short of memory. No round broke a rule.

### What I tried
- 30,600 jobs of 2 to 10 stops, half of them with breaks, against an exact solver and a separate
  check of every update and `done`. All but three got the most stops, the least time and the least
  driving. Those three had six stops and breaks, and lost one stop, 150 s and 11 s.
- Busy vans of 80 to 500 stops serve within 0.4% as many as before there was `driving`. Vans of up
  to 500 with a late window drive within 1% of the same vans without it. Four callers at once, with
  different deadlines, got the same rounds in the same order. README.md's examples print as shown.
- About 40 odd lines: other number forms, nulls, repeated fields, odd names, deep nesting, CRLF and
  the largest times. Also 1.5 million requests in a row beside another caller, a line that took 90 s
  to arrive, a five-minute deadline, a full server, and a shutdown in the middle of 100 large plans.

### Bug: a short memory loses open calls, where it should refuse new ones
**Input.** Start the server with `STET_MEMORY=512M`, which has room for eight connections. Each of
eight sends 50 plans, one straight after another, and reads its replies as they come. The plans have
different names, a deadline of 30000 ms and this job, whose line is 3.0 MB. All of that is within
README.md's limits.

    json.dumps({
        "start": 0,
        "stops": [{"opens": 0, "closes": 86400, "service": 60}] * 500,
        "travel": [[0 if a == b else 4294967295 if a * b and abs(a - b) > 10 else 1000 + abs(a - b)
                    for b in range(501)] for a in range(501)],
    })

**Right answer.** The plans that don't fit are refused as `busy`, and each call that was opened gets
its `done`. NOTES.md says of this very limit that "about 300 vans of 500 stops get everyone's new
calls refused as `busy`. Open calls carry on", and rule 4 says that every call ends with its best
round. Its last line admits that a connection can be stopped at the memory limit, but this is the
case that it says `busy` handles.

**What it did.** In six runs of six, one or two connections were reset, each with 36 to 47 calls
open. They got no `done`, `refused` or `goodbye`. In five of those runs nobody was ever told `busy`.
The server logged `task stopped: Memory`, and went on serving the others.

With lines of up to 2.3 MB, or with each caller waiting for a reply before her next plan, it refused
as it should. But ordinary lines of 1.4 MB did it too, in four runs of four, when seven callers each
sent 16 vans, and 50 more 4 s later, and only began to read after 8 s. Two or three of them were
reset, some with just 18 calls open. An eighth, who sent 20 and read as she went, lost nothing.

### For the owner to decide
README.md or NOTES.md allows each of these, and each could hurt a dispatcher.

1. **A van can stay in the wrong district, and serve 31 stops where it could serve 80.** Two villages
   are each 3600 s from the depot and 7200 s apart, with 30 s between any two stops in one village.
   The van starts at 0, and each delivery takes 60 s. One village has 31 stops with the window 0 to
   9000, and the other has 80 with 0 to 10800. With a deadline of a minute, the call ends with its
   first round: the 31, with all 80 unplaced. With 28 in the small village, or none, it serves the
   80. These travel times are ordinary ones, with no closed legs.
2. **A `done` can drop a stop that the last update served, under the same `number`.** The stops'
   windows are just the seconds 100, 101 and 500, the van starts at 0, and `travel` is
   `[[0,50,10,10],[50,0,50,50],[10,50,0,10],[10,50,10,0]]`. Update 1 is `[1,3]`, and the `done`,
   also numbered 1, is `[2,3]`. A client that sees no new number, and keeps the round that it has,
   drives 110 s where 30 would do. One that has told customer 1 a time now leaves her out. This
   belongs with the open question in NOTES.md.
3. **A client that waits before it reads can lose every round.** One sent twenty vans of 200 stops
   with deadlines of 90 s, began to read after 85 s, and found its connection reset.
4. **One stray line ends all of a connection's calls.** A blank line after a plan, or `Infinity` for
   a closed leg as Python writes it, gets `bad_line`. Open calls end at once with what they have.

Two gaps that the owner has already accepted are as README.md describes them. With half of the legs
closed, 132 of 500 small jobs served fewer stops than they could. At 2 Mbit/s, twenty vans of 500
stops were done 1.4 to 2.7 s late.
