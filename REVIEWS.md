# Reviews

## 2027-01-07, at 524de81

One bug, which needs a server that's short of memory. No round broke a rule.

### What I tried
- 30,600 jobs of 2 to 10 stops, half of them with breaks, against an exact solver and a separate
  check of every update and `done`. All but three got the most stops, the least time and the least
  driving. Those three had six stops and breaks, and lost one stop, 150 s and 11 s.
- Busy vans of 80 to 500 stops serve within 0.4% as many as before there was `driving`. Vans of up
  to 500 with a late window drive within 1% of the same vans without it. Four callers at once, with
  different deadlines, got the same rounds in the same order. README.md's examples print as shown.
- About 40 odd lines: other number forms, nulls, repeated fields, odd names, deep nesting, CRLF and
  the largest times. Also 1.5 million requests in a row beside another caller, a line that took 90 s
  to arrive, a five-minute deadline, a full server, and a shutdown in the middle of 100 large plans.

### Bug: a short memory loses open calls, where it should refuse new ones
**Input.** Start the server with `STET_MEMORY=512M`, which has room for eight connections. Each of
eight sends 50 plans, one straight after another, and reads its replies as they come. The plans have
different names, a deadline of 30000 ms and this job, whose line is 3.0 MB. All of that is within
README.md's limits.

    json.dumps({
        "start": 0,
        "stops": [{"opens": 0, "closes": 86400, "service": 60}] * 500,
        "travel": [[0 if a == b else 4294967295 if a * b and abs(a - b) > 10 else 1000 + abs(a - b)
                    for b in range(501)] for a in range(501)],
    })

**Right answer.** The plans that don't fit are refused as `busy`, and each call that was opened gets
its `done`. NOTES.md says of this very limit that "about 300 vans of 500 stops get everyone's new
calls refused as `busy`. Open calls carry on", and rule 4 says that every call ends with its best
round. Its last line admits that a connection can be stopped at the memory limit, but this is the
case that it says `busy` handles.

**What it did.** In six runs of six, one or two connections were reset, each with 36 to 47 calls
open. They got no `done`, `refused` or `goodbye`. In five of those runs nobody was ever told `busy`.
The server logged `task stopped: Memory`, and went on serving the others.

With lines of up to 2.3 MB, or with each caller waiting for a reply before her next plan, it refused
as it should. But ordinary lines of 1.4 MB did it too, in four runs of four, when seven callers each
sent 16 vans, and 50 more 4 s later, and only began to read after 8 s. Two or three of them were
reset, some with just 18 calls open. An eighth, who sent 20 and read as she went, lost nothing.

### For the owner to decide
README.md or NOTES.md allows each of these, and each could hurt a dispatcher.

1. **A van can stay in the wrong district, and serve 31 stops where it could serve 80.** Two villages
   are each 3600 s from the depot and 7200 s apart, with 30 s between any two stops in one village.
   The van starts at 0, and each delivery takes 60 s. One village has 31 stops with the window 0 to
   9000, and the other has 80 with 0 to 10800. With a deadline of a minute, the call ends with its
   first round: the 31, with all 80 unplaced. With 28 in the small village, or none, it serves the
   80. These travel times are ordinary ones, with no closed legs.
2. **A `done` can drop a stop that the last update served, under the same `number`.** The stops'
   windows are just the seconds 100, 101 and 500, the van starts at 0, and `travel` is
   `[[0,50,10,10],[50,0,50,50],[10,50,0,10],[10,50,10,0]]`. Update 1 is `[1,3]`, and the `done`,
   also numbered 1, is `[2,3]`. A client that sees no new number, and keeps the round that it has,
   drives 110 s where 30 would do. One that has told customer 1 a time now leaves her out. This
   belongs with the open question in NOTES.md.
3. **A client that waits before it reads can lose every round.** One sent twenty vans of 200 stops
   with deadlines of 90 s, began to read after 85 s, and found its connection reset.
4. **One stray line ends all of a connection's calls.** A blank line after a plan, or `Infinity` for
   a closed leg as Python writes it, gets `bad_line`. Open calls end at once with what they have.

Two gaps that the owner has already accepted are as README.md describes them. With half of the legs
closed, 132 of 500 small jobs served fewer stops than they could. At 2 Mbit/s, twenty vans of 500
stops were done 1.4 to 2.7 s late.

## 2027-01-07, second review, at d8d2d5b

One bug, which needs a crowded server and callers at more than one address. No round that I checked
broke a rule. The code is the same as at the first review, so its findings still stand.

### What I tried
- Callers at different addresses, a newcomer at a full server whose calls had been quiet for 8 s,
  and up to 200 dispatchers who each sent twenty vans of 500 stops at once. Beside those, a small
  call's deadline or accept was never 10 ms late.
- 2,000 working days of 11 to 17 stops, half with breaks, against an exact solver. In 500 ms, 1,980
  got the most stops and the least time, and two lost a stop. Moving 200 of them to the Unix epoch,
  or to the largest times, changed no order. 20,000 small jobs on a grid, full of ties, got the best
  round, driving included.
- 576 jobs of 20 to 150 stops, each built around a round that serves them all and is back just at
  `end`. Within 1.5 s, 565 were served in full, and the others lost 1 to 7 stops.
- An improving van beside stuck ones, on one core and on four. 7,640 large plans on one connection,
  which stayed under 20 MB. 24 odd lines of up to 4 MiB, such as a huge number, name or list.
- Readers as slow as 4 KB/s, a line that's cut short, a bad or long line with 30 plans behind it,
  and replies sent back as requests. A shutdown in the middle of a line, or after a hang-up. Every
  call got its `done`, unless its client read nothing until the shutdown was over.

In two of three runs with 200 dispatchers, one to three of them stalled for two minutes in sending.
In the third, I saw that the kernel was short of memory for sockets, so I don't count it.

### Bug: dispatchers who share an address get a fraction of the others' search
**Input.** On four cores, twenty dispatchers have a connection each. Ten come from one address, as
from behind an office's router, and ten have an address each. I bound them to different loopback
addresses. At the same moment, each sends four plans of this job, and reads replies as they come.

    r = random.Random(1)
    at = [(r.randrange(900), r.randrange(900)) for _ in range(501)]
    job = {
        "start": 0,
        "end": 28800,
        "stops": [{"opens": 0, "closes": 28800, "service": 30}] * 500,
        "travel": [[round(math.dist(a, b)) for b in at] for a in at],
    }

**Right answer.** All twenty get about equally far. NOTES.md says that "Connections take equal turns,
whatever they send", and README.md says so too. Neither mentions addresses. An owner might want each
address to get an equal share, but then it's those two pages that are wrong.

**What it did.** The office took about seven times as long to reach the same update, in three runs
of three. With a deadline of 5 s, its typical van left 35 stops unplaced, and the others' left 23.

| Who | Seconds to update 61, with a deadline of 90 s | Median stops served, with one of 5 s |
|-|-|-|
| The ten in the office | 23 to 28 | 465 |
| The ten with their own addresses | 3.3 to 3.9 | 477 |
| All twenty, if they share one address or have one each | 4.3 to 6.1 | 475 |

It shows with three of each too, at 3.2 s against 1.5 s. With nineteen in the office and one outside,
they took 6 to 10 s, and she took 0.8 s.

### For the owner to decide
README.md or NOTES.md allows each of these, and each could hurt a dispatcher.

1. **A dozen parcels for each address can lose a whole address.** This job has six addresses and 72
   stops. With a deadline of a minute it serves 48, where the addresses in the order 4, 5, 2, 1, 6
   would serve 60. With 1, 3, 6 or 9 in place of the 12, it does serve five addresses.

       at = [(2, 6), (1, 3), (4, 0), (5, 6), (1, 1), (6, 0), (4, 6)]
       hours = [None, (3, 7), (2, 3), (1, 2), (0, 2), (0, 2), (1, 5)]
       places = [0] + [a for a in range(1, 7) for _ in range(12)]
       job = {
           "start": 0,
           "stops": [{"opens": 3600 * hours[a][0], "closes": 3600 * hours[a][1]} for a in places[1:]],
           "travel": [[600 * (abs(at[a][0] - at[b][0]) + abs(at[a][1] - at[b][1])) for b in places]
                      for a in places],
       }

   Of 1,500 such jobs with four to six addresses, all got the most stops and the least time with one
   parcel each. With twelve each, 120 fell short when fifty at a time had 500 ms. Given a minute
   between them, two of those still lost an address, and 32 were back 10 minutes to 2 hours later
   than they could be. README.md doesn't advise making one stop of an address's parcels.
2. **In a rush, a deadline of 3 s can mean a wait of 11 s, for just the first round.** Each dispatcher
   sends twenty vans of the bug's job at the same moment, with deadlines of 3000 ms. One alone has
   all of her rounds after 3.2 s, with 477 stops each. Twenty dispatchers wait 7 s, and 120 of their
   400 calls end with the first round, of 445 stops. Forty wait 11 s, and 509 of 800 do. NOTES.md
   counts a deadline from when its request is taken up, and puts requests before searching. But
   rule 7 reads as if other dispatchers couldn't make her wait.
