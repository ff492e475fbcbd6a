"""Checks replies against a plain model of the rules, which shares no code with the server."""
import math

from support.server import LAST_SECOND


def check_round(job, found):
    assert sorted(found["order"] + found["unplaced"]) == list(range(1, len(job["stops"]) + 1))
    assert ("breaks" in found) == bool(job.get("breaks"))
    owed, taken = list(job.get("breaks", [])), list(found.get("breaks", []))

    def leaves(here, now):
        while taken and taken[0]["at"] == here:
            pause = owed.pop(0)
            now = max(now, pause["opens"])
            assert now == taken.pop(0)["begins"] <= pause["closes"]
            now += pause["seconds"]
        return now

    now, here = job["start"], 0
    for number, promised in zip(found["order"], found["times"], strict=True):
        stop = job["stops"][number - 1]
        now = max(leaves(here, now) + job["travel"][here][number], stop["opens"])
        assert now == promised <= stop["closes"]
        now, here = now + stop.get("service", 0), number
    back = leaves(here, now) + job["travel"][here][0]
    assert back == job["start"] + found["seconds"] <= job.get("end", LAST_SECOND)
    assert not taken and all(back <= pause["closes"] for pause in owed)
    places = [0] + found["order"] + [0]
    assert found["driving"] == sum(job["travel"][a][b] for a, b in zip(places, places[1:]))


def check_no_room(job, found):
    """Checks that no unplaced stop fits between two of the round's places."""
    travel, stops = job["travel"], [None] + job["stops"]
    places = [0] + found["order"] + [0]
    leaves = [job["start"]] + [at + stops[n]["service"] for n, at in zip(found["order"], found["times"])]
    latest = job.get("end", LAST_SECOND)  # for the van to get to `after`
    for before, after, left in reversed(list(zip(places, places[1:], leaves))):
        for number in found["unplaced"]:
            stop = stops[number]
            begins = max(left + travel[before][number], stop["opens"])
            assert begins > stop["closes"] or begins + stop["service"] + travel[number][after] > latest
        if before:
            latest = min(stops[before]["closes"], latest - travel[before][after] - stops[before]["service"])


def with_rests(job, free):
    """Takes and returns the soonest that the driver is free, by the number of breaks taken."""
    for taken, pause in enumerate(job["breaks"]):
        if free.get(taken, math.inf) <= pause["closes"]:
            over = max(free[taken], pause["opens"]) + pause["seconds"]
            free[taken + 1] = min(over, free.get(taken + 1, over))
    return free


def after_visit(job, free, here, number):
    stop, drive = job["stops"][number - 1], job["travel"][here][number]
    begins = {taken: max(at + drive, stop["opens"]) for taken, at in free.items()}
    return with_rests(job, {n: at + stop["service"] for n, at in begins.items() if at <= stop["closes"]})


def soonest_back(job, free, here, order):
    for number in order:
        free, here = after_visit(job, free, here, number), number
        if not free:
            return None
    limits = [pause["closes"] for pause in job["breaks"]] + [job["end"]]
    backs = {taken: at + job["travel"][here][0] for taken, at in free.items()}
    return min((back for taken, back in backs.items() if back <= min(limits[taken:])), default=None)


def check_best_placing(job, found):
    free = with_rests(job, {0: job["start"]})
    assert soonest_back(job, free, 0, found["order"]) == job["start"] + found["seconds"]


def check_no_room_with_breaks(job, found):
    order = found["order"]
    free, here = with_rests(job, {0: job["start"]}), 0
    for at in range(len(order) + 1):
        for number in found["unplaced"]:
            assert soonest_back(job, free, here, [number] + order[at:]) is None
        if at < len(order):
            free, here = after_visit(job, free, here, order[at]), order[at]


def check_call(replies, call, job, reason, check_sample=check_no_room):
    """Checks all that one call was sent, and returns how many updates it had."""
    *updates, done = [reply for reply in replies if reply["call"] == call]
    for number, update in enumerate(updates, 1):
        assert (update["type"], update["number"]) == ("update", number)
        check_round(job, update["round"])
    for update in updates[::20] + updates[-1:]:
        check_sample(job, update["round"])
    scores = [(len(u["round"]["unplaced"]), u["round"]["seconds"]) for u in updates]
    assert all(later < earlier for earlier, later in zip(scores, scores[1:]))
    last, best = updates[-1]["round"], done["round"]
    assert done == {**updates[-1], "type": "done", "reason": reason, "round": best}
    if best != last:
        check_round(job, best)
        check_sample(job, best)
        assert (len(best["unplaced"]), best["seconds"]) == scores[-1] and best["driving"] < last["driving"]
    return len(updates)
