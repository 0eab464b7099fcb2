#!/usr/bin/env python3
"""Eight geologists work on one hole at once, through two copies of the server."""
import collections
import concurrent.futures
import random

from support.service import running, span


def work(service, worker):
    """Returns the length of the samples that were accepted, and the changes that were approved."""
    rng = random.Random(worker)
    sampled, approved = 0, []
    for turn in range(30):
        top = rng.randrange(5, 200)
        stretch = span(top, top + rng.randrange(1, 8))
        status, reply = service.call("POST", "/holes/1/samples", {"number": f"{worker}-{turn}", "stretch": span(top, top + 1)})
        assert status == 201 or reply.get("code") == "already_sampled", (status, reply)
        sampled += status == 201

        if turn % 3 == 0:
            status, reply = service.call("POST", "/holes/1/corrections", {"stretch": stretch, "new_top": top - 1})
        else:
            new = {**stretch, "description": {"rock_type": rng.choice(["shale", "granite"])}}
            status, reply = service.call("POST", "/holes/1/descriptions", {"stretch": stretch, "intervals": [new]})
        if status == 201:
            status, reply = service.call("POST", f"/changes/{reply['id']}/approve")
        assert status == 200 or reply.get("code") in ["not_pending", "sample_in_the_way"], (status, reply)
        if status == 200:
            approved.append(reply["id"])
    return sampled, approved


def key(interval):
    return interval["top"], interval["bottom"], interval["description"]["rock_type"]


with running(0) as first, running(1) as second:
    first.must("POST", "/holes", {"name": "busy"})
    with concurrent.futures.ThreadPoolExecutor(8) as pool:
        outcomes = list(pool.map(work, [first, second] * 4, range(8)))

    assert second.must("GET", "/report")["sampled_length"] == sum(sampled for sampled, _ in outcomes)
    log = [key(interval) for interval in first.must("GET", "/holes/1/intervals")["items"]]
    for upper, lower in zip(log, log[1:]):
        assert upper[1] < lower[0] or (upper[1] == lower[0] and upper[2] != lower[2]), (upper, lower)

    # The log is just what the approved changes added and didn't later remove.
    balance = collections.Counter()
    for _, approved in outcomes:
        for change in approved:
            effect = first.must("GET", f"/changes/{change}")["effect"]
            balance.update(map(key, effect["added"]))
            balance.subtract(map(key, effect["removed"]))
    assert log and balance == collections.Counter(log)
