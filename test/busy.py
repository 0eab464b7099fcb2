#!/usr/bin/env python3
"""Approves a large correction while other people are working. Nobody's request may fail."""
import concurrent.futures
import itertools
import time

from support.database import run_sql
from support.service import running, span

MOST = 10_000


def add_large_hole(service):
    """Goes straight to the database for the samples, since that many requests would take too long."""
    service.must("POST", "/holes", {"name": "large"})
    intervals = [{**span(n, n + 1), "description": {"rock_type": f"rock {n % 2}"}} for n in range(MOST)]
    change = service.must("POST", "/holes/1/descriptions", {"stretch": span(0, MOST), "intervals": intervals})
    service.must("POST", f"/changes/{change['id']}/approve")
    run_sql(f"""
        insert into sample (hole_id, number, top, bottom) select 1, n, n, n + 1 from generate_series(0, {MOST - 1}) n
        """)


def record_result(service, turn):
    service.must("PUT", f"/samples/{MOST - turn}/result", {"ppm": {"Au": 1}})


def add_sample_elsewhere(service, turn):
    service.must("POST", "/holes/2/samples", {"number": f"{turn}", "stretch": span(turn, turn + 1)})


def add_photo(service, turn):
    service.must("POST", f"/holes/1/photos?top={turn}&bottom={turn + 1}", b"\xff\xd8\xff")


def describe_elsewhere(service, turn):
    stretch = span(turn, turn + 1)
    intervals = [{**stretch, "description": {"rock_type": "till"}}]
    change = service.must("POST", "/holes/2/descriptions", {"stretch": stretch, "intervals": intervals})
    service.must("POST", f"/changes/{change['id']}/approve")


def keep_working(service, job, approval):
    for turn in itertools.takewhile(lambda _: not approval.done(), itertools.count()):
        job(service, turn)
        time.sleep(0.05)


with running() as service, concurrent.futures.ThreadPoolExecutor(5) as pool:
    add_large_hole(service)
    service.must("POST", "/holes", {"name": "small"})
    change = service.must("POST", "/holes/1/corrections", {"stretch": span(0, MOST), "new_top": 0.5})
    approval = pool.submit(service.must, "POST", f"/changes/{change['id']}/approve")
    jobs = [record_result, add_photo, add_sample_elsewhere, describe_elsewhere]
    others = [pool.submit(keep_working, service, job, approval) for job in jobs]
    assert approval.result()["status"] == "approved"
    for other in others:
        other.result()
