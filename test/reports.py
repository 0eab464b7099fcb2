#!/usr/bin/env python3
"""Asks for more reports at once than the server has connections to its database."""
import concurrent.futures
import contextlib
import subprocess
import time

from support.database import psql_command
from support.service import running, span

REPORTS = 40


@contextlib.contextmanager
def reports_held_up():
    """A lock on the samples makes a report as slow as millions of them would."""
    with subprocess.Popen(psql_command(), stdin=subprocess.PIPE, stdout=subprocess.PIPE, text=True) as holder:
        print("begin; lock table sample; select 'locked';", file=holder.stdin, flush=True)
        assert holder.stdout.readline() == "locked\n"
        yield


with running() as service, concurrent.futures.ThreadPoolExecutor(REPORTS) as pool:
    service.must("POST", "/holes", {"name": "DH-1"})
    service.must("POST", "/holes/1/samples", {"number": "1", "stretch": span(0, 1)})
    with reports_held_up():
        reports = [pool.submit(service.must, "GET", "/report") for _ in range(REPORTS)]
        time.sleep(2)
        service.must("POST", "/holes", {"name": "DH-2"})
        assert not any(report.done() for report in reports)

    assert [report.result()["sampled_length"] for report in reports] == [1] * REPORTS
