#!/usr/bin/env python3
"""Imports, reissues and withdraws the largest batches, while other people record results."""
import concurrent.futures
import itertools
import string
import time

from support.database import run_sql
from support.service import running

ROWS, MOST_BYTES = 2_000, 4_000_000
SYMBOLS = [a + b for a in string.ascii_uppercase for b in ["", *string.ascii_lowercase]]
METALS = SYMBOLS[:118]


def timed(service, method, path, body=None):
    start = time.monotonic()
    status, reply = service.call(method, path, body)
    print(f"{time.monotonic() - start:6.2f} s  {status} {method} {path[:60]}", flush=True)
    return status, reply


def add_samples():
    """Goes straight to the database. Hole 1's numbers are its own, and 50 more holes share theirs."""
    run_sql(f"""
        insert into hole (name) select n from generate_series(1, 51) n;
        insert into sample (hole_id, number, top, bottom)
          select 1, lpad(n::text, 100, '0'), n, n + 1 from generate_series(0, {ROWS - 1}) n order by n;
        insert into sample (hole_id, number, top, bottom)
          select hole, n, n, n + 1 from generate_series(2, 51) hole, generate_series(0, 399) n;
        analyze hole, sample
        """)


def add_old_issues(count):
    """Goes straight to the database, as if hole 1's values had all been replaced that many times."""
    run_sql(f"""
        with issue as materialized (
          select jsonb_build_object('ppm', jsonb_object_agg(metal, n)) as assay
          from generate_series(1, {count}) n, unnest(array{METALS}) metal group by n)
        insert into withdrawn_result (sample_id, assay, reason, withdrawn_by)
          select sample.id, issue.assay, 'Replaced', 1 from sample, issue where hole_id = 1
        """)


def file_of(metals, numbers, cell):
    header = ",".join(["sample", *(f"{metal}_ppm" for metal in metals)])
    return "\n".join([header, *(",".join([number, *[cell] * len(metals)]) for number in numbers)]).encode()


def beside_other_work(service, pool, sample_ids, path, body):
    request = pool.submit(timed, service, "POST", path, body)
    while not request.done():
        service.must("PUT", f"/samples/{next(sample_ids)}/result", {"ppm": {"Au": 1}})
        time.sleep(0.05)
    return request.result()


def problem_codes(service, file):
    status, reply = timed(service, "POST", "/batches?name=refused", file)
    assert status == 422, (status, reply)
    return [problem["code"] for problem in reply["problems"]]


with running() as service, concurrent.futures.ThreadPoolExecutor(1) as pool:
    add_samples()
    account = service.must("POST", "/accounts", {"name": "gil", "role": "geologist"})
    geologist = service.signed_in(service.must("POST", f"/accounts/{account['id']}/token")["token"])
    numbers = [f"{n:0100}" for n in range(ROWS)]
    other_samples = itertools.count(ROWS + 1)

    full = file_of(METALS, numbers, "<999999.9999").ljust(MOST_BYTES)
    assert timed(geologist, "POST", "/batches?name=full", full + b" ")[0] == 413
    status, batch = beside_other_work(geologist, pool, other_samples, "/batches?name=full", full)
    assert (status, batch["added"]) == (201, ROWS * 118), batch
    assert timed(geologist, "POST", "/batches?name=again", full)[1]["unchanged"] == ROWS * 118
    listed = timed(service, "GET", "/holes/1/samples")[1]["items"]
    assert [sample["batches"] for sample in listed] == [dict.fromkeys(METALS, batch["id"])] * 200
    assert len(timed(service, "GET", "/report?hole=1")[1]["rock_types"][0]["metals"]) == 118

    reason = {"reason": "x" * 2_000}
    assert beside_other_work(service, pool, other_samples, f"/batches/{batch['id']}/withdraw", reason)[0] == 204
    assert service.must("GET", "/report?hole=1")["rock_types"][0]["metals"] == {}
    [kept] = service.must("GET", f"/samples/{ROWS}/withdrawn-results")["items"]
    assert kept["ppm"] == dict.fromkeys(METALS, "<999999.9999")

    for caller in [geologist, service]:
        assert problem_codes(caller, full) == ["result_withdrawn"] * 100
    assert problem_codes(geologist, file_of(SYMBOLS, numbers, "1")) == ["too_many_metals"] * 100
    assert problem_codes(geologist, file_of(["Au"], map(str, range(ROWS)), "1")) == ["ambiguous_sample"] * 100
    assert problem_codes(geologist, b"," * MOST_BYTES) == ["bad_header"]
    assert problem_codes(geologist, b" \n" * (MOST_BYTES // 2)) == ["bad_header"]

    # Each value is replaced, by a request that names its batch as often as a header has room for.
    first = service.must("POST", "/batches?name=first&restore=true", full)
    corrected = file_of(METALS, numbers, "<999999.9998").ljust(MOST_BYTES)
    path = "/batches?name=corrected" + f"&replaces={first['id']}" * 2_900
    assert timed(geologist, "POST", path, corrected)[0] == 403
    status, reissue = beside_other_work(service, pool, other_samples, path, corrected)
    assert (status, reissue["added"], reissue["replaced"]) == (201, 0, ROWS * 118), reissue
    sample = service.must("GET", f"/samples/{ROWS}")
    assert sample["result"]["ppm"] == dict.fromkeys(METALS, "<999999.9998")
    assert sample["batches"] == dict.fromkeys(METALS, reissue["id"])
    [_, replaced] = service.must("GET", f"/samples/{ROWS}/withdrawn-results")["items"]
    assert (replaced["ppm"], replaced["reason"]) == (kept["ppm"], "Replaced by corrected")

    # A file is checked against every value that its samples have lost.
    add_old_issues(20)
    status, repeated = timed(geologist, "POST", "/batches?name=repeated", corrected)
    assert (status, repeated.get("unchanged")) == (201, ROWS * 118), repeated

    blanks = file_of(["Au"], ["BLANK"] * ROWS, "1")
    for _ in range(195):
        geologist.must("POST", "/batches?name=blanks", blanks)
    page = timed(service, "GET", "/batches")[1]["items"]
    assert len(page) == 200 and page[-1]["unknown_lines"] == list(range(2, ROWS + 2))
