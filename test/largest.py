#!/usr/bin/env python3
"""Runs each route on a hole that's at every limit at once."""
import json
import os
import string
import time

from support.database import run_sql
from support.service import running, span

MOST = 10_000
METALS = [a + b for a in "ABCDE" for b in string.ascii_lowercase][:118]


def timed(service, method, path, body=None):
    start = time.monotonic()
    reply = service.must(method, path, body)
    print(f"{time.monotonic() - start:6.2f} s  {method} {path}", flush=True)
    return reply


def apply(service, path, body):
    change = f"/changes/{timed(service, 'POST', path, body)['id']}"
    preview = timed(service, "GET", change)["effect"]
    timed(service, "POST", f"{change}/approve")
    assert timed(service, "GET", change)["effect"] == preview
    return preview


def interval(meter, letter="w"):
    words = {name: letter * 100 for name in ["color", "grain_size", "alteration"]}
    description = {"rock_type": f"{meter % 100}".rjust(100, letter), "notes": letter * 2_000, **words}
    return {**span(meter, meter + 1), "description": description}


def add_all_but_one_sample_and_photo():
    """Goes straight to the database, since 30,000 requests would take too long."""
    assay = json.dumps({"ppm": {metal: 999_999.9999 for metal in METALS}})
    run_sql(f"""
        insert into sample (hole_id, number, top, bottom, assay)
          select 1, lpad(n::text, 100, '0'), n + 0.5, n + 1.5, '{assay}' from generate_series(1, {MOST - 1}) n;
        insert into photo (hole_id, media_type, picture)
          select 1, 'image/jpeg', '' from generate_series(1, {MOST - 1});
        insert into photo_stretch select 1, id, 0, {MOST} from photo;
        analyze sample, photo, photo_stretch
        """)


def withdraw_and_record_again(service, sample, result):
    """Fills more than a page with the largest withdrawals, since JSON spends six bytes on U+0001."""
    reason = "\x01" * 2_000
    for _ in range(201):
        service.must("POST", f"{sample}/withdraw-result", {"reason": reason})
        service.must("PUT", f"{sample}/result", result)
    page = timed(service, "GET", f"{sample}/withdrawn-results")
    assert [(each["ppm"], each["reason"]) for each in page["items"]] == [(result["ppm"], reason)] * 200
    assert len(service.must("GET", f"{sample}/withdrawn-results?after={page['next']}")["items"]) == 1


with running() as service:
    service.must("POST", "/holes", {"name": "deep"})
    whole = {"stretch": span(0, MOST), "intervals": [interval(meter) for meter in range(MOST)]}
    assert len(apply(service, "/holes/1/descriptions", whole)["added"]) == MOST
    one_more = {"stretch": span(MOST, MOST + 1), "intervals": [interval(MOST)]}
    assert service.call("POST", "/holes/1/descriptions", one_more)[1]["code"] == "too_many_intervals"

    add_all_but_one_sample_and_photo()
    sample = timed(service, "POST", "/holes/1/samples", {"number": "last", "stretch": span(0.5, 1.5)})
    result = {"ppm": {metal: 0 for metal in METALS}}
    timed(service, "PUT", f"/samples/{sample['id']}/result", result)
    withdraw_and_record_again(service, f"/samples/{sample['id']}", result)

    # A removed sample gives up its place in a full hole, along with its number and its depths.
    service.must("POST", f"/samples/{sample['id']}/withdraw-result", {"reason": "Misplaced"})
    timed(service, "DELETE", f"/samples/{sample['id']}")
    assert timed(service, "GET", f"/samples/{sample['id']}")["removed_by"] == 1
    sample = service.must("POST", "/holes/1/samples", {"number": "last", "stretch": span(0.5, 1.5)})
    service.must("PUT", f"/samples/{sample['id']}/result", result)
    extra = {"number": "extra", "stretch": span(0, 0.5)}
    assert service.call("POST", "/holes/1/samples", extra)[1]["code"] == "too_many_samples"

    picture = b"\xff\xd8\xff" + os.urandom(20_000_000 - 3)
    photo = timed(service, "POST", "/holes/1/photos?top=0&bottom=1", picture)
    assert timed(service, "GET", f"/photos/{photo['id']}") == picture
    assert service.call("POST", "/holes/1/photos?top=0&bottom=1", picture[:9])[1]["code"] == "too_many_photos"

    before = timed(service, "GET", "/report")
    assert before["sampled_length"] == MOST
    effect = apply(service, "/holes/1/corrections", {"stretch": span(0, MOST + 1), "new_top": 9_998.99})
    assert len(effect["moved_sample_ids"]) == MOST
    assert timed(service, "GET", "/report") == before

    assert len(timed(service, "GET", "/holes/1/flagged-samples")["items"]) == MOST
    for listed in ["intervals", "samples", "photos"]:
        assert len(timed(service, "GET", f"/holes/1/{listed}")["items"]) == 200
    timed(service, "GET", f"/samples/{sample['id']}")

    whole["stretch"] = span(0, 20_000)
    effect = apply(service, "/holes/1/descriptions", whole)
    assert len(effect["removed"]) == len(effect["added"]) == MOST

    # A quotation mark takes two bytes of JSON, so this is the largest effect that there can be.
    for top in [0, MOST // 2]:
        quoted = [interval(meter, '"') for meter in range(top, top + MOST // 2)]
        apply(service, "/holes/1/descriptions", {"stretch": span(top, top + MOST // 2), "intervals": quoted})
    effect = apply(service, "/holes/1/corrections", {"stretch": span(0.5, 20_000), "new_top": 0})
    assert len(effect["removed"]) == len(effect["added"]) == len(effect["relinked"]) == MOST
