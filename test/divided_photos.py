#!/usr/bin/env python3
"""Uses a hole whose photographs have been divided by many corrections.

A request should only pay for the photographs or the depths that it asks about.
"""
from support.database import run_sql
from support.service import running, span

PHOTOS = 10_000
PARTS = 120


def add_divided_photos():
    """Goes straight to the database, since that many corrections would take too long."""
    run_sql(f"""
        insert into photo (hole_id, media_type, picture) select 1, 'image/jpeg', '' from generate_series(1, {PHOTOS});
        insert into photo_stretch select 1, id, part * 100, part * 100 + 99 from photo, generate_series(0, {PARTS - 1}) part;
        analyze photo, photo_stretch
        """)


def apply(service, path, body):
    service.must("POST", f"/changes/{service.must('POST', path, body)['id']}/approve")


def last_write_of_deepest_part():
    return int(run_sql(f"select xmin from photo_stretch where photo_id = 1 and top = {(PARTS - 1) * 100}"))


with running() as service:
    service.must("POST", "/holes", {"name": "DH-1"})
    intervals = [{**span(n, n + 1), "description": {"rock_type": f"rock {n % 2}"}} for n in range(1_000)]
    apply(service, "/holes/1/descriptions", {"stretch": span(0, 1_000), "intervals": intervals})
    add_divided_photos()

    written = last_write_of_deepest_part()
    apply(service, "/holes/1/corrections", {"stretch": span(100, 101), "new_top": 99})
    assert last_write_of_deepest_part() == written

    listed = service.must("GET", "/holes/1/intervals")["items"]
    assert len(listed) == 200
    for interval in listed:
        assert interval["photo_ids"] == ([] if interval["top"] == 199 else list(range(1, PHOTOS + 1)))

    parts = [span(0, 100), span(101, 199)] + [span(part * 100, part * 100 + 99) for part in range(2, PARTS)]
    listed = service.must("GET", "/holes/1/photos")["items"]
    assert [photo["stretches"] for photo in listed] == [parts] * 200
