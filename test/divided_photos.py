#!/usr/bin/env python3
"""Uses a hole whose photographs have been divided by many corrections."""
import os
import subprocess

from support.service import running, span

PHOTOS = 10_000
PARTS = 120


def add_divided_photos():
    """Goes straight to the database, since that many corrections would take too long."""
    subprocess.run(["psql", os.environ["DATABASE_URL"], "-qv", "ON_ERROR_STOP=1"], check=True, text=True, input=f"""
        insert into photo (hole_id, media_type, picture) select 1, 'image/jpeg', '' from generate_series(1, {PHOTOS});
        insert into photo_stretch select 1, id, part * 100, part * 100 + 99 from photo, generate_series(0, {PARTS - 1}) part;
        analyze photo, photo_stretch
        """)


with running() as service:
    service.must("POST", "/holes", {"name": "DH-1"})
    add_divided_photos()
    parts = [span(part * 100, part * 100 + 99) for part in range(PARTS)]
    listed = service.must("GET", "/holes/1/photos")["items"]
    assert [photo["stretches"] for photo in listed] == [parts] * 200
