#!/usr/bin/env python3
"""Sends the built server the largest requests that it allows, and reads them back after a kill."""
import hashlib
import os
import sys
import time

sys.path.insert(0, os.path.join(os.path.dirname(os.path.abspath(__file__)), "lib"))
from service import PNG, Service

GIB = 1 << 30
BLOCK = PNG + os.urandom((1 << 20) - len(PNG))
numbers = [f"{i:0200}" for i in range(5000)]

with Service() as service:
    # This closes a day, which takes a task on one core to answer a reader on another.
    began = time.monotonic()
    assert service.timed("GET", "/folders?as_of=2001-01-01")["total"] == 0
    assert time.monotonic() - began < 9, "the reader wasn't woken, and waited out its time"

    species = service.add_each_rank(lambda rank: rank[0] * 200)["species"]

    blocks = (BLOCK for _ in range(GIB // len(BLOCK)))
    image = service.call("POST", "/images?specimen=first", blocks, {"content-length": GIB})
    service.timed("PUT", f"/images/{image['name']}/specimens", {"specimens": numbers})
    service.call("PUT", f"/images/{image['name']}/specimens", {"specimens": numbers + ["x"]}, statuses=[400])

    # The first of these is the largest correction that's stored as what it changes.
    for shown in [numbers[:2500] + [f"x{number[1:]}" for number in numbers[2500:]], numbers]:
        assert len(service.timed("PUT", f"/images/{image['name']}/specimens", {"specimens": shown})["specimens"]) == 5000

    locality = [letter * 200 for letter in "abcdefghijk"] + ["İ" * 100]
    for number in numbers[-100:]:
        service.call("POST", f"/specimens/{number}/identifications", {"species": species, "note": "n" * 4000})
        service.call("PUT", f"/specimens/{number}/locality", {"locality": locality})
    citation = service.timed("GET", f"/images/{image['name']}")["specimens"][-1]["citation"]

    # This is about as many parts as fit in a request.
    parts = [{"name": f"p{i}"} for i in range(3800)]
    split = service.timed("POST", f"/taxa/{species}/split", {"into": parts})
    assert service.timed("GET", "/review/unresolved")["total"] == 100
    service.timed("POST", f"/taxa/{species}/rules", {"locality": locality[:-1] + ["ı" * 100], "species": split["successors"][0]["id"]})
    for query in ["x" * 32_000, "x&" * 16_000, "%FF"]:
        service.timed("GET", f"/folders?{query}", statuses=[400])

with Service() as service:
    assert service.timed("GET", "/folders")["total"] == 1
    assert service.timed("GET", "/review/placed_by_rule")["total"] == 100
    assert service.timed("GET", "/review/unidentified?limit=1000")["total"] == 4900
    old_folder = split["history"][0]["path"]
    assert len(service.timed("GET", f"/folders/{old_folder}", statuses=[300])["folders"]) == 3801
    [match] = service.timed("GET", f"/names?name={'G' * 200}+{'S' * 200}")["matches"]
    assert len(match["folders"]) == 3801
    service.call("PATCH", f"/taxa/{split['successors'][0]['id']}", {"name": "s" * 200})
    for _ in range(2):
        assert len(service.timed("GET", f"/folders/{old_folder}")["see_also"]) == 3800

    # These are about the longest names that fit in a URL and in a body.
    for name in ["x" * 32_000, "x+" * 16_000 + "p1"]:
        assert service.timed("GET", f"/names?name={name}")["matches"] == []
    identifications = f"/specimens/{numbers[0]}/identifications"
    for name in ["x" * 65_000, "x " * 32_500 + "p1"]:
        assert service.timed("POST", identifications, {"name": name}, statuses=[409])["error"] == "unknown_name"
    padded = "g" * 200 + " " * 65_000
    assert service.timed("POST", identifications, {"name": padded})["identifications"][0]["as_written"] == padded
    undetermined = service.timed("GET", "/review/undetermined")["specimens"][0]["folder"]
    assert service.timed("GET", f"/folders/{undetermined}")["total"] == 1

    # One specimen gets a label for each year, and is sent the longest date that fits in a body.
    identifications = f"/specimens/{numbers[1]}/identifications"
    service.timed("POST", identifications, {"species": species, "determined_on": "1" * 65_000}, statuses=[400])
    years = [str(1700 + i * 7 % 300) for i in range(300)]
    for year in years:
        service.call("POST", identifications, {"species": species, "determined_on": year, "note": "n" * 4000})
    entries = service.timed("GET", f"/specimens/{numbers[1]}")["identifications"]
    assert [(entry["determined_on"], entry["current"]) for entry in entries] == [(year, year == "1999") for year in years]

    service.timed("GET", f"/files/nowhere/{image['name']}", statuses=[404])

    sent, received = hashlib.sha256(), hashlib.sha256()
    response = service.open("GET", citation)
    for _ in range(GIB // len(BLOCK)):
        sent.update(BLOCK)
        received.update(response.read(len(BLOCK)))
    assert response.read() == b""
    assert sent.hexdigest() == received.hexdigest() == image["sha256"]
