#!/usr/bin/env python3
"""Identifies all but six of 2.2 million specimens, splits their species, and reads the review lists.

Run it in an empty folder, with PROGRAM and PORT set. It takes about a quarter of an hour.
"""
import os
import sys
from concurrent.futures import ThreadPoolExecutor

sys.path.insert(0, os.path.join(os.path.dirname(os.path.abspath(__file__)), "..", "test", "lib"))
import long_list
from long_list import TOTAL, number
from service import Service

WRITERS = 32

with Service() as service, ThreadPoolExecutor(WRITERS) as pool:
    long_list.upload(service)
    long_list.check(service, "unidentified", 0, TOTAL)
    species = service.add_taxon("species", "alba")

    def identify(writer):
        for serial in range(6 + writer, TOTAL, WRITERS):
            service.call("POST", f"/specimens/{number(serial)}/identifications", {"species": species})

    list(pool.map(identify, range(WRITERS)))

with Service() as service:
    long_list.check(service, "unidentified", 0, 6)

    service.call("POST", f"/taxa/{species}/split", {"into": [{"name": "alba"}, {"name": "rubra"}]})
    long_list.check(service, "unresolved", 6, TOTAL - 6)
    assert service.timed("GET", "/review/placed_by_rule?limit=1000")["total"] == 0
    assert service.timed("GET", "/folders")["total"] == long_list.IMAGES
    print(service.peak_megabytes(), "MB at most")
