#!/usr/bin/env python3
"""Fills the built server with a large collection, and times the reads that cover all of it.

Run it in an empty folder, with PROGRAM and PORT set. Its argument is the number of specimens.
"""
import os
import sys
from concurrent.futures import ThreadPoolExecutor

sys.path.insert(0, os.path.join(os.path.dirname(os.path.abspath(__file__)), "..", "test", "lib"))
from service import PNG, Service

size = int(sys.argv[1]) if len(sys.argv) > 1 else 200_000
drawers = size // 100

with Service() as service, ThreadPoolExecutor(32) as pool:
    families = [service.add_taxon("family", f"F{i}") for i in range(20)]
    genera = list(pool.map(lambda i: service.add_taxon("genus", f"G{i}", families[i % 20]), range(1000)))
    species = list(pool.map(lambda i: service.add_taxon("species", f"s{i}", genera[i % 1000]), range(10_000)))

    # Each specimen has its own image and is in a drawer's. A quarter of them are one species.
    def add_drawer(drawer):
        serials = range(drawer * 100, drawer * 100 + 100)
        service.call("POST", "/images?" + "&".join(f"specimen=NHM{i:09}" for i in serials), PNG)
        for i in serials:
            is_common = i % 4 == 0
            service.call("POST", f"/images?specimen=NHM{i:09}", PNG)
            kind = species[0 if is_common else i % len(species)]
            service.call("POST", f"/specimens/NHM{i:09}/identifications", {"species": kind})
            if is_common:
                locality = ["Kenya" if i % 8 == 0 else "Uganda", "Region", f"Town {i}"]
                service.call("PUT", f"/specimens/NHM{i:09}/locality", {"locality": locality})

    list(pool.map(add_drawer, range(drawers)))

with Service() as service:
    split = service.timed("POST", f"/taxa/{species[0]}/split", {"into": [{"name": "s0"}, {"name": "new"}]})
    rule = {"locality": ["Kenya"], "species": split["successors"][1]["id"]}
    service.timed("POST", f"/taxa/{species[0]}/rules", rule)
    for _ in range(2):
        assert service.timed("GET", "/folders")["total"] == drawers * 101
    for path in ["F1", "F1/G1", "F1/G1/s1", "~unidentified"]:
        service.timed("GET", f"/folders/{path}")
    unresolved = service.timed("GET", "/folders/F0/G0/s0~unresolved")
    assert unresolved["total"] == drawers * 100 // 8 + drawers
    assert service.timed("GET", "/review/unresolved")["total"] == drawers * 100 // 8
    assert service.timed("GET", "/review/unidentified")["total"] == 0
    assert service.open("GET", unresolved["files"][0]["citation"]).read() == PNG

    # Every genus gets a species of one epithet, and an eighth of the specimens go back to a genus.
    with ThreadPoolExecutor(32) as pool:
        list(pool.map(lambda genus: service.add_taxon("species", "sp. 1", genus), genera))
        numbers = [f"NHM{i:09}" for i in range(1, drawers * 100, 8)]
        list(pool.map(lambda number: service.call("POST", f"/specimens/{number}/identifications", {"name": "G1"}), numbers))
    assert service.timed("GET", "/names?name=sp.+1&limit=1000")["total"] == 1000
    assert service.timed("POST", "/specimens/new/identifications", {"name": "G7 sp. 1"})["folder"] == "F7/G7/sp._1"
    assert service.timed("GET", "/review/undetermined")["total"] == len(numbers)
    assert service.timed("GET", "/folders/F1/G1/~undetermined")["total"] == len(numbers) + drawers
    assert service.timed("GET", "/folders")["total"] == drawers * 101

    # Those specimens each get an older label, which moves none of them.
    older = {"species": species[1], "determined_on": "1957"}
    with ThreadPoolExecutor(32) as pool:
        list(pool.map(lambda number: service.call("POST", f"/specimens/{number}/identifications", older), numbers))
    assert service.timed("GET", "/review/undetermined")["total"] == len(numbers)
    assert service.timed("GET", "/folders")["total"] == drawers * 101

    # A bare epithet is checked against the species of that name in every genus.
    service.add_taxon("species", "sp. 1")
    assert service.timed("POST", "/specimens/new/identifications", {"name": "sp. 1"}, statuses=[409])["error"] == "ambiguous_name"
    print(service.peak_megabytes(), "MB at most")
