#!/usr/bin/env python3
"""Checks that a full drawer's citations stay far inside their CPU limit as its history grows."""
import os
import sys
import time
from concurrent.futures import ThreadPoolExecutor

sys.path.insert(0, os.path.join(os.path.dirname(os.path.abspath(__file__)), "lib"))
from service import PNG, Service

CHANGES = 300
MAX_SECONDS = 15  # a quarter of the limit in src/routes/citations.stet
numbers = [f"NHM{i:09}" for i in range(5000)]

with Service() as service, ThreadPoolExecutor(16) as pool:
    taxa = service.add_each_rank(lambda rank: rank)
    kingdom, genus, species = taxa["kingdom"], taxa["genus"], taxa["species"]

    def register(number):
        service.call("POST", f"/specimens/{number}/identifications", {"species": species})
        service.call("PUT", f"/specimens/{number}/locality", {"locality": ["Kenya", "Coast", number]})

    list(pool.map(register, numbers))
    image = service.call("POST", f"/images?specimen={numbers[0]}", PNG)["name"]
    citations = []

    def show(shown):
        reply = service.call("PUT", f"/images/{image}/specimens", {"specimens": shown})
        return reply["specimens"][0]["citation"]

    def seconds_for(url, status):
        began = time.monotonic()
        response = service.open("GET", url)
        body = response.read()
        assert response.status == status and (status == 404 or body == PNG), (url, response.status, body)
        return time.monotonic() - began

    def check(history):
        """Follows the oldest citation, its path and the newest. A made-up path searches everything."""
        urls = [citations[0], "/files/" + citations[0].split("/", 3)[3], citations[-1]]
        slowest = max(seconds_for(f"/files/nowhere/species/{image}", 404), *(seconds_for(url, 200) for url in urls))
        print(f"{slowest:7.3f} s  after {CHANGES} {history}", flush=True)
        assert slowest < MAX_SECONDS
        assert service.timed("GET", "/folders")["total"] == 1

    citations.append(show(numbers))
    service.call("PATCH", f"/taxa/{species}", {"name": "renamed"})
    for i in range(1, CHANGES + 1):
        show(numbers[:-i])
    check("corrections")

    citations.append(show(numbers))
    for i in range(CHANGES):
        service.call("PATCH", f"/taxa/{species}", {"name": f"s{i}"})
        service.call("PATCH", f"/taxa/{kingdom}", {"name": f"k{i}"})
    check("renames of the species and of its kingdom")

    citations.append(show(numbers))
    for i in range(CHANGES // 2):
        merged, species = species, service.add_taxon("species", f"m{i}", genus)
        service.call("POST", f"/taxa/{merged}/merge", {"into": species})
    parts = service.call("POST", f"/taxa/{species}/split", {"into": [{"name": "a"}, {"name": "b"}]})["successors"]
    for i in range(CHANGES // 2):
        service.call("POST", f"/taxa/{species}/rules", {"locality": ["Kenya"], "species": parts[i % 2]["id"]})
    check("merges and rules, each of which moved every specimen")

    # A folder's see_also looks at each time that its path came into use.
    for i in range(CHANGES):
        for name in ["other", "genus"]:
            service.call("PATCH", f"/taxa/{genus}", {"name": name})
    folder = service.call("GET", f"/taxa/{parts[0]['id']}")["path"]
    assert service.timed("GET", f"/folders/{folder}")["see_also"] == []
    assert len(service.timed("GET", "/names?name=other+renamed")["matches"]) == 0
    assert len(service.timed("GET", "/names?name=genus+renamed")["matches"][0]["folders"]) == 3
