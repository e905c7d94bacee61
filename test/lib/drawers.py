"""Arrives at the same drawers' lists in several ways, and times the reads that cover them all."""
import shutil
import time
from concurrent.futures import ThreadPoolExecutor

from service import PNG, Service

SIZE = 500
REPEATS = 60
MAX_RATIO = 5


def whole(numbers):
    return [numbers]


def a_number_at_a_time(numbers):
    return (numbers[:count] for count in range(1, SIZE + 1))


def sent_again_unchanged(numbers):
    return [numbers] * (1 + REPEATS)


def through_other_numbers(numbers):
    return [[f"{number}-{i}" for number in numbers] for i in range(REPEATS)] + [numbers]


def a_tenth_off_and_on(numbers):
    return [numbers] + [numbers[SIZE // 10:], numbers] * REPEATS


def record(service, drawers, way):
    def add(drawer):
        first, *later = way([f"NHMUK{drawer * SIZE + i:09}" for i in range(SIZE)])
        image = service.call("POST", "/images?" + "&".join(f"specimen={number}" for number in first), PNG)["name"]
        for numbers in later:
            response = service.open("PUT", f"/images/{image}/specimens", {"specimens": numbers})
            assert response.read() and response.status == 200

    with ThreadPoolExecutor(8) as pool:
        list(pool.map(add, range(drawers)))


def best_time(service, path, total):
    """Each try has its own `after`, so that none is cached."""
    times = []
    for attempt in range(5):
        began = time.monotonic()
        assert service.call("GET", f"{path}?limit=1&after={attempt}")["total"] == total
        times.append(time.monotonic() - began)
    return min(times)


def time_unidentified(service, drawers):
    totals = {"/folders": drawers, "/folders/~unidentified": drawers, "/review/unidentified": drawers * SIZE}
    return {path: best_time(service, path, total) for path, total in totals.items()}


def time_identified(service, drawers):
    """A species' folder finds its images by their numbers, so this identifies a tenth of those."""
    species = service.add_taxon("species", "alba")
    urls = [f"/specimens/NHMUK{i:09}/identifications" for i in range(drawers * SIZE) if i % SIZE < SIZE // 10]
    with ThreadPoolExecutor(8) as pool:
        list(pool.map(lambda url: service.call("POST", url, {"species": species})["status"], urls))
    return {"/folders/alba": best_time(service, "/folders/alba", drawers)}


def compare(drawers, recorder=None):
    """With `recorder`, that program records the corrections, and PROGRAM only reads them."""
    usual = None
    for way in [whole, a_number_at_a_time, sent_again_unchanged, through_other_numbers, a_tenth_off_and_on]:
        shutil.rmtree("data", ignore_errors=True)
        with Service(recorder) as service:
            record(service, drawers, way)
            before_restart = {} if recorder else time_unidentified(service, drawers)
        with Service() as service:
            times = time_unidentified(service, drawers) | time_identified(service, drawers)
            print(*(f"{seconds:7.3f} s" for seconds in times.values()), f"{service.peak_megabytes():6} MB  {way.__name__}", flush=True)
        usual = usual or times
        for path, seconds in [*before_restart.items(), *times.items()]:
            # The 20 ms is for a busy machine, where a read this short may wait that long for a core.
            assert seconds < MAX_RATIO * usual[path] + 0.02, (way.__name__, path, seconds)
