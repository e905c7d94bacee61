"""A collection of 2.2 million specimens, whose numbers don't all fit in one request's memory."""
from concurrent.futures import ThreadPoolExecutor

from service import PNG

IMAGES, SIZE = 2200, 1000
TOTAL = IMAGES * SIZE


def number(serial):
    return f"NHMUK{serial:09}"


def upload(service, first_image=0):
    def add(image):
        query = "&".join(f"specimen={number(image * SIZE + i)}" for i in range(SIZE))
        response = service.open("POST", f"/images?{query}", PNG)
        assert response.read() and response.status == 201

    with ThreadPoolExecutor(8) as pool:
        list(pool.map(add, range(first_image, first_image + IMAGES)))


def check(service, name, first, total):
    """Reads a review list's first two pages, of one specimen each."""
    after = ""
    for serial in [first, first + 1]:
        page = service.timed("GET", f"/review/{name}?limit=1&after={after}")
        assert page["total"] == total and [entry["number"] for entry in page["specimens"]] == [number(serial)]
        after = page["next"]
