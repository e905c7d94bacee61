# Specimen images

An HTTP service that files a museum's specimen images in folders by species, and keeps old citations working as species are renamed, merged and split. It keeps every record with the time when it was made, and derives the folders from those, for today or for any past date.

## Running it

    stet build
    ADMIN_NAME=root ADMIN_PASSWORD='a long password' tmp/main

Those two settings make the first account, an `owner`, which is an admin who can also manage admins. It listens on `HOST` (127.0.0.1) and `PORT` (8080), answers to the names in `HOSTS`, and keeps its data in `DATA` (data/).

In another shell, with a JPEG called drawer.jpg:

```sh
url=http://127.0.0.1:8080
field() { python3 -c "import json, sys; print(json.load(sys.stdin)$1)"; }
token=$(curl -s $url/login --json '{"name": "root", "password": "a long password"}' | field '["token"]')
send() { curl -s -H "Authorization: Bearer $token" "$@"; }

genus=$(send $url/taxa --json '{"rank": "genus", "name": "Bicyclus"}' | field '["id"]')
species=$(send $url/taxa --json '{"rank": "species", "name": "safitza", "parent": "'$genus'"}' | field '["id"]')
send "$url/images?specimen=NHM-1&specimen=NHM-2" --data-binary @drawer.jpg
send $url/specimens/NHM-1/identifications --json '{"species": "'$species'"}'
citation=$(curl -s $url/folders/Bicyclus/safitza | field '["files"][0]["citation"]')

send $url/taxa/$species/split --json '{"into": [{"name": "safitza"}, {"name": "aethiops"}]}'
curl -s $url/folders/Bicyclus               # The drawer is now in safitza~unresolved.
send $url/review/unresolved                 # NHM-1 needs another look.
curl -s $url$citation | cmp - drawer.jpg    # The citation still gives the same bytes.
```

## Routes

Anyone may read these. The first four take `?as_of=2027-01-31`, which means the end of that day in UTC.

| Route | Gives |
|-|-|
| `GET /folders/PATH` | A folder's total, and its subfolders or its files, each with a `url` and a `citation`. An old path gets a 307 to the folder that took its place, or a 300 that lists several. |
| `GET /taxa/ID` | A taxon, its history, its successors and its locality rules |
| `GET /specimens/NUMBER` | A specimen's status, folder, locality, images and identifications |
| `GET /images/NAME` | An image's SHA-256, and each of its specimens' status, folder and citation. NAME is the last part of any of its paths, so this tells what an old citation showed then, and what that's called now. |
| `GET /citations/DATE/PATH/NAME` | The image, if it had been filed at that path by that date |
| `GET /files/PATH/NAME` | The image, if it has ever been filed at that path |
| `GET /images/NAME/file` | The image |

Staff send the token from `POST /login {name, password}`. Each role can do what those above it in this table can. A write about an image, a taxon or a specimen also takes a `note`, and is safe to repeat with an `Idempotency-Key` header.

| Role | Route | Does |
|-|-|-|
| photographer | `POST /images?specimen=A&specimen=B` | Stores the body: a JPEG, PNG, GIF or WebP, or a TIFF that's sent as `image/tiff` |
| | `PUT /images/NAME/specimens {specimens}` | Corrects an image's numbers. An empty list takes it out of the folders. |
| | `PUT /me/password {old_password, password}`, `POST /logout` | |
| curator | `POST /taxa {rank, name, parent?}` | Adds a kingdom, phylum, class, order, family, genus or species |
| | `PATCH /taxa/ID {name?, parent?}` | Renames or moves it |
| | `POST /taxa/ID/merge {into}` | Merges a species into another |
| | `POST /taxa/ID/split {into: [{name} or {id}, …]}` | Splits a species into new or existing ones |
| | `POST /taxa/ID/rules {locality, species}` | Gives a split species' specimens from a locality to one of its parts. A null species withdraws the rule. |
| | `POST /specimens/NUMBER/identifications {species}` | Identifies a specimen. Null makes it unidentified. |
| | `PUT /specimens/NUMBER/locality {locality}` | Records where it's from, widest place first: `["Kenya", "Coast"]` |
| | `GET /review/LIST?taxon=ID` | Lists the specimens that are `unidentified`, `unresolved` or `placed_by_rule`. The taxon is optional. |
| admin | `GET /staff`, `POST /staff {name, password, role}`, `PATCH /staff/ID {role?, disabled?, password?}` | Manages accounts |

Files and review lists come in pages: pass `limit` (100, and at most 1,000), and the last page's `next` as `after`. [NOTES.md](NOTES.md) has the finer rules.

## How far it's checked

**Proved**
- No route changes or removes a record or an image, and each new record is dated after all the earlier ones. That's also checked at every save.
- If a path or a citation is resolved to an image, it's the one that's stored under the path's file name.
- A specimen gets from the species that it was identified as to the one that it's filed under by merges and locality rules alone. It's unresolved exactly when it comes to a split with no rule for it, and the narrowest rule around its locality wins. Finding the records that held at a date, and matching the names of places, are only tested.
- Counting an image again doesn't raise the total of a folder of folders, a new image raises it by one, and the total includes every image that's counted for a subfolder. Finding the images, and the other totals, are only tested.

**Checked at every save:** only curators change taxa, identifications, localities and rules, and only staff change images.

**Only tested**
- A citation or an old path goes on working, a past date's folders stay as they were, and the totals and review lists are right. These are compared with a plain model, at every moment of random histories.
- The routes' responses, the cache of folders' pages, and what survives crashes, disk faults, races and a clock that's set back.

**Size.** Records are kept in memory, and images on disk. With 200,000 specimens and as many images (slow/collection.py), it used about 220 MB. The top folder then took 2 to 3 s for its first read after any change, a family's under 0.1 s, and a repeat 1 ms. A busy server may answer a read that long with 429 or 503.
