# Specimen images

A natural history museum files its photographs by species, but scientific names keep changing. This HTTP service shows the photographs in folders by species, and keeps old citations working as species are renamed, merged and split.

Photographers upload images, each with the numbers of the specimens that it shows. Curators identify those specimens, and revise the tree of *taxa*, which are the species, genera and wider groups. The service keeps every such record with the time when it was made, and works out the folders from them. So researchers can browse the collection as it is today or as it was on any past date.

## Running it

    stet build
    ADMIN_NAME=root ADMIN_PASSWORD='a long password' tmp/main

Those two settings make the first account, an `owner`, which is an admin who can also manage admins. The server listens on `HOST` (127.0.0.1) and `PORT` (8080), answers to the names in `HOSTS`, and keeps its data in `DATA` (data/).

This example files a drawer of two specimens, cites it, and then splits its species. Run it in another shell. It needs curl and Python, and makes its own image of one pixel.

```sh
url=http://127.0.0.1:8080
field() { python3 -c "import json, sys; print(json.load(sys.stdin)$1)"; }
token=$(curl -s $url/login --json '{"name": "root", "password": "a long password"}' | field '["token"]')
send() { curl -s -H "Authorization: Bearer $token" "$@"; }

echo R0lGODlhAQABAIAAAAAAAP///yH5BAEAAAAALAAAAAABAAEAAAIBRAA7 | base64 -d > drawer.gif
genus=$(send $url/taxa --json '{"rank": "genus", "name": "Bicyclus"}' | field '["id"]')
species=$(send $url/taxa --json '{"rank": "species", "name": "safitza", "parent": "'$genus'"}' | field '["id"]')
send "$url/images?specimen=NHM-1&specimen=NHM-2" --data-binary @drawer.gif
send $url/specimens/NHM-1/identifications --json '{"species": "'$species'"}'
citation=$(curl -s $url/folders/Bicyclus/safitza | field '["files"][0]["citation"]')

send $url/taxa/$species/split --json '{"into": [{"name": "safitza"}, {"name": "aethiops"}]}'
curl -s $url/folders/Bicyclus               # The drawer is now in safitza~unresolved.
curl -s "$url/names?name=Bicyclus+safitza"  # The name now finds the old species and the new.
send $url/review/unresolved                 # NHM-1 needs another look.
curl -s $url$citation | cmp - drawer.gif    # The citation still gives the same bytes.
```

## Routes

### Reading

Anyone may read these. The first five take `?as_of=2027-01-31`, which means the end of that day in UTC. The first such read of a day that has ended *closes* that day, and nothing can be recorded in it after that.

| Route | Gives |
|-|-|
| `GET /folders/PATH` | A folder's total, and its subfolders or its files, each with a `url` and a `citation`. An old path gets a 307 to the folder that took its place, or a 300 that lists several. If a folder has that path again, its `see_also` lists those others. |
| `GET /names?name=Mycalesis%20safitza` | The `matches` for a name, old or current, in order of id. Each has its `id`, `rank`, `path` and `status`, and the `folders` of itself and of all that it has been merged or split into. |
| `GET /taxa/ID` | A taxon, its history, its successors and its locality rules |
| `GET /specimens/NUMBER` | A specimen's status, folder, locality, images and identifications. Those are in the order in which they were recorded, and the one that counts is `current`. |
| `GET /images/NAME` | An image's SHA-256, and each of its specimens' status, folder and citation. NAME is the last part of any of its paths, so this tells what an old citation showed then, and what that's called now. |
| `GET /citations/DATE/PATH/NAME` | The image, if it had been filed at that path by that date |
| `GET /files/PATH/NAME` | The image, if it has ever been filed at that path |
| `GET /images/NAME/file` | The image |

### Recording

Staff send the token from `POST /login {name, password}`. Each role can do what those above it in this table can. A write about an image, a taxon or a specimen also takes a `note`, and is safe to repeat with an `Idempotency-Key` header.

| Role | Route | Does |
|-|-|-|
| photographer | `POST /images?specimen=A&specimen=B` | Stores the body: a JPEG, PNG, GIF or WebP, or a TIFF that's sent as `image/tiff` |
| | `PUT /images/NAME/specimens {specimens}` | Corrects an image's numbers. An empty list takes it out of the folders. |
| | `PUT /me/password {old_password, password}`, `POST /logout` | |
| curator | `POST /taxa {rank, name, parent?}` | Adds a kingdom, phylum, class, order, family, genus or species |
| | `PATCH /taxa/ID {name?, parent?}` | Renames or moves it |
| | `POST /taxa/ID/merge {into}` | Merges a species into another |
| | `POST /taxa/ID/split {into: [{name} or {id}, …]}` | Splits a species into new or existing ones |
| | `POST /taxa/ID/rules {locality, species}` | Gives a split species' specimens from a locality to one of its parts. A null species withdraws the rule. |
| | `POST /specimens/NUMBER/identifications {species}` | Identifies a specimen. Null makes it unidentified. If the species has been merged or split, the specimen follows those revisions and their rules. If it's a genus or a wider taxon, the specimen is `undetermined`, and is filed in that taxon's subfolder `~undetermined`. |
| | `POST /specimens/NUMBER/identifications {name}` | The same, by a full name, old or current, which is kept in `as_written`. It gets 409 `unknown_name` if no taxon has had it, and 409 `ambiguous_name` if several have, or if it's a bare epithet that another species has had too: pick an id from `GET /names`. |
| | Either of those with `determined_on` | Gives the date on the label, as `"1957"`, `"1957-06"` or `"1957-06-14"`, from 1700 to today in UTC |
| | `PUT /specimens/NUMBER/locality {locality}` | Records where it's from, widest place first: `["Kenya", "Coast"]` |
| | `GET /review/LIST?taxon=ID` | Lists the specimens that are `unidentified`, `undetermined`, `unresolved` or `placed_by_rule`. The taxon is optional. |
| admin | `GET /staff`, `POST /staff {name, password, role}`, `PATCH /staff/ID {role?, disabled?, password?}` | Manages accounts |
| | `POST /clock {today}` | Confirms the clock's date, which ends a hold |

### Which identification counts

Of a specimen's identifications, the one with the latest date counts, and on a tie the one recorded last. The others are kept. A year or a month counts as its first day. **One with no date counts as made on the day when it was recorded,** so it outranks any label from before that day. To correct a date, or to date labels that were typed without one, send a null `species` and type them again: only the identifications after a withdrawal can count.

### How names are matched

A species' full name is its genus's name and its epithet, as they stood together at one moment. For any other taxon, or a species in no genus, it's its own name. `GET /names` finds a taxon by any full name that it has had, and a species by an epithet alone too. Names are matched whole, whatever their case and spacing. **Abbreviations and authors aren't understood,** so neither "M. safitza" nor "Mycalesis safitza Westwood, 1850" finds anything.

### Queries and pages

On an upload, a review list and the five reads that take `as_of`, a query parameter that the route doesn't take gets 400, which names it in `field`. So does an empty `as_of` or `taxon`. The three routes that send an image ignore their query.

Files, matches and review lists come in pages: pass `limit` (100, and at most 1,000), and the last page's `next` as `after`.

[NOTES.md](NOTES.md) has the rules that always hold, and the finer ones.

## What's proved

`stet prove --thorough` proves the following of the functions that store records and work out answers from them.

- **Records.** No route changes or removes a record or an image. Each new record is dated after all the earlier ones and every closed day, and no further ahead of the clock than that takes.
- **The clock.** While the clock is more than seven days from [the trusted time](#if-the-clock-is-on-hold), either way, nothing adds a record or closes a day. The only time that's ever saved as trusted is the clock's, and a confirmation makes that the trusted time and ends a hold.
- **Citations and old paths.** A citation finds its image exactly if the image had been filed at that path by that date, and an old path if it ever had. Once either has found an image, it finds the same one after any changes, and its route sends no other file.
- **Past dates.** `as_of` shows a day that has ended by the clock only once that day is closed. No later change alters these as of that day:
  - which folder a path names, its total, its files, and its subfolders' names and totals
  - a taxon, its path, and which taxa a name finds
  - a specimen's status, taxon and locality, and an image's list of specimens
- **Finding a name.** A name finds exactly the taxa that have had it as a full name or an epithet, once each and in order of id, and finds them for ever. Each specimen that's identified as a taxon is in one of its `folders`, or in that folder's `~undetermined`.
- **Identifying by name.** A name identifies a specimen only if exactly one taxon has had that full name, and then as that taxon. A bare epithet never does if another species has had it too.
- **Labels' dates.** A specimen is filed by the identification with the latest stored date since its last withdrawal, and on a tie by the one recorded last. It's unidentified exactly if there's none. So the newest label counts in whatever order they were typed, and with no dates the last one does.
- **Merges and splits.** Only merges and locality rules move a specimen on from the species that it was identified as. It's `unresolved` exactly when it comes to a split where no rule matches it, and of the rules that match, the narrowest wins. It's `undetermined` exactly when it's identified as a genus or a wider taxon.
- **Corrections.** After a correction, an image shows exactly the numbers that it was given, whether the whole list is stored or only what changed.
- **Totals.** Each folder's total is the number of different images that show a specimen in or below it. A file that's uploaded twice is two images. A folder of files lists each image once, and a folder of folders lists its accepted taxa and any other subfolder that has an image.

The proofs don't rule out a panic, or a request that runs out of time or memory, and they trust the store library. They also rest on one assumption: **they count only the images' lists whose keys the store reads back as they were written, and that it does so for every key is only tested** (`readable_row` in src/history.stet).

## What's checked at every save

The server refuses to save a change to taxa, identifications, localities or rules unless a curator made it, and one to images unless staff did. Only an admin's change may end a hold or take the trusted time back. What's proved about records and about a clock that's seven days off is checked then too.

## What's only tested

`stet test --thorough --scripts` tests the rest.

- **The routes.** It's only tested that a route records what it was sent, and shows what the proved functions return. The functions are compared with a plain model at every moment of random histories. So are the routes on each of several days, with the clock set back and after a power failure.
- **The rest of an answer, for today or a past date.** This covers paging, redirects, `see_also`, the review lists, the cache of folders' pages, the specimens beside a file, a specimen's images, a taxon's history and rules, and that a match's `folders` stay the same and list no others.
- **The details of an identification.** This covers reading `determined_on` and storing the right day for it, the list of identifications with its `current` and `as_written`, which 409 a refused name gets, and whether a specimen shows as `identified` or `placed_by_rule`.
- **Spelling.** No proof covers how a name is spelled in a path, how case and spacing are ignored, or which rules match a locality. A rule is tried with every letter that has cases, and on random older rules from before the Turkish i's were one letter.
- **URLs and input.** A path can be written into a URL and read back, even the longest, and so can each number and name that's accepted, apart from the known limit below. No new number, name or place hides an invisible character or an odd space. A misspelt or empty query parameter is refused, and saves nothing.
- **The trusted time.** It keeps up with a running clock, and starts from older data's last record. Jumps, stops and quiet months are compared with a plain model over random histories of the clock, and citations and past dates answer the same throughout.
- **Access and faults.** The tests try which role may call each route, who may change whose account, and that records and images' bytes survive crashes, disk faults and races.
- **Time and memory.** Browsing takes about as long however lists were arrived at. A correction takes memory only for what it changes, and a review list only for a page.

## Size

Records are kept in memory, and images on disk. A collection of 200,000 specimens and as many images needs about 260 MB. Its top folder takes about 2 s for the first read after any change, a family's folder takes under 0.1 s, and a repeated read comes from a cache. A busy server may answer a long read with 429, 503 or 504. Each page of a folder or a review list goes through the whole list, so walk a long one with `limit=1000`.

A citation may use 60 s of CPU time, which an image of 5,000 specimens would reach after several thousand merges and rules that each moved them all. A correction may use about 1 s, and gets 422 past that, as it does if all 5,000 have been through 100 splits. The scripts in test/ and slow/ print the times on your own machine.

## Known limits

- **The top folder can get 504 from two million images.** Its first read after a change took 21 to 29 s at that size, and a request has 30 s.
- **A number that's just U+FFFD can't be reached.** An image accepts it, but `/specimens/%EF%BF%BD` gets 404, so it can't be identified. Correct the image's numbers.

## Upgrading

Stop the server, back up its data folder, and start the new release on it. **Once the new release has saved anything, an earlier release may refuse the data,** so the backup is your way back. Citations and past dates answer as they did. Data from an earlier release differs in these ways:

- **It may be on hold at once.** If it has no trusted time, it starts from its last record or closed day. With neither, it trusts the clock, as new data does.
- **It may have misfiled Turkish places.** In places, I, i, İ and ı count as one letter, but earlier releases told them apart. A specimen that was misfiled stays where it is until a curator records any locality, identification or rule, and the first such record refiles all of them from that moment on. If two rules then name one place, the later counts, and the other is no longer listed. An older withdrawal under one spelling, such as "AĞRI", doesn't end the rule under another, such as "Ağrı".
- **It may have numbers, places or names that would now be refused.** They stay in the records. If one has an invisible character or an odd space, its identification or its rule can still be changed or withdrawn, and such a number's locality can be emptied. If no URL can reach one, correct the image's numbers or rename the taxon.
- **Its corrections may take more memory.** Earlier releases stored each as a whole list, and those aren't rewritten. They read about as fast, but 600 drawers that were each built up to 500 numbers, one at a time, need 5 GB and take 45 s to start.
- **Its owners may all rank alike.** Any that an earlier release added by `ADMIN_NAME` at the first owner's rank stay at that rank.

## If the clock is on hold

A record's date can't be undone, so the service goes on hold while its clock is more than seven days ahead of the time that it trusts, or behind it. It trusts the time that passes while it runs off hold, and remembers that across restarts. So a jump, a flat battery or a long stop brings a hold, and a quiet month doesn't. **A clock that's wrong by seven days or less goes unnoticed,** and can still misdate records by that much. New data trusts the clock.

On hold, a change to images, taxa, specimens or rules gets 503 `clock_unconfirmed` and records nothing. So does a read as of a day that has ended by the clock but isn't closed yet, since that would close it. Logging in, accounts, citations and all other reads still work.

Restarting doesn't end a hold. If the clock is wrong, put it right, and the hold ends once it's back within the seven days, which one that's behind also reaches by running. If it's right, have an admin send today's date in UTC, taken from a calendar and not from the server:

    send $url/clock --json '{"today": "2027-02-08"}'

That gets 200 if it's the clock's date, on hold or not, and otherwise 409 `wrong_date`. The clock's time is then the trusted time, even if that's earlier. That doesn't undo a postdated record or closed day, and new records still come after those.

## If an owner has left, or their password has leaked

1. Restart the server with an `ADMIN_NAME` that no account has ever had, and a new `ADMIN_PASSWORD`. That adds an owner who can change every earlier account, and whom none of them can change. A name that's in use adds nobody and resets nothing.
2. Log in as the new owner, and find the old one's `id` in `GET /staff`.
3. Send `PATCH /staff/ID` with `{"disabled": true}`, a lower `role` or a new `password`. Disabling an account or resetting its password ends its sessions, and its records keep its name.
4. Read `GET /staff` again, and do the same for any account that they may have added, or whose password they may have reset.

## Finding your way in the code

The stored records are in src/classification.stet, src/images.stet and src/specimens.stet, which joins identifications, localities and locality rules. Each keeps its past in the tables of src/history.stet, and src/state.stet has the rules that every change has to pass. From those records, src/placement.stet works out where a specimen belongs, and src/folders.stet, src/citations.stet, src/names.stet and src/review.stet work out the answers that src/routes/ sends. The longer proofs are in src/past.stet and src/lemmas/, and the tests' plain model is src/model.tests.
