# Reviews

## 2027-01-08, of 05eaf8b

### Bugs, worst first

**1. A Turkish place in capitals misses its rule, and the specimen is filed under the wrong species.**
- Input: split `Polyommatus/alba` into `west` and `east`. Add the rules `["Turkey"]` for west and `["Turkey", "Ağrı"]` for east. Identify a specimen as the old `alba`, and give it the locality `["Turkey", "AĞRI"]`, as a label prints it.
- Right answer: `Polyommatus/east`. NOTES.md says that a rule covers its locality "whatever the case of the letters", and AĞRI is Ağrı in capitals.
- It did: 200, `placed_by_rule` in `Polyommatus/west`, with no warning. So did İZMİR and izmir against a rule for İzmir, MERSİN against Mersin, and IĞDIR against Iğdır. With no wider rule, as for TÜRKİYE against Türkiye, the specimen stays `unresolved`. VAN, GIESSEN and ΠΆΡΟΣ match Van, Gießen and Πάρος.

**2. The `unidentified` review list can't be read in a collection of 2.2 million specimens, however short the list is.**
- Input: 2,200 images that each show 1,000 numbers such as `NHMUK000000001`, and two that show one more number. Identify all but six of the specimens, and send `GET /review/unidentified?limit=1`.
- Right answer: 200, with a total of 6. SPEC.md promises curators this list, and nothing limits the size of a collection, though README.md has measured only 200,000.
- It did: 507 `over_memory`, "ask for less at a time", on an idle server. There's no way to ask for less. The top folder, `~unidentified` and the `unresolved` list all still answered. With nothing identified, the list answered at 2.0 million and got 507 at every size from 2.2 to 3 million.

**3. A number that's just U+FFFD is accepted, and then can't be reached.** This is minor. It's what an import leaves of a one-character cell in the wrong encoding.
- Input: `POST /images?specimen=%EF%BF%BD`, and then `GET /specimens/%EF%BF%BD` and a `POST` to its `/identifications`.
- Right answer: 400 for the upload, or else 200 and 201. README.md says that each number that's accepted can be used in a URL.
- It did: 201, 404 and 404. Longer numbers that have this character work.

### For the owner to decide

I saw each of these. They follow the rules as written, or no rule covers them, but they could hurt someone.
- **Should a later label that has only a year or a month lose to an undated identification?** Identify B with no date on 2027-01-08, split its species, and the next day type its new label, "2027-01". That gets 201, and B stays `unresolved`. NOTES.md's open question is the wider case: no old label displaces an identification that was typed without a date.
- **Should a stranger's read be able to postdate records?** With the clock six days ahead, one anonymous `GET /folders?as_of=2027-01-13` closed that day. Once the clock was put right, an identification made on the 8th was recorded as of the 14th. It was missing as of the 9th, and a label of the 10th didn't displace it.
- **Should an admin be able to take the trusted time back?** New data that first started with its clock a year ahead has no protection for that year, even if nothing was recorded then. A later jump of eleven months brought no hold, and one anonymous read then dated the next record eleven months ahead.
- **Should a specimen follow a wider rule when its locality nearly matches a narrower one?** `["Kenya", "Kilifi"]` misses the rule for `["Kenya", "Coast", "Kilifi"]`, and Murang’a with a curly apostrophe misses that for Murang'a. Each goes to the whole country's species, and only the `placed_by_rule` list shows it.
- **Should an unknown or empty query parameter get 400, as an unknown JSON field does?** `?asof=2026-01-01` and `?as_of=` give today's folders, and a review list ignores `as_of`. An upload with `?specimen=A&specimens=B` gets 201 and leaves out B.
- **Should a file that's uploaded twice count twice?** Without an `Idempotency-Key`, the same bytes for the same specimen give a total of 2.
- **Should a TIFF be checked?** `<html>404</html>`, sent as `image/tiff`, gets 201 and a lasting citation.

### What else I tried, and found right
- 150 random histories of 120 steps through the built server, against a model of my own: dated labels, withdrawals, names, bare epithets, merges, splits, rules, totals, redirects, `see_also`, review lists and some 3,000 citations.
- 28 forms of `determined_on`, labels on both sides of midnight, 2,500 odd texts as numbers and as names, and README.md's example.
- Writes, review lists and accounts as a stranger and as each role. An account disabled during its upload, uploads that were cut short or took 75 s, and 16 at once under one key.
- Killing the server under eight writers: all 2,724 citations that it had given out still worked. A second server on the same data is refused.
- An image's file cut short, altered, lengthened or removed: the reply is 503 or breaks off, and is never a whole wrong file. A journal that's damaged in the middle is refused. One that's cut short starts without its later records and says so only in the log, and their images stay on disk.
- One epithet in 40,000 genera, a chain of 3,000 merges, 2,000 rules on one split, and a stranger filling the cache of folders' pages.

I didn't try a full disk, or data from an earlier release.

## 2027-01-08, of 99d0f49

This looks where the review above didn't. The code is the same, and I saw its bugs 2 and 3 again. Times are from an idle server on four cores.

### Bugs, worst first

**4. Correcting drawers' lists slows the top folder for good, until a collection of 600 images can't be browsed.**
- Input: upload 600 drawers, each with one number such as `NHMUK000000000`. Bring each up to 500 specimens a number at a time, with a `PUT /images/NAME/specimens` of its list so far, as a tagging tool would that saves after each one. Identify nothing, and send `GET /folders`.
- Right answer: 200, with a total of 600. The same 600 lists, sent whole with their uploads, give that in 0.5 s and use 85 MB. Nothing limits how often a list is corrected, and no other route adds a number to an image.
- It did: 504 after 30 s, and so did `/folders?limit=1`, `/folders/~unidentified` and `/review/unidentified?limit=1`. The server used 4.9 GB. A restart took 48 s, and all four got 504 again. A citation still worked.
- It starts well before that. With 96 drawers the top folder took 7 s. With 400, which is the 200,000 specimens for which README.md gives 2 s and 260 MB, it took 24 s and 3.3 GB. Sending 400 drawers' lists again unchanged, 60 times over as a nightly sync would, took it from 0.3 s to 8.6 s.

**5. The top folder can't be read in a collection of 3.4 million images.** This is far past the 200,000 that README.md has measured, but nothing limits a collection's size.
- Input: 50,000 species in one class, under all seven ranks. Upload 3.4 million images of one specimen each, identify those evenly among the species, and send `GET /folders`.
- Right answer: 200, with the one kingdom and its total. It's where a researcher starts to browse.
- It did: 504 after 30 s, on each of three tries, one of them with `limit=1`. So did the class's folder. The kingdom's took 29 s, and an order's 3 s. The top folder's first read after a change took 7 s at 600,000 images, and 21 to 29 s at 2 million, where the kingdom's got 504 once.

### For the owner to decide

I saw each of these. They follow the rules as written, or no rule covers them, but they could hurt someone.
- **Should a clock that's far behind bring a hold too?** After a last record on 8 January, the server ran for 60 quiet days, and was then restarted with its clock in 2000, as after a flat battery. An identification and an upload were both recorded as of 8 January, for good. Once the clock was put right, they showed as of 31 January, and a label of 1 February displaced that identification, which was really made in March. NOTES.md gives this dating, but also says that nothing can be backdated.
- **Should two spellings of one accented letter be two specimens?** Upload an image of `Göteborg-1` with its ö as two characters, as in many a Mac's file names, and identify the number as it's typed. That gets 201 `identified`, but the species' total stays 0, and a number that looks the same stays on the `unidentified` list. Likewise, a species that's stored with such a `mülleri` gets 404 at its typed path. Names and places match either way.
- **Should a correction that's made from a stale list be refused?** An image shows A. One caller sends `["A", "B"]`, and another who hasn't seen that sends `["A", "C"]`. Both get 200, and B is gone from the image. `If-Match` is ignored.
- **Should unresolved specimens be able to follow their parts to another genus?** Split a species, and move both parts to a new genus. Moving the split species gets 409 `not_accepted`, so its `~unresolved` folder stays behind. `/review/unresolved?taxon=` then has a total of 0 for the new genus, as it does for a part, so their curator sees nothing to do.
- **Should withdrawing a rule that doesn't exist be refused?** With a rule for `["Kenya", "Coast"]`, a null species for `["Coast"]` gets 200, and the rule stays.
- **Should a photograph that was already cut short be refused?** The first three bytes of a JPEG get 201 and a lasting citation. An upload's wrong `Content-Digest` is ignored too, so the sender has to compare the reply's `sha256`.

### What else I tried, and found right
- Data from three earlier releases (6a5f433, d4f3aea and b7f4f40), each by itself and all in turn, over 12 random histories. Some 7,600 citations, and every folder, taxon, specimen and image that I compared, answered as before. 6a5f433 refuses today's data, and says why.
- A full disk in a scene, with a power failure, and a limit on file size and on memory in the built server. Writes got 507 and left nothing, citations kept working, and writes worked again once the disk had room. While the disk is full, logging in gets 507 and an unclosed day 503. With memory full, an owner could still be added and an account disabled, though today's top folder got 503.
- Starting on an older journal, or on none, three times over: no image's file was deleted. Images on a linked disk, that disk left empty, and two images' files swapped: the reply is the right file or 503.
- Resuming a download, also of a damaged file, which never gave wrong bytes. A range is sent only with `If-Range`, so `curl -C -` can't resume. A 1 GiB image by `/images/NAME/file`, one sent in 1 KB chunks, and one that's too large.
- One `Idempotency-Key` for other bytes, another specimen or another species. Missing, null and doubled fields, queries that aren't UTF-8, compressed and partial uploads, 1,300 accounts, and an owner changing their own account.
- All 8,420 texts of up to three pieces such as `/`, `%2F`, `;` and `.`, as numbers and as names, through paging, redirects and `/names`. Only bug 3 showed.
- 30 readers of the top folders during uploads, at 200,000 and a million images: nobody was refused. A split into 3,800 parts under a drawer of 5,000, and 45,000 images of one specimen.
