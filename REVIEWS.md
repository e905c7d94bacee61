# Reviews

## 2027-01-08, of 05eaf8b

### Bugs, worst first

**1. A Turkish place in capitals misses its rule, and the specimen is filed under the wrong species.**
- Input: split `Polyommatus/alba` into `west` and `east`. Add the rules `["Turkey"]` for west and `["Turkey", "Ağrı"]` for east. Identify a specimen as the old `alba`, and give it the locality `["Turkey", "AĞRI"]`, as a label prints it.
- Right answer: `Polyommatus/east`. NOTES.md says that a rule covers its locality "whatever the case of the letters", and AĞRI is Ağrı in capitals.
- It did: 200, `placed_by_rule` in `Polyommatus/west`, with no warning. So did İZMİR and izmir against a rule for İzmir, MERSİN against Mersin, and IĞDIR against Iğdır. With no wider rule, as for TÜRKİYE against Türkiye, the specimen stays `unresolved`. VAN, GIESSEN and ΠΆΡΟΣ match Van, Gießen and Πάρος.

**2. The `unidentified` review list can't be read in a collection of 2.2 million specimens, however short the list is.**
- Input: 2,200 images that each show 1,000 numbers such as `NHMUK000000001`, and two that show one more number. Identify all but six of the specimens, and send `GET /review/unidentified?limit=1`.
- Right answer: 200, with a total of 6. SPEC.md promises curators this list, and nothing limits the size of a collection, though README.md has measured only 200,000.
- It did: 507 `over_memory`, "ask for less at a time", on an idle server. There's no way to ask for less. The top folder, `~unidentified` and the `unresolved` list all still answered. With nothing identified, the list answered at 2.0 million and got 507 at every size from 2.2 to 3 million.

**3. A number that's just U+FFFD is accepted, and then can't be reached.** This is minor. It's what an import leaves of a one-character cell in the wrong encoding.
- Input: `POST /images?specimen=%EF%BF%BD`, and then `GET /specimens/%EF%BF%BD` and a `POST` to its `/identifications`.
- Right answer: 400 for the upload, or else 200 and 201. README.md says that each number that's accepted can be used in a URL.
- It did: 201, 404 and 404. Longer numbers that have this character work.

### For the owner to decide

I saw each of these. They follow the rules as written, or no rule covers them, but they could hurt someone.
- **Should a later label that has only a year or a month lose to an undated identification?** Identify B with no date on 2027-01-08, split its species, and the next day type its new label, "2027-01". That gets 201, and B stays `unresolved`. NOTES.md's open question is the wider case: no old label displaces an identification that was typed without a date.
- **Should a stranger's read be able to postdate records?** With the clock six days ahead, one anonymous `GET /folders?as_of=2027-01-13` closed that day. Once the clock was put right, an identification made on the 8th was recorded as of the 14th. It was missing as of the 9th, and a label of the 10th didn't displace it.
- **Should an admin be able to take the trusted time back?** New data that first started with its clock a year ahead has no protection for that year, even if nothing was recorded then. A later jump of eleven months brought no hold, and one anonymous read then dated the next record eleven months ahead.
- **Should a specimen follow a wider rule when its locality nearly matches a narrower one?** `["Kenya", "Kilifi"]` misses the rule for `["Kenya", "Coast", "Kilifi"]`, and Murang’a with a curly apostrophe misses that for Murang'a. Each goes to the whole country's species, and only the `placed_by_rule` list shows it.
- **Should an unknown or empty query parameter get 400, as an unknown JSON field does?** `?asof=2026-01-01` and `?as_of=` give today's folders, and a review list ignores `as_of`. An upload with `?specimen=A&specimens=B` gets 201 and leaves out B.
- **Should a file that's uploaded twice count twice?** Without an `Idempotency-Key`, the same bytes for the same specimen give a total of 2.
- **Should a TIFF be checked?** `<html>404</html>`, sent as `image/tiff`, gets 201 and a lasting citation.

### What else I tried, and found right
- 150 random histories of 120 steps through the built server, against a model of my own: dated labels, withdrawals, names, bare epithets, merges, splits, rules, totals, redirects, `see_also`, review lists and some 3,000 citations.
- 28 forms of `determined_on`, labels on both sides of midnight, 2,500 odd texts as numbers and as names, and README.md's example.
- Writes, review lists and accounts as a stranger and as each role. An account disabled during its upload, uploads that were cut short or took 75 s, and 16 at once under one key.
- Killing the server under eight writers: all 2,724 citations that it had given out still worked. A second server on the same data is refused.
- An image's file cut short, altered, lengthened or removed: the reply is 503 or breaks off, and is never a whole wrong file. A journal that's damaged in the middle is refused. One that's cut short starts without its later records and says so only in the log, and their images stay on disk.
- One epithet in 40,000 genera, a chain of 3,000 merges, 2,000 rules on one split, and a stranger filling the cache of folders' pages.

I didn't try a full disk, or data from an earlier release.
