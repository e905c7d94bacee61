# Notes

## Open questions
- **Should an older withdrawal under one spelling end the rule under another?** If an earlier release stored a rule for "Ağrı" and then a null species for "AĞRI", the rule stayed in force, and it still does. The ticket says that the later of two rules counts, and I took that to mean two that were in force, so that no listed rule vanishes without another in its place.

## Rules that always hold
1. A dated citation that has returned a file returns that same file for ever. This and the next two hold whether or not the clock is on hold, and also on older data.
2. A path never leads to another image's bytes, and still leads to its own after any revision.
3. What I saw as of a past date is what I'll see as of that date next year.
4. After a split, my specimen is marked unresolved until an identification or a locality rule places it. Nothing guesses.
5. A folder's total counts each image once, however many of its specimens appear, and leaves none out.
6. Only curators change names and identifications, and only the museum's staff add images.
7. Whoever runs the server can shut out any account, and no staff member can change an account of a higher role.
8. No record is dated, and no day is closed, by a clock that's unconfirmed and over seven days off, either way.
9. Every name that a taxon has had finds it for ever, and each specimen that's identified as it is in or below one of its `folders`.
10. A name that fits several taxa never identifies a specimen.
11. If a specimen's labels have different dates, and I withdraw none, the newest counts in whatever order I type them.
12. A specimen whose identifications have no dates is filed by the one that was recorded last.
13. A rule covers its locality whatever the case of the letters.
14. Browsing takes about as long however the images' lists were arrived at, and new corrections take memory only for what they change.

## Other rules
- No image is ever destroyed. One can only be taken out of today's folders.
- Nothing is embargoed: anyone may read images and localities, and the note and account name on an upload, an identification, a revision or a rule. Don't record a locality more exactly than may be published.
- A past date means what had been recorded here by then. Nothing can be backdated: a label's date decides which identification counts from when it's recorded, and changes no earlier day.
- The note and the author of a locality, a corrected list of numbers or a withdrawn rule are saved, and no route shows them.
- Any bytes that are sent as `image/tiff` are kept and cited as a TIFF, on the sender's word.
- A species is named by its epithet alone, so renaming a genus renames its species' paths. A name is unique among its siblings, whatever its case, and a parent has a wider rank.
- In a path, a space is written as `_`, and case matters. A name can't have `/`, `\`, `_` or `~`, or begin with a dot.
- Unresolved specimens are filed in `NAME~unresolved`, beside the split's new parts, undetermined ones in `~undetermined` inside their genus or wider taxon, and unidentified ones in `~unidentified` at the top. Those are listed only while they have images, and otherwise have a total of 0, as `~undetermined` does on dates before it was introduced. A species has no `~undetermined`, and nor has the top. A merged species' path is shown as `NAME~merged`, and has no folder.
- A part that keeps a split species' name is a new species with a new id. Specimens stay unresolved even if the parts are merged again.
- An old folder's path is redirected, with its query, only while no folder has it. Once the name is used again, as by a part of a split, the new folder's `see_also` says where the path would have led. That of `NAME~unresolved` has what has become of the split's parts.
- A species that has been merged or split stays in its genus, so it gets a new full name when that's renamed.
- When taxa's names are matched, ı and İ aren't i, accents and invisible characters count, and `_` isn't a space. It makes no difference whether an accented letter is one character or two.
- An identification by name is of that taxon for good, whatever takes the name later. One whose `name` is blank or null gets 400, and one by id has no `as_written`.
- A bare epithet that has been a species' full name is ambiguous once another species has had that epithet, even one that has since been renamed, merged or split. No other full name is made ambiguous by an epithet.
- After a split that keeps the name, that full name is ambiguous for ever, so its specimens are identified by id.
- A review list's `taxon` is where its specimens are filed now. So those that a rule has placed are under a part, or the genus, and not under the species that was split.
- The `unidentified` list leaves out a number that now has no image, no identification, and no locality or an empty one. Its own page stays.
- Only species are merged or split, and only while they're accepted. An identification may give any taxon. A merge or a split can't be undone: add the species again, and identify its specimens.
- Of a specimen's identifications since its last withdrawal, the one with the latest date counts, whoever made it and even if it's less exact. On a tie, it's the one recorded last. No rule overrides one that gives a species that's still accepted. One that gives a merged or split species is filed as if it had been made before those revisions.
- A label's date is from 1700 to today in UTC, by the server's clock. A year or a month counts as its first day. A null `determined_on` gets 400, and so does a withdrawal that has a date.
- An identification with no date, however old, counts as made on the day of its `recorded.at`, even against a label of that month or year. If the clock has been set back, that may be after today, and until then no dated label displaces it.
- As of a past date, `current` marks the identification that counted then.
- A rule covers its locality and all that's inside it. In places, I, i, İ and ı are one letter, and other accents count. A locality that nearly matches a rule doesn't match it, and a specimen with no locality follows none.
- Withdrawing a rule that doesn't exist gets 200, and changes nothing.
- A specimen from just "Kenya" follows Kenya's rule, even if the coast has another. A curator checks it on the `placed_by_rule` list.
- A rule keeps applying, so correcting a locality or withdrawing the rule moves the specimen from then on.
- A specimen needs no registering, and its number has to match exactly, even in how an accent is encoded. So does a path. In a URL, a `/` in a number is `%2F`.
- A new number or name can't have `.` or `..` by itself beside a `/`, `\` or `;`, as in `../x` or `x;.`, since no URL could then reach it. One that was stored before this rule stays in the records: correct the image's numbers, or rename the taxon.
- A new number, place or name of a taxon can't have an invisible character, such as a zero-width space or a soft hyphen, except a joiner or a variation selector after a character that isn't ASCII. Nor can it have two spaces in a row, or any white space but the ordinary space. Those get 400. An identification or a rule that was stored with one of them can still be changed or withdrawn, and such a number's locality can be emptied.
- A citation also works if the image had left that path before its date, or if its date is in the future. Browsing as of a future date is refused.
- Today's folders can change until midnight. The first read as of a day that has ended closes that day for good, and gets 503 `day_not_closed` if that can't be saved. If the server's clock is set back, new records are dated just after the last record or the last closed day, whichever is later.
- A citation that's given out on hold bears the clock's date, even if that's a year ahead. If the clock is behind the last record or closed day, it bears that one's date, and `as_of` takes no later date.
- Only a confirmation takes the trusted time back. It's saved at each start, with each record and every hour, so a week in which nothing can be saved, as on a full disk, brings a hold just as a long stop does.
- Older data with no record and no closed day trusts the clock, as new data does.
- Any photographer may correct any image's numbers, and the last correction wins.
- Sending a list again unchanged gets 200, and saves only its time, its note and its author.
- An upload is kept as it was sent, even if it's cut short or repeated.
- An account can only be changed from a higher role, and nobody can give a role above their own. So only an owner can disable an admin.
- An owner who's added by `ADMIN_NAME` ranks above every account that there was then, until they're demoted. Owners who are made through `/staff` rank with the first owner, whoever made them, and so do any that an earlier release added by `ADMIN_NAME`.
- An `Idempotency-Key` is kept for a day. An account may use 100,000 in that time, and then gets 429. If the first reply was over 1 MiB, as for a drawer of some 4,000 specimens, a repeat gets 409 `already_done`.
- An image may have 1 GiB and 5,000 specimens. An upload's URL has to fit in 32 KB, so send a longer list afterward. Names, numbers and places may have 200 bytes, a locality 12 places, and a note 4,000 bytes. A folder lists the first 20 of a file's specimens.
