# Notes

## Rules that always hold
1. A dated citation that has returned a file returns that same file for ever. This and the next two hold whether or not the clock is on hold, and also on older data.
2. A path never leads to another image's bytes, and still leads to its own after any revision.
3. What I saw as of a past date is what I'll see as of that date next year.
4. After a split, my specimen is marked unresolved until an identification or a locality rule places it. Nothing guesses.
5. A folder's total counts each image once, however many of its specimens appear, and leaves none out.
6. Only curators change names and identifications, and only the museum's staff add images.
7. Whoever runs the server can shut out any account, and no staff member can change an account of a higher role.
8. No record is dated, and no day is closed, by a clock that's unconfirmed and over seven days off, either way.
9. Every name that a taxon has had finds it for ever, and each specimen that's identified as it is in or below one of its `folders`.
10. A name that fits several taxa never identifies a specimen.
11. If I withdraw none of a specimen's identifications, the one with the newest date counts in whatever order I type them. If none has a date, the one that I typed last counts.
12. A rule covers its locality whatever the case of the letters.
13. Browsing takes about as long however the images' lists were arrived at, and new corrections take memory only for what they change.

## Other rules
These are the ones that neither SPEC.md nor README.md gives.

### Images
- An upload is kept as it was sent, even if it's cut short or repeated, and is never destroyed. Any bytes that are sent as `image/tiff` are kept and cited as a TIFF, on the sender's word. Otherwise the first bytes decide the format.
- Any photographer may correct any image's numbers, and the last correction wins. Sending a list again unchanged gets 200, and saves only its time, its note and its author.

### Taxa and their names
- A species is named by its epithet alone, so renaming a genus changes the paths and the full names of its species, even of those that have been merged or split. A name is unique among its siblings, whatever its case, and a parent has a wider rank.
- Only species are merged or split, and only while they're accepted. That can't be undone: add the species again, and identify its specimens. A split's specimens stay unresolved even if its parts are merged again.
- A part that keeps a split species' name is a new species with a new id. That full name is then ambiguous for ever, so its specimens are identified by id.
- A bare epithet that has been a species' full name stays ambiguous even after the other species that had the epithet is renamed, merged or split. No other full name is made ambiguous by an epithet.
- When taxa's names are matched, ı and İ aren't i, accents and invisible characters count, and `_` isn't a space. It makes no difference whether an accented letter is one character or two.

### Folders and paths
- In a path, a space is written as `_`. A path has to match exactly, even in its case and in how an accent is encoded.
- Unresolved specimens are filed in `NAME~unresolved`, beside the split's new parts, and unidentified ones in `~unidentified` at the top. Those and `~undetermined` are listed only while they have images, and otherwise have a total of 0, on any date. A species has no `~undetermined`, and nor has the top. A merged species' path is shown as `NAME~merged`, and has no folder.
- An old folder's redirect keeps its query. The `see_also` of `NAME~unresolved` has what has become of the split's parts.
- A folder lists the first 20 of a file's specimens.

### Specimens and identifications
- A specimen needs no registering, and its number has to match exactly, even in how an accent is encoded. In a URL, a `/` in a number is `%2F`.
- An identification by name is of that taxon for good, whatever takes the name later. One whose `name` is blank or null gets 400, and one by id has no `as_written`.
- The identification with the latest date counts whoever made it, and even if it's less exact. One with no date counts as made on the day of its `recorded.at`, even against a label of that month or year. If the clock has been set back, that day may be after today, and until then no dated label displaces it, since a label's "today" is the server's clock's. A null `determined_on` gets 400, and so does a withdrawal that has a date.
- A review list's `taxon` is where its specimens are filed now. So those that a rule has placed are under a part, or the genus, and not under the species that was split.
- The `unidentified` list leaves out a number that now has no image, no identification, and no locality or an empty one. Its own page stays.

### Locality rules
- A rule covers its locality and all that's inside it. In places, I, i, İ and ı are one letter, and other accents count. A locality that nearly matches a rule doesn't match it, and a specimen with no locality follows none. So one from just "Kenya" follows Kenya's rule, even if the coast has another, and a curator checks it on the `placed_by_rule` list.
- A rule keeps applying, so correcting a locality or withdrawing the rule moves the specimen from then on. No rule overrides an identification as a species that's still accepted.
- Withdrawing a rule that doesn't exist gets 200, and changes nothing.

### Dates and the clock
- A past date means what had been recorded here by then. A label's date decides which identification counts from when it's recorded, and changes no earlier day, so as of a past date `current` marks the one that counted then.
- A citation also works if the image had left that path before its date, or if its date is in the future. Browsing as of a future date gets 400 `future_date`.
- Today's folders can change until midnight. A read that would close a day gets 503 `day_not_closed` if that can't be saved.
- A citation bears the clock's date, even on hold with a clock that's a year ahead. But while the clock is behind the last record or closed day, citations bear the date of the later of those, new records are dated just after it, and `as_of` takes no later date.
- The trusted time is saved at each start, with each record and every hour. So a week in which nothing can be saved, as on a full disk, brings a hold just as a long stop does.

### Accounts and what's public
- An account can only be changed from a higher role, and nobody can give a role above their own. An owner who's added by `ADMIN_NAME` outranks the earlier owners until they're demoted. Owners who are made through `/staff` rank with the first owner, whoever made them.
- Nothing is embargoed: anyone may read images and localities, and the note and account name on an upload, an identification, a revision or a rule. Don't record a locality more exactly than may be published. The note and the author of a locality, a correction or a withdrawn rule are saved, and no route shows them.

### What a request may have
- A taxon's name can't have `/`, `\`, `_` or `~`, or begin with a dot.
- A new number or name can't have `.` or `..` by itself beside a `/`, `\` or `;`, as in `../x` or `x;.`, since no URL could then reach it.
- A new number, place or name of a taxon can't have an invisible character, such as a zero-width space or a soft hyphen, except a joiner or a variation selector after a character that isn't ASCII. Nor can it have two spaces in a row, or any white space but the ordinary space. Those get 400.
- An image may have 1 GiB and 5,000 specimens. An upload's URL has to fit in 32 KB, so send a longer list afterward. Names, numbers and places may have 200 bytes, a locality 12 places, and a note 4,000 bytes.
- An `Idempotency-Key` is kept for a day. An account may use 100,000 in that time, and then gets 429. If the first reply was over 1 MiB, as for a drawer of some 4,000 specimens, a repeat gets 409 `already_done`.
