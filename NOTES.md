# Notes

## Open questions
- **May an image ever be destroyed?** The spec says that a citation always returns its file, so nothing can be deleted, even for a legal takedown. An image can only be taken out of today's folders.
- **Is anything embargoed?** The spec names no secrets, so anyone may read images, localities, notes, and the account name of whoever recorded them. Don't record a locality more exactly than may be published.
- **Is a past date what the museum knew then, or what had been published by then?** It's taken as what had been recorded here. Nothing can be backdated, since that would change old citations.

## Rules that always hold
1. A dated citation that has returned a file returns that same file for ever.
2. A path never leads to another image's bytes, and still leads to its own after any revision.
3. What I saw as of a past date is what I'll see as of that date next year.
4. After a split, my specimen is marked unresolved until an identification or a locality rule places it. Nothing guesses.
5. A folder's total counts each image once, however many of its specimens appear, and leaves none out.
6. Only curators change names and identifications, and only the museum's staff add images.
