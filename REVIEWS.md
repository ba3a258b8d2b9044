# Reviews

## 2027-01-08, at 09280b3
I found one bug, in BROWSE's speed. I found no answer that the rules forbid.

**Tried on the built server:** chains of merges, undoing them, and sets from before them in each format; 16 sessions racing to merge; strangers, repeats and a line cut short; 8,000 random steps with eight kills, explaining every member and typing each FIND back in; some 70 awkward spellings in many scripts; the longest lines, the deepest query and the quota for saved steps; and a million records with 100,000 cross-references. I also ran two servers on one data folder, reached it through a link, and damaged its log.

### Bugs
1. **BROWSE takes 30 s and is then refused, for a page of one heading,** in a catalog with many cross-references and collections.
   - **Input:** for each N from 1 to 100,000, with K as N mod 60, an approver sends these:

         ADD N cK author="WriterN, Emile" subject=Zoology
         PROPOSE "AliasN, E." "WriterN, Emile"
         APPROVE "AliasN, E." "WriterN, Emile"

     Then anyone sends `SELECT c0 c1 … c59` and `BROWSE subject`.
   - **Right answer:** `* 100000 "Zoology"` and `OK 1 heading`, in a second or so. SPEC.md has a national library's catalogers select collections and browse their headings. Such a library has that many names, and most of its authors aren't also subjects. `BROWSE subject z` gives that same page in under 0.1 s.
   - **What it did:** `ERR limit that takes too much time or memory`, after 30 s. Asking for less, by `BROWSE subject a 1`, got the same. With 10 of the collections selected it answered in 5 s. With N only up to 20,000, which is README.md's own figure for cross-references, all 60 took 6.6 s. In another catalog with 100,000 cross-references, `BROWSE author` over 40 collections of one record each took 29 s.

### For the owner to decide
These follow the rules as they're written, but could hurt a user. I saw each one. The first three follow `MERGE 3 2`.

1. **An older set can lead a cataloger to undo a merge without knowing.** SHOW sends record 2's text as `* 3 …`, with no mark. Correcting that line by `REPLACE 3 …` answers a plain `OK replaced 3`. The book is then in the catalog twice again, and record 2 isn't corrected. This is the open question in NOTES.md.
2. **COMBINE treats a merged number and its kept record as different books.** With 3 in an older #1 and 2 in a newer #2, `COMBINE 1 AND 2` is empty, though both sets show the same text. `COMBINE 2 NOT 1` keeps the book, and `COMBINE 1 OR 2` shows it twice. So checking a search against a saved list of books on order gives a misleading answer.
3. **A mistaken merge hides the duplicate's text.** Undoing it needs the text typed again, and no command gives it back whole. A note that only record 3 had was gone after the REPLACE.
4. **Some stars inside quotes are dropped with no warning.** `FIND author="Twain, M.*"` and `author="Twain, *"` find nothing, where `author="Twain, M*"` finds "Twain, M. L." and "Twain, Mark". `"gor'*"` misses "Gorʹkiĭ", and `"jea*-paul"` misses "Jean-Paul".
5. **Some pasted spans become other searches with no warning.** `year:1872—1904` finds nothing with an em dash, a non-breaking hyphen or a minus sign, and `year:1872—` finds only 1872. With a stray space, `year:1872– 1904` is read as `year:1872- AND "1904"`, and misses the years between.
6. **Approving a form can make a search find less.** `FIND "O'Brien, Flann"` found "OBrien, Flann" until "O Brien, Flann" was approved as a variant. Also, a pasted `Hawaiʻi` or `OʼBrien` doesn't find "Hawai‘i" or "O'Brien".
7. **The last REPLACE wins.** If two catalogers edit one record, the second removes the first's change, and neither is told.
8. **A NEAR between two names with many variants is slow.** On 20,000 records that had both names, it took 3 s with 30 variants each, and was refused after 30 s with 150. With a `*` on one side it took under 0.1 s.
9. **A mistyped token ends the session,** with all its sets. That can cost a cataloger a long search just as they sign in to SAVE it.
10. **A killed server's log that's then cut short is taken as whole.** With half of it gone, as after a broken copy, the server started without those changes, and logged only that it had removed one torn byte. After a clean stop, the same cut made it refuse to start. This is the store library's way of recovering.
