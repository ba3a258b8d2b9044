# Reviews

## 2027-01-08, at 09280b3
I found one bug, in BROWSE's speed. I found no answer that the rules forbid.

**Tried on the built server:** chains of merges, undoing them, and sets from before them in each format; 16 sessions racing to merge; strangers, repeats and a line cut short; 8,000 random steps with eight kills, explaining every member and typing each FIND back in; some 70 awkward spellings in many scripts; the longest lines, the deepest query and the quota for saved steps; and a million records with 100,000 cross-references. I also ran two servers on one data folder, reached it through a link, and damaged its log.

### Bugs
1. **BROWSE takes 30 s and is then refused, for a page of one heading,** in a catalog with many cross-references and collections.
   - **Input:** for each N from 1 to 100,000, with K as N mod 60, an approver sends these:

         ADD N cK author="WriterN, Emile" subject=Zoology
         PROPOSE "AliasN, E." "WriterN, Emile"
         APPROVE "AliasN, E." "WriterN, Emile"

     Then anyone sends `SELECT c0 c1 … c59` and `BROWSE subject`.
   - **Right answer:** `* 100000 "Zoology"` and `OK 1 heading`, in a second or so. SPEC.md has a national library's catalogers select collections and browse their headings. Such a library has that many names, and most of its authors aren't also subjects. `BROWSE subject z` gives that same page in under 0.1 s.
   - **What it did:** `ERR limit that takes too much time or memory`, after 30 s. Asking for less, by `BROWSE subject a 1`, got the same. With 10 of the collections selected it answered in 5 s. With N only up to 20,000, which is README.md's own figure for cross-references, all 60 took 6.6 s. In another catalog with 100,000 cross-references, `BROWSE author` over 40 collections of one record each took 29 s.

### For the owner to decide
These follow the rules as they're written, but could hurt a user. I saw each one. The first three follow `MERGE 3 2`.

1. **An older set can lead a cataloger to undo a merge without knowing.** SHOW sends record 2's text as `* 3 …`, with no mark. Correcting that line by `REPLACE 3 …` answers a plain `OK replaced 3`. The book is then in the catalog twice again, and record 2 isn't corrected. This is the open question in NOTES.md.
2. **COMBINE treats a merged number and its kept record as different books.** With 3 in an older #1 and 2 in a newer #2, `COMBINE 1 AND 2` is empty, though both sets show the same text. `COMBINE 2 NOT 1` keeps the book, and `COMBINE 1 OR 2` shows it twice. So checking a search against a saved list of books on order gives a misleading answer.
3. **A mistaken merge hides the duplicate's text.** Undoing it needs the text typed again, and no command gives it back whole. A note that only record 3 had was gone after the REPLACE.
4. **Some stars inside quotes are dropped with no warning.** `FIND author="Twain, M.*"` and `author="Twain, *"` find nothing, where `author="Twain, M*"` finds "Twain, M. L." and "Twain, Mark". `"gor'*"` misses "Gorʹkiĭ", and `"jea*-paul"` misses "Jean-Paul".
5. **Some pasted spans become other searches with no warning.** `year:1872—1904` finds nothing with an em dash, a non-breaking hyphen or a minus sign, and `year:1872—` finds only 1872. With a stray space, `year:1872– 1904` is read as `year:1872- AND "1904"`, and misses the years between.
6. **Approving a form can make a search find less.** `FIND "O'Brien, Flann"` found "OBrien, Flann" until "O Brien, Flann" was approved as a variant. Also, a pasted `Hawaiʻi` or `OʼBrien` doesn't find "Hawai‘i" or "O'Brien".
7. **The last REPLACE wins.** If two catalogers edit one record, the second removes the first's change, and neither is told.
8. **A NEAR between two names with many variants is slow.** On 20,000 records that had both names, it took 3 s with 30 variants each, and was refused after 30 s with 150. With a `*` on one side it took under 0.1 s.
9. **A mistyped token ends the session,** with all its sets. That can cost a cataloger a long search just as they sign in to SAVE it.
10. **A killed server's log that's then cut short is taken as whole.** With half of it gone, as after a broken copy, the server started without those changes, and logged only that it had removed one torn byte. After a clean stop, the same cut made it refuse to start. This is the store library's way of recovering.

## 2027-01-08, at 8a80cd3
I looked where the review above didn't, and found one bug, in RECALL. I found no lost data, and no answer that the rules forbid. The code hasn't changed since that review, so its bug is still open.

**Tried on the built server:** sets that are saved, recalled and combined over many sessions; opening the data of four earlier builds, whose saved sets kept their members and gave the same 12,000 explanations word for word; kills while the log was being rewritten, and writes that the system refused and then allowed again; filling and emptying the quota for saved steps 12 times; saving the deepest query across a kill; records with 7,000 fields or 20,000 different words, and the largest numbers; 5,000 commands piped in at once; some 40 spellings, and pasted queries; and, on a million records with 100,000 cross-references, lists of 2,000 authors, 300 sessions at once, abandoned searches, and a stop during a search.

### Bugs
1. **After 11 rounds of keeping a saved list up to date, two small saved sets can't be recalled in one session.**
   - **Input:** a cataloger keeps a list of books already seen, looks each week for new ones, and adds them to the list in a later session. For each Y from 2000 to 2012, send `ADD Y books title=Whales year=Y`. Then send `SELECT books`, `FIND year:2000` and `SAVE 1 seen`. For each Y from 2001 to 2012, sign in on two new connections in turn, where A, B and C are the set numbers in the replies:

         SELECT books
         RECALL seen          gives A
         FIND year:-Y         gives B
         COMBINE B NOT A      gives C
         SAVE C new

         RECALL seen          gives A
         RECALL new           gives B
         COMBINE A OR B       gives C
         FORGET seen
         FORGET new
         SAVE C seen

   - **Right answer:** for 2012, both RECALLs succeed, with 12 records and 1, and the COMBINE gives 13. SPEC.md has catalogers refine a search over many steps and combine their sets. NOTES.md gives numbers to "the earlier steps that made the set", and allows a session 10,000. Only 36 FINDs and COMBINEs have been sent, in all the sessions together.
   - **What it did:** the number that `RECALL seen` gave about doubled each round: #1, #5, #13, #29 and so on. For 2012 it gave `OK #8189 12 records`, and `RECALL new` then got `ERR limit a session may make 10000 sets`, in a session that had made one set. A DROP didn't help, and nor did a new connection or the other order. Each set can still be recalled alone, but the two can never be combined.

### For the owner to decide
These follow the rules as they're written, but could hurt a user. I saw each one.

1. **A few truncated headings make FIND slow when many collections are selected.** I used 600,000 records in 60 collections, by 100,000 authors spread over the alphabet, each with dates and one approved variant. `FIND year:1900 (author="a*" OR … OR author="m*")` took 14 s. `FIND year:1900` and then a NARROW by those 13 stems took 0.1 s. All 26 letters took 29 s, and were refused on a million records in 40 collections. README.md warns only of "hundreds of one-letter stems".
2. **Curly quotes don't make a phrase, and nothing says so.** A pasted `FIND “white whale”` is read as `"white" AND "whale"`. It found a record with `title="White ships" subject=Whale`, which looks like a phrase matching across two fields. `author=“Twain, Mark”` finds nothing, and nor does `author=Twain, Mark`.
3. **Other catalogs' operators are taken as punctuation.** `whale -ships` finds just the records that do have "ships". `year:>1876` is read as `year:"1876"`, and `wom?n` as `"wom n"`.
4. **Some pasted characters change a search or hide a word.** With no-break spaces around its OR, `whale OR ships` is a three-word phrase. A zero-width space between a record's words joins them, so `whale` misses "white whale". An accent that's a character of its own, as in "Dvoˇrák" or "Garc´ıa" from a PDF, hides the name from `dvorak` or `garcia`.
5. **A line that's left unfinished ends the session,** with its sets, well before the two idle hours. One was gone 75 s later, with `BYE the session was idle for too long`. That matters for a client that sends each key as it's typed, and neither README.md nor NOTES.md gives this limit.
