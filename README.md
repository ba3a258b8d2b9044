# Catalog Search Sets

A TCP server for searching a library's catalog. Catalogers browse headings, search for words, phrases, their beginnings and spans of years, and refine the numbered sets that their searches make. The server follows approved cross-references between the forms of an author's name, and can explain how any record entered a set.

## Running it
    stet release
    CATALOGERS=ann:secret-token-of-ann out/main --listen 127.0.0.1:2100 --data data --approver ann

CATALOGERS lists `name:token` pairs, with commas between them. Use random tokens of at least 16 bytes. Repeat `--approver` for each cataloger who may approve cross-references. Anyone who can connect may search, and nothing is encrypted, so keep the port on a network that you trust.

Connect with any line-based client, and send the lines that begin with `>`:

    > LOGIN secret-token-of-ann
    OK hello ann
    > ADD 1 books author="Twain, Mark" title="Life on the Mississippi" year=1883
    OK added 1
    > ADD 2 books author="Clemens, Samuel" title="The Adventures of Tom Sawyer" year=1876
    OK added 2
    > PROPOSE "Clemens, Samuel" "Twain, Mark"
    OK proposed "Clemens, Samuel" see "Twain, Mark"
    > APPROVE "Clemens, Samuel" "Twain, Mark"
    OK approved "Clemens, Samuel" see "Twain, Mark"
    > FORMAT marc21 brief
    OK brief
    > SELECT books
    OK 2 records
    > BROWSE author c
    * 2 "Clemens, Samuel" see "Twain, Mark"
    * 2 "Twain, Mark"
    OK 2 headings
    > FIND author="Twain, Mark"
    OK #1 2 records
    > NARROW 1 title:adventures NEAR/1 "tom sawyer"
    OK #2 1 record
    > SHOW 2
    * 2 Clemens, Samuel / The Adventures of Tom Sawyer / 1876
    OK 1-1 of 1
    > EXPLAIN 2 2
    * #2 narrowed from #1 by title:"adventures" NEAR/1 "tom sawyer"
    * #2: title:"adventures" NEAR/1 "tom sawyer" matches title="The Adventures of Tom Sawyer"
    * #1 found in books by author="twain mark"
    * #1: author="twain mark" matches author="Clemens, Samuel" through a cross-reference
    OK record 2 in #2

## The protocol
A command is one line of UTF-8, in any case. Put quotes around a text that has spaces or `():=`, and write `\"` and `\\` inside them. They have to be straight quotes: `“`, `”`, `„`, `«` or `»` gets `ERR syntax` outside those, and is punctuation inside them. Only those five are refused. Other pasted quotes don't make a phrase, so `‘white whale’`, `‹white whale›` and `「white whale」` each search for two separate words. A reply is any number of lines that begin with `* `, and then `OK …`. Or it's the one line `ERR code detail`, whose codes are in src/rejection.stet. A server that ends a session first says `BYE …` if it can. A line that's left unfinished for a minute ends the session.

| Command | What it does |
|-|-|
| `FORMAT name…` | Agrees on the first of these formats that the server has: `brief`, `tagged` or `json` |
| `COLLECTIONS`, `SELECT collection…` | Lists the collections, and chooses those that BROWSE and FIND look in |
| `BROWSE field [[AFTER\|BEFORE] text [count]]` | Lists headings from that place, each with the number of records that it would find |
| `FIND query` | Makes a set of the records that match |
| `NARROW set query` | Makes a set of the members that match |
| `COMBINE set AND\|OR\|NOT set` | Makes a set from two others |
| `SORT set [-]field…` | Makes a set in that order, where `-` reverses it |
| `SHOW set [start [count]]`, `GET record` | Sends a page of a set, or one record |
| `EXPLAIN set record` | Traces how the record entered the set |
| `SETS`, `DROP set` | Lists the session's sets, and frees one |
| `LOGIN token`, `QUIT` | Signs in, and ends the session |
| `PROPOSALS` | Lists the cross-references that wait for approval |
| **After LOGIN** | |
| `SAVE set name`, `RECALL name`, `SAVED`, `FORGET name` | Keeps a set for your later sessions, brings it back, lists yours, and deletes one |
| `ADD record collection field=text…` | Adds a record, under a number that you choose |
| `REPLACE record collection field=text…`, `WITHDRAW record` | Gives a record a new text, or takes it out of searches |
| `MERGE duplicate kept` | Makes a duplicate's number stand for the kept record, until a REPLACE [undoes it](#merging-duplicates) |
| `PROPOSE variant preferred` | Proposes a cross-reference |
| `APPROVE variant preferred`, `RETRACT variant preferred` | Approves one, or removes or turns down one. Only for approvers |

The fields are `author`, `title`, `subject`, `publisher`, `year` and `note`, and any may be repeated. Searches ignore case, accents and punctuation, except for [truncation](#truncation), [spans of years](#spans-of-years) and [apostrophes](#apostrophes).

| A query | Matches a record that has |
|-|-|
| `whale`, `title:whale` | the word in any field, or in that one |
| `title:"white whale"` | those words in order, with none between them |
| `title:moby NEAR/3 "white whale"` | both in one field, in either order, with at most 3 words between them |
| `author="Twain, Mark"` | exactly that heading |
| `adventur*`, `title:"adventur* stor*"` | a word that begins so, in each truncated word's place |
| `author="Twain, Mark*"` | a heading that begins so |
| `year:1876-1883`, `year:1876-`, `year:-1883` | a year in that span, which includes its ends |
| `a b`, `a AND b`, `a OR b`, `a NOT b`, `NOT a`, `(…)` | the combination, where AND and NOT come before OR |

### Truncation
A `*` truncates the word directly before it, if a space, a comma or the text's end follows. That word then matches itself and any word that begins with it, and one character is enough. Any words of a phrase, a side of a NEAR or a heading may be truncated, in any field. If a heading's last word is, further words may follow it.

So to find an author without knowing the dates, end the heading with `*`:

    > FIND author="Twain, Mark*"

That finds "Twain, Mark, 1835-1910", and "Clemens, Samuel Langhorne, 1835-1910" if a cross-reference joins them. It finds "Twain, Markus" too, which `author="Twain, Mark, 1*"` leaves out.

A truncated text always stands for its own readings. Where cross-references are followed, it also stands for every name that has an approved form which one of them matches from first word to last, or with `=`, as it would a heading. Each is sought as if that form had been typed in full, and nothing is followed further. SETS and EXPLAIN write such a text as `"adventur*"` or `author="twain mark*"`.

The limits are these:
- Only a word's end can be left open. `wom*n`, `*ology` and `"Twain, Mark"*` get `ERR syntax`. Inside quotes such a `*` is punctuation, except in a year, so `"M*A*S*H"` works. So is every `*` in a record, a cross-reference or BROWSE.
- A phrase has to match all of a form. `author:"Twain, Mark*"`, with a colon, stops short of the dates, and so doesn't lead to Clemens.
- A truncated text isn't a name form, and may find more than the name does.
- A search never stops at some number of words or names. It's complete, or it's refused for its time or memory, as hundreds of one-letter stems in one query may be.
- A set keeps the name forms that its stems led to, at some 50 bytes each. They count toward the session's memory, even after DROP, and toward the quota for saved steps.

### Spans of years
A span comes after `year:` or `year=`, with or without quotes, and each end has four digits. One of a record's year fields has to lie in it. SETS and EXPLAIN write it with `:`, and an open end stays open. An en dash there counts as a hyphen, and is written back as one.

Any other text there has to be ASCII digits, with or without a closing `*`. So `year:>1876`, `year:c1876` and a span with an em dash get `ERR syntax`. So does a span that runs backward, or is on either side of a NEAR. In another field, or with none named, `1835-1910` is a phrase.

**A space ends a span.** `year:1872- 1904` is read as `year:1872- AND 1904`, with no warning, and misses the years between.

### Apostrophes
An apostrophe ends a word, so `amour` finds "L'amour". But the romanization marks in "Qurʼan" and "Gorʹkiĭ" are ignored, and keyboards have nothing closer to them. So a word, a phrase or a side of a NEAR that has `'`, `‘` or `’` has two readings. In the first, its apostrophes end words, and in the second they're all left out. It matches where either does, so `qur'an` finds both "Qur'an" and "Qurʼan". A `*` truncates both readings.

Where cross-references are followed, and the first reading of a text that isn't truncated is a form in an approved one, the text stands for that name. That's both readings of each form in the name's cross-references, as the approver wrote them, and nothing further. Otherwise it stands for its own two readings, and for the name of the second if that's an approved form.

SETS and EXPLAIN write such a text with plain apostrophes, as `"qur'an"`, which gives the same search if it's typed again. EXPLAIN prefers the first reading, then the second, whose line ends `with apostrophes left out`, and then a cross-reference.

The limits are these:
- A record has only the first reading, so `quran` doesn't find "Qur'an".
- A heading search with `=` has only the first, and so does BROWSE.
- A phrase that needs one apostrophe kept and another left out isn't found. `"l'islam et le qur'an"` misses "L'islam et le Qurʼan", which `l'islam qur'an` finds.
- A name whose forms were approved without their apostrophes has no second readings. Once "O Brien, Flann" is approved, `"O'Brien, Flann"` no longer finds "OBrien, Flann".

### Merging duplicates
Any cataloger may merge a record that was entered twice, from any collection. The duplicate leaves FIND, BROWSE and the collections' counts, and its number leads to the kept record's latest text. If that record is merged in turn, the number leads on to the last one kept.

    > ADD 3 gifts author="Twain, M." title="Life on the Misissippi"
    OK added 3
    > MERGE 3 1
    OK merged 3 into 1
    > GET 3
    * 1 Twain, Mark / Life on the Mississippi / 1883
    OK record 1 replaces 3

A set that listed 3 still lists it under that number, even beside 1. SHOW, NARROW and SORT use record 1's text for it, and SHOW names the last record kept. In brief and tagged, the line begins `* 3 (merged into 1)`, before any `(withdrawn)`. In json, `"merged_into":1` follows `"withdrawn"`, for merged members only.

An unknown number gets `ERR missing`. Otherwise it's `ERR conflict` if the two are the same, if either is already merged, or if the kept one is withdrawn. The duplicate may be withdrawn, but WITHDRAW of a merged number gets `ERR conflict`.

**To undo a merge,** REPLACE the merged number, as in `REPLACE 3 gifts title="Life on the Mississippi"`. That answers `OK replaced 3, no longer merged into 1`, naming the record that the number led to. The record comes back with the text that you give, and any numbers that were merged into it lead to it again. So to correct the kept record, REPLACE its own number.

## Size and speed
A field may have 4,000 bytes as it's typed. Once spelled out, a heading or a word may have 8192 bytes, less up to 100 for its record's number, collection and field, and a longer one gets `ERR limit` with those figures. That only matters for the few characters that stand for several. `ﷺ` is spelled out in 33 bytes, so a title of 245 always fits, and one of 249 never does. A note has no heading, so only its words count. A name form may have 500 bytes, both as it's typed and once it's spelled out.

The catalog is kept in memory and saved in the data folder. A million short records took about 500 MB and 11 s to start. A search for an author then took 4 ms, and one for a word that's in every record took 1 s. With six fields, two of them outside ASCII, they took 800 MB and 31 s to start, and that search took 4 s.

On 300,000 records with 20,000 approved cross-references, a rare stem or span took under 1 ms. `s*`, which led to 20,000 name forms, took 0.5 s, and `author="s*"`, which led to 40,000, took 0.3 s.

With 100,000 cross-references and 60 collections, a BROWSE that passed over every name form, since none had a record in that field, took 0.3 s on 100,000 records and 1.3 s on a million.

With 200,000 records merged in one chain, a GET of the first took 0.06 s, and a NARROW of them all 0.2 s.

A build from before truncation and spans may refuse to start once a set that used them has been saved, even after its FORGET. One from before MERGE refuses once a record has been merged, even after that's undone. One from before `þ` counted as `th` may refuse once this build has saved any set.

## What's proved
The proofs cover the functions that search, make sets and change what's stored. It's only tested that a line is read correctly, that its command reaches the right function with the right numbers and names, and that the reply says what happened. So is working out a typed text's words, with and without its apostrophes. The proofs take the store's tables, indexes and saving on trust, and don't say that a command finishes within its limits.
- **FIND gives exactly the records that match,** of those that are in a selected collection and not withdrawn or merged, in the order of their numbers. That holds for any query, with its AND, OR and NOT, its stems and its spans.
- **A phrase never matches across two fields.** A word, a phrase, a NEAR or a heading, truncated or not, matches a record exactly when one field holds all of it. A span needs one field that lies in it.
- **A variant finds the same records as its preferred form,** by FIND or NARROW, as a heading, as a phrase or on either side of a NEAR, and anywhere inside AND, OR and NOT. That's for a whole name with no `*`, in the author or subject field or with no field named.
- **Only approved cross-references join names.** A proposal changes no search, and a preferred form can't become a variant while it has variants.
- **A search looks for just what [the rule for apostrophes](#apostrophes) says,** on either side of a NEAR too. Trying a text without its apostrophes only adds to what's looked for.
- **A text with a `*` looks for just what [the rule for truncation](#truncation) says,** however many names it leads to.
- **Truncating loses no record.** Outside a NOT, a truncated term finds all that it would with all its words completed in any way, or all its stars left off. That holds for FIND and NARROW, and through cross-references. Completing just some of a term's truncated words is only tested.
- **A confirmed RETRACT ends a cross-reference.** It's then neither approved nor waiting.
- **A merged number always leads to exactly one record, which isn't itself merged.** No change can make merges form a circle. Looking a number up gives that record as it is now, and NARROW goes by its text. That GET, SHOW and SORT use that record, and that SHOW and REPLACE name it, is only tested.
- **A merge is allowed exactly when [its rules](#merging-duplicates) say,** and changes no record but the duplicate. One that they refuse changes nothing. REPLACE undoes just its own number's merge, and ADD and WITHDRAW change none. Which error a refusal gets is only tested.
- **In ASCII, case and punctuation aren't part of a word.** The words of a field that's all ASCII are its runs of letters and digits, in lower case. For any other field, it's only proved that no word is empty or has a space or a `*`.
- **No set lists a record's number twice.** But a merged number and the kept record's count as different members, so a set that has both shows the same text twice, and COMBINE doesn't match one with the other.
- **A new set holds what its command asks for.** COMBINE gives exactly the numbers that its operator says, NARROW exactly the members that match, and SORT the same members. A page is the run of members at its position. Each works on the sets that the command names.
- **A set keeps its members.** It lists the same record numbers in the same order after any command but its own DROP, though a REPLACE or a MERGE changes the text that's shown for them. A refused command leaves the session as it was.
- **RECALL gives the members that SAVE was given,** in their order. No change edits a saved set. SAVE and FORGET each touch just the one set, and a set is only forgotten by its owner's FORGET of that name. That a SAVE within the quotas is accepted is only tested.
- **Only its owner sees a saved set.** SAVE, RECALL, SAVED and FORGET act for the cataloger who has signed in, and what another cataloger saves or forgets changes none of their answers or refusals, so another's steps never count toward your quota. A session holds no sets when it passes from one cataloger to another. It's only tested that another's records don't count toward your quota, that your own steps are added up correctly, and that no other command gives a set away. Nothing covers timing, or a server that's short of memory or disk.
- **A session only changes anything for the cataloger whom LOGIN signed in,** and only approves or retracts for one who's marked as an approver. Checking the token, and who gets that mark, are only tested.

## What's checked as it runs
Every change is checked before it's saved, so that no record is removed and no earlier text is lost or altered. Every EXPLAIN checks that the steps it retraces do admit the record, and every RECALL that the saved set lists no record twice.

## What's only tested
- **Reading commands, passing each to the right function, and writing replies,** along with browsing, explanations, and the order after COMBINE, NARROW and SORT. Random dialogues in four sessions are compared with a plain model, which gives each explanation word for word, even after a restart.
- **That SELECT, ADD, REPLACE, WITHDRAW, PROPOSE and APPROVE do what they're asked,** and that a search is given the current records and cross-references. The same dialogues cover these.
- **Case, accents, punctuation and where words end, outside ASCII.** Every character below U+20000 is tried against Unicode's tables, and each composed letter with an accent between its parts.
- **A text's two readings, and that what's written back gives the same search.** The dialogues have apostrophes in searches, records and names, and every short text of some awkward characters is tried.
- **Which `*` truncates, and how a span is read.** The dialogues have stems and spans, and their model completes each stem in every way. Every short text of stars and awkward characters is tried, and written back. So is every short text in a year's place, and every short line with a pasted quote, to see which are refused.
- **That a confirmed change, such as a merge, is never lost.** Simulations add races, crashes and a failing disk.
- **That RECALL numbers each step once, and keeps all that led to the set.** The dialogues cover this, and so do random sets that are built from recalled ones, some saved with their repeats as earlier builds did.
- **Refiling an earlier build's cross-references,** and explaining the sets that it saved.
- **The limits.** test/run.py tries the largest inputs and the quotas on the built server, that a query's time isn't multiplied by its terms or by the names that a stem leads to, that a rare stem or span is quick, that BROWSE is quick among names that have no records, that a saved list can be kept up for 200 rounds, and that a long chain of merges isn't walked again for each member of a set.
