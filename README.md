# Catalog Search Sets

This is a TCP server for searching a library's catalog. A cataloger browses headings and searches for words and phrases. Each search becomes a numbered set, which can be narrowed, combined, sorted and saved. The server follows approved cross-references between the forms of an author's name, and can explain how any record entered a set.

## A first session
Build the server, and start it with one cataloger, Ann. It keeps the catalog in the folder `data`.

    stet build
    CATALOGERS=ann:secret-token-of-ann tmp/main --listen 127.0.0.1:2100 --data data --approver ann

In another terminal, connect with a client that sends lines, such as `nc 127.0.0.1 2100`. Type what follows each `>`. The other lines are the server's replies.

Sign in, add two books, and record that their authors are one person:

    > LOGIN secret-token-of-ann
    OK hello ann
    > ADD 1 books author="Twain, Mark" title="Life on the Mississippi" year=1883
    OK added 1
    > ADD 2 books author="Clemens, Samuel" title="The Adventures of Tom Sawyer" year=1876
    OK added 2
    > PROPOSE "Clemens, Samuel" "Twain, Mark"
    OK proposed "Clemens, Samuel" see "Twain, Mark"
    > APPROVE "Clemens, Samuel" "Twain, Mark"
    OK approved "Clemens, Samuel" see "Twain, Mark"

Choose a format and a collection, search, and narrow what you found:

    > FORMAT brief
    OK brief
    > SELECT books
    OK 2 records
    > BROWSE author c
    * 2 "Clemens, Samuel" see "Twain, Mark"
    * 2 "Twain, Mark"
    OK 2 headings
    > FIND author="Twain, Mark"
    OK #1 2 records
    > NARROW 1 title:"tom sawyer"
    OK #2 1 record
    > SHOW 2
    * 2 Clemens, Samuel / The Adventures of Tom Sawyer / 1876
    OK 1-1 of 1

Ask why record 2 is in set #1, and save set #2:

    > EXPLAIN 1 2
    * #1 found in books by author="twain mark"
    * #1: author="twain mark" matches author="Clemens, Samuel" through a cross-reference
    OK record 2 in #1
    > SAVE 2 sawyer
    OK saved sawyer
    > QUIT
    OK bye

Numbered sets end with the session. In a later one, sign in and send `RECALL sawyer` to get the saved set back, with the same members however the catalog has changed.

## Commands
| Command | What it does |
|-|-|
| `FORMAT name…` | Agrees on the first of these formats that the server has: `brief`, `tagged` or `json`. SHOW and GET need one |
| `COLLECTIONS`, `SELECT collection…` | Lists the collections, and chooses some. BROWSE and FIND need that, and look only in those |
| `BROWSE field [[AFTER\|BEFORE] text [count]]` | Lists headings from that place, each with the number of records that it would find |
| `FIND query` | Makes a set of the records that match |
| `NARROW set query` | Makes a set of the members that match |
| `COMBINE set AND\|OR\|NOT set` | Makes a set from two others |
| `SORT set [-]field…` | Makes a set in that order, where `-` reverses it |
| `SHOW set [start [count]]`, `GET record` | Sends a page of a set, or one record |
| `EXPLAIN set record` | Traces how the record entered the set |
| `SETS`, `DROP set` | Lists the session's sets, and frees one |
| `LOGIN token`, `QUIT` | Signs in, and ends the session |
| `PROPOSALS` | Lists the cross-references that wait for approval |
| **After LOGIN** | |
| `SAVE set name`, `RECALL name`, `SAVED`, `FORGET name` | Keeps a set under a name that you aren't using, brings it back, lists yours, and deletes one |
| `ADD record collection field=text…` | Adds a record, under a number that you choose |
| `REPLACE record collection field=text…`, `WITHDRAW record` | Gives a record a new text, or takes it out of searches |
| `MERGE duplicate kept` | Makes a duplicate's number [stand for the kept record](#merging-duplicates) |
| `PROPOSE variant preferred` | Proposes a cross-reference |
| `APPROVE variant preferred`, `RETRACT variant preferred` | Approves one, or removes or turns down one. Only for approvers |

## Queries
The fields are `author`, `title`, `subject`, `publisher`, `year` and `note`, and any may be repeated. Searches ignore case, accents and punctuation, except for [truncation](#truncation), [spans of years](#spans-of-years) and [apostrophes](#apostrophes).

| A query | Matches a record that has |
|-|-|
| `whale`, `title:whale` | the word in any field, or in that one |
| `title:"white whale"` | those words in order, with none between them |
| `title:moby NEAR/3 "white whale"` | both in one field, in either order, with at most 3 words between them |
| `author="Twain, Mark"` | exactly that heading |
| `adventur*`, `title:"adventur* stor*"` | a word that begins so, in each truncated word's place |
| `author="Twain, Mark*"` | a heading that begins so, which finds an author whose dates you don't know |
| `year:1876-1883`, `year:1876-`, `year:-1883` | a year in that span, which includes its ends |
| `a b`, `a AND b`, `a OR b`, `a NOT b`, `NOT a`, `(…)` | the combination, where AND and NOT come before OR |

Cross-references are followed in the author and subject fields, and where no field is named. There, a search for the whole of a name form finds all the approved forms of that name.

## The protocol's rules
A command is one line of UTF-8, in any case. A reply is any number of lines that begin with `* `, and then `OK …`. A refusal is the one line `ERR code detail`, whose codes are in src/rejection.stet, and it leaves the session as it was. After `ERR unsure`, or no reply, a change may or may not have been saved, so look before you send it again.

Put straight quotes around a text that has spaces or `():=`, and write `\"` and `\\` inside them. The five marks `“`, `”`, `„`, `«` and `»` get `ERR syntax` outside straight quotes, and are punctuation inside them. Other pasted quotes aren't refused, but they don't make a phrase: `‘white whale’`, `‹white whale›` and `「white whale」` each search for two separate words.

The server ends a session after a wrong token, after a first line that isn't a valid command, and after two idle hours. A line that's left unfinished for a minute ends the session too. The server first sends the error or `BYE …`, if it can.

### Truncation
A `*` truncates the word directly before it, if a space, a comma or the text's end follows. That word then matches itself and any word that begins with it, and one character is enough. Any words of a phrase, a side of a NEAR or a heading may be truncated, in any field. If a heading's last word is, further words may follow it.

Only a word's end can be left open, so `wom*n`, `*ology` and `"Twain, Mark"*` get `ERR syntax`. Inside quotes such a `*` is punctuation, except in a year, so `"M*A*S*H"` works. So is every `*` in a record, a cross-reference or BROWSE.

A truncated text always stands for its own [readings](#apostrophes). Where cross-references are followed, it also stands for every name that has an approved form which one of them matches from first word to last, or with `=`, as it would a heading. Each is sought as if that form had been typed in full, and nothing is followed further. So `author="Twain, Mark*"` leads from "Twain, Mark, 1835-1910" to Clemens, and finds "Twain, Markus" too. With a colon, it stops short of the dates, and doesn't lead to Clemens.

### Spans of years
A span comes after `year:` or `year=`, with or without quotes, and each end has four digits. One of a record's year fields has to lie in it. An en dash there counts as a hyphen. In another field, or with none named, `1835-1910` is a phrase.

Any other text in a year's place, on either side of a NEAR too, has to be ASCII digits, with or without a closing `*`. So `year:>1876`, `year:c1876` and a span with an em dash get `ERR syntax`. So does a span that runs backward, or is beside a NEAR.

**A space ends a span.** `year:1872- 1904` is read as `year:1872- AND 1904`, with no warning, and misses the years between.

### Apostrophes
A word, a phrase or a side of a NEAR that has `'`, `‘` or `’` has two readings, and matches where either does. In the first, its apostrophes end words, and in the second they're all left out. So `qur'an` finds "Qur'an", and also "Qurʼan", whose romanization mark is ignored. A `*` truncates both readings. A record, a heading search with `=` and BROWSE have only the first, so `amour` finds "L'amour" and `quran` doesn't find "Qur'an".

Where cross-references are followed, and the first reading of a text that isn't truncated is a form in an approved one, the text stands for that name. That's both readings of each form in the name's cross-references, as the approver wrote them, and nothing further. Otherwise it stands for its own two readings, and for the name of the second if that's an approved form.

### Merging duplicates
Any cataloger may merge a record that was entered twice, from any collection. After `MERGE 3 1`, record 3 leaves FIND, BROWSE and the collections' counts, and `GET 3` sends record 1 with `OK record 1 replaces 3`. If record 1 is merged in turn, the number leads on to the last one kept.

A set that listed 3 still lists it in the same place, even beside 1, and COMBINE and EXPLAIN tell the two apart. SHOW, NARROW and SORT use the kept record's latest text for it. In brief and tagged, its line begins `* 3 (merged into 1)`, and then `(withdrawn)` if record 1 is. In json, `"merged_into":1` follows `"withdrawn"`, for merged members only.

An unknown number gets `ERR missing`. Otherwise it's `ERR conflict` if the two are the same, if either is already merged, or if the kept one is withdrawn. The duplicate may be withdrawn, but WITHDRAW of a merged number gets `ERR conflict`.

**To undo a merge,** REPLACE the merged number, which answers `OK replaced 3, no longer merged into 1`. The record comes back with the text that you give, and any numbers that were merged into it lead to it again. So to correct the kept record, REPLACE its own number.

NOTES.md has the limits, and the rarer rules.

## Running it for a library
Build with `stet release`, which proves and tests the program and writes out/main. CATALOGERS lists `name:token` pairs, with commas between them. Use random tokens of at least 16 bytes. Repeat `--approver` for each cataloger who may approve cross-references. The server doesn't start if one of those isn't in CATALOGERS.

Anyone who can connect may search, and nothing is encrypted or rationed, so keep the port on a network that you trust. The whole catalog is kept in memory, and a million short records take 500 to 800 MB.

**Back up the data folder before you upgrade,** since an older build may not start on it afterward:
- A build from before truncation and spans may refuse once a set that used them has been saved, even after its FORGET.
- One from before MERGE refuses once a record has been merged, even after that's undone.
- One from before `þ` counted as `th` may refuse once this build has saved any set.

**Look at PROPOSALS after you upgrade.** If a new build cuts a name into other words, a cross-reference that now conflicts with another goes back there, "by an upgrade".

## What's proved
The proofs cover the functions that search, make sets and change what's stored. They take the store's tables, indexes and saving on trust, and don't say that a command finishes within its limits.
- **FIND gives exactly the records that match** any query, of those that are in a selected collection and not withdrawn or merged, in the order of their numbers.
- **A phrase never matches across two fields.** A word, a phrase, a NEAR, a heading or a span matches a record exactly when one field holds all of it.
- **A variant finds the same records as its preferred form,** by FIND or NARROW, anywhere in a query. That's for a whole name with no `*`, where cross-references are followed.
- **Only approved cross-references join names.** A proposal changes no search, a preferred form can't become a variant while it has variants, and a confirmed RETRACT leaves a cross-reference neither approved nor waiting.
- **A search looks for just what the rules for [apostrophes](#apostrophes) and [truncation](#truncation) say,** given the words of its texts. A second reading only adds to what's looked for.
- **Truncating loses no record.** Outside a NOT, a truncated term finds all that it would with all its words completed in any way, or all its stars left off. Completing just some of them is only tested.
- **A merged number always leads to exactly one record, which isn't itself merged,** and NARROW goes by that record's text. That GET, SHOW and SORT use it is only tested.
- **A merge is allowed exactly when [its rules](#merging-duplicates) say,** and changes no record but the duplicate. One that they refuse changes nothing. REPLACE undoes just its own number's merge, and ADD and WITHDRAW change none.
- **The words of a field that's all ASCII are its runs of letters and digits,** in lower case. For any other field, it's only proved that no word is empty or has a space or a `*`.
- **A new set holds what its command asks for, and lists no record's number twice.** COMBINE gives exactly the numbers that its operator says, NARROW exactly the members that match, and SORT the same members. A page is the run of members at its position.
- **A set keeps its members,** in their order, after any command but its own DROP. A refused command leaves the session as it was.
- **RECALL gives the members that SAVE was given,** in their order. No change edits a saved set, and only its owner's FORGET removes it. That a SAVE within the quotas is accepted is only tested.
- **Only its owner sees a saved set.** SAVE, RECALL, SAVED and FORGET act for the cataloger who has signed in, what another saves or forgets changes none of their answers, and no set passes from one cataloger to another in a session. It's only tested that another's records don't count toward your quota, that your own steps are added up correctly, and that no other command gives a set away. Nothing covers timing, or a server that's short of memory or disk.
- **A session only changes anything for the cataloger whom LOGIN signed in,** and only approves or retracts for one who's marked as an approver. Checking the token, and who gets that mark, are only tested.

Three more rules are checked as the server runs. No change may remove a record or lose an earlier text, the steps that EXPLAIN retraces have to admit the record, and a recalled set can't list a record twice.

## What's only tested
- **Reading a command, passing it to the right function, and writing its reply or its error** are only tested. So are browsing, explanations, the order after COMBINE, NARROW and SORT, RECALL's numbers, and that SELECT, ADD, REPLACE, WITHDRAW, PROPOSE and APPROVE do what they're asked and later searches see it. Random dialogues in four sessions are compared with a plain model, even after a restart.
- **Working out a typed text's words** is only tested, with its apostrophes, its stars, its spans and how it's written back. Every short text of some awkward characters is tried. For case, accents and punctuation outside ASCII, every character below U+20000 is tried against Unicode's tables.
- **That a confirmed change is never lost** is tested by simulating races, crashes and a failing disk.
- **Upgrades** are tested by refiling an earlier build's cross-references, and explaining the sets that it saved.
- **The limits and the speed** are tested on the built server, by test/run.py.

To check all of this, run `stet prove --thorough` and then `stet test --thorough --scripts`.
