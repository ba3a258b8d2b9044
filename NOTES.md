# Notes

## Rules that must always hold
1. A set keeps the same members when the catalog changes. A saved one is recalled with them in the same order, even if an earlier build saved it, or its search would now be refused.
2. A phrase or a NEAR, truncated or not, never matches across two separate fields, and nor does a span of years.
3. Searching an approved variant of a name finds the same records as its preferred form, even where either has an apostrophe, and a cross-reference that isn't approved changes no search.
4. A set lists each record once, and sorting or paging it loses none.
5. A search finds exactly the records that match it, in the collections that were selected.
6. Any member of a set can be explained, by the records and cross-references as they were when the set was made, whichever reading let it in.
7. Only a cataloger who has signed in can change anything, and a change that was confirmed is never lost.
8. Only its owner sees a saved set, and only their FORGET removes it.
9. Searches ignore case, accents and punctuation, except for a `*`, a hyphen or an en dash in a year, and an apostrophe, which gives a text a second reading. Apart from what a NOT excludes, that reading only adds to what's found. A pasted quote outside straight ones is refused, and so is a year's text that isn't digits, a stem or a span.
10. Apart from what a NOT excludes, a truncated search finds every record that it would find with its words completed in any way, or with the `*` left off, including those found through cross-references.
11. A search never stops at some number of words or names. It's complete, or it's refused.
12. A merged number always leads to exactly one record, which isn't itself merged.
13. A confirmed merge survives a restart, and a refused one changes nothing.
14. SHOW never sends one record's text under another's number without saying so.

## Other rules
### Sessions
- Anyone who can connect may search, catalogers sign in to change or save anything, and the operator names those who may approve.
- SHOW and GET need a FORMAT first, and BROWSE and FIND a SELECT. A refused command leaves the session as it was.
- The connection is closed after a wrong token, after a first line that isn't a valid command, and after two idle hours. Its numbered sets go with it.
- After `ERR unsure`, or no reply, a change may or may not have been saved. Look before you send it again.

### Records
- The names of collections and saved sets have up to 64 letters, digits and `-_.`, and are kept in lower case. A year has four digits. No text may have a control character.
- A collection exists while it has a record that isn't withdrawn or merged.
- A record's number is never freed. REPLACE brings back a record that's withdrawn, merged or both, and the last REPLACE wins.

### Searching and browsing
- Any punctuation ends a word, so a record's `O'Brien` is the phrase "o brien". The romanization marks ʹ ʺ ʻ ʼ are ignored. Each character is a word in Chinese, Japanese, Thai, Lao, Khmer, Myanmar, Tai Tham, Javanese, Balinese, Yi, Tangut, Nüshu and Khitan, which have no spaces.
- Hebrew and Arabic vowel marks count as accents, and so do a romanization's ties and the Greek iota subscript. `й` and a voiced kana are letters of their own, so `мой` doesn't find `мои`, though `ё`, `ї` and `ў` lose their marks. `Þ` and `þ` count as `th`. An accent is ignored even between the parts of a letter, such as two Hangul jamo. A character such as `ﬁ` or `²` is read as the letters or digits that it stands for.
- A symbol ends a word too, so `C++` and `C#` are both "c". One that stands for letters or digits adds them as words of their own, so `№5` is "no 5" and `8½` is "8 1 2". `™` and `℠` add none.
- SETS and EXPLAIN drop an apostrophe that makes no difference, so `dogs'` is written `"dogs"`. A text whose apostrophe splits a letter, as from its accent, may be written as it was typed.
- EXPLAIN says that a NEAR matched through a cross-reference if either side needed one, whichever reading the other side needed.
- A "nearby phrase" is either words that are next to each other, or two words or phrases within some distance of each other.
- The two sides of a NEAR can't overlap.
- A `*` is directly after a word even if an accent or a romanization mark is between them, as in `matʹ*`. It isn't after an apostrophe or a symbol, as in `o'*`, `C++*` or `№*`.
- Only the ASCII `*`, space and comma truncate a word, and only the ASCII hyphen and the en dash make a span.
- In a NEAR after `year:`, both sides have to be digits, with or without a closing `*`.
- Headings file word by word, by their characters' codes once case and accents are gone. A leading article counts. Notes can't be browsed.
- BROWSE leaves out a name form that would find nothing in the selected collections.

### Sets
- Both kinds of set count as "saved". A numbered set is fixed for its session, and SAVE keeps one under a name for later sessions.
- A set shows a record's latest text, and says so if the record is withdrawn. EXPLAIN quotes the text that the search saw.
- A merged member keeps its own number and its place, so a set may list both it and the kept record, and COMBINE and EXPLAIN tell them apart. SHOW, NARROW and SORT take the kept record's latest text for it, and it's marked as withdrawn only if that record is.
- EXPLAIN says that a record has changed since a step if it has been merged or brought back since. For a merged member, it also says so if any record on the way to the kept one has changed, or that one has.
- FIND and COMBINE list records by number, and NARROW keeps its set's order.
- NARROW and SORT go by each member's latest text, even if it's withdrawn or outside the selected collections.
- SORT uses a record's first field of that kind. Records without one come last in either direction, and ties keep their order.
- SAVE never overwrites a name.
- Numbered sets stay through a LOGIN. But once one cataloger has signed in, another's LOGIN is refused until every set has been dropped.
- RECALL gives numbers to the earlier steps that made the set too, so that EXPLAIN can name them. Those have no members. It takes at most one number for each FIND, NARROW, COMBINE and SORT behind the set, however often it was saved and recalled, and steps that are exactly alike share one.

### Cross-references
- A search follows a word, phrase or heading that is the whole of a name form, in the author or subject field or with no field named. Part of a name, such as a surname, is searched as it's written, unless it's the start of a heading and ends in `*`.
- A truncated text is matched against a name form as it is against a record, by the form's first reading. So `"obri* flann"` doesn't lead to the name "O'Brien, Flann", and `"o'bri* flann"` does.
- A variant has one preferred form, which can't itself be a variant. To change a preferred form, retract its cross-references first.
- If a new build cuts a name into other words, it refiles that name's cross-references as it starts. An approved one is dropped if its forms are now the same name anyway, and so is a proposal that now repeats an approved one. One that now conflicts with another goes back to PROPOSALS, "by an upgrade".

### Limits
- A line has up to 100,000 bytes, a field 4,000 and a name form 500. README.md gives their limits once they're spelled out. A query nests 15 deep, and NEAR allows up to 65,535 words.
- A page has 20 lines unless it asks for another number, up to 100.
- A session may make 10,000 sets, and those that it hasn't dropped may list 10 million records in all.
- A cataloger may save 1,000 sets, with 20 million records in all. The steps that made them may take 100 MB of memory, which is some 400,000 search terms. Up to 10,000 proposals may wait.
- A command that takes over 30 s of processor time or 256 MiB is refused, and its session goes on.
- Unless a side is truncated, a NEAR between two names tries every pair of their forms, and may be refused for its time. That happened with 150 variants on each side, on 20,000 records.
- Visitors aren't rationed, since the server is for a trusted network. All searches share one core, so costly ones delay the others.
- A session keeps its queries even after DROP, and is cut off if it passes 512 MiB, as by saving a set that 60 queries of the longest kind made. After some 270 searches that each lead to 40,000 name forms, the next is refused for memory. If the whole server runs short of memory, a session may be cut off sooner.
