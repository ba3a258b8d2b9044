# Notes

## Rules that must always hold
1. A set lists each record once, and keeps the same members when the catalog changes. Sorting or paging it loses none. A saved one is recalled with them in the same order, even if an earlier build saved it, or its search would now be refused.
2. A phrase or a NEAR, truncated or not, never matches across two separate fields, and nor does a span of years.
3. Searching an approved variant of a name finds the same records as its preferred form, even where either has an apostrophe, and a cross-reference that isn't approved changes no search.
4. A search finds exactly the records that match it, in the collections that were selected. It never stops at some number of words or names: it's complete, or it's refused.
5. Any member of a set can be explained, by the records and cross-references as they were when the set was made, whichever reading let it in.
6. Only a cataloger who has signed in can change anything. A change that was confirmed is never lost, even in a restart, and a refused merge changes nothing.
7. Only its owner sees a saved set, and only their FORGET removes it.
8. Searches ignore case, accents and punctuation, except for a `*`, a hyphen or an en dash in a year, and an apostrophe. Any of `“”„«»` outside straight quotes is refused, and so is a year's text that isn't digits, a stem or a span.
9. Apart from what a NOT excludes, an apostrophe's second reading and a `*` only add to what's found. A truncated search finds every record that it would find with its words completed in any way, or with the `*` left off, including those found through cross-references.
10. A merged number always leads to exactly one record, which isn't itself merged, and SHOW never sends one record's text under another's number without saying so.

## Other rules
### Records
- The names of collections and saved sets have up to 64 letters, digits and `-_.`, and are kept in lower case. A record's year has four digits. No text may have a control character.
- A collection exists while it has a record that isn't withdrawn or merged.
- A record's number is never freed. REPLACE brings back a record that's withdrawn, merged or both, and the last REPLACE wins.

### Words
- Any punctuation or symbol ends a word, so `C++` and `C#` are both "c". A symbol that stands for letters or digits adds them as words of their own, so `№5` is "no 5" and `8½` is "8 1 2". `™` and `℠` add none. A character such as `ﬁ` or `²` is read as the letters or digits that it stands for.
- Each character is a word in Chinese, Japanese, Thai, Lao, Khmer, Myanmar, Tai Tham, Javanese, Balinese, Yi, Tangut, Nüshu and Khitan, which have no spaces.
- Hebrew and Arabic vowel marks count as accents, and so do a romanization's ties, its marks ʹ ʺ ʻ ʼ and the Greek iota subscript. An accent is ignored even between the parts of a letter, such as two Hangul jamo.
- `й` and a voiced kana are letters of their own, so `мой` doesn't find `мои`, though `ё`, `ї` and `ў` lose their marks. `Þ` and `þ` count as `th`.

### Searching and browsing
- The two sides of a NEAR can't overlap.
- A `*` is directly after a word even if an accent or a romanization mark is between them, as in `matʹ*`. It isn't after an apostrophe or a symbol, as in `o'*`, `C++*` or `№*`. Only the ASCII `*`, space and comma truncate a word.
- A phrase that needs one apostrophe kept and another left out isn't found. `"l'islam et le qur'an"` misses "L'islam et le Qurʼan", which `l'islam qur'an` finds.
- Headings file word by word, by their characters' codes once case and accents are gone. A leading article counts. Notes can't be browsed.
- BROWSE leaves out a name form that would find nothing in the selected collections.

### Cross-references
- Part of a name, such as a surname, is searched as it's written, unless it's the start of a heading and ends in `*`.
- A truncated text is matched against a name form by the form's first reading. So `"obri* flann"` doesn't lead to the name "O'Brien, Flann", and `"o'bri* flann"` does.
- A name whose forms were approved without their apostrophes has no second readings. Once "O Brien, Flann" is approved, `"O'Brien, Flann"` no longer finds "OBrien, Flann".
- A variant has one preferred form, which can't itself be a variant. To change a preferred form, retract its cross-references first.
- When a new build refiles names as it starts, it drops an approved cross-reference whose forms are now the same name anyway, and a proposal that now repeats an approved one.

### Sets
- SHOW gives a record's latest text, and says so if the record is withdrawn. NARROW and SORT go by that text, even if the record is withdrawn or outside the selected collections.
- COMBINE lists records by number, and NARROW keeps its set's order.
- SORT uses a record's first field of that kind. Records without one come last in either direction, and ties keep their order.
- Numbered sets stay through a LOGIN. But once one cataloger has signed in, another's LOGIN is refused until every set has been dropped.
- RECALL gives numbers to the earlier steps that made the set too, so that EXPLAIN can name them. Those have no members. It takes at most one number for each FIND, NARROW, COMBINE and SORT behind the set, however often it was saved and recalled, and steps that are exactly alike share one.

### SETS and EXPLAIN
- They write a query so that it gives the same search if it's typed again. A truncated word keeps its `*`. A span has a `:` and a hyphen, and an open end stays open.
- They write plain apostrophes, and drop one that makes no difference, so `dogs'` is written `"dogs"`. A text whose apostrophe splits a letter, as from its accent, may be written as it was typed.
- EXPLAIN prefers the first reading, then the second, whose line ends `with apostrophes left out`, and then a cross-reference. A NEAR matched through a cross-reference if either side needed one.
- EXPLAIN quotes the text that the search saw, and says if the record has changed since, which includes being merged or brought back. For a merged member, a change to any record on the way to the kept one counts too, and so does a change to that one.

### Limits
- A line has up to 100,000 bytes. A query nests 15 deep, and NEAR allows up to 65,535 words.
- A field has up to 4,000 bytes as it's typed. Once spelled out, a heading or a word may have 8192, less up to 100 for its record's number, collection and field, and a longer one gets `ERR limit`. `ﷺ` is spelled out in 33 bytes, so a title of 245 always fits, and one of 249 never does. A note has no heading, so only its words count.
- A name form has up to 500 bytes, both as it's typed and once it's spelled out. Up to 10,000 proposals may wait.
- A page has 20 lines unless it asks for another number, up to 100.
- A session may make 10,000 sets, and those that it hasn't dropped may list 10 million records in all.
- A cataloger may save 1,000 sets, with 20 million records in all. The steps that made them may take 100 MB of memory, which is some 400,000 search terms.
- A command that takes over 30 s of processor time or 256 MiB is refused, and its session goes on. That can happen with hundreds of one-letter stems, or with a NEAR between two names of some 150 variants each, which tries every pair unless a side is truncated. All searches share one core, so costly ones delay the others.
- A session keeps its queries even after DROP, along with the name forms that their stems led to, at some 50 bytes each. Those count toward the quota for saved steps too. A session that nears 512 MiB may have a search refused, and is cut off if it passes that, or sooner if the whole server runs short of memory.
