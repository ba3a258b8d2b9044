# Notes

## Open questions about the spec
- **Which sets are "saved"?** Both kinds. A numbered set is fixed for its session, and SAVE keeps one under a name for later sessions.
- **What does a set show of a record that has since changed?** Its latest text, and it says so if the record is withdrawn. EXPLAIN quotes the text that the search saw.
- **What is a "nearby phrase"?** Both readings are offered: words that are next to each other, and two words or phrases within some distance of each other.
- **What counts as "searching a variant"?** A word, phrase or heading that is the whole of the name form, in the author or subject field or with no field named. Part of a name, such as a surname, is searched as it's written.
- **Who may change the catalog, and who approves a cross-reference?** The spec doesn't say. Anyone who can connect may search, catalogers sign in to change or save anything, and the operator names those who may approve.

## Rules that must always hold
1. A set keeps the same members when the catalog changes.
2. A phrase never matches across two separate fields.
3. Searching an approved variant of a name finds the same records as its preferred form, and a cross-reference that isn't approved changes no search.
4. A set lists each record once, and sorting or paging it loses none.
5. A search finds exactly the records that match it, in the collections that were selected.
6. Any member of a set can be explained, by the catalog as it was when the set was made.
7. Only a cataloger who has signed in can change anything, and a change that was confirmed is never lost.
