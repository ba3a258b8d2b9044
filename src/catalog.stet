// The stored records, and every text that each has had.
import server/saved_state
import server/store
import ./filing { Cursor }
import ./record { Label, Record, RecordId, Tag }
import ./rejection { Rejection }
import ./words { Key, WordRange, key_of_words, words_of }

// The number of changes that have been made to records. It names the catalog as it was then.
pub type Version = Size

// A record as the change numbered `version` left it. One that's withdrawn or merged is left out
// of searches, but keeps its last text, since sets may still list it.
pub data Entry {
  record: Record,
  version: Version,
  is_withdrawn_or_merged: Bool,
  merged_into: RecordId? = none,  // as MERGE named it, even if that record has been merged since
} where merged_into is none or is_withdrawn_or_merged

// The field was saved under this name before records could be merged.
pub Entry is store.Row { is_withdrawn_or_merged as "is_withdrawn" }

pub fn Entry.is_withdrawn(self) -> Bool { @is_withdrawn_or_merged and @merged_into is none }

pub spec fn Entry.is_in(self, collection: Str) -> Bool {
  not @is_withdrawn_or_merged and @record.collection == collection
}

pub data EntryIndexes {
  collection: store.Index<Text>,
  word: store.Index<Text>,                  // a `word_key`
  heading: store.Index<(Text, Text, Key)>,  // the collection, the field's tag and its key
}

// The word comes last, so that one field's words are together and in order. It's one text because a
// proof can't follow a walk over a range of tuples.
fn word_key(collection: Str, tag: Tag, word: Str) -> Text {
  claim result == filed_as(collection, tag, word)

  "{collection} {tag.name} {word}"
}

spec fn filed_as(collection: [u8], tag: Tag, word: [u8]) -> [u8] {
  collection + " " + tag.name + " " + word
}

spec fn EntryIndexes.has_words(self, collection: Text, words: [Text], tag: Tag) -> Bool {
  every word in words {
    any key: Text { @word.has(key) and key == filed_as(collection, tag, word) }
  }
}

EntryIndexes is store.Indexes<RecordId, Entry> {
  fn add_keys(edit self, _id: RecordId, entry: Entry) {
    // A record is listed under its collection, and under every word of every field.
    claim entry.is_withdrawn_or_merged or @collection.has(entry.record.collection)
    claim entry.is_withdrawn_or_merged or every field in entry.record.fields {
      @has_words(entry.record.collection, words_of(field.text), field.tag)
    }

    if entry.is_withdrawn_or_merged { return }
    collection = entry.record.collection
    @collection.add(collection)
    for field in entry.record.fields {
      words = words_of(field.text)
      for at, word in words {
        invariant @has_words(collection, words[..at], field.tag)

        @word.add(word_key(collection, field.tag, word))
      }

      if field.tag.has_headings() and not words.is_empty() {
        @heading.add((collection, field.tag.name, key_of_words(words)))
      }
    }
  }
}

pub type Catalog {
  pub readonly version: Version = 0,
  pub readonly entries: store.Table<RecordId, Entry, store.InMemory, EntryIndexes> = store.Table(),
  superseded: store.Table<(RecordId, Version), Entry> = store.Table(),
}

pub Catalog is store.Tables

pub spec fn Catalog.merged_into(self, id: RecordId) -> RecordId? {
  (try @entries.row(id)).merged_into
}

// Each merge names a record, which if it's merged too was merged later. So no merges form a circle.
pub spec fn Catalog.merges_are_in_order(self) -> Bool {
  every id: RecordId {
    if @entries.row(id) is some(entry) and entry.merged_into is some(kept) {
      entry.version <= @version
        and @entries.row(kept) is some(next)
        and (next.merged_into is none or entry.version < next.version)
    }
  }
}

pub fn Catalog.new() -> Catalog {
  claim result.merges_are_in_order()

  Catalog {}
}

// These let a set be shown and explained, however old it is.
pub fn rules(before: Catalog, after: Catalog, edit tx: saved_state.Tx) {
  texts_are_kept = after.entries.all_changes(before.entries, (id, was, now) => {
    earlier = was else return true
    now is not none and after.superseded.get((id, earlier.version)) == earlier
  })

  tx.guard_rule("a record is never removed, and its earlier text is kept", texts_are_kept)

  past_is_fixed = after.superseded.all_old_rows(before.superseded, _ => false)
  tx.guard_rule("a record's earlier text never changes", past_is_fixed)
}

// ## Reading

pub fn Catalog.get(self, id: RecordId) -> Entry {
  @entries.get(id) else fail Rejection(:missing, "there is no record {id}")
}

// Returns a record that a set, an index or a merge lists.
pub fn Catalog.member(self, id: RecordId) -> Entry {
  @entries.get(id) else panic("a record is never removed")
}

// Returns the record as it was in an earlier catalog, or none if it hadn't been added yet.
pub fn Catalog.as_of(self, id: RecordId, version: Version) -> Entry? {
  latest = try @entries.get(id)
  if latest.version <= version { return latest }
  var earlier = @superseded.all().under(id).through((id, version)).reversed()
  (try earlier.next()).value()
}

// ## Collections

// A collection exists for as long as it has a record that isn't withdrawn or merged.
pub fn Catalog.collections(self) -> List<Label> {
  var names = List<Label>()
  loop {
    previous: Text = names.last() else ""
    var later = @entries.all_by(it => it.collection).after(previous)
    row = later.next() else return names
    names.push(row.value().record.collection)
  }
}

pub fn Catalog.size_of(self, collection: Label) -> Int {
  @entries.count_by(it => it.collection, collection)
}

pub fn Catalog.ids_in(self, collection: Label) -> List<RecordId> {
  claim every id: RecordId {
    if @entries.row(id) is some(entry) and entry.is_in(collection) { result.has(id) }
  }

  @entries.all_with_key(it => it.collection, collection).keys()
}

// ## Words

// A record comes once for each of its words in the range, in each kind of field that has the word.
pub fn Catalog.ids_with_word(
  self,
  collection: Label,
  range: WordRange,
  tag: Tag?,
) -> List<RecordId> {
  claim every id: RecordId {
    if @entries.row(id) is some(entry)
        and entry.is_in(collection)
        and entry.record.has_word(range, tag) {
      result.has(id)
    }
  }

  tags(tag).flat_map(each => @ids_in_field(collection, range, each))
}

fn Catalog.ids_in_field(self, collection: Label, range: WordRange, tag: Tag) -> List<RecordId> {
  claim every id: RecordId {
    if @entries.row(id) is some(entry)
        and entry.is_in(collection)
        and entry.record.has_word(range, tag) {
      result.has(id)
    }
  }

  @ids_filed_in(word_keys(collection, tag, range))
}

fn Catalog.ids_filed_in(self, keys: WordRange) -> List<RecordId> {
  claim every id: RecordId {
    every key: Text {
      if keys.has(key) and @entries.rows_with(it => it.word, key).get(id) is not none {
        result.has(id)
      }
    }
  }

  @rows_filed_in(keys).keys()
}

pub fn Catalog.count_word(self, collection: Label, range: WordRange, tag: Tag?) -> Int {
  tags(tag).sum(each => @rows_filed_in(word_keys(collection, each, range)).count())
}

inline fn Catalog.rows_filed_in(
  self,
  keys: WordRange,
) -> store.Iter<RecordId, Entry, store.InMemory, store.ByIndex<Text>> {
  all = @entries.all_by(it => it.word)
  match keys {
    :exactly(key) => all.from(key).through(key)
    :starting_with(start) => all.with_prefix(start)
    :between(first, last) => all.from(first).through(last)
  }
}

fn word_keys(collection: Label, tag: Tag, range: WordRange) -> WordRange {
  claim every word: Text {
    every key: Text {
      if range.has(word) and key == filed_as(collection, tag, word) { result.has(key) }
    }
  }

  match range {
    :exactly(word) => :exactly(word_key(collection, tag, word))
    :starting_with(stem) => :starting_with(word_key(collection, tag, stem))
    :between(first, last) =>
      :between(word_key(collection, tag, first), word_key(collection, tag, last))
  }
}

fn tags(tag: Tag?) -> List<Tag> {
  if tag is some(only) { [only] } else { copy Tag.all[..] }
}

// ## Headings

pub fn Catalog.ids_with_heading(self, collection: Label, tag: Tag, key: Key) -> List<RecordId> {
  @entries.all_with_key(it => it.heading, (collection, tag.name, key)).keys()
}

// A heading counts once for each record that has it.
pub fn Catalog.count_headings(self, collection: Label, tag: Tag) -> Size {
  @entries.all_by(it => it.heading).under((collection, tag.name)).count()
}

pub fn Catalog.each_heading(self, collection: Label, tag: Tag, visit: fn(Key, RecordId)) {
  for row in @entries.all_by(it => it.heading).under((collection, tag.name)) {
    visit(row.walk_key().2, row.key())
  }
}

pub fn Catalog.next_heading(self, collection: Label, tag: Tag, cursor: Cursor) -> Key? {
  all = @entries.all_by(it => it.heading).under((collection, tag.name))
  place: (Text, Text, Key) = (collection, tag.name, cursor.key)
  var rows = match cursor.direction {
    :from => all.from(place)
    :after => all.after(place)
    :before => all.before(place).reversed()
  }

  (try rows.next()).walk_key().2
}

// ## Changing

pub fn Catalog.add(edit self, id: RecordId, record: Record) {
  claim if (old self).merges_are_in_order() { @merges_are_in_order() }
  claim every other: RecordId { @merged_into(other) == (old self).merged_into(other) }

  if @entries.has(id) { fail Rejection(:exists, "there is already a record {id}") }
  @write(id, record, is_withdrawn_or_merged: false)
}

// This also brings back a record that was withdrawn or merged.
pub fn Catalog.replace(edit self, id: RecordId, record: Record) {
  claim if (old self).merges_are_in_order() { @merges_are_in_order() }

  // Any merge can be undone, and that leaves the others as they were.
  claim @entries.differs_only_at(old @entries, id)
  claim if (old @entries).row(id) is not none {
    succeeds
      and @entries.row(id) is some(entry)
      and entry.record == record
      and not entry.is_withdrawn()
      and entry.merged_into is none
  }

  _ = @get(id)
  @write(id, record, is_withdrawn_or_merged: false)
}

pub fn Catalog.withdraw(edit self, id: RecordId) {
  claim if (old self).merges_are_in_order() { @merges_are_in_order() }
  claim every other: RecordId { @merged_into(other) == (old self).merged_into(other) }

  entry = @get(id)
  check_unmerged(id, entry)
  if not entry.is_withdrawn() { @write(id, entry.record, is_withdrawn_or_merged: true) }
}

pub fn Catalog.merge(edit self, duplicate: RecordId, kept: RecordId) {
  claim if (old self).merges_are_in_order() { @merges_are_in_order() }
  claim succeeds
    == (duplicate != kept
      and (old @entries).row(duplicate) is some(first)
      and (old @entries).row(kept) is some(second)
      and first.merged_into is none
      and second.merged_into is none
      and not second.is_withdrawn())

  // A merge changes only the duplicate, and a refused one changes nothing.
  claim if succeeds {
    @merged_into(duplicate) == kept and @entries.differs_only_at(old @entries, duplicate)
  } else {
    identical(self, old self)
  }

  (entry, kept_entry) = (@get(duplicate), @get(kept))
  if duplicate == kept { fail Rejection(:conflict, "those are the same record") }
  check_unmerged(duplicate, entry)
  check_unmerged(kept, kept_entry)
  if kept_entry.is_withdrawn() { fail Rejection(:conflict, "record {kept} is withdrawn") }
  @write(duplicate, entry.record, is_withdrawn_or_merged: true, merged_into: kept)
}

fn check_unmerged(id: RecordId, entry: Entry) {
  if entry.merged_into is some(other) {
    fail Rejection(:conflict, "record {id} has been merged into {other}")
  }
}

fn Catalog.write(
  edit self,
  id: RecordId,
  record: Record,
  is_withdrawn_or_merged: Bool,
  merged_into: RecordId? = none,
) {
  if @entries.get(id) is some(earlier) { @superseded.insert((id, earlier.version), earlier) }
  @version += 1
  @entries.put(id, Entry { record, version: @version, is_withdrawn_or_merged, merged_into })
}
