// A bibliographic record, as a cataloger writes it.
import json { Json }
import ./tokens { quote }
import ./words { WordRange, words_of }

// A heading has to fit in an index key of 8,192 bytes. This leaves room for normalizing to double
// it, and the store refuses the rare text that grows further.
pub const max_field_size = 4_000

// What the client is told of such a text.
pub const too_long_to_index = "once spelled out, a heading or a word may have 8192 bytes, "
  + "less up to 100 for its record's number, collection and field"

// A record's control number, which the cataloger who adds it chooses.
pub type RecordId = Int where it >= 1

// The name of a collection or of a saved set.
pub type Label = Text
  where 1 <= it.size <= 64 and it.bytes.all(byte => byte is 'a'..='z' | '0'..='9' | '-' | '_' | '.')

// It has four digits so that years sort as texts do.
pub type Year = Text where it.size == 4 and it.bytes.all(byte => byte.is_digit())

pub type Tag = author | title | subject | publisher | year | note

pub fn Tag.has_headings(self) -> Bool { self is not :note }

// An author may also be what a book is about.
pub fn Tag.holds_names(self) -> Bool { self is :author | :subject }

// A record may have any number of fields with the same tag.
pub data Field is Json { tag: Tag, text: Text }

// Writes the field as a client would.
pub fn Field.describe(self) -> Text { "{@tag.name}={quote(@text)}" }

pub data Record { collection: Label, fields: List<Field> }

pub fn Record.first_text(self, tag: Tag) -> Str? {
  @fields.first_where(field => field.tag == tag)?.text
}

// With no tag, the word may be in any field.
pub spec fn Record.has_word(self, range: WordRange, tag: Tag?) -> Bool {
  opaque
  any field in @fields {
    (tag is none or tag == field.tag) and any word in words_of(field.text) { range.has(word) }
  }
}

pub fn is_valid_text(tag: Tag, text: Str) -> Bool {
  if tag is :year { return Year.of(text) is not none }
  not text.is_blank() and text.size <= max_field_size
}
