// Values that several modules' tests build. Helpers that need a server are in scenes.tests.
import ./record { Field, Record, Tag }

// Returns a book that has just this field.
pub fn book_with(tag: Tag, text: Str) -> Record {
  Record { collection: "books", fields: [Field { tag, text }] }
}

pub fn titled(title: Str) -> Record { book_with(:title, title) }

// Returns every sequence of `count` pieces, in which a piece may be repeated.
pub fn every_sequence(pieces: [Text], count: Size) -> List<List<Text>> {
  var sequences: List<List<Text>> = [[]]
  for _ in 0..count {
    sequences = sequences.flat_map(start => pieces.map(piece => start + [piece]))
  }

  sequences
}

// Returns every text that's made of `count` pieces.
pub fn every_text(pieces: [Text], count: Size) -> List<Text> {
  every_sequence(pieces, count).map(sequence => sequence.join(""))
}

expect every_text(["a", "b"], 2) == ["aa", "ab", "ba", "bb"]
