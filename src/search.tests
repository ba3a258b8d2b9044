import ./query_text { parsed }
import ./record { Field, Record }

fn sample() -> Catalog {
  var catalog = Catalog()
  for index, (collection, title, subject) in [
    ("books", "The White Whale", "Whaling"),
    ("books", "Snow White", "Whale, white"),
    ("books", "The whale, the whale!", "Whale"),
    ("films", "The White Whale", "Ships"),
    ("books", "The White Whale", "Withdrawn"),
  ] {
    fields: List<Field> = [
      Field { tag: :title, text: title },
      Field { tag: :subject, text: subject },
    ]
    catalog.add(index + 1, Record { collection, fields })
  }

  catalog.withdraw(5)
  catalog
}

fn found(collections: Str, query: Str) -> List<RecordId> {
  find(sample(), collections.words().map(name => Label(name)), parsed(query)).ids
}

test found {
  "books", `whale`                            => [1, 2, 3]
  "books", `title:whale`                      => [1, 3]
  "books", `"white whale"`                    => [1]
  "films books", `"white whale"`              => [1, 4]
  "books", `subject=whale`                    => [3]
  "books", `snow OR whaling OR "white whale"` => [1, 2]
  "books", `whale NOT white`                  => [3]
  "books", `NOT snow`                         => [1, 3]
  "books", `snow OR NOT white`                => [2, 3]
  "books", `narwhal`                          => []
}

test "the index is asked for the rarest word that a match needs" {
  lookups = plan(sample(), "books", parsed(`whale "snow white" NOT the`))
  expect lookups == [Lookup { words: :exactly("snow"), tag: none, cost: 1 }]
}

test "a stem is looked up in just its own field, and a NEAR by its rarer side" {
  lookups = plan(sample(), "books", parsed(`subject:wh* NEAR/1 whi*`))
  expect lookups == [Lookup { words: :starting_with("whi"), tag: :subject, cost: 1 }]
}
