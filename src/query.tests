import ./query_text { parsed }
import ./samples { titled }

fn finds(query: Str) -> Bool {
  fields: List<Field> = [
    Field { tag: :author, text: "Melville, Herman" },
    Field { tag: :title, text: "Moby-Dick; or, The White Whale" },
    Field { tag: :subject, text: "Whaling ships" },
    Field { tag: :subject, text: "Sea stories" },
  ]
  parsed(query).matches(Record { collection: "books", fields })
}

test finds {
  `whale`                            => true
  `whal`                             => false
  `subject:whale`                    => false
  `"white whale"`                    => true
  `"whale white"`                    => false
  `"the whale"`                      => false
  `author="melville herman"`         => true
  `author=melville`                  => false
  `moby NEAR/3 "white whale"`        => true
  `moby NEAR/2 "white whale"`        => false
  `"white whale" NEAR/3 moby`        => true
  `whale NEAR/9 whale`               => false
  `"the white" NEAR/9 "white whale"` => false
  `herman ships NOT (cod OR eel)`    => true
  `cod OR NOT sea`                   => false
}

test "a phrase doesn't run from one field into the next, even if they have the same tag" {
  (end, start) = each(("herman", "moby"), ("whale", "whaling"), ("ships", "sea"))
  expect finds("{end} AND {start}")
  expect not finds("\"{end} {start}\"")
  expect not finds("{end} NEAR/65535 {start}")
  expect finds("{end}* AND {start}*")
  expect not finds("\"{end}* {start}*\"")
  expect not finds("{end}* NEAR/65535 {start}*")
  expect not finds(`subject="whaling ships s*"`)
  expect not finds(`subject="whaling ships sea stories"`)
}

test "terms of different foldings each see their own words of a field" {
  record = titled("Java™")
  earlier = Term { ..Term(none, :phrase(["javatm"])), folding: :all_letters }
  expect Query.all_of([parsed("java"), :term(earlier), parsed("NOT javatm")]).matches(record)
}
