// Runs random dialogues against the server and against a plain model, which has no index and calls
// none of the server's code. With only three words, phrases, names and headings overlap often.
import random { Rng }
import server/scenarios { power_loss, start }
import ./scenes { listed, send, sign_in, with_server }

const tags = ["author", "subject", "title"]
const collections = ["books", "maps"]

data Book { collection: Text, fields: List<(Text, Text)>, is_withdrawn: Bool = false }

type Model {
  rng: Rng,
  books: Map<Int, Book> = Map(),
  preferred: Map<Text, Text> = Map(),
  selected: List<Text> = [],
  sets: Map<Text, List<Int>> = Map(),
}

fn ask(command: Str) -> Text { send("ann", command) }

fn Model.pick(edit self, choices: [Str]) -> Text { choices[@rng.below(choices.size)] }

fn Model.random_text(edit self, max_words: Int) -> Text {
  List.filled_by(1 + @rng.below(max_words), _ => @pick(["a", "ab", "b"])).join(" ")
}

fn Model.random_set(edit self) -> Text { @sets.keys()[@rng.below(@sets.size)] }

// ## What matches

fn Model.forms(self, tag: Str, name: Str) -> List<Text> {
  if tag == "title" { return [name] }
  main_form: Text = @preferred.get(name) else name
  [main_form] + @preferred.keys().filter(variant => @preferred[variant] == main_form)
}

fn has_phrase(text: Str, phrase: Str) -> Bool { " {text} ".contains(" {phrase} ") }

// Tries every run of words that could be between the two phrases.
fn has_in_order(text: Str, first: Str, gap: Int, second: Str) -> Bool {
  if has_phrase(text, "{first} {second}") { return true }
  gap > 0 and text.words().any(word => has_in_order(text, "{first} {word}", gap - 1, second))
}

// The books, withdrawn or not, that have a field which passes the test. An empty tag is any tag.
fn Model.having(self, tag: Str, passes: fn(Str) -> Bool) -> List<Int> {
  @books.keys().sorted().filter(id => {
    @books[id].fields.any(((each, text)) => (tag == "" or tag == each) and passes(text))
  })
}

fn Model.with_heading(self, tag: Str, heading: Text) -> List<Int> {
  @having(tag, text => @forms(tag, heading).any(form => form == text))
}

fn Model.searchable(self, ids: [Int]) -> List<Int> {
  ids.filter(id => not @books[id].is_withdrawn and @selected.has(@books[id].collection))
}

// Returns a query, and the books that match it.
fn Model.random_query(edit self, depth: Int) -> (Text, List<Int>) {
  if depth == 0 or @rng.below(2) == 0 { return @random_term() }
  (first, in_first) = @random_query(depth - 1)
  if @rng.below(6) == 0 {
    return ("NOT {first}", combined(@books.keys(), "NOT", in_first))
  }

  (second, in_second) = @random_query(depth - 1)
  operator = @pick(["AND", "OR", "NOT"])
  ("({first} {operator} {second})", combined(in_first, operator, in_second))
}

fn Model.random_term(edit self) -> (Text, List<Int>) {
  tag = @pick(["", "author", "subject", "title"])
  field = if tag == "" { "" } else { "{tag}:" }
  (first, second, gap) = (@random_text(2), @random_text(2), @rng.below(3))
  match @rng.below(3) {
    0 if tag != "" => ("{tag}=\"{first}\"", @with_heading(tag, first))
    1 => {
      ids = @having(tag, text => @forms(tag, first).any(a => @forms(tag, second).any(b => {
        has_in_order(text, a, gap, b) or has_in_order(text, b, gap, a)
      })))

      ("{field}\"{first}\" NEAR/{gap} \"{second}\"", ids)
    }
    else => (
      "{field}\"{first}\"",
      @having(tag, text => @forms(tag, first).any(form => has_phrase(text, form))),
    )
  }
}

fn combined(first: [Int], operator: Str, second: [Int]) -> List<Int> {
  match operator {
    "AND" => first.filter(id => second.has(id)).sorted()
    "NOT" => first.filter(id => not second.has(id)).sorted()
    else => (first + second.filter(id => not first.has(id))).sorted()
  }
}

// ## The steps

fn Model.write_book(edit self, id: Int) {
  command = if @books.has(id) { "REPLACE" } else { "ADD" }
  fields = List.filled_by(1 + @rng.below(4), _ => (@pick(tags), @random_text(2 + @rng.below(4))))
  book = Book { collection: @pick(collections), fields }
  written = fields.map(((tag, text)) => "{tag}=\"{text}\"").join(" ")
  expect ask("{command} {id} {book.collection} {written}").starts_with("OK")
  @books[id] = book
}

fn Model.withdraw(edit self, id: Int) {
  expect ask("WITHDRAW {id}").starts_with("OK") == @books.has(id)
  if edit @books.get(id) is some(book) { book.is_withdrawn = true }
}

fn Model.change_names(edit self) {
  (variant, name) = (@random_text(2), @random_text(2))
  if @preferred.swap_remove(variant) is some(was) {
    expect ask("RETRACT \"{variant}\" \"{was}\"").starts_with("OK")
    return
  }

  _ = ask("PROPOSE \"{variant}\" \"{name}\"")
  if @rng.below(4) == 0 { return }
  fits = variant != name and not @preferred.has(name) and not @preferred.values().has(variant)
  expect ask("APPROVE \"{variant}\" \"{name}\"").starts_with("OK") == fits
  if fits { @preferred[variant] = name }
}

fn Model.select(edit self) {
  names = @pick(["books", "maps", "books maps"]).words().map(name => Text(name))
  exist =
    names.all(name => @books.any((_, book) => book.collection == name and not book.is_withdrawn))
  expect ask("SELECT {names.join(" ")}").starts_with("OK") == exist
  if exist { @selected = names }
}

fn Model.make_set(edit self, command: Str, members: List<Int>) {
  reply = ask(command)
  expect reply.starts_with("OK #")
  number: Text = reply.words().list()[1]
  expect listed("ann", number) == members and not @sets.has(number)
  @sets[number] = members
}

fn Model.find(edit self) {
  (query, matching) = @random_query(2)
  @make_set("FIND {query}", @searchable(matching))
}

fn Model.derive_set(edit self) {
  (first, second) = (@random_set(), @random_set())
  members = @sets[first]
  match @rng.below(4) {
    0 => {
      (query, matching) = @random_query(1)
      @make_set("NARROW {first} {query}", members.filter(id => matching.has(id)))
    }
    1 => {
      tag = @pick(tags)
      @make_set("SORT {first} {tag}", members.sorted_by(id => {
        @books[id].fields.first_where(field => field.0 == tag)?.1 else "z"
      }))
    }
    2 => {
      expect ask("SAVE {first} kept") == "OK saved kept"
      @make_set("RECALL kept", members)
      expect ask("FORGET kept") == "OK forgot kept"
    }
    else => {
      operator = @pick(["AND", "OR", "NOT"])
      @make_set("COMBINE {first} {operator} {second}", combined(members, operator, @sets[second]))
    }
  }
}

fn Model.browse(edit self) {
  (tag, direction, place) = (@pick(tags), @pick(["", "AFTER", "BEFORE"]), @random_text(2))
  in_books = @books.values().flat_map(book => book.fields.map(field => field.1))
  var lines = List<Text>()
  for heading in Set.of(in_books + @preferred.keys() + @preferred.values()).keys().sorted() {
    count = @searchable(@with_heading(tag, heading)).size
    is_ahead = match direction {
      "AFTER" => heading > place
      "BEFORE" => heading < place
      else => heading >= place
    }

    if count == 0 or not is_ahead { continue }
    main_form = @forms(tag, heading)[0]
    lines.push(
      "* {count} \"{heading}\"" + if main_form == heading { "" } else { " see \"{main_form}\"" }
    )
  }

  page = if direction == "BEFORE" { lines.last_items(4) } else { lines.first_items(4) }
  reply = ask("BROWSE {tag} {direction} \"{place}\" 4")
  expect reply.starts_with(page.map(line => "{line}\n").join("") + "OK {page.size} heading")
}

fn expect_set(number: Str, members: [Int]) {
  expect listed("ann", number) == members
  for id in members { expect ask("EXPLAIN {number} {id}").contains(" found in ") }
}

test "the server agrees with a plain model" (seed: u32) with scenarios {
  set_time_limit(120s)
  with_server(() => {
    sign_in("ann")
    var model = Model { rng: random.new(seed) }
    for id in 1..=8 { model.write_book(id) }
    while model.selected.is_empty() { model.select() }
    model.find()

    for _ in 0..60 {
      id = 1 + model.rng.below(10)
      match model.rng.below(12) {
        0 | 1 => model.write_book(id)
        2 => model.withdraw(id)
        3 | 4 => model.change_names()
        5 => model.select()
        6 => model.browse()
        7 | 8 => model.find()
        else => model.derive_set()
      }
    }

    // However the catalog has changed, each set has its members and can explain them.
    for number, members in model.sets { expect_set(number, members) }

    kept = model.random_set()
    expect ask("SAVE {kept} kept") == "OK saved kept"
    power_loss()
    start([])
    sign_in("later", "ann")
    recalled = send("later", "RECALL kept")
    expect listed("later", recalled.words().list()[1]) == model.sets[kept]
  })
}
