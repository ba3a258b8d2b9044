// Runs random dialogues against the server and against a plain model, which has no index and calls
// none of the server's code. With only three words, phrases, names and headings overlap often.
import random { Rng }
import server/scenarios { power_loss, start }
import ./scenes { listed, send, sign_in, with_server }

const tags = ["author", "subject", "title"]
const collections = ["books", "maps"]

// `edits` counts the changes that have been made to it.
data Book { collection: Text, fields: List<(Text, Text)>, edits: Int, is_withdrawn: Bool = false }

// Why a book matched a query, and its `edits` at the time. The server works this out when it's
// asked, and the model notes it as it searches.
data Evidence { reasons: List<Text>, edits: Int }

// A query as it's sent and as the server writes it back, with every book that matches it.
data Search { sent: Text, written: Text, is_compound: Bool = false, matches: Map<Int, Evidence> }

// `origin` has $0 and $1 in place of the numbers in `sources`, which RECALL changes.
data ModelSet {
  origin: Text,
  sources: List<Int> = [],
  members: List<Int>,
  evidence: Map<Int, Evidence> = Map(),
  is_dropped: Bool = false,
}

type Model {
  rng: Rng,
  books: Map<Int, Book> = Map(),
  preferred: Map<Text, Text> = Map(),
  selected: List<Text> = [],
  sets: List<ModelSet> = [],
}

fn ask(command: Str) -> Text { send("ann", command) }

fn Model.pick(edit self, choices: [Str]) -> Text { choices[@rng.below(choices.size)] }

fn Model.random_text(edit self, max_words: Int) -> Text {
  List.filled_by(1 + @rng.below(max_words), _ => @pick(["a", "ab", "b"])).join(" ")
}

fn Model.random_set(edit self) -> Int {
  numbers = live_numbers(@sets)
  numbers[@rng.below(numbers.size)]
}

// ## What matches

fn Model.forms(self, tag: Str, name: Str) -> List<Text> {
  if tag == "title" { return [name] }
  main_form: Text = @preferred.get(name) else name
  [main_form] + @preferred.keys().filter(variant => @preferred[variant] == main_form)
}

fn has_phrase(text: Str, phrase: Str) -> Bool { " {text} ".contains(" {phrase} ") }

// Tries every run of words that could be between the two phrases.
fn has_in_order(text: Str, first: Str, gap: Int, second: Str) -> Bool {
  if has_phrase(text, "{first} {second}") { return true }
  gap > 0 and text.words().any(word => has_in_order(text, "{first} {word}", gap - 1, second))
}

// Returns the first field that passes the test, as EXPLAIN quotes it. An empty tag is any tag.
fn Book.quote(self, tag: Str, passes: fn(Str) -> Bool) -> Text? {
  (name, text) =
    try @fields.first_where(((each, text)) => (tag == "" or tag == each) and passes(text))
  "{name}=\"{text}\""
}

fn Model.with_heading(self, tag: Str, heading: Text) -> List<Int> {
  forms = @forms(tag, heading)
  @books.keys().sorted().filter(id => @books[id].quote(tag, text => forms.has(text)) is not none)
}

fn Model.searchable(self, ids: [Int]) -> List<Int> {
  ids.filter(id => not @books[id].is_withdrawn and @selected.has(@books[id].collection))
}

fn Model.random_query(edit self, depth: Int) -> Search {
  if depth == 0 or @rng.below(2) == 0 { return @random_term() }
  (first, second) = (@random_query(depth - 1), @random_query(depth - 1))
  match @rng.below(7) {
    0 => @negated(first)
    1 | 2 => joined(first, "AND", second)
    3 | 4 => joined(first, "OR", second)
    else => Search {
      ..joined(first, "AND", @negated(second)),
      sent: "({first.sent} NOT {second.sent})",
    }
  }
}

fn Search.as_part(self) -> Text {
  if @is_compound { "({@written})" } else { @written }
}

fn Model.negated(self, search: Search) -> Search {
  var matches = Map<Int, Evidence>()
  for id, book in @books {
    if search.matches.has(id) { continue }
    matches[id] = Evidence { reasons: ["it doesn't match {search.written}"], edits: book.edits }
  }

  Search { sent: "NOT {search.sent}", written: "NOT {search.as_part()}", matches }
}

fn joined(first: Search, operator: Str, second: Search) -> Search {
  var matches = Map<Int, Evidence>()
  for id in combined(first.matches.keys(), operator, second.matches.keys()) {
    parts: List<Evidence> = [first, second].filter_map(part => copy part.matches.get(id))
    matches[id] = Evidence { reasons: parts.flat_map(part => part.reasons), edits: parts[0].edits }
  }

  Search {
    sent: "({first.sent} {operator} {second.sent})",
    written: "{first.as_part()} {operator} {second.as_part()}",
    is_compound: true,
    matches,
  }
}

type Kind = heading | phrase | near(gap: Int)

// Only NEAR uses `second`.
fn Kind.is_in(self, text: Str, first: Str, second: Str) -> Bool {
  match self {
    :heading => text == first
    :phrase => has_phrase(text, first)
    :near(gap) => has_in_order(text, first, gap, second) or has_in_order(text, second, gap, first)
  }
}

fn Model.random_term(edit self) -> Search {
  tag = @pick(["", "author", "subject", "title"])
  field = if tag == "" { "" } else { "{tag}:" }
  (first, second, gap) = (@random_text(2), @random_text(2), @rng.below(3))
  (kind, written) = match @rng.below(3) {
    0 if tag != "" => (Kind.heading, "{tag}=\"{first}\"")
    1 => (Kind.near(gap), "{field}\"{first}\" NEAR/{gap} \"{second}\"")
    else => (Kind.phrase, "{field}\"{first}\"")
  }

  var matches = Map<Int, Evidence>()
  for id, book in @books {
    direct = book.quote(tag, text => kind.is_in(text, first, second))
    followed = book.quote(tag, text => {
      @forms(tag, first).any(a => @forms(tag, second).any(b => kind.is_in(text, a, b)))
    })

    quoted = direct else followed.map(text => "{text} through a cross-reference") else continue
    matches[id] = Evidence { reasons: ["{written} matches {quoted}"], edits: book.edits }
  }

  Search { sent: written, written, matches }
}

fn combined(first: [Int], operator: Str, second: [Int]) -> List<Int> {
  match operator {
    "AND" => first.filter(id => second.has(id)).sorted()
    "NOT" => first.filter(id => not second.has(id)).sorted()
    else => (first + second.filter(id => not first.has(id))).sorted()
  }
}

// ## Sets and their stories

fn live_numbers(sets: [ModelSet]) -> List<Int> {
  List.filled_by(sets.size, at => at + 1).filter(number => not sets[number - 1].is_dropped)
}

fn ModelSet.describe(self) -> Text {
  var text = @origin
  for at, source in @sources { text = text.replace("${at}", "#{source}") }
  text
}

// Returns a set's number and those of the sets that it came from, by way of those that pass.
fn lineage(sets: [ModelSet], number: Int, passes: fn(ModelSet) -> Bool) -> List<Int> {
  var numbers: List<Int> = [number], at = 0
  while at < numbers.size {
    for source in sets[numbers[at] - 1].sources {
      if passes(sets[source - 1]) { _ = numbers.push_unique(source) }
    }

    at += 1
  }

  numbers.sorted()
}

// Returns the sets that RECALL would add after `earlier` others.
fn recalled(sets: [ModelSet], number: Int, earlier: Int) -> List<ModelSet> {
  numbers = lineage(sets, number, _ => true)
  renumbered = Map.of(numbers, each => (each, earlier + numbers.count(other => other <= each)))
  numbers.map(each => {
    set = sets[each - 1]
    ModelSet {
      ..set,
      sources: set.sources.map(source => renumbered[source]),
      is_dropped: each != number,
    }
  })
}

fn Model.story(self, number: Int, id: Int) -> Text {
  var text = ""
  for step in lineage(@sets, number, set => set.members.has(id)).reversed() {
    set = @sets[step - 1]
    text.add("* #{step} {set.describe()}\n")
    if set.evidence.get(id) is some(evidence) {
      for reason in evidence.reasons { text.add("* #{step}: {reason}\n") }
      if evidence.edits != @books[id].edits {
        text.add("* #{step}: the record has changed since then\n")
      }
    }

    for source in set.sources {
      if not @sets[source - 1].members.has(id) { text.add("* #{step}: it isn't in #{source}\n") }
    }
  }

  "{text}OK record {id} in #{number}"
}

fn Model.expect_set(self, number: Int) {
  members = @sets[number - 1].members
  expect listed("ann", "{number}") == members
  for id in members { expect ask("EXPLAIN {number} {id}") == @story(number, id) }
  if @books.keys().first_where(id => not members.has(id)) is some(id) {
    expect ask("EXPLAIN {number} {id}") == "ERR missing record {id} isn't in #{number}"
  }
}

// The first key on which the books differ decides, where the server sorts once for each key.
fn Model.sorts_before(self, keys: [Text], first: Int, second: Int) -> Bool {
  for key in keys {
    texts = [first, second].map(id => {
      Text(@books[id].fields.first_where(field => field.0 == key.trim_prefix("-"))?.1 else "")
    })

    if texts[0] == texts[1] { continue }
    if texts.has("") { return texts[1] == "" }
    return (texts[0] < texts[1]) != key.starts_with("-")
  }

  false
}

// ## The steps

fn Model.write_book(edit self, id: Int) {
  command = if @books.has(id) { "REPLACE" } else { "ADD" }
  fields = List.filled_by(1 + @rng.below(4), _ => (@pick(tags), @random_text(2 + @rng.below(4))))
  book = Book { collection: @pick(collections), fields, edits: (@books.get(id)?.edits else 0) + 1 }
  written = fields.map(((tag, text)) => "{tag}=\"{text}\"").join(" ")
  expect ask("{command} {id} {book.collection} {written}").starts_with("OK")
  @books[id] = book
}

fn Model.withdraw(edit self, id: Int) {
  expect ask("WITHDRAW {id}").starts_with("OK") == @books.has(id)
  if edit @books.get(id) is some(book) {
    if not book.is_withdrawn { book.edits += 1 }
    book.is_withdrawn = true
  }
}

fn Model.change_names(edit self) {
  (variant, name) = (@random_text(2), @random_text(2))
  if @preferred.swap_remove(variant) is some(was) {
    expect ask("RETRACT \"{variant}\" \"{was}\"").starts_with("OK")
    return
  }

  _ = ask("PROPOSE \"{variant}\" \"{name}\"")
  if @rng.below(4) == 0 { return }
  fits = variant != name and not @preferred.has(name) and not @preferred.values().has(variant)
  expect ask("APPROVE \"{variant}\" \"{name}\"").starts_with("OK") == fits
  if fits { @preferred[variant] = name }
}

fn Model.select(edit self) {
  names = @pick(["books", "maps", "books maps"]).words().map(name => Text(name))
  exist =
    names.all(name => @books.any((_, book) => book.collection == name and not book.is_withdrawn))
  expect ask("SELECT {names.join(" ")}").starts_with("OK") == exist
  if exist { @selected = names }
}

fn Model.make_sets(edit self, command: Str, made: [ModelSet]) {
  @sets.extend(made)
  members = made[made.size - 1].members
  expect ask(command) == "OK #{@sets.size} {members.size.with_noun("record", "records")}"
  expect listed("ann", "{@sets.size}") == members
}

fn Model.find(edit self) {
  search = @random_query(2)
  origin = "found in {@selected.join(" ")} by {search.written}"
  members = @searchable(search.matches.keys().sorted())
  @make_sets("FIND {search.sent}", [ModelSet { origin, members, evidence: search.matches }])
}

fn Model.narrow(edit self) {
  (number, search) = (@random_set(), @random_query(1))
  set = ModelSet {
    origin: "narrowed from $0 by {search.written}",
    sources: [number],
    members: @sets[number - 1].members.filter(id => search.matches.has(id)),
    evidence: search.matches,
  }

  @make_sets("NARROW {number} {search.sent}", [set])
}

fn Model.sort(edit self) {
  number = @random_set()
  keys = List.filled_by(1 + @rng.below(3), _ => @pick(["", "-"]) + @pick(tags))
  var members = @sets[number - 1].members
  members.sort_with((a, b) => @sorts_before(keys, a, b))
  origin = "sorted from $0 by {keys.join(" ")}"
  @make_sets("SORT {number} {keys.join(" ")}", [ModelSet { origin, sources: [number], members }])
}

fn Model.combine(edit self) {
  (first, operator, second) = (@random_set(), @pick(["AND", "OR", "NOT"]), @random_set())
  members = combined(@sets[first - 1].members, operator, @sets[second - 1].members)
  set = ModelSet { origin: "combined as $0 {operator} $1", sources: [first, second], members }
  @make_sets("COMBINE {first} {operator} {second}", [set])
}

fn Model.save_and_recall(edit self) {
  number = @random_set()
  expect ask("SAVE {number} kept") == "OK saved kept"
  @make_sets("RECALL kept", recalled(@sets, number, @sets.size))
  expect ask("FORGET kept") == "OK forgot kept"
}

fn Model.browse(edit self) {
  (tag, direction, place) = (@pick(tags), @pick(["", "AFTER", "BEFORE"]), @random_text(2))
  in_books = @books.values().flat_map(book => book.fields.map(field => field.1))
  var lines = List<Text>()
  for heading in Set.of(in_books + @preferred.keys() + @preferred.values()).keys().sorted() {
    count = @searchable(@with_heading(tag, heading)).size
    is_ahead = match direction {
      "AFTER" => heading > place
      "BEFORE" => heading < place
      else => heading >= place
    }

    if count == 0 or not is_ahead { continue }
    main_form = @forms(tag, heading)[0]
    lines.push(
      "* {count} \"{heading}\"" + if main_form == heading { "" } else { " see \"{main_form}\"" }
    )
  }

  page = if direction == "BEFORE" { lines.last_items(4) } else { lines.first_items(4) }
  reply = ask("BROWSE {tag} {direction} \"{place}\" 4")
  expect reply.starts_with(page.map(line => "{line}\n").join("") + "OK {page.size} heading")
}

test "the server agrees with a plain model" (seed: u32) with scenarios {
  set_time_limit(120s)
  with_server(() => {
    sign_in("ann")
    var model = Model { rng: random.new(seed) }
    for id in 1..=8 { model.write_book(id) }
    while model.selected.is_empty() { model.select() }
    model.find()

    for _ in 0..70 {
      id = 1 + model.rng.below(10)
      match model.rng.below(14) {
        0 | 1 => model.write_book(id)
        2 => model.withdraw(id)
        3 | 4 => model.change_names()
        5 => model.select()
        6 => model.browse()
        7 | 8 => model.find()
        9 => model.narrow()
        10 | 11 => model.sort()
        12 => model.combine()
        else => model.save_and_recall()
      }
    }

    // However the catalog has changed, each set has its members and can explain them.
    for number in live_numbers(model.sets) { model.expect_set(number) }

    kept = model.random_set()
    expect ask("SAVE {kept} kept") == "OK saved kept"
    power_loss()
    start([])
    sign_in("later", "ann")
    reply = send("later", "RECALL kept")
    expect listed("later", reply.words().list()[1]) == model.sets[kept - 1].members
  })
}
