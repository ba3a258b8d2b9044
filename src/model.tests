// Runs random dialogues, in four sessions that take turns, against the server and against a plain
// model, which has no index and calls none of the server's code. With only three words, phrases,
// names and headings overlap often.
import random { Rng }
import server/scenarios { power_loss, start }
import ./scenes { listed, send, sign_in, with_server }

const tags = ["author", "subject", "title"]
const collections = ["books", "maps"]
const years = [0, 999, 1876, 1877, 1883, 9999]

// `text` is how a cataloger spelled the `words`.
data Field { tag: Text, words: Text, text: Text }

fn Field.quoted(self) -> Text { "{@tag}=\"{@text}\"" }

// A form of a name, as it was `typed` in the model's letters and then spelled for the server.
data Form { typed: Text, text: Text }

data Reference { variant: Form, preferred: Form }

// `edits` counts the changes that have been made to it.
data Book {
  collection: Text,
  fields: List<Field>,
  edits: Int,
  is_withdrawn: Bool = false,
  merged_into: Int? = none,
}

fn Book.is_searchable(self) -> Bool { not @is_withdrawn and @merged_into is none }

fn Book.tagged(self) -> Text {
  "{@collection} {@fields.map(field => field.quoted()).join(" ")}"
}

// The line that sends this book, whose number is `own`, under the number `id`.
fn Book.line(self, format: Str, id: Int, own: Int) -> Text {
  if format == "json" {
    merged = if id == own { "" } else { ",\"merged_into\":{own}" }
    fields = @fields.map(field => "\{\"tag\":\"{field.tag}\",\"text\":\"{field.text}\"}")
    return "* \{\"id\":{id},\"withdrawn\":{@is_withdrawn}{merged},"
      + "\"collection\":\"{@collection}\",\"fields\":[{fields.join(",")}]}\n"
  }

  merged = if id == own { "" } else { " (merged into {own})" }
  withdrawn = if @is_withdrawn { " (withdrawn)" } else { "" }
  brief = ["author", "title", "year"].map(tag => Text(@field(tag, _ => true)?.text else "-"))
  "* {id}{merged}{withdrawn} {if format == "brief" { brief.join(" / ") } else { @tagged() }}\n"
}

// Why a book matched a query, and its `edits` at the time. The server works this out when it's
// asked, and the model notes it as it searches.
data Evidence { reasons: List<Text>, edits: List<Int> }

// A query as it's sent and as the server writes it back, with every book that matches it.
data Search {
  sent: Text,
  written: Text,
  is_compound: Bool = false,
  sought: List<Text> = [],
  matches: Map<Int, Evidence>,
}

// `origin` has $0 and $1 in place of the numbers in `sources`, which RECALL changes.
data ModelSet {
  origin: Text,
  sources: List<Int> = [],
  basis: Text = "",  // what else a search went by
  members: List<Int>,
  evidence: Map<Int, Evidence> = Map(),
  is_dropped: Bool = false,
}

data Session {
  connection: Text,
  cataloger: Text? = none,
  selected: List<Text> = [],
  sets: List<ModelSet> = [],
}

type Model {
  rng: Rng,
  books: Map<Int, Book> = Map(),
  preferred: Map<Text, Text> = Map(),
  approved: Map<Text, Reference> = Map(),  // each of those, as the approver wrote it
  // a session's sets, up to the one that it saved
  saved: Map<(Text, Text), List<ModelSet>> = Map(),
  session: Session,  // the one that takes the next step
  others: List<Session>,
}

fn Model.ask(self, command: Str) -> Text { send(@session.connection, command) }

// Returns whether the change was made, which it has to be if it's valid and a cataloger asks.
fn Model.change(self, command: Str, is_valid: Bool, confirmation: Str? = none) -> Bool {
  reply = @ask(command)
  if @session.cataloger is none {
    expect reply == "ERR denied sign in with LOGIN first"
    return false
  }

  expect reply.starts_with(if is_valid { "OK" } else { "ERR" })
  if confirmation is some(whole) { expect reply == whole }
  is_valid
}

fn Model.pick(edit self, choices: [Str]) -> Text { choices[@rng.below(choices.size)] }

fn Model.random_text(edit self, max_words: Int) -> Text {
  List.filled_by(1 + @rng.below(max_words), _ => @pick(["a", "ab", "b"])).join(" ")
}

// Returns words with a space or an apostrophe between them. Only "a'b" joins into another word.
fn Model.random_typed(edit self, max_parts: Int) -> Text {
  parts = List.filled_by(1 + @rng.below(max_parts), _ => @pick(["a", "ab", "b", "a'b"]))
  parts.join(@pick([" ", " ", " ", "'"]))
}

// Sometimes puts a `*` on some of the words that a space or the end follows.
fn Model.truncate_some(edit self, typed: Str) -> Text {
  if @rng.below(2) == 0 { return typed }
  typed.words().map(part => part + @pick(["", "*", "*"])).join(" ")
}

fn apart(typed: Str) -> Text { typed.replace("'", " ") }

fn both_readings(typed: Str) -> List<Text> { [apart(typed), typed.replace("'", "")] }

// Writes the words with any case, accents and punctuation.
fn Model.spell(edit self, words: Str) -> Text {
  var text = @pick(["", "", "¿", "(", "‘"])
  for char in words.replace("* ", "_").chars {
    text.add(match char {
      'a' => @pick(["a", "a", "A", "Å", "a\u{301}", "a\u{fe20}"])
      'b' => @pick(["b", "b", "B", "Ḃ", "bʹ"])
      '\'' => @pick(["'", "’", "‘", "''", "ʹ’"])
      '*' => return text + @pick(["*", "*", "*,", "* ."])
      '_' => @pick(["* ", "*,", "*, ", "* *"])
      else => @pick([" ", ", ", "-", " — ", "’ ", "™", "*", "** ", ".* "])
    })
  }

  text + @pick(["", "."])
}

fn Model.random_year(edit self) -> Int { years[@rng.below(years.size)] }

fn Model.random_field(edit self) -> Field {
  words = @random_text(2 + @rng.below(4))
  typed = @truncate_some(words.replace(" ", @pick([" ", " ", "'"])))
  Field { tag: @pick(tags), words, text: @spell(typed) }
}

fn Model.random_form(edit self) -> Form {
  typed = @random_typed(2)
  Form { typed, text: @spell(@truncate_some(typed)) }
}

fn Model.random_set(edit self) -> Int {
  numbers = live_numbers(@session.sets)
  numbers[@rng.below(numbers.size)]
}

// ## What matches

fn Model.kept(self, id: Int) -> Int { @kept(@books[id].merged_into else return id) }

// The book that a number stands for.
fn Model.book(self, id: Int) -> read Book { @books[@kept(id)] }

// Those of the number's own book, and of each that it leads to.
fn Model.edits(self, id: Int) -> List<Int> {
  book = @books[id]
  [book.edits] + @edits(book.merged_into else return [book.edits])
}

fn Model.forms(self, tag: Str, name: Str) -> List<Text> {
  if tag == "title" { return [name] }
  main_form: Text = @preferred.get(name) else name
  [main_form] + @preferred.keys().filter(variant => @preferred[variant] == main_form)
}

// Returns both readings of each form in the name's cross-references, or none if it has none.
fn Model.readings_of_name(self, tag: Str, name: Str) -> List<Text>? {
  references = @forms(tag, name)[1..].map(variant => @approved[variant])
  if references.is_empty() { return none }
  references.flat_map(it => both_readings(it.variant.typed) + both_readings(it.preferred.typed))
}

fn Model.stands_for(self, tag: Str, kind: Kind, typed: Str) -> List<Text> {
  if typed.has('*') {
    own = kind.completed(if kind is :heading { [apart(typed)] } else { both_readings(typed) })
    forms = (@preferred.keys() + @preferred.values()).filter(
      form => Kind.heading.is_any_in(form, own, [""])
    )
    return own + forms.flat_map(form => @stands_for(tag, kind, form))
  }

  (first, second) = (apart(typed), typed.replace("'", ""))
  if kind is :heading { return @forms(tag, first) }
  @readings_of_name(tag, first) else ([first] + (@readings_of_name(tag, second) else [second]))
}

fn has_phrase(text: Str, phrase: Str) -> Bool { " {text} ".contains(" {phrase} ") }

// Tries every run of words that could be between the two phrases.
fn has_in_order(text: Str, first: Str, gap: Int, second: Str) -> Bool {
  if has_phrase(text, "{first} {second}") { return true }
  gap > 0 and text.words().any(word => has_in_order(text, "{first} {word}", gap - 1, second))
}

// Returns the first field whose words pass the test. An empty tag is any tag.
fn Book.field(self, tag: Str, passes: fn(Str) -> Bool) -> read Field? {
  @fields.first_where(field => (tag == "" or tag == field.tag) and passes(field.words))
}

fn Model.with_heading(self, tag: Str, heading: Text) -> List<Int> {
  forms = @forms(tag, heading)
  @books.keys().sorted().filter(id => @books[id].field(tag, text => forms.has(text)) is not none)
}

fn Model.searchable(self, ids: [Int]) -> List<Int> {
  ids.filter(id => @books[id].is_searchable() and @session.selected.has(@books[id].collection))
}

fn Model.random_query(edit self, depth: Int) -> Search {
  if depth == 0 or @rng.below(2) == 0 { return @random_term() }
  (first, second) = (@random_query(depth - 1), @random_query(depth - 1))
  match @rng.below(7) {
    0 => @negated(first)
    1 | 2 => joined(first, "AND", second)
    3 | 4 => joined(first, "OR", second)
    else => Search {
      ..joined(first, "AND", @negated(second)),
      sent: "({first.sent} NOT {second.sent})",
    }
  }
}

fn Search.as_part(self) -> Text {
  if @is_compound { "({@written})" } else { @written }
}

fn Model.negated(self, search: Search) -> Search {
  var matches = Map<Int, Evidence>()
  for id in @books.keys() {
    if search.matches.has(id) { continue }
    matches[id] = Evidence { reasons: ["it doesn't match {search.written}"], edits: @edits(id) }
  }

  Search {
    sent: "NOT {search.sent}",
    written: "NOT {search.as_part()}",
    sought: search.sought,
    matches,
  }
}

fn joined(first: Search, operator: Str, second: Search) -> Search {
  var matches = Map<Int, Evidence>()
  for id in combined(first.matches.keys(), operator, second.matches.keys()) {
    parts: List<Evidence> = [first, second].filter_map(part => copy part.matches.get(id))
    matches[id] = Evidence { reasons: parts.flat_map(part => part.reasons), edits: parts[0].edits }
  }

  Search {
    sent: "({first.sent} {operator} {second.sent})",
    written: "{first.as_part()} {operator} {second.as_part()}",
    is_compound: true,
    sought: first.sought + second.sought,
    matches,
  }
}

type Kind = heading | phrase | near(gap: Int)

// Returns every way to complete the readings' truncated words. A heading that further words may
// follow ends in "…".
fn Kind.completed(self, readings: [Text]) -> List<Text> {
  readings.flat_map(reading => {
    var texts: List<Text> = [""]
    for word in reading.words() {
      endings: List<Text> = if word == "a*" { ["a", "ab"] } else { [word.trim_suffix("*")] }
      texts = texts.flat_map(text => endings.map(ending => "{text} {ending}"))
    }

    is_open = self is :heading and reading.ends_with("*")
    texts.map(text => text.trim() + if is_open { "…" } else { "" })
  })
}

// Only NEAR uses `second`.
fn Kind.is_in(self, text: Str, first: Str, second: Str) -> Bool {
  match self {
    :heading if first.ends_with("…") => "{text} ".starts_with(first.replace("…", " "))
    :heading => text == first
    :phrase => has_phrase(text, first)
    :near(gap) => has_in_order(text, first, gap, second) or has_in_order(text, second, gap, first)
  }
}

fn Kind.is_any_in(self, text: Str, firsts: [Text], seconds: [Text]) -> Bool {
  firsts.any(first => seconds.any(second => @is_in(text, first, second)))
}

fn Model.random_span(edit self) -> Search {
  (one, other) = (@random_year(), @random_year())
  (low, high) = (min(one, other), max(one, other))
  (span, from, to) = match @rng.below(3) {
    0 => ("{low.zero_pad(4)}-", low, 10_000)
    1 => ("-{high.zero_pad(4)}", -1, high)
    else => ("{low.zero_pad(4)}-{high.zero_pad(4)}", low, high)
  }

  var matches = Map<Int, Evidence>()
  for id in @books.keys() {
    field = @book(id).field("year", text => text.to_int() is some(year) and from <= year <= to)
      else continue
    matches[id] = Evidence { reasons: ["year:{span} matches {field.quoted()}"], edits: @edits(id) }
  }

  (quote, typed) = (@pick(["", "\""]), span.replace("-", @pick(["-", "–"])))
  Search { sent: "year{@pick([":", "="])}{quote}{typed}{quote}", written: "year:{span}", matches }
}

fn Model.random_term(edit self) -> Search {
  if @rng.below(10) == 0 { return @random_span() }
  tag = @pick(["", "author", "subject", "title"])
  field = if tag == "" { "" } else { "{tag}:" }
  (first, second) = (@truncate_some(@random_typed(2)), @truncate_some(@random_typed(2)))
  gap = @rng.below(3)
  (kind, template) = match @rng.below(3) {
    0 if tag != "" => (Kind.heading, "{tag}=\"$0\"")
    1 => (Kind.near(gap), "{field}\"$0\" NEAR/{gap} \"$1\"")
    else => (Kind.phrase, "{field}\"$0\"")
  }

  sent = template.replace("$0", @spell(first)).replace("$1", @spell(second))
  as_read = if kind is :heading { apart(first) } else { first }
  written = template.replace("$0", as_read).replace("$1", second)
  (firsts, seconds) = (@stands_for(tag, kind, first), @stands_for(tag, kind, second))
  (plain_firsts, plain_seconds) = (kind.completed([apart(first)]), kind.completed([apart(second)]))
  own_firsts = kind.completed(both_readings(as_read)).filter(reading => firsts.has(reading))
  own_seconds = kind.completed(both_readings(second)).filter(reading => seconds.has(reading))
  var matches = Map<Int, Evidence>()
  for id in @books.keys() {
    book = @book(id)
    direct = book.field(tag, text => kind.is_any_in(text, plain_firsts, plain_seconds))
    rejoined = book.field(tag, text => kind.is_any_in(text, own_firsts, own_seconds))
    followed = book.field(tag, text => kind.is_any_in(text, firsts, seconds))
    quoted = direct?.quoted()
      else rejoined.map(found => "{found.quoted()} with apostrophes left out")
      else followed.map(found => "{found.quoted()} through a cross-reference")
      else continue
    matches[id] = Evidence { reasons: ["{written} matches {quoted}"], edits: @edits(id) }
  }

  sought = if kind is :near(_) { firsts + seconds } else { firsts }
  Search { sent, written, sought: sought.sorted(), matches }
}

fn combined(first: [Int], operator: Str, second: [Int]) -> List<Int> {
  match operator {
    "AND" => first.filter(id => second.has(id)).sorted()
    "NOT" => first.filter(id => not second.has(id)).sorted()
    else => (first + second.filter(id => not first.has(id))).sorted()
  }
}

// ## Sets and their stories

fn live_numbers(sets: [ModelSet]) -> List<Int> {
  List.filled_by(sets.size, at => at + 1).filter(number => not sets[number - 1].is_dropped)
}

fn ModelSet.count(self) -> Text { @members.size.with_noun("record", "records") }

fn ModelSet.describe(self) -> Text {
  var text = @origin
  for at, source in @sources { text = text.replace("${at}", "#{source}") }
  text
}

// Returns a set's number and those of the sets that it came from, by way of those that pass.
fn lineage(sets: [ModelSet], number: Int, passes: fn(ModelSet) -> Bool) -> List<Int> {
  var numbers: List<Int> = [number], at = 0
  while at < numbers.size {
    for source in sets[numbers[at] - 1].sources {
      if passes(sets[source - 1]) { _ = numbers.push_unique(source) }
    }

    at += 1
  }

  numbers.sorted()
}

fn is_same_step(sets: [ModelSet], first: Int, second: Int) -> Bool {
  (a, b) = (sets[first - 1], sets[second - 1])
  if a.origin != b.origin or a.basis != b.basis { return false }
  for at, source in a.sources {
    if not is_same_step(sets, source, b.sources[at]) { return false }
  }

  true
}

// Returns the sets that RECALL would add after `earlier` others, which are each step just once.
fn recalled(sets: [ModelSet], number: Int, earlier: Int) -> List<ModelSet> {
  behind = lineage(sets, number, _ => true)
  numbers =
    behind.filter(each => not behind.any(other => other < each and is_same_step(sets, other, each)))
  numbers.map(each => {
    set = sets[each - 1]
    ModelSet {
      ..set,
      sources: set.sources.map(source => {
        at = numbers.find_where(other => is_same_step(sets, other, source))
        earlier + 1 + (at else panic("every step is kept once"))
      }),
      is_dropped: each != number,
    }
  })
}

fn Model.story(self, number: Int, id: Int) -> Text {
  var text = ""
  for step in lineage(@session.sets, number, set => set.members.has(id)).reversed() {
    set = @session.sets[step - 1]
    text.add("* #{step} {set.describe()}\n")
    if set.evidence.get(id) is some(evidence) {
      for reason in evidence.reasons { text.add("* #{step}: {reason}\n") }
      if evidence.edits != @edits(id) { text.add("* #{step}: the record has changed since then\n") }
    }

    for source in set.sources {
      if not @session.sets[source - 1].members.has(id) {
        text.add("* #{step}: it isn't in #{source}\n")
      }
    }
  }

  "{text}OK record {id} in #{number}"
}

fn Model.expect_set(self, number: Int) {
  members = @session.sets[number - 1].members
  expect listed(@session.connection, "{number}") == members
  for id in members { expect @ask("EXPLAIN {number} {id}") == @story(number, id) }
  if @books.keys().first_where(id => not members.has(id)) is some(id) {
    expect @ask("EXPLAIN {number} {id}") == "ERR missing record {id} isn't in #{number}"
  }
}

// The first key on which the books differ decides, where the server sorts once for each key.
fn Model.sorts_before(self, keys: [Text], first: Int, second: Int) -> Bool {
  for key in keys {
    texts = [first, second].map(id => {
      Text(@book(id).fields.first_where(field => field.tag == key.trim_prefix("-"))?.words else "")
    })

    if texts[0] == texts[1] { continue }
    if texts.has("") { return texts[1] == "" }
    return (texts[0] < texts[1]) != key.starts_with("-")
  }

  false
}

// ## The steps

fn Model.write_book(edit self, id: Int) {
  (command, done) = if @books.has(id) { ("REPLACE", "replaced") } else { ("ADD", "added") }
  undone = if @books.has(id) and @kept(id) != id {
    ", no longer merged into {@kept(id)}"
  } else {
    ""
  }

  dates = List.filled_by(@rng.below(3), _ => @random_year().zero_pad(4))
  fields = List.filled_by(1 + @rng.below(4), _ => @random_field())
    + dates.map(year => Field { tag: "year", words: year, text: year })
  book = Book { collection: @pick(collections), fields, edits: (@books.get(id)?.edits else 0) + 1 }
  if @change("{command} {id} {book.tagged()}", is_valid: true, "OK {done} {id}{undone}") {
    @books[id] = book
  }
}

fn Model.withdraw(edit self, id: Int) {
  if not @change("WITHDRAW {id}", @books.has(id) and @kept(id) == id) { return }
  edit book = @books[id]
  if not book.is_withdrawn { book.edits += 1 }
  book.is_withdrawn = true
}

fn Model.merge(edit self, duplicate: Int, kept: Int) {
  fits = [duplicate, kept].all(id => @books.has(id) and @kept(id) == id)
    and duplicate != kept
    and not @books[kept].is_withdrawn
  if not @change("MERGE {duplicate} {kept}", fits) { return }
  edit book = @books[duplicate]
  book.edits += 1
  book.merged_into = kept
}

fn Model.agree_on_format(edit self) -> Text {
  format = @pick(["brief", "tagged", "json"])
  expect @ask("FORMAT {format}") == "OK {format}"
  format
}

fn Model.expect_books(edit self) {
  format = @agree_on_format()
  for id in @books.keys() {
    kept = @kept(id)
    ending = if kept == id { "" } else { " replaces {id}" }
    expect @ask("GET {id}") == "{@book(id).line(format, kept, kept)}OK record {kept}{ending}"
  }
}

fn Model.change_names(edit self) {
  reference = Reference { variant: @random_form(), preferred: @random_form() }
  (variant, name) = (apart(reference.variant.typed), apart(reference.preferred.typed))
  is_approver = @session.cataloger == "ann"
  if @preferred.get(variant) is some(was) {
    if not @change("RETRACT \"{variant}\" \"{was}\"", is_approver) { return }
    @preferred.swap_remove(variant)
    @approved.swap_remove(variant)
    return
  }

  proposal = "PROPOSE \"{@spell(variant)}\" \"{@spell(name)}\""
  _ = @ask(proposal)
  if @rng.below(4) == 0 { return }
  fits = variant != name and not @preferred.has(name) and not @preferred.values().has(variant)
  approval = "APPROVE \"{reference.variant.text}\" \"{reference.preferred.text}\""
  if @change(approval, fits and is_approver) {
    @preferred[variant] = name
    @approved[variant] = reference
  }
}

fn Model.select(edit self) {
  names = @pick(["books", "maps", "books maps"]).words().map(name => Text(name))
  exist =
    names.all(name => @books.any((_, book) => book.collection == name and book.is_searchable()))
  expect @ask("SELECT {names.join(" ")}").starts_with("OK") == exist
  if exist { @session.selected = names }
}

fn Model.make_sets(edit self, command: Str, made: [ModelSet]) {
  @session.sets.extend(made)
  members = made[made.size - 1].members
  expect @ask(command) == "OK #{@session.sets.size} {made[made.size - 1].count()}"
  expect listed(@session.connection, "{@session.sets.size}") == members
}

fn Model.basis(self, search: Search) -> Text {
  "{search.sought} after {@books.values().sum(book => book.edits)} changes"
}

fn Model.find(edit self) {
  search = @random_query(2)
  origin = "found in {@session.selected.join(" ")} by {search.written}"
  members = @searchable(search.matches.keys().sorted())
  set = ModelSet { origin, basis: @basis(search), members, evidence: search.matches }
  @make_sets("FIND {search.sent}", [set])
}

fn Model.narrow(edit self) {
  (number, search) = (@random_set(), @random_query(1))
  set = ModelSet {
    origin: "narrowed from $0 by {search.written}",
    sources: [number],
    basis: @basis(search),
    members: @session.sets[number - 1].members.filter(id => search.matches.has(id)),
    evidence: search.matches,
  }

  @make_sets("NARROW {number} {search.sent}", [set])
}

fn Model.sort(edit self) {
  number = @random_set()
  keys = List.filled_by(1 + @rng.below(3), _ => @pick(["", "-"]) + @pick(tags))
  var members = @session.sets[number - 1].members
  members.sort_with((a, b) => @sorts_before(keys, a, b))
  origin = "sorted from $0 by {keys.join(" ")}"
  @make_sets("SORT {number} {keys.join(" ")}", [ModelSet { origin, sources: [number], members }])
}

fn Model.combine(edit self) {
  (first, operator, second) = (@random_set(), @pick(["AND", "OR", "NOT"]), @random_set())
  members = combined(@session.sets[first - 1].members, operator, @session.sets[second - 1].members)
  set = ModelSet { origin: "combined as $0 {operator} $1", sources: [first, second], members }
  @make_sets("COMBINE {first} {operator} {second}", [set])
}

fn Model.drop(edit self) {
  number = @random_set()
  expect @ask("DROP {number}") == "OK dropped #{number}"
  @session.sets[number - 1].is_dropped = true
}

fn Model.show(edit self) {
  @expect_page(@random_set(), @rng.below(5), 1 + @rng.below(4))
}

fn Model.expect_page(edit self, number: Int, skipped: Int, count: Int) {
  format = @agree_on_format()
  members = @session.sets[number - 1].members
  page = members[min(skipped, members.size)..].first_items(count)
  lines = page.map(id => @book(id).line(format, id, @kept(id)))
  range = if page.is_empty() { "none" } else { "{skipped + 1}-{skipped + page.size}" }
  expect @ask("SHOW {number} {skipped + 1} {count}")
    == "{lines.join("")}OK {range} of {members.size}"
}

fn Model.use_saved_sets(edit self) {
  (name, number) = (@pick(["kept", "other"]), @random_set())
  key: (Text, Text) = (@session.cataloger else "", name)
  match @rng.below(5) {
    0 => if @change("FORGET {name}", @saved.has(key)) { @saved.swap_remove(key) }
    1 | 2 => if @change("SAVE {number} {name}", not @saved.has(key)) {
      @saved[key] = copy @session.sets[..number]
    }
    else => if @saved.get(key) is some(sets) {
      @make_sets("RECALL {name}", recalled(sets, sets.size, @session.sets.size))
    } else {
      _ = @change("RECALL {name}", is_valid: false)
    }
  }
}

// A name form is spelled as it was approved, and any other heading as its first book has it.
fn Model.shown(self, tag: Str, heading: Text, book: Book) -> Text {
  variants = @forms(tag, heading)[1..].sorted()
  if variants.has(heading) {
    reference = @approved[heading]
    return "\"{reference.variant.text}\" see \"{reference.preferred.text}\""
  }

  if variants.first() is some(variant) { return "\"{@approved[variant].preferred.text}\"" }
  field = book.field(tag, words => words == heading) else panic("the book has the heading")
  "\"{field.text}\""
}

fn Model.browse(edit self) {
  (tag, direction, place) = (@pick(tags), @pick(["", "AFTER", "BEFORE"]), @random_text(2))
  in_books = @books.values().flat_map(book => book.fields.map(field => field.words))
  var lines = List<Text>()
  for heading in Set.of(in_books + @preferred.keys() + @preferred.values()).keys().sorted() {
    ids = @searchable(@with_heading(tag, heading))
    is_ahead = match direction {
      "AFTER" => heading > place
      "BEFORE" => heading < place
      else => heading >= place
    }

    if ids.is_empty() or not is_ahead { continue }
    lines.push("* {ids.size} {@shown(tag, heading, @books[ids[0]])}")
  }

  page = if direction == "BEFORE" { lines.last_items(4) } else { lines.first_items(4) }
  reply = @ask("BROWSE {tag} {direction} \"{place}\" 4")
  expect reply.starts_with(page.map(line => "{line}\n").join("") + "OK {page.size} heading")
}

fn Model.take_step(edit self) {
  if @rng.below(3) == 0 {
    next = @rng.below(@others.size)
    swap(edit @session, edit @others[next])
  }

  if @session.selected.is_empty() { return @select() }
  if live_numbers(@session.sets).is_empty() { return @find() }
  id = 1 + @rng.below(10)
  match @rng.below(25) {
    0..=2 => @write_book(id)
    3 => @withdraw(id)
    4..=6 => @change_names()
    7 => @select()
    8 => @browse()
    9..=11 => @find()
    12 => @narrow()
    13 | 14 => @sort()
    15 | 16 => @combine()
    17 => @drop()
    18 => @show()
    19 | 20 => @merge(id, 1 + @rng.below(10))
    21 => @expect_books()
    else => @use_saved_sets()
  }
}

// However the catalog has changed, the session has just its own sets, and can explain them.
fn Model.expect_session(edit self) {
  var lines = List<Text>()
  for number in live_numbers(@session.sets) {
    @expect_set(number)
    @expect_page(number, 0, 100)
    set = @session.sets[number - 1]
    lines.push("* #{number} {set.count()} {set.describe()}\n")
  }

  expect @ask("SETS") == list_of_sets(lines)
}

fn Model.expect_saved_sets(edit self, cataloger: Text) {
  @session = Session { connection: "{cataloger} later", cataloger }
  sign_in(@session.connection, cataloger)
  var lines = List<Text>()
  for key in @saved.keys().filter(key => key.0 == cataloger).sorted() {
    sets = @saved[key]
    @make_sets("RECALL {key.1}", recalled(sets, sets.size, @session.sets.size))
    lines.push("* {key.1} {sets[sets.size - 1].count()}\n")
  }

  expect @ask("SAVED") == list_of_sets(lines)
  @expect_session()
}

fn list_of_sets(lines: [Text]) -> Text {
  "{lines.join("")}OK {lines.size.with_noun("set", "sets")}"
}

test "the server agrees with a plain model" (seed: u32) with scenarios {
  set_time_limit(120s)
  with_server(() => {
    for (connection, name) in [("ann", "ann"), ("ann too", "ann"), ("bo", "bo")] {
      sign_in(connection, name)
    }

    var model = Model {
      rng: random.new(seed),
      session: Session { connection: "ann", cataloger: "ann" },
      others: [
        Session { connection: "ann too", cataloger: "ann" },
        Session { connection: "bo", cataloger: "bo" },
        Session { connection: "visitor" },
      ],
    }

    for id in 1..=8 { model.write_book(id) }
    for _ in 0..230 { model.take_step() }
    for session in model.others + [model.session] {
      model.session = session
      model.expect_session()
    }

    power_loss()
    start([])
    for cataloger in ["ann", "bo"] { model.expect_saved_sets(cataloger) }
    model.expect_books()
  })
}
