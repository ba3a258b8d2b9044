// The commands, and how a line is read as one. README.md describes them.
import ./filing { Cursor, Direction }
import ./members { Operator }
import ./names { Reference, read_form }
import ./query { Query }
import ./query_text { read_query }
import ./record { Field, Label, Record, RecordId, Tag }
import ./rejection { Rejection }
import ./sets { SetNumber }
import ./sorting { SortKey }
import ./tokens { Tokens, expected }
import ./words { key_of }

const max_page_size = 100
const default_page_size = 20

pub type Position = Int where it >= 1
pub type PageSize = Int where 1 <= it <= max_page_size

pub type Command =
  | login(token: Text)
  | format(offered: List<Text>)
  | collections
  | select(List<Label>)
  | browse(Tag, Cursor, count: PageSize)
  | find(Query)
  | narrow(SetNumber, Query)
  | combine(SetNumber, Operator, SetNumber)
  | sort(SetNumber, List<SortKey>)
  | show(SetNumber, start: Position, count: PageSize)
  | explain(SetNumber, RecordId)
  | sets
  | drop(SetNumber)
  | save(SetNumber, name: Label)
  | saved
  | recall(name: Label)
  | forget(name: Label)
  | get(RecordId)
  | add(RecordId, Record)
  | replace(RecordId, Record)
  | withdraw(RecordId)
  | merge(duplicate: RecordId, kept: RecordId)
  | propose(Reference)
  | proposals
  | approve(Reference)
  | retract(Reference)
  | quit

pub fn parse(line: [u8]) -> Command {
  var input = Tokens(line.utf8() else fail expected("UTF-8"))
  command = read_command(edit input)
  if not input.is_at_end() { fail expected("the end of the line") }
  command
}

fn read_command(edit input: Tokens) -> Command {
  match input.text("a command").upper_ascii() {
    "LOGIN" => :login(input.text("a token"))
    "FORMAT" => :format(read_list(edit input, rest => rest.text("a format")))
    "COLLECTIONS" => :collections
    "SELECT" => :select(read_list(edit input, read_label))
    "BROWSE" =>
      :browse(read_heading_tag(edit input), read_cursor(edit input), read_page_size(edit input))
    "FIND" => :find(read_query(edit input))
    "NARROW" => :narrow(read_set(edit input), read_query(edit input))
    "COMBINE" => :combine(read_set(edit input), read_operator(edit input), read_set(edit input))
    "SORT" => :sort(read_set(edit input), read_list(edit input, read_sort_key))
    "SHOW" => :show(read_set(edit input), read_position(edit input), read_page_size(edit input))
    "EXPLAIN" => :explain(read_set(edit input), read_id(edit input))
    "SETS" => :sets
    "DROP" => :drop(read_set(edit input))
    "SAVE" => :save(read_set(edit input), read_label(edit input))
    "SAVED" => :saved
    "RECALL" => :recall(read_label(edit input))
    "FORGET" => :forget(read_label(edit input))
    "GET" => :get(read_id(edit input))
    "ADD" => :add(read_id(edit input), read_record(edit input))
    "REPLACE" => :replace(read_id(edit input), read_record(edit input))
    "WITHDRAW" => :withdraw(read_id(edit input))
    "MERGE" => :merge(read_id(edit input), read_id(edit input))
    "PROPOSE" => :propose(read_reference(edit input))
    "PROPOSALS" => :proposals
    "APPROVE" => :approve(read_reference(edit input))
    "RETRACT" => :retract(read_reference(edit input))
    "QUIT" => :quit
    else => fail Rejection(:unknown, "there is no such command")
  }
}

fn read_set(edit input: Tokens) -> SetNumber {
  input.value("a set's number", text => SetNumber.of(try text.trim_prefix("#").to_int()))
}

fn read_operator(edit input: Tokens) -> Operator {
  for operator in Operator.all {
    if input.eat(operator.keyword) { return operator }
  }

  fail expected("AND, OR or NOT")
}

fn read_sort_key(edit input: Tokens) -> SortKey {
  input.value("a field's name, with - before it to reverse the order", text => {
    tag = try Tag.from_name(text.trim_prefix("-").lower_ascii())
    SortKey { tag, is_descending: text.starts_with("-") }
  })
}

fn read_position(edit input: Tokens) -> Position {
  if input.is_at_end() { return 1 }
  input.value("a position, counting from 1", text => Position.of(try text.to_int()))
}

fn read_page_size(edit input: Tokens) -> PageSize {
  if input.is_at_end() { return default_page_size }
  input.value("a count from 1 to {max_page_size}", text => PageSize.of(try text.to_int()))
}

fn read_id(edit input: Tokens) -> RecordId {
  input.value("a record number", text => RecordId.of(try text.to_int()))
}

fn read_label(edit input: Tokens) -> Label {
  input.value("a name of up to 64 letters, digits and -_.", text => Label.of(text.lower_ascii()))
}

fn read_tag(edit input: Tokens) -> Tag {
  input.value("a field's name", text => Tag.from_name(text.lower_ascii()))
}

fn read_heading_tag(edit input: Tokens) -> Tag {
  tag = read_tag(edit input)
  if not tag.has_headings() { fail expected("a field that has headings") }
  tag
}

fn read_cursor(edit input: Tokens) -> Cursor {
  if input.is_at_end() { return Cursor { direction: :from, key: "" } }
  direction: Direction = if input.eat("AFTER") {
    :after
  } else if input.eat("BEFORE") {
    :before
  } else {
    :from
  }

  Cursor { direction, key: key_of(input.text("a heading, or the start of one")) }
}

fn read_record(edit input: Tokens) -> Record {
  collection = read_label(edit input)
  Record { collection, fields: read_list(edit input, read_field) }
}

fn read_field(edit input: Tokens) -> Field {
  tag = read_tag(edit input)
  if not input.eat("=") { fail expected("= after {tag.name}") }
  text = input.text("the field's text")
  if not record.is_valid_text(tag, text) {
    fail expected(
      if tag is :year {
        "a year of four digits"
      } else {
        "a text of 1 to {record.max_field_size} bytes"
      }
    )
  }

  Field { tag, text }
}

fn read_reference(edit input: Tokens) -> Reference {
  Reference { variant: read_form(edit input), preferred: read_form(edit input) }
}

// Reads one or more items, up to the end of the line.
fn read_list<T: Owned>(
  edit input: Tokens,
  read_item: fn(edit Tokens) -> T fails Rejection,
) -> List<T> {
  var items: List<T> = [read_item(edit input)]
  while not input.is_at_end() { items.push(read_item(edit input)) }
  items
}
