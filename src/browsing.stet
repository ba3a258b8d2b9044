// Lists a field's headings in alphabetical order, with the cross-references among them.
import ./catalog { Catalog }
import ./filing { Cursor }
import ./members { Members }
import ./names { Names }
import ./record { Label, Tag }
import ./tokens { quote }
import ./words { Key, key_of }

// The headings of one field in some collections.
pub data Headings { catalog: read Catalog, names: read Names, collections: [Label], tag: Tag }

// Returns a line for each of the `count` headings that are nearest to the cursor, in alphabetical
// order whichever way it faces.
pub fn Headings.page(self, start: Cursor, count: Size) -> List<Text> {
  var lines = List<Text>(), cursor = start
  while lines.size < count {
    key = @next_key(cursor) else break
    if @line(key) is some(line) { lines.push(line) }
    cursor = cursor.past(key)
  }

  if start.direction is :before { lines.reversed() } else { lines }
}

fn Headings.next_key(self, cursor: Cursor) -> Key? {
  var keys = @collections.filter_map(collection => @catalog.next_heading(collection, @tag, cursor))
  if @tag.holds_names() and @names.next_form(cursor) is some(form) { keys.push(form) }
  cursor.nearest(keys)
}

// The line begins with the number of records that a search for the heading would find. A name form
// that would find none isn't listed.
fn Headings.line(self, key: Key) -> Text? {
  forms: List<Key> = if @tag.holds_names() { @names.all_forms(key) } else { [key] }
  records = Members.of(forms.flat_map(form => {
    @collections.flat_map(collection => @catalog.ids_with_heading(collection, @tag, form))
  }))

  first = try records.ids.first()
  if @tag.holds_names() and @names.describe_form(key) is some(text) {
    return "{records.size()} {text}"
  }

  fields = @catalog.member(first).record.fields
  field = fields.first_where(each => each.tag == @tag and key_of(each.text) == key)
    else panic("the index lists a record under its own headings")
  "{records.size()} {quote(field.text)}"
}
