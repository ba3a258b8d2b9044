// Lists a field's headings in alphabetical order, with the cross-references among them.
import ./catalog { Catalog }
import ./filing { Cursor }
import ./members { Members }
import ./names { Names }
import ./record { Label, RecordId, Tag }
import ./tokens { quote }
import ./words { Key, key_of }

// The headings of one field in some collections.
pub data Headings { catalog: read Catalog, names: read Names, collections: [Label], tag: Tag }

// Returns a line for each of the `count` headings that are nearest to the cursor, in alphabetical
// order whichever way it faces. A line begins with the number of records that a search for the
// heading would find, and a name form that would find none isn't listed.
pub fn Headings.page(self, start: Cursor, count: Size) -> List<Text> {
  var lines = List<Text>(), cursor = start, heading = @next_heading(start), tally = NameTally(self)
  while lines.size < count {
    form = if @tag.holds_names() { @names.next_form(cursor) } else { none }
    key = cursor.nearest([heading, form].filter_map(next => next)) else break
    if key != form {
      lines.push(@heading_line(key))
    } else if tally.count(key) > 0 {
      text = @names.describe_form(key) else panic("the form came from a cross-reference")
      lines.push("{tally.count(key)} {text}")
    }

    cursor = cursor.past(key)
    if key == heading { heading = @next_heading(cursor) }
  }

  if start.direction is :before { lines.reversed() } else { lines }
}

fn Headings.next_heading(self, cursor: Cursor) -> Key? {
  keys = @collections.filter_map(collection => @catalog.next_heading(collection, @tag, cursor))
  cursor.nearest(keys)
}

// This is for a heading that some record has, and that isn't a name form.
fn Headings.heading_line(self, key: Key) -> Text {
  records = @records_under([key])
  fields = @catalog.member(records.ids[0]).record.fields
  field = fields.first_where(each => each.tag == @tag and key_of(each.text) == key)
    else panic("the index lists a record under its own headings")
  "{records.size()} {quote(field.text)}"
}

fn Headings.records_under(self, keys: [Key]) -> Members {
  Members.of(keys.flat_map(key => {
    @collections.flat_map(collection => @catalog.ids_with_heading(collection, @tag, key))
  }))
}

// Counts the records of the names that a page comes to. Looking up each form in each collection is
// quickest for a few names, but a page may pass thousands that have no records. So once the lookups
// would cost more than reading all the headings, this does that instead, and counts every name.
type NameTally {
  headings: read Headings,
  lookups_left: Int,
  counts: Map<Key, Size> = Map(),  // by preferred form
  is_complete: Bool = false,
}

fn NameTally.new(headings: Headings) -> NameTally {
  total = headings.collections.sum(each => headings.catalog.count_headings(each, headings.tag))
  NameTally { headings, lookups_left: total }
}

fn NameTally.count(edit self, form: Key) -> Size {
  name = @headings.names.preferred_key(form)
  if not @is_complete and not @counts.has(name) {
    forms = @headings.names.all_forms(name)
    @lookups_left -= forms.size * @headings.collections.size
    if @lookups_left >= 0 {
      @counts[name] = @headings.records_under(forms).size()
    } else {
      @counts = @headings.count_every_name()
      @is_complete = true
    }
  }

  @counts.get(name) else 0
}

// Leaves out the names that have no records.
fn Headings.count_every_name(self) -> Map<Key, Size> {
  var ids = Map<Key, List<RecordId>>()
  for collection in @collections {
    @catalog.each_heading(collection, @tag, (key, id) => {
      if @names.is_approved(key) { ids.get_or_insert(@names.preferred_key(key), []).push(id) }
    })
  }

  Map.of_pairs(ids.map((name, listed) => (name, Members.of(listed).size())))
}
