// The formats in which a session may get its records. Each writes a record as one line.
import json
import ./merges { Kept }
import ./record { Record, RecordId, Tag }
import ./rejection { Rejection }

pub type Format = brief | tagged | json

// Picks the first of the client's formats that the server has.
pub fn agree(offered: [Text]) -> Format {
  for name in offered {
    if Format.from_name(name.lower_ascii()) is some(format) { return format }
  }

  names = Format.all.map(format => format.name).join(", ")
  fail Rejection(:format, "the formats are {names}")
}

// Writes the kept record under the number `id`, and names that record if the number isn't its own.
pub fn Format.line(self, id: RecordId, kept: Kept) -> Text {
  var number = "{id}"
  if kept.id != id { number.add(" (merged into {kept.id})") }
  if kept.entry.is_withdrawn() { number.add(" (withdrawn)") }
  match self {
    :brief => "{number} {brief_text(kept.entry.record)}"
    :tagged => "{number} {tagged_text(kept.entry.record)}"
    :json => json_text(id, kept)
  }
}

fn brief_text(record: Record) -> Text {
  [Tag.author, :title, :year].map(tag => record.first_text(tag) else "-").join(" / ")
}

// This is the form that ADD and REPLACE take.
fn tagged_text(record: Record) -> Text {
  "{record.collection} {record.fields.map(field => field.describe()).join(" ")}"
}

fn json_text(id: RecordId, kept: Kept) -> Text {
  var object = json.object().put("id", id).put("withdrawn", kept.entry.is_withdrawn())
  if kept.id != id { object = object.put("merged_into", kept.id) }
  object
    .put("collection", kept.entry.record.collection)
    .put("fields", kept.entry.record.fields)
    .finish()
}
