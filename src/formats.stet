// The formats in which a session may get its records. Each writes a record as one line.
import json
import ./catalog { Entry }
import ./record { Record, RecordId, Tag }
import ./rejection { Rejection }

pub type Format = brief | tagged | json

// Picks the first of the client's formats that the server has.
pub fn agree(offered: [Text]) -> Format {
  for name in offered {
    if Format.from_name(name.lower_ascii()) is some(format) { return format }
  }

  names = Format.all.map(format => format.name).join(", ")
  fail Rejection(:format, "the formats are {names}")
}

pub fn Format.line(self, id: RecordId, entry: Entry) -> Text {
  number = if entry.is_withdrawn { "{id} (withdrawn)" } else { "{id}" }
  match self {
    :brief => "{number} {brief_text(entry.record)}"
    :tagged => "{number} {tagged_text(entry.record)}"
    :json => json_text(id, entry)
  }
}

fn brief_text(record: Record) -> Text {
  [Tag.author, :title, :year].map(tag => record.first_text(tag) else "-").join(" / ")
}

// This is the form that ADD and REPLACE take.
fn tagged_text(record: Record) -> Text {
  "{record.collection} {record.fields.map(field => field.describe()).join(" ")}"
}

fn json_text(id: RecordId, entry: Entry) -> Text {
  json.object()
    .put("id", id)
    .put("withdrawn", entry.is_withdrawn)
    .put("collection", entry.record.collection)
    .put("fields", entry.record.fields)
    .finish()
}
