// The formats in which a session may get its records. Each writes a record as one line.
import json
import ./record { Record, RecordId, Tag }
import ./rejection { Rejection }
import ./tokens { quote }

pub type Format = brief | tagged | json

// Picks the first of the client's formats that the server has.
pub fn agree(offered: [Text]) -> Format {
  for name in offered {
    if Format.from_name(name.lower_ascii()) is some(format) { return format }
  }

  names = Format.all.map(format => format.name).join(", ")
  fail Rejection(:format, "the formats are {names}")
}

pub fn Format.line(self, id: RecordId, record: Record) -> Text {
  match self {
    :brief => brief_line(id, record)
    :tagged => tagged_line(id, record)
    :json => json_line(id, record)
  }
}

fn brief_line(id: RecordId, record: Record) -> Text {
  parts = [Tag.author, :title, :year].map(tag => record.first_text(tag) else "-")
  "{id} {parts.join(" / ")}"
}

// This is the form that ADD takes.
fn tagged_line(id: RecordId, record: Record) -> Text {
  fields = record.fields.map(field => "{field.tag.name}={quote(field.text)}")
  "{id} {record.collection} {fields.join(" ")}"
}

fn json_line(id: RecordId, record: Record) -> Text {
  json.object()
    .put("id", id)
    .put("collection", record.collection)
    .put("fields", record.fields)
    .finish()
}
