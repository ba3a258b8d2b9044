import server/scenarios
import ./catalog { Entry }
import ./scenes { dialogue, sign_in, with_server }

test "a record is sent in the first format that both sides know" with scenarios {
  with_server(() => {
    sign_in("ann")
    dialogue("""
      ann> ADD 7 books title="The \\"Lost\\" Years" author="Doe, J." author=Roe
      OK added 7
      ann> GET 7
      ERR format agree on one with FORMAT first
      ann> FORMAT marc21 Brief json
      OK brief
      ann> GET 7
      * 7 Doe, J. / The "Lost" Years / -
      OK record 7
      ann> FORMAT tagged
      OK tagged
      ann> FORMAT marc21
      ERR format the formats are brief, tagged, json
      ann> GET 7
      * 7 books title="The \\"Lost\\" Years" author="Doe, J." author="Roe"
      OK record 7
      ann> GET 8
      ERR missing there is no record 8
      """)
  })
}

test "JSON keeps the fields apart and in order" {
  fields: List<record.Field> = [
    record.Field { tag: :title, text: `"Ça"` },
    record.Field { tag: :year, text: "1999" },
  ]
  entry = Entry {
    record: Record { collection: "books", fields },
    version: 1,
    is_withdrawn_or_merged: false,
  }

  expect Format.json.line(7, Kept { id: 7, entry })
    == `{"id":7,"withdrawn":false,"collection":"books","fields":[{"tag":"title","text":"\"Ça\""},{"tag":"year","text":"1999"}]}`
}
