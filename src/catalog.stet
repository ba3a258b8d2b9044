// The stored records.
import server/store
import ./record { Record, RecordId }
import ./rejection { Rejection }

pub type Catalog { records: store.Table<RecordId, Record> = store.Table() }

pub Catalog is store.Tables

pub fn Catalog.new() -> Catalog { Catalog {} }

pub fn Catalog.get(self, id: RecordId) -> Record {
  @records.get(id) else fail Rejection(:missing, "there is no record {id}")
}

pub fn Catalog.add(edit self, id: RecordId, record: Record) {
  if @records.has(id) { fail Rejection(:exists, "there is already a record {id}") }
  @records.insert(id, record)
}
