// Writes saves as README.md describes them, with none of the package's code.
import bytes

pub type Row = (Int, Int, List<u8>, List<u8>)
pub type Bundle = (Int, Int, i128, Row, List<Row>)

pub fn row(id: Int, parent: Int, key: Text) -> Row {
  (id, parent, bytes.encode(key), bytes.encode(1))
}

pub fn bundle(
  id: Int,
  top: Row,
  under: List<Row> = [],
  weight: i128 = 1,
  micros: Int = 0,
) -> Bundle {
  (id, micros, weight, top, under)
}

pub fn written(
  live: List<Row> = [],
  trash: List<Bundle> = [],
  next_entry: Int = 10,
  next_parcel: Int = 5,
) -> List<u8> {
  concat(["trashmap\0", [1], bytes.encode((next_entry, next_parcel, live, trash))])
}
