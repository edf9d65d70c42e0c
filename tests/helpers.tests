// What the other test files share.
import trashmap { EntryId, ParcelId, TrashMap, root }

pub type Files = TrashMap<Text, Int>

pub fn entry(number: Int) -> EntryId { EntryId { number } }
pub fn parcel(number: Int) -> ParcelId { ParcelId { number } }
pub fn day(number: Int) -> Moment { Moment.epoch() + 24h * number }
pub fn own_weight(value: Int) -> Size { value }

// Removes an entry that the test knows is live.
pub fn remove_on<K: Key + Copy + Owned, V: Owned>(
  edit map: TrashMap<K, V>,
  id: EntryId,
  day_number: Int,
) -> ParcelId {
  map.remove(id, day(day_number)) else panic("the entry should be live")
}

// The keys of the parcels in the trash, oldest first.
pub fn keys_left(files: Files) -> List<Text> { files.parcels().map(left => left.origin.key) }

// Replaces a map with what its save loads as, and checks that this saves as the same bytes.
pub fn reload(edit files: Files) {
  saved = files.save()
  files = Files.load(saved, own_weight)
  expect files.save() == saved
}

// docs/plan is in the trash, and archive is empty.
pub data Scene { files: Files, docs: EntryId, archive: EntryId, plan: EntryId, parcel: ParcelId }

pub fn scene() -> Scene {
  var files = Files.new()
  docs = files.insert(root, "docs", 1)
  archive = files.insert(root, "archive", 2)
  plan = files.insert(docs, "plan", 3)
  parcel = remove_on(edit files, plan, 0)
  Scene { files, docs, archive, plan, parcel }
}
