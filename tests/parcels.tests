import trashmap { ParcelId, root }
import ./helpers { Files, day, remove_on, scene }

test "the trash is listed by time of removal, and ties by order of removal" {
  var files = Files.new()
  for (key, day_number) in [("a", 5), ("b", 2), ("c", 5), ("d", -1), ("e", 2)] {
    files.remove(files.insert(root, key, 0), day(day_number))
  }

  expect files.parcels().map(parcel => parcel.origin.key) == ["d", "b", "e", "a", "c"]
  files.restore(files.parcels()[1].id)
  expect files.parcels().map(parcel => parcel.origin.key) == ["d", "e", "a", "c"]
}

test "a parcel's contents can be seen without restoring it" {
  var s = scene()
  memo = s.files.insert(s.docs, "memo", 4)
  parcel = remove_on(edit s.files, s.docs, 1)

  entries = s.files.contents(parcel) else panic("the parcel should be in the trash")
  expect entries.map(entry => entry.id) == [s.docs, memo]
  expect entries.map(entry => entry.place.parent) == [root, s.docs]
  expect entries.map(entry => "{entry.place.key}={entry.value}") == ["docs=1", "memo=4"]
  expect s.files.contents(ParcelId { number: 99 }) is none
}
