import ./tests/helpers { Files, day, scene }

test "the root is a parent with no key or value" {
  files = Files.new()
  expect files.has(root) and files.get(root) is none and files.place_of(root) is none
  expect files.find_path([]) == root and files.path_of(root) == [] and files.size == 0
}

test "a refusal says what's in the way" {
  expect "{Refusal.no_such_parcel}" == "the parcel isn't in the trash"
  expect "{Refusal.no_such_parent}" == "the parent doesn't exist"
  expect "{Refusal.parent_in_trash(ParcelId { number: 2 })}"
    == "the parent is in the trash, in parcel 2"
  expect "{Refusal.key_taken(EntryId { number: 3 })}" == "entry 3 already has that key"
}

test "by default each entry weighs one" {
  var s = scene()
  s.files.insert(s.docs, "memo", 40)
  s.files.remove(s.docs, day(1))
  expect s.files.parcels().map(parcel => parcel.weight) == [1, 2] and s.files.trash_weight() == 3
}
