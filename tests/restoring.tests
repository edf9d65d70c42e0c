import trashmap { EntryId, IfKeyTaken, numbered, root }
import ./helpers { Files, day, remove_on, scene }

test "a restore brings back what was removed with the parent, and not what was removed earlier" {
  var files = Files.new()
  docs = files.insert(root, "docs", 1)
  plan = files.insert(docs, "plan", 2)
  scrap = files.insert(docs, "scrap", 3)
  earlier = remove_on(edit files, scrap, 0)
  later = remove_on(edit files, docs, 0)

  expect files.restore(earlier) fails :parent_in_trash(holder) and holder == later
  expect files.restore(later) == docs
  expect files.find_path(["docs", "plan"]) == plan and files.get(plan) == 2 and files.size == 2
  expect files.children(docs) == [plan] and files.parcel_of(scrap) == earlier

  expect files.restore(earlier) == scrap and files.path_of(scrap) == ["docs", "scrap"]
}

test "a restore never overwrites the entry that has reused its key" {
  var files = Files.new()
  first = files.insert(root, "a", 1)
  parcel = remove_on(edit files, first, 0)
  second = files.insert(root, "a", 2)

  before = copy files
  expect files.restore(parcel) fails :key_taken(holder) and holder == second
  expect files == before

  files.remove(second, day(1))
  expect files.restore(parcel) == first and files.get(first) == 1
}

test "a new entry with the old parent's key isn't the parent" {
  var files = Files.new()
  docs = files.insert(root, "docs", 1)
  plan = files.insert(docs, "plan", 2)
  parcel = remove_on(edit files, plan, 0)
  files.remove(docs, day(1))
  files.insert(root, "docs", 3)

  expect files.restore(parcel) fails :parent_in_trash(_)
}

test "a parcel follows a parent that was restored somewhere else" {
  var files = Files.new()
  archive = files.insert(root, "archive", 0)
  docs = files.insert(root, "docs", 1)
  plan = files.insert(docs, "plan", 2)
  earlier = remove_on(edit files, plan, 0)
  later = remove_on(edit files, docs, 1)

  files.restore_to(later, archive, "2026")
  files.restore(earlier)
  expect files.path_of(plan) == ["archive", "2026", "plan"]
}

test "a parcel can't be restored inside itself" {
  var files = Files.new()
  docs = files.insert(root, "docs", 1)
  plan = files.insert(docs, "plan", 2)
  parcel = remove_on(edit files, docs, 0)

  expect files.restore_to(parcel, each(docs, plan), "x") fails :parent_in_trash(_)
}

test "a parcel's id is used up by a restore, even if the entry is removed again" {
  var files = Files.new()
  id = files.insert(root, "a", 1)
  first = remove_on(edit files, id, 0)
  files.restore(first)
  second = remove_on(edit files, id, 0)

  expect files.restore(first) fails :no_such_parcel
  expect files.parcel_of(id) == second
}

test "a parcel that can go home is neither renamed nor relocated" {
  var s = scene()
  s.files.restore(
    s.parcel,
    :relocate(s.archive),
    each(IfKeyTaken<Text>.rename("x"), :relocate(root)),
  )
  expect s.files.path_of(s.plan) == ["docs", "plan"]
}

test "a parcel whose key is taken is renamed or relocated as asked" {
  var s = scene()
  holder = s.files.insert(s.docs, "plan", 4)
  var other = copy s.files

  s.files.restore(s.parcel, if_key_taken: :rename("old plan"))
  expect s.files.path_of(s.plan) == ["docs", "old plan"] and s.files.find(s.docs, "plan") == holder

  other.restore(s.parcel, if_key_taken: :relocate(s.archive))
  expect other.path_of(s.plan) == ["archive", "plan"] and other.find(s.docs, "plan") == holder
}

test "a restore is refused if its second choice is taken too" {
  var s = scene()
  s.files.insert(s.docs, "plan", 4)
  sibling = s.files.insert(s.docs, "old plan", 5)
  archived = s.files.insert(s.archive, "plan", 6)

  expect s.files.restore(s.parcel, if_key_taken: :rename("old plan")) fails :key_taken(a)
    and a == sibling
  expect s.files.restore(s.parcel, if_key_taken: :relocate(s.archive)) fails :key_taken(b)
    and b == archived
}

test "numbering takes the first number that no live entry has" {
  var s = scene()
  for key in ["plan", "plan (1)", "plan (3)"] { s.files.insert(s.docs, key, 0) }
  s.files.remove(s.files.insert(s.docs, "plan (2)", 0), day(0))

  s.files.restore(s.parcel, if_key_taken: :rename_by(numbered))
  expect s.files.path_of(s.plan) == ["docs", "plan (2)"]
}

test "numbering adds to a key that ends in a number already" {
  var files = Files.new()
  parcel = remove_on(edit files, files.insert(root, "a (1)", 0), 0)
  files.insert(root, "a (1)", 0)

  id = files.restore(parcel, if_key_taken: :rename_by(numbered))
  expect files.path_of(id) == ["a (1) (1)"]
}

fn with_primes(key: Text, number: Int) -> Text { key + "'".repeat(number - 1) }

test "renaming finds a key even if every sibling has one of its candidates" {
  var s = scene()
  for key in ["plan", "plan'", "plan''"] { s.files.insert(s.docs, key, 0) }

  s.files.restore(s.parcel, if_key_taken: :rename_by(with_primes))
  expect s.files.path_of(s.plan) == ["docs", "plan'''"]
}

fn unchanged(key: Text, _number: Int) -> Text { key }

test "a renaming function that only repeats itself ends in a refusal" {
  var s = scene()
  s.files.insert(s.docs, "plan", 4)
  expect s.files.restore(s.parcel, if_key_taken: :rename_by(unchanged)) fails :key_taken(_)
}

test "a parcel whose parent is gone is relocated as asked, but only to a live parent" {
  var s = scene()
  s.files.remove(s.docs, day(1))

  expect s.files.restore(s.parcel, if_key_taken: :relocate(s.archive)) fails :parent_in_trash(_)
  expect s.files.restore(s.parcel, :relocate(EntryId { number: 99 })) fails :no_such_parent
  s.files.restore(s.parcel, if_parent_gone: :relocate(s.archive))
  expect s.files.path_of(s.plan) == ["archive", "plan"]
}

test "a relocated parcel's key is checked under its new parent" {
  var s = scene()
  s.files.remove(s.docs, day(1))
  s.files.insert(s.archive, "plan", 4)

  expect s.files.restore(s.parcel, :relocate(s.archive)) fails :key_taken(_)
  s.files.restore(s.parcel, :relocate(s.archive), :rename_by(numbered))
  expect s.files.path_of(s.plan) == ["archive", "plan (1)"]
}

test "a parcel is relocated twice if its parent is gone, and then its key is taken" {
  var files = Files.new()
  docs = files.insert(root, "docs", 0)
  inbox = files.insert(root, "inbox", 0)
  attic = files.insert(root, "attic", 0)
  plan = files.insert(docs, "plan", 0)
  files.insert(inbox, "plan", 0)
  first = remove_on(edit files, plan, 0)
  second = remove_on(edit files, docs, 0)
  var no_attic = copy files

  files.restore(first, :relocate(inbox), :relocate(attic))
  expect files.path_of(plan) == ["attic", "plan"] and files.parcel_of(docs) == second

  third = remove_on(edit no_attic, attic, 0)
  expect no_attic.restore(first, :relocate(inbox), :relocate(attic)) fails :parent_in_trash(holder)
    and holder == third
  expect no_attic.parcels().map(parcel => parcel.id.number) == [1, 2, 3]
}
