import trashmap { EntryId, Place, root }
import ./helpers { Files, day, own_weight, remove_on }

test "a removal hides an entry and everything under it from every lookup" {
  var files = Files.new()
  docs = files.insert(root, "docs", 1)
  plan = files.insert(docs, "plan", 2)
  draft = files.insert(plan, "draft", 3)
  other = files.insert(root, "other", 4)
  parcel = remove_on(edit files, docs, 5)

  for id in [docs, plan, draft] {
    expect not files.has(id) and files.get(id) is none and files.children(id) == []
    expect files.place_of(id) is none and files.path_of(id) is none
    expect files.parcel_of(id) == parcel
  }

  expect files.find(root, "docs") is none and files.find(docs, "plan") is none
  expect files.children(root) == [other] and files.size == 1 and files.parcel_of(other) is none
  expect files.parcel(parcel) is some(found)
    and found.top == docs
    and found.size == 3
    and found.removed_at == day(5)
    and found.origin == Place<Text> { parent: root, key: "docs" }
}

test "a trashed entry doesn't block its key, and can't be a parent" {
  var files = Files.new()
  first = files.insert(root, "a", 1)
  parcel = remove_on(edit files, first, 0)
  second = files.insert(root, "a", 2)

  expect second != first and files.find(root, "a") == second
  expect files.insert(first, "b", 3) fails :parent_in_trash(holder) and holder == parcel
}

test "an earlier removal keeps its own parcel when its parent is removed" {
  var files = Files.new()
  docs = files.insert(root, "docs", 1)
  plan = files.insert(docs, "plan", 2)
  earlier = remove_on(edit files, plan, 0)
  later = remove_on(edit files, docs, 1)

  expect files.parcel_of(plan) == earlier and files.parcel_of(docs) == later
  expect files.parcel(later)?.size == 1
}

test "only a live entry can be removed" {
  var files = Files.new()
  docs = files.insert(root, "docs", 1)
  plan = files.insert(docs, "plan", 2)
  files.remove(docs, day(0))

  before = copy files
  expect files.remove(each(root, docs, plan, EntryId { number: 99 }), day(1)) is none
  expect files == before
}

test "a parcel weighs what its values did when they were removed" {
  var files = Files.new(own_weight)
  docs = files.insert(root, "docs", 1)
  plan = files.insert(docs, "plan", 20)
  if edit files.get(plan) is some(value) { value = 300 }
  parcel = remove_on(edit files, docs, 0)
  expect files.parcel(parcel)?.weight == 301 and files.trash_weight() == 301

  files.restore(parcel)
  expect files.trash_weight() == 0
}

fn weigh_unless_negative(value: Int) -> Size { Size.of(value) else panic("a negative weight") }

test "only a removal runs the weighing function, and only on what it removes" {
  var files = Files.new(weigh_unless_negative)
  docs = files.insert(root, "docs", -1)
  plan = files.insert(docs, "plan", 2)
  files.restore(remove_on(edit files, plan, 0))
  files.remove(plan, day(1))

  expect files.remove(root, day(2)) is none and files.trash_weight() == 2
  expect files.purge_to_weight(1).map(each => each.parcel.origin.key) == ["plan"]
}
