// Maps whose keys or values don't read back as they were written.
import big
import bytes { Bytes }
import json { Json }
import trashmap { EntryId, ParcelId, Savable, TrashMap, root }

fn discard<K: Key + Copy + Owned, V: Owned>(edit map: TrashMap<K, V>, id: EntryId) -> ParcelId {
  map.remove(id, Moment.epoch()) else panic("the entry should be live")
}

fn reloaded<K: Key + Copy + Owned + Savable, V: Owned + Savable>(
  map: TrashMap<K, V>,
) -> TrashMap<K, V> {
  TrashMap<K, V>.load(map.save())
}

// Entry 2 can be saved with the first of these values, and not with the second.
fn expect_limit_between<V: Owned + Copy + Equal + Savable>(keep: V, good: V, bad: V) {
  var map = TrashMap<Text, V>.new()
  kept = map.insert(root, "keep", keep)
  id = map.insert(root, "other", good)
  expect reloaded(map).get(id) == good

  if edit map.get(id) is some(value) { value = bad }
  expect map.save() fails _
  parcel = discard(edit map, id)
  expect map.save() fails _

  var restored = copy map
  expect restored.restore(parcel) == id and restored.get(id) == bad

  map.purge(parcel)
  loaded = reloaded(map)
  expect loaded.size == 1 and loaded.find(root, "keep") == kept and loaded.get(kept) == keep
}

fn text_in_lists(depth: Int) -> json.Tree {
  var document = json.Tree.text("text")
  for _ in 0..depth { document = :list([document]) }
  document
}

data Page is Bytes { body: json.Tree }

fn page(depth: Int) -> Page { Page { body: text_in_lists(depth) } }

test "a JSON document that's too deep to load isn't saved" {
  expect_limit_between(text_in_lists(0), text_in_lists(100), text_in_lists(101))
  expect_limit_between(page(0), page(100), page(101))
}

data Answer is Json, Bytes { number: big.Nat }

fn ten_to_the(power: Size) -> Answer { Answer { number: big.Nat.from_u64(10).pow(power) } }

test "a number that's too long to load from JSON text isn't saved" {
  expect_limit_between(
    json.AsText(ten_to_the(0)),
    json.AsText(ten_to_the(4999)),
    json.AsText(ten_to_the(5000)),
  )

  var binary = TrashMap<Text, Answer>.new()
  id = binary.insert(root, "long", ten_to_the(5000))
  expect reloaded(binary).get(id) == ten_to_the(5000)
}

data Name { text: Text, copy_number: Int = 0 }
Name is Bytes { skip copy_number }

test "siblings whose keys would load as the same key aren't saved" {
  var map = TrashMap<Name, Int>.new()
  folder = map.insert(root, Name { text: "f" }, 0)
  map.insert(folder, Name { text: "a", copy_number: 1 }, 0)
  second_key = Name { text: "a", copy_number: 2 }
  second = map.insert(folder, second_key, 0)
  expect map.save() fails _
  whole = discard(edit map, folder)
  expect map.save() fails _

  map.restore(whole)
  alone = discard(edit map, second)
  expect reloaded(map).parcel_of(second) == alone
  map.restore_to(alone, root, second_key)
  expect reloaded(map).find(root, Name { text: "a" }) == second
}

data Visited { text: Text, hits: Int = 0 }
Visited is Bytes { skip hits }

test "a value that loses a field is still saved" {
  var map = TrashMap<Text, Visited>.new()
  id = map.insert(root, "home", Visited { text: "Welcome", hits: 7 })
  expect reloaded(map).get(id) == Visited { text: "Welcome", hits: 0 }
}

data Comment is Bytes { replies: List<Comment> }

fn thread(length: Int) -> Comment {
  var comment = Comment { replies: [] }
  for _ in 1..length { comment = Comment { replies: [comment] } }
  comment
}

test "a chain of records is too deep at 129" {
  var map = TrashMap<Text, Comment>.new()
  longest = map.insert(root, "longest", thread(128))
  expect reloaded(map).get(longest) == thread(128)

  too_long = map.insert(root, "too long", thread(129))
  expect map.save() fails :too_deep(id) and id == too_long
}
