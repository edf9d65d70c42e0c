import trashmap { Purged, root }
import ./helpers { Files, day, keys_left, own_weight, remove_on, scene }

fn keys_of(purged: [Purged<Text, Int>]) -> List<Text> { purged.map(each => each.parcel.origin.key) }

test "a purge takes a whole parcel, and hands back its values" {
  var s = scene()
  memo = s.files.insert(s.docs, "memo", 4)
  parcel = remove_on(edit s.files, s.docs, 1)

  expect s.files.purge(parcel)?.values == [(s.docs, 1), (memo, 4)]
  expect s.files.parcel_of(memo) is none and not s.files.has(memo) and s.files.size == 1
  expect s.files.purge(parcel) is none
  expect s.files.restore(parcel) fails :no_such_parcel
}

test "a parcel outlives its purged parent, and can be relocated" {
  var s = scene()
  s.files.purge(remove_on(edit s.files, s.docs, 1))
  new_docs = s.files.insert(root, "docs", 4)

  expect s.files.restore(s.parcel) fails :no_such_parent
  s.files.restore(s.parcel, :relocate(new_docs))
  expect s.files.find_path(["docs", "plan"]) == s.plan and s.files.get(s.plan) == 3
}

test "a purge by age keeps a parcel of exactly that age, and one from the future" {
  var files = Files.new()
  for (key, day_number) in [("future", 900_000), ("older", 9), ("exact", 10), ("oldest", 1)] {
    files.remove(files.insert(root, key, 0), day(day_number))
  }

  expect keys_of(files.purge_older_than(24h * 30, day(40))) == ["oldest", "older"]
  expect files.purge_older_than(24h * 30, day(40)).is_empty()
  expect keys_of(files.purge_older_than(24h * 30, day(40) + 1us)) == ["exact"]
  expect files.purge_older_than(Duration.from_ms(Int.max_value()), day(1_000_000)).is_empty()
}

test "a purge with an age of zero takes only what was removed before that time" {
  var files = Files.new()
  for (key, time) in [("a", day(1) - 1us), ("b", day(1)), ("c", day(1) + 1us)] {
    files.remove(files.insert(root, key, 0), time)
  }

  expect keys_of(files.purge_older_than(0s, day(1))) == ["a"] and keys_left(files) == ["b", "c"]
}

test "a parcel's age counts from its latest removal" {
  var s = scene()
  s.files.restore(s.parcel)
  s.files.remove(s.plan, day(20))
  expect s.files.purge_older_than(24h, day(21)).is_empty()
}

// Makes a trash of parcels named a, b, c and so on, which were removed a day apart.
fn trash_weighing(weights: [Int]) -> Files {
  var files = Files.new(own_weight)
  for at, weight in weights {
    files.remove(files.insert(root, "abcdef"[at..at + 1], weight), day(at))
  }

  files
}

test "a purge by weight takes the oldest parcels, and stops as soon as the rest fit" {
  var files = trash_weighing([5, 1, 4, 2])
  expect files.purge_to_weight(12).is_empty()
  expect keys_of(files.purge_to_weight(6)) == ["a", "b"] and files.trash_weight() == 6
  expect keys_of(files.purge_to_weight(5)) == ["c"] and files.trash_weight() == 2
}

test "a new parcel that's over the limit by itself spares the older ones" {
  var files = trash_weighing([1, 0, 50, 0])
  expect keys_of(files.purge_to_weight(10)) == ["c"] and keys_left(files) == ["a", "b", "d"]
}

test "one video doesn't cost 200 notes" {
  var files = Files.new(own_weight)
  for number in 0..200 { files.remove(files.insert(root, "note", 3), day(number)) }
  notes = files.parcels()
  video = files.insert(root, "video", 1001)
  files.remove(video, day(200))

  expect files.purge_to_weight(1000).map(each => each.values) == [[(video, 1001)]]
  expect files.trash_weight() == 600 and files.parcels() == notes and notes.size == 200
}

test "a purge by weight hands back one list, oldest first, whichever step took them" {
  var files = trash_weighing([4, 3, 50, 5])
  expect keys_of(files.purge_to_weight(10)) == ["a", "c"] and keys_left(files) == ["b", "d"]
}

test "that list goes by the time of removal, and ties by order of removal" {
  var files = Files.new(own_weight)
  for (key, weight, day_number) in [
    ("a", 20, 900_000),
    ("b", 6, 2),
    ("c", 30, 2),
    ("d", 6, 2),
    ("e", 30, 2),
    ("f", 6, 2),
    ("g", 11, -1),
  ] {
    files.remove(files.insert(root, key, weight), day(day_number))
  }

  expect keys_of(files.purge_to_weight(10)) == ["g", "b", "c", "d", "e", "a"]
  expect keys_left(files) == ["f"]
}

test "a parcel that's dated far ahead outlasts a later removal in a purge by weight" {
  var files = Files.new(own_weight)
  files.remove(files.insert(root, "ahead", 10), day(10_000))
  files.remove(files.insert(root, "note", 3), day(1))
  expect keys_of(files.purge_to_weight(10)) == ["note"] and files.trash_weight() == 10
}

test "a parcel that weighs exactly the limit can stay" {
  var files = trash_weighing([4, 3, 10])
  expect keys_of(files.purge_to_weight(10)) == ["a", "b"] and keys_left(files) == ["c"]
}

test "each purge by weight goes by its own limit" {
  var files = trash_weighing([2, 11, 3, 12, 1])
  expect keys_of(files.purge_to_weight(10)) == ["b", "d"] and files.trash_weight() == 6
  expect keys_of(files.purge_to_weight(2)) == ["a", "c"] and keys_left(files) == ["e"]

  files.remove(files.insert(root, "f", 50), day(5))
  expect files.purge_to_weight(51).is_empty() and keys_left(files) == ["e", "f"]
}

test "a parcel that weighs nothing goes in its turn, but not once the rest fit" {
  var spared = trash_weighing([0, 5, 0, 1])
  expect keys_of(spared.purge_to_weight(0)) == ["b", "d"] and keys_left(spared) == ["a", "c"]

  var taken = trash_weighing([0, 6, 6])
  expect keys_of(taken.purge_to_weight(10)) == ["a", "b"] and keys_left(taken) == ["c"]
}

test "a folder that's too heavy goes whole, and an earlier removal from it stays" {
  var files = Files.new(own_weight)
  docs = files.insert(root, "docs", 1)
  draft = files.insert(docs, "draft", 2)
  a = files.insert(docs, "a", 6)
  b = files.insert(docs, "b", 6)
  earlier = remove_on(edit files, draft, 1)
  later = remove_on(edit files, docs, 2)

  expect files.purge_to_weight(10) is [purged]
    and purged.parcel.id == later
    and purged.parcel.weight == 13
    and purged.values.sorted_by(((id, _)) => id.number) == [(docs, 1), (a, 6), (b, 6)]
  expect files.restore(earlier) fails :no_such_parent
  expect files.restore(earlier, :relocate(root)) == draft and files.path_of(draft) == ["draft"]
}

test "a restored parcel's weight is forgotten" {
  var files = trash_weighing([3, 50, 4])
  id = files.restore(files.parcels()[1].id)
  expect files.purge_to_weight(10).is_empty()

  if edit files.get(id) is some(value) { value = 5 }
  files.remove(id, day(3))
  expect keys_of(files.purge_to_weight(10)) == ["a"] and files.trash_weight() == 9
}

type Few = Int where 0 <= it <= 12

test "the others fare as if those that are too heavy had never been in the trash" (
  removals: List<(Few, Few)>,
  limit: Few,
) {
  var all = Files.new(own_weight), light = Files.new(own_weight)
  for at, (weight, day_number) in removals {
    all.remove(all.insert(root, "{at}", weight), day(day_number))
    if weight <= limit {
      light.remove(light.insert(root, "{at}", weight), day(day_number))
    }
  }

  all.purge_to_weight(limit)
  light.purge_to_weight(limit)
  expect keys_left(all) == keys_left(light) and all.trash_weight() <= limit
}

test "weights add up to more than an Int can hold" {
  var files = Files.new(own_weight)
  top = files.insert(root, "top", 0)
  for number in 0..256 { files.insert(top, "{number}", 1 << 56) }
  files.remove(top, day(0))

  expect files.trash_weight() == i128(1 << 56) * 256
  expect keys_of(files.purge_to_weight(1 << 56)) == ["top"] and files.trash_weight() == 0
}
