import trashmap { EntryId, Place, root }
import ./helpers { Files }

test "entries nest, and are found by key, by path and by id" {
  var files = Files.new()
  docs = files.insert(root, "docs", 1)
  plan = files.insert(docs, "plan", 2)

  expect files.size == 2 and files.get(plan) == 2
  expect files.find(docs, "plan") == plan and files.find(root, "plan") is none
  expect files.find_path(["docs", "plan"]) == plan and files.find_path(["docs", "x"]) is none
  expect files.path_of(plan) == ["docs", "plan"]
  expect files.place_of(plan) == Place<Text> { parent: docs, key: "plan" }
  expect files.children(root) == [docs] and files.children(plan) == []
}

test "a key is unique within its parent only" {
  var files = Files.new()
  outer = files.insert(root, "a", 1)
  inner = files.insert(outer, "a", 2)

  expect files.insert(root, "a", 3) fails :key_taken(holder) and holder == outer
  expect files.get(outer) == 1 and files.get(inner) == 2 and files.size == 2
}

test "a value can be changed in place" {
  var files = Files.new()
  id = files.insert(root, "a", 1)
  if edit files.get(id) is some(value) { value += 1 }
  expect files.get(id) == 2
}

test "an id that was never given out finds nothing" {
  var files = Files.new()
  unknown = EntryId { number: each(-1, 1, Int.max_value()) }
  expect not files.has(unknown) and files.get(unknown) is none and files.path_of(unknown) is none
  expect files.insert(unknown, "a", 1) fails :no_such_parent
}
