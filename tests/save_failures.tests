// When saving a map fails, and which `CannotSave` it gives.
import big
import bytes { Bytes }
import json { Json }
import trashmap { CannotSave, EntryId, ParcelId, Savable, TrashMap, one_each, root }
import ./by_hand { written }
import ./helpers { Files, day, remove_on }

fn reloaded<K: Key + Copy + Owned + Savable, V: Owned + Savable>(
  map: TrashMap<K, V>,
) -> TrashMap<K, V> {
  TrashMap<K, V>.load(map.save(), one_each)
}

// Entry 2 can be saved with the first of these values, and not with the second.
fn expect_limit_between<V: Owned + Copy + Equal + Savable>(keep: V, good: V, bad: V) {
  var map = TrashMap<Text, V>.new()
  kept = map.insert(root, "keep", keep)
  id = map.insert(root, "other", good)
  expect reloaded(map).get(id) == good

  if edit map.get(id) is some(value) { value = bad }
  expect map.save() fails :unreadable(named) and named == id
  parcel = remove_on(edit map, id, 0)
  expect map.save() fails :unreadable(named) and named == id

  var restored = copy map
  expect restored.restore(parcel) == id and restored.get(id) == bad

  map.purge(parcel)
  loaded = reloaded(map)
  expect loaded.size == 1 and loaded.find(root, "keep") == kept and loaded.get(kept) == keep
}

fn text_in_lists(depth: Int) -> json.Tree {
  var document = json.Tree.text("text")
  for _ in 0..depth { document = :list([document]) }
  document
}

data Page is Bytes { body: json.Tree }

fn page(depth: Int) -> Page { Page { body: text_in_lists(depth) } }

test "a JSON document that's too deep to load isn't saved" {
  expect_limit_between(text_in_lists(0), text_in_lists(100), text_in_lists(101))
  expect_limit_between(page(0), page(100), page(101))
}

data Answer is Json, Bytes { number: big.Nat }

fn ten_to_the(power: Size) -> Answer { Answer { number: big.Nat.from_u64(10).pow(power) } }

test "a number that's too long to load from JSON text isn't saved" {
  expect_limit_between(
    json.AsText(ten_to_the(0)),
    json.AsText(ten_to_the(4999)),
    json.AsText(ten_to_the(5000)),
  )

  var binary = TrashMap<Text, Answer>.new()
  id = binary.insert(root, "long", ten_to_the(5000))
  expect reloaded(binary).get(id) == ten_to_the(5000)
}

data Name { text: Text, copy_number: Int = 0 }
Name is Bytes { skip copy_number }

test "siblings whose keys would load as the same key aren't saved" {
  var map = TrashMap<Name, Int>.new()
  folder = map.insert(root, Name { text: "f" }, 0)
  first = map.insert(folder, Name { text: "a", copy_number: 1 }, 0)
  second_key = Name { text: "a", copy_number: 2 }
  second = map.insert(folder, second_key, 0)
  expect map.save() fails :key_clash(named) and [first, second].has(named)
  whole = remove_on(edit map, folder, 0)
  expect map.save() fails :key_clash(named) and [first, second].has(named)

  map.restore(whole)
  alone = remove_on(edit map, second, 0)
  expect reloaded(map).parcel_of(second) == alone
  map.restore_to(alone, root, second_key)
  expect reloaded(map).find(root, Name { text: "a" }) == second
}

data Visited { text: Text, hits: Int = 0 }
Visited is Bytes { skip hits }

test "a value that loses a field is still saved" {
  var map = TrashMap<Text, Visited>.new()
  id = map.insert(root, "home", Visited { text: "Welcome", hits: 7 })
  expect reloaded(map).get(id) == Visited { text: "Welcome", hits: 0 }
}

type Outline is Bytes = point | section(List<Outline>)

fn outline(depth: Int) -> Outline {
  var made = Outline.point
  for _ in 0..depth { made = :section([made]) }
  made
}

test "a value that's too deep to read back isn't saved" {
  var outlines = TrashMap<Text, Outline>.new()
  deepest = outlines.insert(root, "deepest", outline(255))
  expect TrashMap<Text, Outline>.load(outlines.save(), one_each).get(deepest) == outline(255)

  deep = outlines.insert(root, "too deep", outline(256))
  expect outlines.save() fails :too_deep(id) and id == deep
}

data Comment is Bytes { replies: List<Comment> }

fn thread(length: Int) -> Comment {
  var comment = Comment { replies: [] }
  for _ in 1..length { comment = Comment { replies: [comment] } }
  comment
}

test "a chain of records is too deep at 129" {
  var map = TrashMap<Text, Comment>.new()
  longest = map.insert(root, "longest", thread(128))
  expect reloaded(map).get(longest) == thread(128)

  too_long = map.insert(root, "too long", thread(129))
  expect map.save() fails :too_deep(id) and id == too_long
}

test "a map that has passed the limit on ids works, but doesn't give a save that wouldn't load" {
  saved = each(written(next_entry: 1 << 62), written(next_parcel: 1 << 62))
  var files = Files.load(saved, one_each)
  expect files.save() == saved
  expect files.remove(files.insert(root, "a", 1), day(0)) is not none
  expect files.save() fails :out_of_ids
}

test "a map that's out of ids says so, even if a value is too deep as well" {
  var map = TrashMap<Text, Comment>.load(written(next_entry: 1 << 62), one_each)
  map.insert(root, "too long", thread(129))
  expect map.save() fails :out_of_ids
}

test "a failure says what's wrong, and with which entry" {
  id = EntryId { number: 2 }
  expect "{CannotSave.too_deep(id)}" == "entry 2's key or value is nested too deeply to save"
  expect "{CannotSave.out_of_ids}" == "the map has given out too many ids to save"
  expect "{CannotSave.unreadable(id)}" == "entry 2's key or value couldn't be read back from a save"
  expect "{CannotSave.key_clash(id)}"
    == "entry 2's key would be the same as a sibling's once it was saved"
}

// A key that's written in lower case, and can't be read if it's empty.
data Label { text: Text }

Label is StandIn {
  fn stand_in(self) -> Text { @text.lower_ascii() }
  fn from_stand_in(take text: Text) -> Label? {
    if text.is_empty() { none } else { Label { text } }
  }
}

// A Set can't be read if two of its items come back the same.
type Attachment is Bytes = document(json.Tree) | labels(Set<Label>) | comments(Comment)
type Attachments = TrashMap<Label, Attachment>

table Spelling | text: Str {
  lower_a      | "a"
  upper_a      | "A"
  lower_b      | "b"
  upper_b      | "B"
  empty        | ""
}

// The first three load, though a label loses its capital.
type Content =
  | deepest_document
  | one_label
  | short_thread
  | deep_document
  | twin_labels
  | long_thread

fn attachment(content: Content) -> Attachment {
  twins = [Label { text: "A" }, Label { text: "a" }]
  match content {
    :deepest_document => :document(text_in_lists(100))
    :one_label => :labels(Set.of(twins[..1]))
    :short_thread => :comments(thread(2))
    :deep_document => :document(text_in_lists(101))
    :twin_labels => :labels(Set.of(twins))
    :long_thread => :comments(thread(129))
  }
}

// An entry as it was drawn. It has no parent once it's the top of a parcel.
data Drawn { id: EntryId, parent: EntryId?, spelling: Spelling, content: Content }

fn Drawn.is_too_deep(self) -> Bool { @content is :long_thread }

fn Drawn.is_unreadable(self) -> Bool {
  @spelling is :empty or @content is :deep_document | :twin_labels
}

fn Drawn.clashes_with_any(self, entries: [Drawn]) -> Bool {
  siblings = entries.filter(other => other.id != @id and other.parent == @parent)
  @parent is not none
    and siblings.any(other => @spelling.text.equals_no_case_ascii(other.spelling.text))
}

fn is_true_reason(problem: CannotSave, entries: [Drawn]) -> Bool {
  match problem {
    :too_deep(id) => entries.any(entry => entry.id == id and entry.is_too_deep())
    :unreadable(id) => entries.any(entry => entry.id == id and entry.is_unreadable())
    :key_clash(id) => entries.any(entry => entry.id == id and entry.clashes_with_any(entries))
    :out_of_ids => false
  }
}

// Saving has to succeed if no entry is at fault, and otherwise has to name one that is.
fn expect_right_answer(map: Attachments, entries: [Drawn]) {
  saved = map.save() catch problem {
    expect is_true_reason(problem, entries)
    expect (problem is :too_deep(_)) == entries.any(entry => entry.is_too_deep())
    return
  }

  for entry in entries {
    expect not entry.is_too_deep() and not entry.is_unreadable()
    expect not entry.clashes_with_any(entries)
  }

  loaded = Attachments.load(saved, one_each) catch refusal {
    panic("the save didn't load: {refusal}")
  }

  expect loaded.size == map.size
  expect loaded.parcels().map(parcel => parcel.size) == map.parcels().map(parcel => parcel.size)
}

type Step = insert(u8, Spelling, Content) | remove(u8) | purge_oldest
type Steps = List<Step> where it.size <= 20

test "a map is saved just when it would load, and a failure names an entry at fault" (
  steps: Steps,
) {
  var map = Attachments.new(), entries = List<Drawn>()
  for step in steps {
    live = [root] + entries.map(entry => entry.id).filter(id => map.has(id))
    match step {
      :insert(pick, spelling, content) => {
        parent = live[Int(pick) % live.size]
        key = Label { text: spelling.text }
        id = map.insert(parent, key, attachment(content)) catch :key_taken(_) { continue }
        entries.push(Drawn { id, parent, spelling, content })
      }
      :remove(pick) => {
        id = live[Int(pick) % live.size]
        map.remove(id, Moment.epoch())
        if edit entries.first_where(entry => entry.id == id) is some(top) { top.parent = none }
      }
      :purge_oldest => if map.parcels().first() is some(oldest) {
        entries.retain(entry => map.parcel_of(entry.id) != oldest.id)
        map.purge(oldest.id)
      }
    }

    expect_right_answer(map, entries)
  }
}
