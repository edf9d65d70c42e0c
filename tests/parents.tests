import trashmap { EntryId, ParcelId, TrashMap, numbered, one_each, root }
import ./helpers { Files, day, parcel }

fn parcels_left(files: Files) -> List<Int> { files.parcels().map(left => left.id.number) }

// "budget" is in parcel 1, and "trip" is in parcel 2 with "route".
type Trip { files: Files, trip: EntryId, budget: EntryId, route: EntryId }

fn removed_trip() -> Trip {
  var files = Files.new()
  trip = files.insert(root, "trip", 0)
  budget = files.insert(trip, "budget", 0)
  route = files.insert(trip, "route", 0)
  for id in [budget, trip] { files.remove(id, day(0)) }
  Trip { files, trip, budget, route }
}

test "a parcel comes back after the one that its parent is in" {
  var t = removed_trip()
  expect t.files.restore(parcel(1)) fails :parent_in_trash(holder) and holder == parcel(2)
  expect t.files.restore_with_parents(parcel(1)) == [t.trip, t.budget]

  expect t.files.find(root, "trip") == t.trip and t.files.size == 3
  expect t.files.find(t.trip, "budget") == t.budget and t.files.find(t.trip, "route") == t.route
  expect t.files.parcels().is_empty()
  expect t.files.restore_with_parents(parcel(each(1, 2, 99))) fails :no_such_parcel
}

test "with a live parent, it's an ordinary restore" {
  var t = removed_trip()
  var ordinary = copy t.files
  expect t.files.restore_with_parents(parcel(2)) == [ordinary.restore(parcel(2))]
  expect t.files == ordinary and parcels_left(t.files) == [1]
}

test "a new entry with a parent's key is in the way until it's removed" {
  var t = removed_trip()
  new_trip = t.files.insert(root, "trip", 0)
  before = copy t.files
  expect t.files.restore_with_parents(parcel(1)) fails :key_taken(holder) and holder == new_trip
  expect t.files == before

  t.files.remove(new_trip, day(0))
  expect t.files.restore_with_parents(parcel(1)) == [t.trip, t.budget]
  expect parcels_left(t.files) == [3]
}

// Parcels 1 to 5 are "music", "2026", "cv", "docs" with "tax", and "home".
type Home { files: Files, home: EntryId, docs: EntryId, cv: EntryId, year: EntryId }

fn removed_home(days: [Int] = [1, 2, 3, 4, 5]) -> Home {
  var files = Files.new()
  home = files.insert(root, "home", 0)
  docs = files.insert(home, "docs", 0)
  music = files.insert(home, "music", 0)
  tax = files.insert(docs, "tax", 0)
  cv = files.insert(docs, "cv", 0)
  year = files.insert(tax, "2026", 0)
  for at, id in [music, year, cv, docs, home] { files.remove(id, day(days[at])) }
  Home { files, home, docs, cv, year }
}

test "other parcels from the same folders stay in the trash" {
  var h = removed_home()
  expect h.files.restore_with_parents(parcel(2)) == [h.home, h.docs, h.year]
  expect h.files.size == 4 and h.files.path_of(h.year) == ["home", "docs", "tax", "2026"]
  expect parcels_left(h.files) == [1, 3] and h.files.trash_weight() == 2
  expect h.files.restore_with_parents(parcel(3)) == [h.cv]
}

test "the parents are found after a reload, even if the clock was set back" {
  h = removed_home([5, 4, 3, 2, 1])
  var files = Files.load(h.files.save(), one_each)
  expect files.restore_with_parents(parcel(2)) == [h.home, h.docs, h.year]
  expect files.size == 4 and files.path_of(h.year) == ["home", "docs", "tax", "2026"]
  expect parcels_left(files) == [3, 1] and files.trash_weight() == 2

  loaded = Files.load(files.save(), one_each)
  expect loaded.parcels() == files.parcels() and loaded.path_of(h.year) == files.path_of(h.year)
}

test "a purged parent is in the way until what was under it is relocated" {
  var h = removed_home()
  h.files.purge(parcel(5))
  before = copy h.files
  expect h.files.restore_with_parents(parcel(2)) fails :no_such_parent
  expect h.files == before

  h.files.restore_to(parcel(4), root, "papers")
  expect h.files.restore_with_parents(parcel(2)) == [h.year]
  expect h.files.path_of(h.year) == ["papers", "tax", "2026"]
}

test "a parent that was moved and removed again goes back to its later place" {
  var h = removed_home()
  attic = h.files.insert(root, "attic", 0)
  h.files.restore_to(parcel(4), attic, "papers")
  for id in [h.docs, attic] { h.files.remove(id, day(6)) }

  expect h.files.restore_with_parents(parcel(2)) == [attic, h.docs, h.year]
  expect h.files.path_of(h.year) == ["attic", "papers", "tax", "2026"]
  expect parcels_left(h.files) == [1, 3, 5]
}

// Removes a chain of three entries one by one from the deepest up, as parcels 1 to 3. At each of
// these depths, a new entry takes the key at once. Returns those entries.
fn remove_and_replace(edit files: Files, depths: [Int]) -> List<EntryId> {
  var chain: List<EntryId> = [root], holders = List<EntryId>()
  for depth in 1..=3 { chain.push(files.insert(chain[depth - 1], "a", 0)) }
  for depth in reverse 1..4 {
    files.remove(chain[depth], day(0))
    if depths.has(depth) { holders.push(files.insert(chain[depth - 1], "a", 0)) }
  }

  holders
}

test "a key that's taken at any level leaves every parcel in the trash" {
  var files = Files.new()
  holders = remove_and_replace(edit files, [each(1, 2, 3)])
  before = copy files
  expect files.restore_with_parents(parcel(1)) fails :key_taken(holder) and holders == [holder]
  expect files == before
}

// This only works because the one clash is at the wanted parcel's own key. README.md has a way to
// keep both entries wherever the clashes are, which test/readme/keep_both.txt tests.
test "if only the parcel's own key is taken, its parents can come back first, and it's renamed" {
  var files = Files.new()
  _ = remove_and_replace(edit files, [3])
  expect files.restore_with_parents(parcel(1)) fails :key_taken(holder)
    and files.parcel_of(holder) == parcel(2)

  files.restore_with_parents(parcel(2))
  id = files.restore(parcel(1), if_key_taken: :rename_by(numbered))
  expect files.path_of(id) == ["a", "a", "a (1)"] and files.size == 4
}

test "an entry in a parcel that stays in the trash blocks no key" {
  var files = Files.new()
  trip = files.insert(root, "trip", 0)
  budgets = List.filled_by(2, _ => {
    id = files.insert(trip, "budget", 0)
    files.remove(id, day(0))
    id
  })

  files.remove(trip, day(0))
  at = each(0, 1)
  expect files.restore_with_parents(parcel(at + 1)) == [trip, budgets[at]]
  expect parcels_left(files) == [2 - at]
}

test "of several things in the way, the refusal names the outermost" {
  var files = Files.new()
  holders = remove_and_replace(edit files, [2, 3])
  expect files.restore_with_parents(parcel(1)) fails :key_taken(holder) and holder == holders[1]

  files.purge(parcel(3))
  expect files.restore_with_parents(parcel(1)) fails :no_such_parent
}
