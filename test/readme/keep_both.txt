// Tests of README.md's `restore_keeping_both`. release_readme.sh puts them beside that example as
// main.tests. They can't have that ending here, where the example is only in the README.

import ./helpers { remove_on }

test "both folders are kept, and so are both files" {
  var files = Files.new()
  trip = files.insert(root, "trip", "")
  docs = files.insert(trip, "docs", "")
  tax = files.insert(docs, "tax", "")
  wanted = remove_on(edit files, tax, 0)
  new_tax = if each(false, true) { some(files.insert(docs, "tax", "")) } else { none }
  files.remove(docs, Moment.epoch())
  new_docs = files.insert(trip, "docs", "")
  files.remove(trip, Moment.epoch())

  expect restore_keeping_both(edit files, wanted) == tax
  expect files.parcels().is_empty() and files.find(root, "trip") == trip
  expect files.path_of(new_docs) == ["trip", "docs"] and files.path_of(docs) == ["trip", "docs (1)"]
  if new_tax is some(id) {
    expect files.size == 5 and files.path_of(id) == ["trip", "docs (1)", "tax"]
    expect files.path_of(tax) == ["trip", "docs (1)", "tax (1)"]
  } else {
    expect files.size == 4 and files.path_of(tax) == ["trip", "docs (1)", "tax"]
  }
}

// One entry in a chain whose keys are all "a". If it's removed by itself, new siblings then take
// that many of the keys "a", "a (1)" and "a (2)". An unrelated sibling may have been removed too.
data Level { is_removed: Bool, keys_taken: Few, has_removed_sibling: Bool }

type Few = Int where 0 <= it <= 3
type Levels = List<Level> where it.size <= 8

fn nth_key(number: Int) -> Text {
  if number == 0 { "a" } else { "a ({number})" }
}

test "every entry is kept, wherever the clashes are" (above: Levels, own_keys_taken: Few) {
  own = Level { is_removed: true, keys_taken: own_keys_taken, has_removed_sibling: false }
  levels = above + [own]
  var files = Files.new(), chain: List<EntryId> = [root]
  for at in 0..levels.size { chain.push(files.insert(chain[at], "a", "")) }

  // Each entry that should end up live, with its parent and key.
  var places = List<(EntryId, EntryId, Text)>()
  var needed = List<ParcelId>(), unrelated = List<ParcelId>()
  for at, level in reverse levels {
    (parent, id) = (chain[at], chain[at + 1])
    if level.has_removed_sibling {
      unrelated.push(remove_on(edit files, files.insert(parent, "b", ""), 0))
    }

    if not level.is_removed {
      places.push((id, parent, "a"))
      continue
    }

    needed.push(remove_on(edit files, id, 0))
    places.push((id, parent, nth_key(level.keys_taken)))
    for number in 0..level.keys_taken {
      places.push((files.insert(parent, nth_key(number), ""), parent, nth_key(number)))
    }
  }

  // If a parent is gone for good, it's refused before anything has moved.
  for gone in needed[1..] {
    var purged = copy files
    purged.purge(gone)
    before = copy purged
    expect restore_keeping_both(edit purged, needed[0]) fails :no_such_parent
    expect purged.parcels() == before.parcels() and purged.size == before.size
  }

  expect restore_keeping_both(edit files, needed[0]) == chain.last()
  expect files.size == places.size and files.parcels().map(parcel => parcel.id) == unrelated
  for (id, parent, key) in places { expect files.find(parent, key) == id }
  expect restore_keeping_both(edit files, needed[0]) fails :no_such_parcel
}
