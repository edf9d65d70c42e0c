// Tests of README.md's `restore_keeping_both`. release_readme.sh puts them beside that example as
// main.tests. They can't have that ending here, where the example is only in the README.

fn discard(edit files: Files, id: EntryId) -> ParcelId {
  files.remove(id, Moment.epoch()) else panic("the entry should be live")
}

test "both folders are kept, and so are both files" {
  var files = Files.new()
  trip = files.insert(root, "trip", "")
  docs = files.insert(trip, "docs", "")
  tax = files.insert(docs, "tax", "")
  wanted = discard(edit files, tax)
  new_tax = if each(false, true) { some(files.insert(docs, "tax", "")) } else { none }
  files.remove(docs, Moment.epoch())
  new_docs = files.insert(trip, "docs", "")
  files.remove(trip, Moment.epoch())

  expect restore_keeping_both(edit files, wanted) == tax
  expect files.parcels().is_empty() and files.find(root, "trip") == trip
  expect files.path_of(new_docs) == ["trip", "docs"] and files.path_of(docs) == ["trip", "docs (1)"]
  if new_tax is some(id) {
    expect files.size == 5 and files.path_of(id) == ["trip", "docs (1)", "tax"]
    expect files.path_of(tax) == ["trip", "docs (1)", "tax (1)"]
  } else {
    expect files.size == 4 and files.path_of(tax) == ["trip", "docs (1)", "tax"]
  }
}
