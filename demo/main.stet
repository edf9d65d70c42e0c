// A notes app whose user changes their mind.
import trashmap { EntryId, ParcelId, TrashMap, numbered, root }

type Notes = TrashMap<Text, Text>

fn byte_count(note: Text) -> Size { note.size }

fn show(notes: Notes, heading: Str) {
  Console.print(heading)
  show_children(notes, root, "  ")
  for parcel in notes.parcels() {
    entries = parcel.size.with_noun("entry", "entries")
    Console.print("  [trash] {parcel.origin.key}: {entries}, {parcel.weight} bytes")
  }
}

// allow(may-not-terminate): entries form a tree, and this one is two levels deep.
fn show_children(notes: Notes, parent: EntryId, indent: Str) {
  keys =
    notes.children(parent).filter_map(id => notes.place_of(id).map(place => (copy place.key, id)))
  for (key, id) in keys.sorted_by(((key, _)) => key) {
    Console.print("{indent}{key}")
    show_children(notes, id, "{indent}  ")
  }
}

fn delete(edit notes: Notes, path: [Text], now: Moment) -> ParcelId {
  id = notes.find_path(path) else panic("the demo only deletes what it made")
  notes.remove(id, now) else panic("an entry that was found is live")
}

fn main() {
  now = Clock.now()
  var notes = Notes.new(byte_count)
  trip = notes.insert(root, "trip", "")
  notes.insert(trip, "packing", "boots, map")
  notes.insert(trip, "budget", "too much")
  notes.insert(trip, "route", "north")

  budget = delete(edit notes, ["trip", "budget"], now)
  _ = delete(edit notes, ["trip", "route"], now)
  whole_trip = delete(edit notes, ["trip"], now + 1h)
  notes.insert(root, "trip", "")
  show(notes, "Two notes and then their folder are deleted, and a new folder takes its name:")

  _ = notes.restore(budget) catch refusal {
    Console.print("The budget can't go back yet: {refusal}.")
  }

  notes.restore(whole_trip, if_key_taken: :rename_by(numbered))
  show(notes, "The old folder comes back under a free name, without the earlier deletions:")

  notes.restore(budget)
  show(notes, "Now the budget can follow it:")

  for purged in notes.purge_older_than(24h * 30, now + 24h * 31) {
    Console.print("A month later, {purged.parcel.origin.key} is purged.")
  }
}
