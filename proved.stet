// This file is only here for its proofs. It has no "pub module" line, so users can't import it.
import ./trashmap { EntryId, IfKeyTaken, IfParentGone, ParcelId, TrashMap, numbered }

pub type Notes = TrashMap<Text, Text>

pub type Change =
  | insert(EntryId, Text, Text)
  | remove(EntryId, Moment)
  | restore(ParcelId, IfParentGone, IfKeyTaken<Text>)
  | restore_numbered(ParcelId)
  | purge(ParcelId)

// What was removed can be had back, whatever happens to the other entries and parcels meanwhile. It
// only takes a live parent and a free key.
pub fn remove_then_restore_later(
  edit notes: Notes,
  top: EntryId,
  now: Moment,
  changes: [Change],
  parent: EntryId,
  key: Text,
) -> Bool {
  claim if (old notes).has(top) and top != trashmap.root {
    result or not notes.is_free(parent, key)
  }

  claim if result {
    every id: EntryId {
      if (old notes).is_within(id, top) { notes.has(id) and notes.get(id) == (old notes).get(id) }
    }
  }

  parcel = notes.remove(top, now) else return false
  for change in changes {
    invariant every id: EntryId {
      if (old notes).is_within(id, top) {
        notes.parcel_of(id) == parcel and notes.value_of(id) == (old notes).get(id)
      }
    }

    apply_sparing(edit notes, change, parcel)
  }

  notes.restore_to(parcel, parent, key) catch _ { return false }
  true
}

// Makes a change, unless it's a restore or a purge of the spared parcel.
fn apply_sparing(edit notes: Notes, change: Change, spared: ParcelId) {
  claim if (old notes).parcel(spared) is not none { notes.keeps_parcel(old notes, spared) }
  claim every id: EntryId {
    if (old notes).parcel_of(id) == spared { notes.keeps_entry(old notes, id) }
  }

  match change {
    :insert(parent, key, value) => _ = notes.insert(parent, key, value) catch _ { return }
    :remove(id, now) => _ = notes.remove(id, now)
    :restore(id, if_gone, if_taken) => if id != spared {
      notes.restore(id, if_gone, if_taken) catch _ { return }
    }
    :restore_numbered(id) => if id != spared {
      notes.restore(id, :refuse, :rename_by(numbered)) catch _ { return }
    }
    :purge(id) => if id != spared { notes.purge(id) }
  }
}

// No change but its own removal, or an ancestor's, disturbs a live entry.
pub fn live_entry_is_safe(
  edit notes: Notes,
  id: EntryId,
  change: Change,
  age: Duration,
  now: Moment,
  limit: Size,
) {
  claim if (old notes).has(id)
      and not (change is :remove(top, _) and (old notes).is_within(id, top)) {
    notes.has(id) and notes.get(id) == (old notes).get(id) and notes.keeps_place(old notes, id)
  }

  apply_sparing(edit notes, change, ParcelId { number: 0 })
  notes.purge_older_than(age, now)
  notes.purge_to_weight(limit)
}

// A restore with `:rename_by` only leaves a key in the way if the function repeats itself, and
// `numbered` never does.
pub proof fn numbered_never_repeats(key: Text, first: Int, second: Int) {
  require first != second
  claim numbered(key, first) != numbered(key, second)

  distinct_ints_print_differently(first, second)
}

// No lookup shows an entry that's in the trash, or is held up by one.
pub proof fn trash_is_hidden(notes: Notes, id: EntryId, parent: EntryId, key: Text, path: [Text]) {
  require notes.parcel_of(id) is not none
  claim not notes.has(id) and notes.get(id) is none
  claim notes.place_of(id) is none and notes.path_of(id) is none
  claim notes.find(parent, key) != id and notes.find_path(path) != id
  claim not notes.children(parent).has(id)
  claim notes.obstacle(parent, key) != :key_taken(id)
}

fn byte_count(note: Text) -> Size { note.size }

// A stored function is only covered by the proofs if something here stores it.
pub fn new_notes() -> Notes { Notes.new(byte_count) }
