// This file is only here for its proofs. It has no "pub module" line, so users can't import it.

// A panic partway through a change could strand entries, so each lookup in the package is proved
// safe. In trashmap.stet, this line would bind every importer's release too. That can't use our
// claims to prove a guard, so it would fail.
must only panic explicitly

import ./trashmap { EntryId, IfKeyTaken, IfParentGone, ParcelId, TrashMap, numbered }

pub type Notes = TrashMap<Text, Text>

// Every way in which a caller can change a map. To a caller, `:restore_numbered` is a plain
// `:restore`. It's here because the proofs only follow the code of a renaming function that
// something stores, and nothing else in the package stores `numbered`.
pub type Change =
  | insert(EntryId, Text, Text)
  | set_value(EntryId, Text)
  | remove(EntryId, Moment)
  | restore(ParcelId, IfParentGone, IfKeyTaken<Text>)
  | restore_numbered(ParcelId)
  | restore_to(ParcelId, EntryId, Text)
  | restore_with_parents(ParcelId)
  | purge(ParcelId)
  | purge_older_than(Duration, Moment)
  | purge_to_weight(Size)

fn apply(edit notes: Notes, change: Change) {
  claim notes.keeps_ids_retired(old notes)
  claim every id: ParcelId {
    if (old notes).parcel(id) is not none {
      if notes.parcel(id) is none {
        may_take(old notes, change, id)
      } else {
        keeps_whole_parcel(notes, old notes, id)
      }
    }
  }

  match change {
    :insert(parent, key, value) => _ = notes.insert(parent, key, value) catch _ { return }
    :set_value(id, value) => if edit notes.get(id) is some(stored) { stored = value }
    :remove(id, now) => _ = notes.remove(id, now)
    :restore(id, if_gone, if_taken) => _ = notes.restore(id, if_gone, if_taken) catch _ { return }
    :restore_numbered(id) => _ = notes.restore(id, :refuse, :rename_by(numbered)) catch _ { return }
    :restore_to(id, parent, key) => _ = notes.restore_to(id, parent, key) catch _ { return }
    :restore_with_parents(id) => _ = notes.restore_with_parents(id) catch _ { return }
    :purge(id) => _ = notes.purge(id)
    :purge_older_than(age, now) => _ = notes.purge_older_than(age, now)
    :purge_to_weight(limit) => _ = notes.purge_to_weight(limit)
  }
}

// Makes a change, unless it's a restore or a purge that would take the spared parcel.
fn apply_sparing(edit notes: Notes, change: Change, spared: ParcelId) {
  claim if (old notes).parcel(spared) is not none { keeps_whole_parcel(notes, old notes, spared) }

  var changed = copy notes
  apply(edit changed, change)
  if changed.parcel(spared) is not none { notes = changed }
}

// Whether a change is allowed to take a parcel out of the trash. The purges by age and by weight
// claim for themselves which ones they take.
spec fn may_take(notes: Notes, change: Change, parcel: ParcelId) -> Bool {
  match change {
    :insert(_, _, _) | :set_value(_, _) | :remove(_, _) => false
    :restore(id, _, _) | :restore_numbered(id) | :restore_to(id, _, _) | :purge(id) => id == parcel
    :restore_with_parents(id) => notes.parcels_needed(id).has(parcel)
    :purge_older_than(_, _) | :purge_to_weight(_) => true
  }
}

// Whether a parcel has just the entries that it had, with the same values and nesting.
spec fn keeps_whole_parcel(notes: Notes, before: Notes, parcel: ParcelId) -> Bool {
  notes.keeps_parcel(before, parcel) and every id: EntryId {
    if before.parcel_of(id) == parcel or notes.parcel_of(id) == parcel {
      notes.keeps_entry(before, id)
    }
  }
}

// What was removed can be had back, whatever happens to the other entries and parcels meanwhile. It
// only takes a live parent and a free key.
pub fn remove_then_restore_later(
  edit notes: Notes,
  top: EntryId,
  now: Moment,
  changes: [Change],
  parent: EntryId,
  key: Text,
) -> Bool {
  claim if (old notes).has(top) and top != trashmap.root {
    result or not notes.is_free(parent, key)
  }

  claim if result {
    every id: EntryId {
      if (old notes).is_within(id, top) { notes.has(id) and notes.get(id) == (old notes).get(id) }
    }
  }

  // The entries are nested as they were, and nothing else has turned up among them.
  claim if result { notes.is_at(top, parent, key) }
  claim if result {
    every id: EntryId {
      if (old notes).is_within(id, top) and id != top {
        notes.place_of(id) == (old notes).place_of(id)
      }
    }
  }

  claim if result {
    every id: EntryId {
      if notes.place_of(id) is some(place) and (old notes).is_within(place.parent, top) {
        (old notes).is_within(id, top) and id != top
      }
    }
  }

  parcel = notes.remove(top, now) else return false
  for change in changes {
    invariant notes.parcel(parcel)?.top == top
    invariant every id: EntryId {
      (notes.parcel_of(id) == parcel) == (old notes).is_within(id, top)
    }

    invariant every id: EntryId {
      if (old notes).is_within(id, top) {
        notes.value_of(id) == (old notes).get(id)
          and (id == top or notes.keeps_place(old notes, id))
      }
    }

    apply_sparing(edit notes, change, parcel)
  }

  spec before = notes
  notes.restore_to(parcel, parent, key) catch _ { return false }

  // The restore puts nothing under the parcel's entries that wasn't in the parcel.
  prove not (old notes).is_within(parent, top)
  prove every id: EntryId {
    if id != top and notes.place_of(id) is some(place) {
      before.parcel_of(id) == before.parcel_of(place.parent)
    }
  } by {
    notes.shares_parcel_with_parent(before, id)
  }

  true
}

// No change but its own removal, or an ancestor's, disturbs a live entry. Only a caller who sets
// its value changes that.
pub fn live_entry_is_safe(edit notes: Notes, id: EntryId, change: Change) {
  claim if (old notes).has(id)
      and not (change is :remove(top, _) and (old notes).is_within(id, top)) {
    notes.has(id)
      and notes.keeps_place(old notes, id)
      and (notes.get(id) == (old notes).get(id)
        or (change is :set_value(target, value) and target == id and notes.get(id) == value))
  }

  apply(edit notes, change)
}

// A parcel that's too heavy to stay never costs another. A purge by weight leaves just the parcels
// that it would have left if that one hadn't been in the trash.
pub fn heavy_parcel_costs_no_other(
  take notes: Notes,
  heavy: ParcelId,
  limit: Size,
) -> (Notes, Notes) {
  claim if (old notes).parcel(heavy) is some(parcel) and parcel.weight > limit {
    every id: ParcelId { result.0.keeps_parcel(result.1, id) }
  }

  var without = copy notes
  without.purge(heavy)
  without.purge_to_weight(limit)
  notes.purge_to_weight(limit)
  (notes, without)
}

// An id that was ever in use is never given to a new entry or parcel, whatever has happened since.
pub fn ids_are_never_reused(
  edit notes: Notes,
  changes: [Change],
  parent: EntryId,
  key: Text,
  now: Moment,
) -> (EntryId, ParcelId) {
  claim if succeeds {
    not (old notes).holds(result.0) and (old notes).parcel(result.1) is none
  }

  claim if succeeds {
    not (old notes).is_retired_entry(result.0) and not (old notes).is_retired_parcel(result.1)
  }

  for change in changes {
    invariant notes.keeps_ids_retired(old notes)

    apply(edit notes, change)
  }

  entry = notes.insert(parent, key, "")
  (entry, notes.remove(entry, now) else panic("it was just inserted"))
}

// Once a parcel's parent has been purged, no later entry is ever taken for that parent.
pub fn orphan_is_never_adopted(
  edit notes: Notes,
  parent_parcel: ParcelId,
  orphan: ParcelId,
  changes: [Change],
) {
  claim if (old notes).parcel(orphan) is some(parcel)
      and (old notes).parcel_of(parcel.origin.parent) == parent_parcel {
    fails :no_such_parent or fails :no_such_parcel
  }

  notes.purge(parent_parcel)
  for change in changes {
    invariant notes.keeps_ids_retired(old notes)
    invariant every id: EntryId {
      if (old notes).parcel_of(id) == parent_parcel { notes.is_retired_entry(id) }
    }

    invariant (old notes).parcel(orphan) is none
      or notes.parcel(orphan) is none
      or notes.keeps_parcel(old notes, orphan)

    apply(edit notes, change)
  }

  notes.restore(orphan)
}

// A restore with `:rename_by` only leaves a key in the way if the function repeats itself, and
// `numbered` never does.
pub proof fn numbered_never_repeats(key: Text, first: Int, second: Int) {
  require first != second
  claim numbered(key, first) != numbered(key, second)
}

// No lookup shows an entry that's in the trash, or is held up by one.
pub proof fn trash_is_hidden(notes: Notes, id: EntryId, parent: EntryId, key: Text, path: [Text]) {
  require notes.parcel_of(id) is not none
  claim not notes.has(id) and notes.get(id) is none
  claim notes.place_of(id) is none and notes.path_of(id) is none
  claim notes.find(parent, key) != id and notes.find_path(path) != id
  claim not notes.children(parent).has(id)
  claim notes.obstacle(parent, key) != :key_taken(id)
}

fn byte_count(note: Text) -> Size { note.size }

// A stored function is only covered by the proofs if something here stores it.
pub fn new_notes() -> Notes { Notes.new(byte_count) }

// Whatever has been done to a map, its save loads, and gives the same entries and parcels.
pub fn reload(notes: Notes) -> Notes {
  claim (notes.save() succeeds) == succeeds
  claim if succeeds { result.is_same_as(notes) }

  Notes.load(notes.save(), byte_count)
}

// An id that was given out before a save isn't given out after its load, even if it's long gone.
pub fn ids_stay_used_after_reload(
  notes: Notes,
  changes: [Change],
  parent: EntryId,
  key: Text,
  now: Moment,
) -> (EntryId, ParcelId) {
  claim if succeeds {
    not notes.holds(result.0) and not notes.is_retired_entry(result.0)
  }

  claim if succeeds {
    notes.parcel(result.1) is none and not notes.is_retired_parcel(result.1)
  }

  var loaded = reload(notes)
  ids_are_never_reused(edit loaded, changes, parent, key, now)
}
