// Moves live entries to the trash, and weighs them on the way.
part of trashmap

// Moves a live entry and everything under it to the trash, and returns that parcel. Returns none if
// the entry isn't live, or is the root.
pub fn TrashMap.remove(edit self, id: EntryId, now: Moment) -> ignorable ParcelId? {
  claim (result is not none) == ((old self).has(id) and id != root)
  claim if result is none { identical(self, old self) }
  claim if result is some(parcel) {
    every each: EntryId {
      if (old self).is_within(each, id) {
        (old self).has(each) and not @has(each) and @parcel_of(each) == parcel
      } else {
        @keeps_entry(old self, each)
      }
    }
  }

  claim @keeps_values(old self)
  claim every each: EntryId { each == id or @keeps_place(old self, each) }
  claim if result is some(parcel) {
    (old self).parcel(parcel) is none
      and @parcel(parcel) is some(made)
      and made.top == id
      and made.removed_at == now
      and @size == old @size - made.size
      and (old self).is_at(id, made.origin.parent, made.origin.key)
  }

  claim if result is some(parcel) and @parcel(parcel) is some(made) {
    entries = (old self).entries_within(id)
    made.size == entries.size and made.weight == entries.sum(each => (old self).weight_of(each))
  }

  claim every other: ParcelId { result == other or @keeps_parcel(old self, other) }

  // Of two parcels with the same time, the one that was removed first is older.
  claim if result is some(parcel) and @parcel(parcel) is some(made) {
    every other: ParcelId {
      if (old self).parcel(other) is some(earlier) {
        is_older(earlier, made) == (earlier.removed_at <= now)
      }
    }
  }

  // Weighing runs the caller's code, so it comes before any change, in case that panics.
  claim before Forest.detach(_, _) { TrashMap.weigh_branch returned _ }

  origin = copy try @place_of(id)
  weight = @weigh_branch(id, proof_only(old self))
  branch = @forest.detach(id)

  // No entry was in a tree with this top before, so the new parcel gets only the branch.
  prove every each: EntryId { (old @forest).top_of(each) != id }

  proof same_ids_are_permutation(branch, (old self).entries_within(id))
  proof permutation_size(branch, (old self).entries_within(id))
  @size = Size.of(@size - branch.size) else panic("each of those entries was counted as live")
  added = @trash.add_with_new_id(id, origin, now, branch.size, weight)
  proof agree_after_removal(old self, @forest, @trash, added, branch)
  added
}

// Returns what an entry and everything under it weigh. Its caller has to prove that the map is
// still as it was at the start of the call, so that a panic in `weigh` can't leave half a change.
fn TrashMap.weigh_branch(self, top: EntryId, at_start: ProofOnly<TrashMap<K, V>>) -> Weight {
  proved require identical(self, at_start)
  proved require @has(top) and top != root
  claim result == @entries_within(top).sum(each => @weight_of(each))
  claim result <= @entries_within(top).size * max_entry_weight

  branch = @forest.branch(top)
  proof same_ids_are_permutation(branch, @entries_within(top))
  proof sum_bounds(@entries_within(top), each => @weight_of(each), 0, max_entry_weight)
  branch.sum(entry => i128(@weigh(@values[entry])))
}

// The claims above are written in terms of these definitions, which are never compiled.

// Whether an entry is `ancestor` itself, or is somewhere under it.
pub spec fn TrashMap.is_within(self, id: EntryId, ancestor: EntryId) -> Bool {
  @forest.is_within(id, ancestor)
}

// An entry and all that are under it.
pub spec fn TrashMap.entries_within(self, top: EntryId) -> [EntryId] {
  claim has_no_repeats(result)

  @values.keys().filter(id => @is_within(id, top))
}

// What the map's weighing function gives for an entry's value.
pub spec fn TrashMap.weight_of(self, id: EntryId) -> Int {
  if @value_of(id) is some(value) { @weigh(value) } else { 0 }
}
