// A map of nested entries, whose keys are unique within a parent. Removing an entry moves it and
// everything under it to the trash, as one parcel, which can be restored later.

pub module

// An importer's release can't use our claims to show that a loop ends, so each loop is a `for`.
// For the same reason, this module's `must only panic explicitly` is in proved.stet.
must terminate

import bytes
import ./bad_save
import ./bin { Bin, is_older, max_entry_weight }
import ./forest { Forest, has_no_repeats, same_ids_are_permutation }
import ./form { Body, EntryRow, ParcelRow, max_next_id }
import ./ids

// Each part has the calls on one subject, followed by the terms and lemmas of their claims.
part entries, removing, parcels, restoring, parents, purging, saving, loading

// These two hold only terms and lemmas, which several of those parts share.
part agreement, round_trip

pub type EntryId = ids.EntryId
pub type ParcelId = ids.ParcelId
pub type Weight = bin.Weight
pub type Place<K> = forest.Place<K>
pub type Parcel<K> = bin.Parcel<K>

// The parent of the top-level entries. It has no key or value, and can't be removed.
pub const root: ids.EntryId = ids.root

// Why a call was refused. A call that's refused changes nothing.
pub type Refusal =
  | no_such_parcel             // It has been restored or purged, or it never existed.
  | no_such_parent             // It has been purged, or it never existed.
  | parent_in_trash(ParcelId)  // Restoring that parcel would bring the parent back.
  | key_taken(EntryId)         // That entry has the key. It's live, or the call would restore it.

pub Refusal is Shown {
  fn text(self) -> Text {
    match self {
      :no_such_parcel => "the parcel isn't in the trash"
      :no_such_parent => "the parent doesn't exist"
      :parent_in_trash(parcel) => "the parent is in the trash, in parcel {parcel.number}"
      :key_taken(holder) => "entry {holder.number} already has that key"
    }
  }
}

pub type TrashMap<K: Key + Copy + Owned, V: Owned> {
  forest: Forest<K>,
  values: Map<EntryId, V>,
  trash: Bin<K>,
  weigh: fn(V) -> Size,
  pub readonly size: Size,  // How many entries are live.
}
  claim entries_have_values(@forest, @values)
  claim other_trees_are_parcels(@forest, @trash)
  claim parts_agree(@forest, @trash, @size)
  // A parcel finds its parent by id, so an id that has left the map must never come back.
  claim every pub method except [get] { @keeps_ids_retired(old self) }
  claim every pub method except [get] { identical(@weigh, old @weigh) }
  // Only a removal disturbs a live entry.
  claim every pub method except [get, remove] {
    every id: EntryId {
      if (old self).has(id) { @keeps_entry(old self, id) }
    }
  }
  // Those that change `size` each claim by how much.
  claim every pub method except [get, insert, remove, restore, restore_to, restore_with_parents] {
    @size == old @size
  }
  // Only a purge destroys a value.
  claim every pub method except [get, purge, purge_older_than, purge_to_weight] {
    every id: EntryId {
      if (old self).holds(id) { identical(@value_of(id), (old self).value_of(id)) }
    }
  }

// Returns an empty map. `weigh` is called on each value as it goes into the trash.
pub fn TrashMap.new(take weigh: fn(V) -> Size = one_each) -> TrashMap<K, V> {
  claim every id: EntryId { result.holds(id) == (id == root) }
  claim identical(result.weigh, weigh) and result.size == 0

  forest = Forest<K>.new()
  proof forest.tree_size_is_count(root, [root])
  TrashMap { forest, values: Map(), trash: Bin.new(), weigh, size: 0 }
}

// Gives every entry a weight of 1, for use as `load(saved, one_each)`.
pub fn one_each<V: Owned>(_value: V) -> Size { 1 }

// The claims here and in the parts share these definitions, which are never compiled.

// Whether an entry is in the map at all, either live or in the trash.
pub spec fn TrashMap.holds(self, id: EntryId) -> Bool { @forest.holds(id) }

// An entry's value, whether it's live or in the trash.
pub spec fn TrashMap.value_of(self, id: EntryId) -> read V? { @values.get(id) }

// Whether an entry is as it was: live or in the same parcel, in the same place, with the same
// value.
pub spec fn TrashMap.keeps_entry(self, before: TrashMap<K, V>, id: EntryId) -> Bool {
  @has(id) == before.has(id)
    and @parcel_of(id) == before.parcel_of(id)
    and @keeps_place(before, id)
    and identical(@value_of(id), before.value_of(id))
}

// Whether an entry has the parent and key that it had, be that in the live tree or in a parcel.
pub spec fn TrashMap.keeps_place(self, before: TrashMap<K, V>, id: EntryId) -> Bool {
  @forest.place_of(id) == before.forest.place_of(id)
}

// Whether every entry has the value that it had, and none was added or destroyed.
pub spec fn TrashMap.keeps_values(self, before: TrashMap<K, V>) -> Bool {
  identical(@values, before.values)
}

pub spec fn TrashMap.keeps_parcel(self, before: TrashMap<K, V>, id: ParcelId) -> Bool {
  identical(@parcel(id), before.parcel(id))
}

// Whether an entry has been purged. Its id was given out once, and is no longer in use.
pub spec fn TrashMap.is_retired_entry(self, id: EntryId) -> Bool {
  @forest.has_issued(id) and not @holds(id)
}

// Whether a parcel has been restored or purged.
pub spec fn TrashMap.is_retired_parcel(self, id: ParcelId) -> Bool {
  @trash.has_issued(id) and @parcel(id) is none
}

// Whether each id that has left the map is retired, and each that was retired still is.
pub spec fn TrashMap.keeps_ids_retired(self, before: TrashMap<K, V>) -> Bool {
  (every id: EntryId {
    if before.is_retired_entry(id) or (before.holds(id) and not @holds(id)) {
      @is_retired_entry(id)
    }
  })
    and every id: ParcelId {
      if before.is_retired_parcel(id) or (before.parcel(id) is not none and @parcel(id) is none) {
        @is_retired_parcel(id)
      }
    }
}
