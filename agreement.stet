// What a map's forest, values, trash and size agree on, and the proofs that each change keeps that.
// Loading relies on these rules to tell a sound save from a bad one. Nothing here is compiled.
part of trashmap

// Whether each entry has a value, and nothing else does. The root has none.
spec fn entries_have_values<K: Key + Copy + Owned, V: Owned>(
  forest: Forest<K>,
  values: Map<EntryId, V>,
) -> Bool {
  every id: EntryId { values.has(id) == (forest.holds(id) and id != root) }
}

// Whether every tree but the live one is a parcel, and every parcel is one of those trees.
spec fn other_trees_are_parcels<K: Key + Copy + Owned>(forest: Forest<K>, trash: Bin<K>) -> Bool {
  every id: EntryId {
    trash.by_top.has(id) == (forest.top_of(id) == id and id != root)
  }
}

// Whether the counts are true, and each parcel's old parent is one that it could have had.
// It's opaque so that it doesn't slow down the proofs of the map's other claims.
spec fn parts_agree<K: Key + Copy + Owned>(forest: Forest<K>, trash: Bin<K>, size: Int) -> Bool {
  opaque

  forest.tree_size(root) == size + 1
    and parcels_match(forest, trash)
    and parents_left_later(forest, trash)
}

// Whether each parcel has as many entries as it says, and its old parent's id has been given out.
spec fn parcels_match<K: Key + Copy + Owned>(forest: Forest<K>, trash: Bin<K>) -> Bool {
  every _, parcel in trash.parcels {
    parcel.size == forest.tree_size(parcel.top)
      and 0 <= parcel.origin.parent.number < forest.next_number
  }
}

// Whether each parcel's old parent, if it's in the trash, is in a later parcel.
spec fn parents_left_later<K: Key + Copy + Owned>(forest: Forest<K>, trash: Bin<K>) -> Bool {
  every id, parcel in trash.parcels {
    if forest.top_of(parcel.origin.parent) is some(top) and trash.by_top.get(top) is some(holder) {
      holder.number > id.number
    }
  }
}

proof fn agree_after_insert<K: Key + Copy + Owned, V: Owned>(
  before: TrashMap<K, V>,
  forest: Forest<K>,
  added: EntryId,
) {
  require not before.holds(added) and forest.top_of(added) == root
  require every id: EntryId { id == added or forest.top_of(id) == before.forest.top_of(id) }
  require forest.next_number >= before.forest.next_number
  claim parts_agree(forest, before.trash, before.size + 1)

  forest.count_move(before.forest, [added], none, root)
}

proof fn agree_after_removal<K: Key + Copy + Owned, V: Owned>(
  before: TrashMap<K, V>,
  forest: Forest<K>,
  trash: Bin<K>,
  added: ParcelId,
  branch: [EntryId],
) {
  require trash.parcels.has(added) and not before.trash.has_issued(added)
  require every id: ParcelId {
    id == added or identical(trash.parcels.get(id), before.parcel(id))
  }

  require forest.next_number == before.forest.next_number and has_no_repeats(branch)

  spec parcel = trash.parcels[added]

  require parcel.size == branch.size and before.place_of(parcel.top) == parcel.origin
  require every id: EntryId { branch.has(id) == before.is_within(id, parcel.top) }
  require every id: EntryId {
    forest.top_of(id) == if branch.has(id) { some(parcel.top) } else { before.forest.top_of(id) }
  }

  require every id: EntryId {
    id == parcel.top or trash.by_top.get(id) == before.trash.by_top.get(id)
  }

  require every id in branch { before.has(id) }

  claim parts_agree(forest, trash, before.size - branch.size)

  forest.count_move(before.forest, branch, root, parcel.top)
  forest.tree_size_is_count(parcel.top, branch)
  before.forest.is_no_higher(parcel.origin.parent, parcel.top)
  prove forest.top_of(parcel.origin.parent) == root
  prove parcels_match(before.forest, before.trash)
    and parents_left_later(before.forest, before.trash)
  prove every id, other in trash.parcels {
    id == added or (before.trash.parcels.has(id) and other.top != root and other.top != parcel.top)
  }

  prove parcels_match(forest, trash)
  prove parents_left_later(forest, trash)
}

// The parcel's entries go to the root's tree in a restore, and to none in a purge.
proof fn agree_without_parcel<K: Key + Copy + Owned, V: Owned>(
  before: TrashMap<K, V>,
  forest: Forest<K>,
  trash: Bin<K>,
  parcel: Parcel<K>,
  to: EntryId?,
) {
  require identical(before.parcel(parcel.id), some(parcel)) and not trash.parcels.has(parcel.id)
  require every id: ParcelId {
    id == parcel.id or identical(trash.parcels.get(id), before.parcel(id))
  }

  require every id: EntryId {
    trash.by_top.get(id) is none or trash.by_top.get(id) == before.trash.by_top.get(id)
  }

  require forest.next_number == before.forest.next_number and (to is none or to == root)
  require every id: EntryId {
    forest.top_of(id)
      == if before.forest.top_of(id) == parcel.top { to } else { before.forest.top_of(id) }
  }

  claim parts_agree(forest, trash, before.size + (if to is none { 0 } else { parcel.size }))

  before.forest.tree_size_is_count(parcel.top, before.forest.tree(parcel.top))
  forest.count_move(before.forest, before.forest.tree(parcel.top), parcel.top, to)
}
