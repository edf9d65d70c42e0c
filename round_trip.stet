// The terms in which saving and loading claim to undo each other. Nothing here is compiled.
part of trashmap

// Whether two maps have the same entries and parcels, and will give out the same ids next.
pub spec fn TrashMap.is_same_as(self, other: TrashMap<K, V>) -> Bool {
  (every id: EntryId { @holds(id) == other.holds(id) and @keeps_entry(other, id) })
    and (every id: ParcelId { @keeps_parcel(other, id) })
    and @size == other.size
    and @trash_weight() == other.trash_weight()
    and @forest.next_number == other.forest.next_number
    and @trash.next_number == other.trash.next_number
}

// Whether neither of the next ids is over 2^62. It doesn't use `max_next_id`, so as to check it.
pub spec fn TrashMap.has_ids_to_spare(self) -> Bool {
  @forest.next_number <= 1 << 62 and @trash.next_number <= 1 << 62
}

// Whether every key and value reads back as it was written. One with a `skip` wouldn't.
pub spec fn reads_back<K: Owned + Savable, V: Owned + Savable>() -> Bool {
  reads_back_exactly<K>() and reads_back_exactly<V>()
}

// `bytes.is_lossless` would be shorter, but Stet's claims about that are proved type by type, and
// loading has to be proved for any type.
spec fn reads_back_exactly<T: Owned + Savable>() -> Bool {
  opaque

  every part: T {
    if encoding(part) is some(written) { identical(bytes.try_decode<T>(written), some(part)) }
  }
}

// Whether these bytes are a save of this map, which lists each parent before its children.
pub spec fn TrashMap.is_saved_as<K: Savable, V: Savable>(self, saved: [u8]) -> Bool {
  any body: Body { form.spells(saved, body) and @is_written_as(body) }
}

spec fn TrashMap.is_written_as<K: Savable, V: Savable>(self, body: Body) -> Bool {
  (next_entry, next_parcel, live, parcels) = body
  next_entry == @forest.next_number
    and next_parcel == @trash.next_number
    and @has_ids_to_spare()
    and @has_rows_under(root, live)
    and (every row in parcels { @has_parcel_row(row) })
    and parcels.all_distinct(row => row.id())
    and every id, _ in @trash.parcels {
      any row in parcels { row.id() == id }
    }
}

spec fn TrashMap.has_parcel_row<K: Savable, V: Savable>(self, row: ParcelRow) -> Bool {
  @parcel(row.id()) is some(parcel)
    and row.micros() == parcel.removed_at.micros()
    and row.weight() == parcel.weight
    and row.under_top().size + 1 == parcel.size
    and row.top().id() == parcel.top
    and @has_entry_row(row.top(), parcel.origin)
    and @has_rows_under(parcel.top, row.under_top())
}

// Whether these are all the entries under the top of a tree, each once and after its parent.
spec fn TrashMap.has_rows_under<K: Savable, V: Savable>(
  self,
  top: EntryId,
  rows: [EntryRow],
) -> Bool {
  opaque

  @forest.tree_size(top) == rows.size + 1
    and (every row in rows { @has_row_in(top, row) })
    and rows.all_distinct(row => row.id())
    and (every at, row in rows {
      row.parent() == top or any earlier in 0..at { rows[earlier].id() == row.parent() }
    })
    and every id: EntryId {
      if @forest.top_of(id) == top and id != top {
        any row in rows { row.id() == id }
      }
    }
}

spec fn TrashMap.has_row_in<K: Savable, V: Savable>(self, top: EntryId, row: EntryRow) -> Bool {
  id = row.id()
  @forest.top_of(id) == top and @forest.place_of(id) is some(place) and @has_entry_row(row, place)
}

// Whether a row has this place, and the value of the entry that it names.
spec fn TrashMap.has_entry_row<K: Savable, V: Savable>(
  self,
  row: EntryRow,
  place: Place<K>,
) -> Bool {
  row.parent() == place.parent
    and encoding(place.key) == row.key_bytes()
    and @value_of(row.id()) is some(value)
    and encoding(value) == row.value_bytes()
}

// Whether all that has been loaded so far is just as it is in the map that was saved.
spec fn Loader.has_some_of(self, source: TrashMap<K, V>) -> Bool {
  reads_back<K, V>()
    and @forest.next_number == source.forest.next_number
    and @trash.next_number == source.trash.next_number
    and (every id, parcel in @trash.parcels { identical(source.parcel(id), some(parcel)) })
    and every id: EntryId {
      if @forest.holds(id) {
        @forest.top_of(id) == source.forest.top_of(id)
          and @forest.place_of(id) == source.forest.place_of(id)
          and identical(@values.get(id), source.values.get(id))
      }
    }
}

// Whether each of the saved map's trees has been loaded whole or not at all, and nothing else has.
spec fn Loader.has_whole_trees_of(self, source: TrashMap<K, V>) -> Bool {
  @has_some_of(source) and every id: EntryId {
    if source.forest.top_of(id) is some(top) { @forest.holds(id) == @forest.holds(top) }
  }
}

// Whether just the top of one of the map's trees has been loaded, and these rows are the rest.
spec fn Loader.is_ready_for(self, source: TrashMap<K, V>, top: EntryId, rows: [EntryRow]) -> Bool {
  @has_some_of(source)
    and source.has_rows_under(top, rows)
    and @forest.holds(top)
    and every id: EntryId {
      if @forest.top_of(id) == top { id == top }
    }
}

// Whether the one change is a new parcel that will have `size` entries, and so far has its top.
spec fn Loader.has_started(
  self,
  before: Loader<K, V>,
  id: ParcelId,
  top: EntryId,
  size: Int,
) -> Bool {
  @trash.parcels.get(id) is some(parcel)
    and parcel.top == top
    and parcel.size == size
    and 0 <= parcel.origin.parent.number < @forest.next_number
    and @forest.next_number == before.forest.next_number
    and not before.trash.parcels.has(id)
    and not before.forest.holds(top)
    and @forest.sizes_show_move(before.forest, 1, none, top)
    and @forest.tree_size(top) == 1
    and (every other: ParcelId {
      other == id or identical(@trash.parcels.get(other), before.trash.parcels.get(other))
    })
    and every each: EntryId {
      @forest.top_of(each) == if each == top { some(top) } else { before.forest.top_of(each) }
    }
}

// Whether the loaded entries and parcels are just those of the map that was saved.
spec fn Loader.has_same_contents_as(self, source: TrashMap<K, V>) -> Bool {
  (every id: ParcelId { identical(@trash.parcels.get(id), source.parcel(id)) })
    and (every id: EntryId { @trash.by_top.get(id) == source.trash.by_top.get(id) })
    and every id: EntryId {
      @forest.top_of(id) == source.forest.top_of(id)
        and @forest.place_of(id) == source.forest.place_of(id)
        and identical(@values.get(id), source.values.get(id))
    }
}

// Whether the whole of the saved map has been loaded: its contents, its totals and its next ids.
spec fn Loader.is_same_as(self, source: TrashMap<K, V>) -> Bool {
  @has_same_contents_as(source)
    and @live_count == source.size
    and @trash.weight == source.trash_weight()
    and @forest.next_number == source.forest.next_number
    and @trash.next_number == source.trash.next_number
}

proof fn Loader.has_all_with_every_parcel(self, source: TrashMap<K, V>) {
  require @has_whole_trees_of(source)
    and every id, _ in source.trash.parcels { @trash.parcels.has(id) }
  claim @has_same_contents_as(source) and parents_left_later(@forest, @trash)
  claim @trash.weight == source.trash_weight()

  prove every id: ParcelId { identical(@trash.parcels.get(id), source.parcel(id)) }
  prove every id: EntryId { @trash.by_top.get(id) == source.trash.by_top.get(id) }
  prove every id: EntryId {
    if source.forest.top_of(id) is some(top) { @forest.holds(top) }
  }

  prove every id: EntryId { @forest.holds(id) == source.forest.holds(id) }

  permutation_of_equal_maps(@trash.parcels, source.trash.parcels)
}

proof fn Loader.top_comes_with_parcel(self, source: TrashMap<K, V>, id: ParcelId) {
  require @has_some_of(source) and source.trash.parcels.has(id)
  claim if @forest.holds(source.trash.parcels[id].top) { @trash.parcels.has(id) }
}
