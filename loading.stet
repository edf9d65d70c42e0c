// Makes a map from the bytes that saving.stet wrote, or from any others that describe a sound one.
part of trashmap

pub type BadSave = bad_save.BadSave
pub type Flaw = bad_save.Flaw

// Returns the map that was saved. `weigh` is only for later removals, and isn't called here. It
// has no default, since a save doesn't say how its map was weighed.
pub fn TrashMap.load<K: Savable, V: Savable>(
  saved: [u8],
  take weigh: fn(V) -> Size,
) -> TrashMap<K, V> fails BadSave {
  claim every source: TrashMap<K, V> {
    if reads_back<K, V>() and source.is_saved_as(saved) { succeeds and result.is_same_as(source) }
  }

  claim succeeds == (Loader<K, V>.from_save(saved) succeeds)
  claim if succeeds { identical(result.weigh, weigh) }

  Loader { forest, values, trash, live_count } = Loader<K, V>.from_save(saved)
  TrashMap { forest, values, trash, weigh, size: live_count }
}

// The parts of a map that have been loaded so far. They're dropped if the save is refused.
//
// A TrashMap can't do this job. It claims `parts_agree`, which only holds here once all of the rows
// are in and have been checked. It also needs a weighing function, and `save` reads its own bytes
// back without one.
type Loader<K: Key + Copy + Owned + Savable, V: Owned + Savable> {
  forest: Forest<K>,
  values: Map<EntryId, V>,
  trash: Bin<K>,
  live_count: Size,  // How many live entries the save lists, even before they've been added.
}
  claim entries_have_values(@forest, @values)
  claim other_trees_are_parcels(@forest, @trash)

// Reads the whole of a save. This is all that decides whether it loads.
fn Loader.from_save(saved: [u8]) -> Loader<K, V> fails BadSave {
  claim if succeeds { parts_agree(result.forest, result.trash, result.live_count) }
  claim every source: TrashMap<K, V> {
    if reads_back<K, V>() and source.is_saved_as(saved) { succeeds and result.is_same_as(source) }
  }

  Loader<K, V>.from_body(form.read(saved))
}

fn Loader.from_body(body: Body) -> Loader<K, V> fails BadSave {
  claim if succeeds { parts_agree(result.forest, result.trash, result.live_count) }
  claim every source: TrashMap<K, V> {
    if reads_back<K, V>() and source.is_written_as(body) { succeeds and result.is_same_as(source) }
  }

  (next_entry, next_parcel, live, parcels) = body
  if not (1 <= next_entry <= max_next_id) {
    fail :broken_rule(:next_entry_out_of_range(EntryId { number: next_entry }))
  }

  if not (1 <= next_parcel <= max_next_id) {
    fail :broken_rule(:next_parcel_out_of_range(ParcelId { number: next_parcel }))
  }

  var loader = Loader<K, V> {
    forest: Forest.new(next_entry),
    values: Map(),
    trash: Bin.new(next_parcel),
    live_count: live.size,
  }

  prove every source: TrashMap<K, V> {
    if source.is_written_as(body) { source.size == live.size }
  }

  proof loader.forest.tree_size_is_count(root, [root])
  loader.add_under(root, live)
  for at, row in parcels {
    invariant loader.forest.tree_size(root) == live.size + 1
      and parcels_match(loader.forest, loader.trash)
    invariant every id: ParcelId {
      loader.trash.parcels.has(id) == any earlier in 0..at { parcels[earlier].id() == id }
    }

    invariant every source: TrashMap<K, V> {
      if reads_back<K, V>() and source.is_written_as(body) { loader.has_whole_trees_of(source) }
    }

    loader.add_parcel(row)
  }

  prove every source: TrashMap<K, V> {
    if reads_back<K, V>() and source.is_written_as(body) {
      loader.has_same_contents_as(source)
        and parents_left_later(loader.forest, loader.trash)
        and loader.trash.weight == source.trash_weight()
    }
  } by {
    loader.has_all_with_every_parcel(source)
  }

  loader.check_old_parents()
  loader
}

// Adds the entries under the top of a tree. Each one's parent has to be in that tree already, which
// also rules out cycles.
fn Loader.add_under(edit self, top: EntryId, rows: [EntryRow]) fails BadSave {
  claim identical(@trash, old @trash) and @forest.next_number == old @forest.next_number
  claim if succeeds { @forest.sizes_show_move(old @forest, rows.size, none, top) }
  claim every source: TrashMap<K, V> {
    if (old self).is_ready_for(source, top, rows) {
      succeeds and @has_some_of(source) and every id: EntryId {
        @forest.holds(id) == ((old @forest).holds(id) or source.forest.top_of(id) == top)
      }
    }
  }

  for at, row in rows {
    invariant identical(@trash, old @trash) and @forest.next_number == old @forest.next_number
    invariant @forest.sizes_show_move(old @forest, at, none, top)
    invariant every id: EntryId {
      @forest.holds(id)
        == ((old @forest).holds(id) or any earlier in 0..at { rows[earlier].id() == id })
    }

    invariant every source: TrashMap<K, V> {
      if (old self).is_ready_for(source, top, rows) { @has_some_of(source) }
    }

    @add_entry(top, row)
  }
}

fn Loader.add_entry(edit self, top: EntryId, row: EntryRow) fails BadSave {
  claim identical(@trash, old @trash) and @forest.next_number == old @forest.next_number
  claim if succeeds { @forest.sizes_show_move(old @forest, 1, none, top) }
  claim if succeeds {
    every id: EntryId {
      @forest.holds(id) == ((old @forest).holds(id) or id == row.id())
    }
  }

  claim every source: TrashMap<K, V> {
    if (old self).has_some_of(source) and source.has_row_in(top, row) {
      if (old @forest).holds(row.parent()) and not (old @forest).holds(row.id()) {
        succeeds and @has_some_of(source)
      }
    }
  }

  id = row.id()
  (place, value) = @read_entry(row)
  if @forest.top_of(place.parent) != top { fail :broken_rule(:parent_missing(id)) }
  if @forest.child(place.parent, place.key) is not none { fail :broken_rule(:key_repeated(id)) }
  @forest.add_with_id(id, place)
  proof @forest.count_move(old @forest, [id], none, top)
  @values[id] = value
}

fn Loader.add_parcel(edit self, row: ParcelRow) fails BadSave {
  claim if succeeds { @forest.tree_size(root) == (old @forest).tree_size(root) }
  claim if succeeds and parcels_match(old @forest, old @trash) { parcels_match(@forest, @trash) }
  claim if succeeds {
    every id: ParcelId {
      @trash.parcels.has(id) == ((old @trash.parcels).has(id) or id == row.id())
    }
  }

  claim every source: TrashMap<K, V> {
    if (old self).has_whole_trees_of(source) and source.has_parcel_row(row) {
      if not (old @trash.parcels).has(row.id()) { succeeds and @has_whole_trees_of(source) }
    }
  }

  spec before = self
  top = @start_parcel(row)
  prove every source: TrashMap<K, V> {
    if before.has_whole_trees_of(source) and source.has_parcel_row(row) {
      @is_ready_for(source, top, row.under_top())
    }
  }

  @add_under(top, row.under_top())
}

// Adds a parcel with just its top entry, and returns that.
fn Loader.start_parcel(edit self, row: ParcelRow) -> EntryId fails BadSave {
  claim if succeeds {
    @has_started(old self, row.id(), result, row.under_top().size + 1)
  }

  claim every source: TrashMap<K, V> {
    if (old self).has_whole_trees_of(source) and source.has_parcel_row(row) {
      (old @trash.parcels).has(row.id()) or (succeeds and @has_some_of(source))
    }
  }

  id = row.id()
  if not (1 <= id.number < @trash.next_number) { fail :broken_rule(:parcel_not_issued(id)) }
  if @trash.parcels.has(id) { fail :broken_rule(:parcel_repeated(id)) }
  removed_at =
    Moment.checked_from_micros(row.micros()) else fail :broken_rule(:time_out_of_range(id))

  // Each entry weighs a Size. Allowing more would let the trash's total overflow.
  size = row.under_top().size + 1
  weight = row.weight()
  if not (0 <= weight <= i128(size) * max_entry_weight) {
    fail :broken_rule(:weight_out_of_range(id))
  }

  prove every source: TrashMap<K, V> {
    if @has_some_of(source) and source.parcel(id) is some(saved) { not @forest.holds(saved.top) }
  } by {
    @top_comes_with_parcel(source, id)
  }

  // The old parent may have been purged, so it needn't be in the save.
  top = row.top().id()
  (origin, value) = @read_entry(row.top())
  if not (0 <= origin.parent.number < @forest.next_number) {
    fail :broken_rule(:old_parent_not_issued(id))
  }

  parcel = Parcel { id, top, origin, removed_at, size, weight }
  prove every source: TrashMap<K, V> {
    if reads_back<K, V>() and source.has_parcel_row(row) {
      identical(source.parcel(id), some(parcel))
        and source.forest.top_of(top) == top
        and source.forest.place_of(top) is none
        and identical(source.values.get(top), some(value))
    }
  }

  @forest.add_top_with_id(top)
  proof @forest.count_move(old @forest, [top], none, top)
  proof @forest.tree_size_is_count(top, [top])
  @values[top] = value
  @trash.add_with_id(parcel)
  top
}

// Reads an entry's place and value, and checks that it can have its id.
fn Loader.read_entry(self, row: EntryRow) -> (Place<K>, V) fails BadSave {
  spec is_id_free = 0 < row.id().number < @forest.next_number and not @forest.holds(row.id())

  claim if succeeds {
    is_id_free and result is (place, _) and place.parent == row.parent()
  }

  claim every key: K {
    every value: V {
      if encoding(key) == row.key_bytes() and encoding(value) == row.value_bytes() {
        if reads_back<K, V>() and is_id_free {
          succeeds and result is (place, found) and place.key == key and identical(found, value)
        }
      }
    }
  }

  id = row.id()
  if not (1 <= id.number < @forest.next_number) { fail :broken_rule(:entry_not_issued(id)) }
  if @forest.holds(id) { fail :broken_rule(:entry_repeated(id)) }
  key = bytes.try_decode<K>(row.key_bytes()) else fail :wrong_type(id)
  value = bytes.try_decode<V>(row.value_bytes()) else fail :wrong_type(id)
  (Place { parent: row.parent(), key }, value)
}

// A parcel's old parent was live when the parcel was made, so it can only be in a later one.
// Otherwise two parcels could each be waiting for the other to be restored.
fn Loader.check_old_parents(self) fails BadSave {
  claim succeeds == parents_left_later(@forest, @trash)

  for id, parcel in @trash.parcels {
    top = @forest.top_of(parcel.origin.parent) else continue
    if @trash.by_top.get(top) is some(holder) and holder.number <= id.number {
      fail :broken_rule(:old_parent_not_live(id))
    }
  }
}
