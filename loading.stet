// Makes a map from the bytes that saving.stet wrote, or from any others that describe a sound one.
part of trashmap

pub type BadSave = bad_save.BadSave
pub type Flaw = bad_save.Flaw

// Returns the map that was saved. `weigh` is only for later removals, and isn't called here.
pub fn TrashMap.load<K: Key + Copy + Owned + Savable, V: Owned + Savable>(
  saved: [u8],
  take weigh: fn(V) -> Size = one_each,
) -> TrashMap<K, V> fails BadSave {
  (next_entry, next_parcel, live, parcels) = form.read(saved)
  if not (1 <= next_entry <= max_next_id) {
    fail :broken_rule(:next_entry_out_of_range(EntryId { number: next_entry }))
  }

  if not (1 <= next_parcel <= max_next_id) {
    fail :broken_rule(:next_parcel_out_of_range(ParcelId { number: next_parcel }))
  }

  var loader = Loader<K, V> {
    forest: Forest.new(next_entry),
    values: Map(),
    trash: Bin.new(next_parcel),
  }

  proof loader.forest.tree_size_is_count(root, [root])
  loader.add_under(root, live)
  for row in parcels {
    invariant loader.forest.tree_size(root) == live.size + 1
      and parcels_match(loader.forest, loader.trash)

    loader.add_parcel(row)
  }

  loader.check_old_parents()

  Loader { forest, values, trash } = take loader
  TrashMap { forest, values, trash, weigh, size: live.size }
}

// The parts of a map that have been loaded so far. They're dropped if the save is refused.
type Loader<K: Key + Copy + Owned + Savable, V: Owned + Savable> {
  forest: Forest<K>,
  values: Map<EntryId, V>,
  trash: Bin<K>,
}
  claim every id: EntryId { @values.has(id) == (@forest.has(id) and id != root) }
  claim every id: EntryId {
    @trash.by_top.has(id) == (@forest.top_of(id) == id and id != root)
  }

// Adds the entries under the top of a tree. Each one's parent has to be in that tree already, which
// also rules out cycles.
fn Loader.add_under(edit self, top: EntryId, rows: [EntryRow]) fails BadSave {
  claim identical(@trash, old @trash) and @forest.next_number == old @forest.next_number
  claim if succeeds { @forest.has_moved(old @forest, rows.size, none, top) }

  for at, row in rows {
    invariant identical(@trash, old @trash) and @forest.next_number == old @forest.next_number
    invariant @forest.has_moved(old @forest, at, none, top)

    (id, place, value) = @read_entry(row)
    if @forest.top_of(place.parent) != top { fail :broken_rule(:parent_missing(id)) }
    if @forest.child(place.parent, place.key) is not none { fail :broken_rule(:key_repeated(id)) }
    spec before = @forest
    @forest.put(id, place)
    proof @forest.count_move(before, [id], none, top)
    @values[id] = value
  }
}

fn Loader.add_parcel(edit self, row: ParcelRow) fails BadSave {
  claim if succeeds { @forest.tree_size(root) == (old @forest).tree_size(root) }
  claim if succeeds and parcels_match(old @forest, old @trash) { parcels_match(@forest, @trash) }

  (number, micros, weight, top_row, rows) = row
  id = ParcelId { number }
  if not (1 <= number < @trash.next_number) { fail :broken_rule(:parcel_not_issued(id)) }
  if @trash.parcels.has(id) { fail :broken_rule(:parcel_repeated(id)) }
  removed_at = Moment.checked_from_micros(micros) else fail :broken_rule(:time_out_of_range(id))

  // Each entry weighs a Size. Allowing more would let the trash's total overflow.
  size = rows.size + 1
  if not (0 <= weight <= i128(size) * max_entry_weight) {
    fail :broken_rule(:weight_out_of_range(id))
  }

  // The old parent may have been purged, so it needn't be in the save.
  (top, origin, value) = @read_entry(top_row)
  if not (0 <= origin.parent.number < @forest.next_number) {
    fail :broken_rule(:old_parent_not_issued(id))
  }

  @forest.plant(top)
  proof @forest.count_move(old @forest, [top], none, top)
  proof @forest.tree_size_is_count(top, [top])
  @values[top] = value
  @trash.put(Parcel { id, top, origin, removed_at, size, weight })
  @add_under(top, rows)
}

// Reads an entry, and checks that it can have its id.
fn Loader.read_entry(self, row: EntryRow) -> (EntryId, Place<K>, V) fails BadSave {
  (number, parent, key_bytes, value_bytes) = row
  id = EntryId { number }
  if not (1 <= number < @forest.next_number) { fail :broken_rule(:entry_not_issued(id)) }
  if @forest.has(id) { fail :broken_rule(:entry_repeated(id)) }
  key = bytes.try_decode<K>(key_bytes) else fail :wrong_type(id)
  value = bytes.try_decode<V>(value_bytes) else fail :wrong_type(id)
  (id, Place { parent: EntryId { number: parent }, key }, value)
}

// A parcel's old parent was live when the parcel was made, so it can only be in a later one.
// Otherwise two parcels could each be waiting for the other to be restored.
fn Loader.check_old_parents(self) fails BadSave {
  claim succeeds == parents_left_later(@forest, @trash)

  for id, parcel in @trash.parcels {
    top = @forest.top_of(parcel.origin.parent) else continue
    if @trash.by_top.get(top) is some(holder) and holder.number <= id.number {
      fail :broken_rule(:old_parent_not_live(id))
    }
  }
}
