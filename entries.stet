// Looks up live entries, and adds new ones.
part of trashmap

// Whether an id is the root or a live entry.
pub fn TrashMap.has(self, id: EntryId) -> Bool { @forest.top_of(id) == root }

// Returns a live entry's value itself and not a copy, so "if edit map.get(id) is some(value)" can
// change it in place.
pub fn TrashMap.get(self, id: EntryId) -> edit V? {
  if @has(id) { @values.get(id) } else { none }
}

// Returns the live entry that has this key under this parent.
pub fn TrashMap.find(self, parent: EntryId, key: K) -> EntryId? {
  claim if result is some(id) { @has(id) and @is_at(id, parent, key) }
  claim every id: EntryId {
    if @is_at(id, parent, key) { result == id }
  }

  if @has(parent) { @forest.child(parent, key) } else { none }
}

// Follows keys down from the root. An empty path leads to the root itself.
pub fn TrashMap.find_path(self, path: [K]) -> EntryId? {
  claim if result is some(id) { @has(id) }
  claim every id: EntryId { (result == id) == @has_path(id, path) }

  var at = root
  for done, key in path {
    invariant every id: EntryId { (at == id) == @has_path(id, path[..done]) }

    prove every id: EntryId {
      if @has_path(id, path) {
        any above: EntryId { @has_path(above, path[..done + 1]) }
      }
    } by {
      @path_has_prefix(id, path, done + 1)
    }

    at = try @find(at, key)
  }

  at
}

// Returns a live entry's parent and key.
pub fn TrashMap.place_of(self, id: EntryId) -> read Place<K>? {
  if @has(id) { @forest.place_of(id) } else { none }
}

// Returns the keys that lead from the root to a live entry.
pub fn TrashMap.path_of(self, id: EntryId) -> List<K>? {
  claim (result is not none) == @has(id)
  claim if result is some(path) { @has_path(id, path) }

  if not @has(id) { return none }
  proof @keys_down_to_are_path(id)
  @forest.path_of(id)
}

// Returns the live entries directly under a parent, in no particular order.
pub fn TrashMap.children(self, parent: EntryId) -> List<EntryId> {
  claim every id: EntryId {
    result.has(id) == (@place_of(id) is some(place) and place.parent == parent)
  }

  claim has_no_repeats(result)

  if @has(parent) { @forest.children(parent) } else { [] }
}

// Returns the reason why nothing can be put under this parent and key, or none if something can.
pub fn TrashMap.obstacle(self, parent: EntryId, key: K) -> Refusal? {
  claim (result is none) == @is_free(parent, key)
  claim if result is some(refusal) { @is_blocked_by(refusal, parent, key) }

  if @parcel_of(parent) is some(parcel) { return :parent_in_trash(parcel) }
  if not @has(parent) { return :no_such_parent }
  :key_taken(try @find(parent, key))
}

// Adds an entry, and returns an id that this map has never given out. It never replaces one.
pub fn TrashMap.insert(edit self, parent: EntryId, take key: K, take value: V) -> ignorable EntryId
    fails Refusal {
  claim succeeds == (old self).is_free(parent, old key)
  claim if fails { identical(self, old self) }
  claim if fails refusal { @is_blocked_by(refusal, parent, old key) }
  claim if succeeds {
    @find(parent, old key) == result and identical(@get(result), some(old value))
  }

  claim if succeeds {
    not (old self).holds(result)
      and every other: EntryId { other == result or @keeps_entry(old self, other) }
  }

  claim every parcel: ParcelId { @keeps_parcel(old self, parcel) }
  claim if succeeds { @size == old @size + 1 }

  if @obstacle(parent, key) is some(refusal) { fail refusal }
  id = @forest.add_with_new_id(Place { parent, key })
  proof agree_after_insert(old self, @forest, id)
  @values[id] = value
  @size += 1
  id
}

// The claims above are written in terms of these definitions, which are never compiled.

// Whether an entry is live, and has this parent and key.
pub spec fn TrashMap.is_at(self, id: EntryId, parent: EntryId, key: K) -> Bool {
  @place_of(id) is some(place) and place.parent == parent and place.key == key
}

// Whether these are the keys of a live entry's ancestors, from the top down, and then its own.
pub spec fn TrashMap.has_path(self, id: EntryId, path: [K]) -> Bool {
  decreases path.size

  key = path.last() else return id == root
  @place_of(id) is some(place)
    and place.key == key
    and @has_path(place.parent, path[..path.size - 1])
}

// Whether a parent is live, and none of its live children has this key.
pub spec fn TrashMap.is_free(self, parent: EntryId, key: K) -> Bool {
  @has(parent) and @find(parent, key) is none
}

// Whether a refusal tells the truth about what's in the way of this parent and key.
pub spec fn TrashMap.is_blocked_by(self, refusal: Refusal, parent: EntryId, key: K) -> Bool {
  match refusal {
    :key_taken(holder) => @is_at(holder, parent, key)
    :parent_in_trash(parcel) => @parcel_of(parent) == parcel
    :no_such_parent => not @holds(parent)
    :no_such_parcel => false
  }
}

proof fn TrashMap.path_has_prefix(self, id: EntryId, path: [K], size: Int) {
  require @has_path(id, path) and 0 <= size <= path.size
  claim any above: EntryId { @has_path(above, path[..size]) }
  decreases path.size

  if size < path.size and @place_of(id) is some(place) {
    @path_has_prefix(place.parent, path[..path.size - 1], size)
  }
}

proof fn TrashMap.keys_down_to_are_path(self, id: EntryId) {
  require @has(id)
  claim @has_path(id, @forest.keys_down_to(id))
  decreases @forest.keys_down_to(id).size

  if @place_of(id) is some(place) { @keys_down_to_are_path(place.parent) }
}
