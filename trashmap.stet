// A map of nested entries, whose keys are unique within a parent.

pub module

import ./forest { Forest }
import ./ids

pub type EntryId = ids.EntryId
pub type Place<K> = forest.Place<K>

// The parent of the top-level entries. It has no key or value, and can't be removed.
pub const root: ids.EntryId = ids.root

// Why a call was refused. A call that's refused changes nothing.
pub type Refusal = no_such_parent | key_taken(EntryId)

pub Refusal is Shown {
  fn text(self) -> Text {
    match self {
      :no_such_parent => "the parent doesn't exist"
      :key_taken(holder) => "entry {holder.number} already has that key"
    }
  }
}

pub type TrashMap<K: Key + Copy + Owned, V: Owned> {
  forest: Forest<K>,
  values: Map<EntryId, V>,
  pub readonly size: Size,
}
  claim every id: EntryId { @values.has(id) == (@forest.has(id) and id != root) }

pub fn TrashMap.new() -> TrashMap<K, V> {
  TrashMap { forest: Forest.new(), values: Map(), size: 0 }
}

// Whether an id is the root or a live entry.
pub fn TrashMap.has(self, id: EntryId) -> Bool { @forest.has(id) }

// Returns a live entry's value itself and not a copy, so "if edit map.get(id) is some(value)" can
// change it in place.
pub fn TrashMap.get(self, id: EntryId) -> edit V? {
  if @has(id) { @values.get(id) } else { none }
}

// Returns the live entry that has this key under this parent.
pub fn TrashMap.find(self, parent: EntryId, key: read K) -> EntryId? {
  claim if result is some(id) { @has(id) and @is_at(id, parent, key) }
  claim every id: EntryId {
    if @is_at(id, parent, key) { result == id }
  }

  if @has(parent) { @forest.child(parent, key) } else { none }
}

// Follows keys down from the root. An empty path leads to the root itself.
pub fn TrashMap.find_path(self, path: [K]) -> EntryId? {
  claim if result is some(id) { @has(id) }

  var at = root
  for key in path { at = try @find(at, key) }
  at
}

// Returns a live entry's parent and key.
pub fn TrashMap.place_of(self, id: EntryId) -> read Place<K>? {
  if @has(id) { @forest.place_of(id) } else { none }
}

// Returns the keys that lead from the root to a live entry.
pub fn TrashMap.path_of(self, id: EntryId) -> List<K>? {
  claim (result is not none) == @has(id)

  if @has(id) { @forest.path_of(id) } else { none }
}

// Returns the live entries directly under a parent, in no particular order.
pub fn TrashMap.children(self, parent: EntryId) -> List<EntryId> {
  claim every id: EntryId {
    result.has(id) == (@place_of(id) is some(place) and place.parent == parent)
  }

  if @has(parent) { @forest.children(parent) } else { [] }
}

// Returns the reason why nothing can be put under this parent and key, or none if something can.
pub fn TrashMap.obstacle(self, parent: EntryId, key: read K) -> Refusal? {
  claim (result is none) == (@has(parent) and @find(parent, key) is none)

  if not @has(parent) { return :no_such_parent }
  :key_taken(try @find(parent, key))
}

// Adds an entry, and returns an id that this map has never given out. It never replaces one.
pub fn TrashMap.insert(edit self, parent: EntryId, take key: K, take value: V) -> ignorable EntryId
    fails Refusal {
  claim succeeds == ((old self).has(parent) and (old self).find(parent, old key) is none)
  claim if fails { identical(self, old self) }
  claim if succeeds {
    @find(parent, old key) == result and identical(@get(result), some(old value))
  }

  if @obstacle(parent, key) is some(refusal) { fail refusal }
  id = @forest.add(Place { parent, key })
  @values[id] = value
  @size += 1
  id
}

// The claims above are written in terms of these definitions, which are never compiled.

// Whether an entry is live, and has this parent and key.
pub spec fn TrashMap.is_at(self, id: EntryId, parent: EntryId, key: read K) -> Bool {
  @place_of(id) is some(place) and place.parent == parent and place.key == key
}
