// Restores one parcel, to its old place or to another that the caller asks for.
part of trashmap

// What a restore does if the parcel's parent is in the trash or has been purged.
pub type IfParentGone = refuse | relocate(EntryId)

// What a restore does if a live entry has the parcel's key. If that doesn't lead to a free place
// either, the restore is refused.
pub type IfKeyTaken<K> =
  | refuse
  | rename(K)
  | rename_by(fn(K, Int) -> K)  // It's given the key and 1, 2, 3 and so on, until one is free.
  | relocate(EntryId)

// Makes "notes (2)" from "notes" and 2, for use as `:rename_by(numbered)`.
pub fn numbered(key: Text, number: Int) -> Text { "{key} ({number})" }

// Puts a parcel back, and returns its top entry. Its entries keep their ids. The parent is settled
// first, and then the key is checked under that parent.
pub fn TrashMap.restore(
  edit self,
  id: ParcelId,
  if_parent_gone: IfParentGone = :refuse,
  if_key_taken: IfKeyTaken<K> = :refuse,
) -> ignorable EntryId fails Refusal {
  claim if fails { identical(self, old self) }
  claim if succeeds { @has_restored(old self, id, result) }
  claim match (old self).parcel(id) {
    none => fails :no_such_parcel
    some(parcel) => {
      place = (old self).asked_place(parcel.origin, if_parent_gone, if_key_taken)
      if (old self).is_free(place.parent, place.key) {
        succeeds and @is_at(result, place.parent, place.key)
      } else {
        fails refusal and @is_blocked_by(refusal, place.parent, place.key)
      }
    }
  }

  // A parcel only ends up somewhere else if it has to, and the caller asked for that. These two
  // claims say so without `asked_place`, to catch a mistake that it and the code both make.
  claim if (old self).parcel(id)?.origin is some(origin) {
    if (old self).is_free(origin.parent, origin.key) {
      succeeds and @is_at(result, origin.parent, origin.key)
    }
  }

  claim if succeeds and (old self).parcel(id)?.origin is some(origin) {
    @place_of(result) is some(place)
      and (place.key == origin.key or if_key_taken is :rename(_) | :rename_by(_))
      and (place.parent == origin.parent
        or (not (old self).has(origin.parent) and if_parent_gone == :relocate(place.parent))
        or (if_key_taken is :relocate(other) and place.parent == other))
  }

  // A renaming function only leaves a key in the way if it repeats itself.
  claim if fails :key_taken(_) and if_key_taken is :rename_by(rename) {
    @parcel(id) is some(parcel) and repeats_itself(rename, parcel.origin.key)
  }

  parcel = @parcel(id) else fail :no_such_parcel
  place = @destination(parcel.origin, if_parent_gone, if_key_taken)
  @restore_to(id, place.parent, place.key)
}

// Chooses where a parcel should go. `restore_to` checks the choice, and refuses a bad one.
fn TrashMap.destination(
  self,
  origin: Place<K>,
  if_parent_gone: IfParentGone,
  if_key_taken: IfKeyTaken<K>,
) -> Place<K> {
  claim result == @asked_place(origin, if_parent_gone, if_key_taken)

  parent = match if_parent_gone {
    :relocate(other) if not @has(origin.parent) => other
    :relocate(_) | :refuse => origin.parent
  }

  key = origin.key
  if @find(parent, key) is none { return Place { parent, key } }
  match if_key_taken {
    :refuse => Place { parent, key }
    :rename(new_key) => Place { parent, key: new_key }
    :rename_by(rename) => Place { parent, key: @first_free_key(parent, key, rename) else key }
    :relocate(other) => Place { parent: other, key }
  }
}

// One more try than the parent has children is sure to find a free key, unless `rename` repeats
// itself, and then more tries might never end.
fn TrashMap.first_free_key(self, parent: EntryId, key: K, rename: fn(K, Int) -> K) -> K? {
  proved require @has(parent)
  claim result == @first_free_candidate(parent, key, rename)
  claim if result is none { repeats_itself(rename, key) }

  spec var taken = List<K>()
  tries = @forest.child_count(parent) + 1
  for number in 1..tries + 1 {
    invariant @first_free_number(parent, key, rename, number - 1) is none
    invariant taken.size == number - 1
    invariant every at, each in taken {
      each == rename(key, at + 1) and @forest.child(parent, each) is not none
    }

    candidate = rename(key, number)
    if @find(parent, candidate) is none {
      prove @first_free_number(parent, key, rename, number) == number
      prove @first_free_number(parent, key, rename, tries) == number
      return candidate
    }

    spec taken += [candidate]
  }

  proof @forest.too_many_keys_repeat(parent, taken)
  none
}

// Restores a parcel under this parent and key, wherever it came from, and returns its top entry.
pub fn TrashMap.restore_to(
  edit self,
  id: ParcelId,
  parent: EntryId,
  take key: K,
) -> ignorable EntryId fails Refusal {
  claim succeeds == ((old self).parcel(id) is not none and (old self).is_free(parent, old key))
  claim if fails { identical(self, old self) }
  claim if fails refusal {
    if @parcel(id) is none {
      refusal is :no_such_parcel
    } else {
      @is_blocked_by(refusal, parent, old key)
    }
  }

  claim if succeeds {
    @is_at(result, parent, old key) and @has_restored(old self, id, result)
  }

  if @parcel(id) is none { fail :no_such_parcel }
  if @obstacle(parent, key) is some(refusal) { fail refusal }
  parcel = @trash.remove(id) else panic("the parcel was just found")
  @forest.attach(parcel.top, Place { parent, key })
  proof agree_without_parcel(old self, @forest, @trash, parcel, root)
  @size = Size.of(@size + parcel.size) else panic("the entries all fit in memory")
  parcel.top
}

// The claims above are written in terms of these definitions, which are never compiled.

// Where a restore's options send a parcel that came from `origin`. That place may not be free.
pub spec fn TrashMap.asked_place(
  self,
  origin: Place<K>,
  if_parent_gone: IfParentGone,
  if_key_taken: IfKeyTaken<K>,
) -> Place<K> {
  var place = origin
  if not @has(place.parent) and if_parent_gone is :relocate(other) { place.parent = other }
  if @has(place.parent) and not @is_free(place.parent, place.key) {
    match if_key_taken {
      :refuse => {}
      :rename(key) => place.key = key
      :rename_by(rename) => if @first_free_candidate(place.parent, place.key, rename) is some(key) {
        place.key = key
      }
      :relocate(other) => place.parent = other
    }
  }

  place
}

// The first free key that `rename` gives, in one more try than the parent has children.
pub spec fn TrashMap.first_free_candidate(
  self,
  parent: EntryId,
  key: K,
  rename: fn(K, Int) -> K,
) -> K? {
  require @has(parent)

  rename(key, try @first_free_number(parent, key, rename, @forest.child_count(parent) + 1))
}

// The lowest number from 1 to `tries` for which `rename` gives a free key.
spec fn TrashMap.first_free_number(
  self,
  parent: EntryId,
  key: K,
  rename: fn(K, Int) -> K,
  tries: Int,
) -> Int? {
  require tries <= Int.max_value()
  decreases tries
  claim match result {
    some(number) => 1 <= number <= tries
      and @is_free(parent, rename(key, number))
      and every earlier in 1..number { not @is_free(parent, rename(key, earlier)) }
    none => every number in 1..=tries { not @is_free(parent, rename(key, number)) }
  }

  if tries < 1 { return none }
  if @first_free_number(parent, key, rename, tries - 1) is some(number) { return number }
  if @is_free(parent, rename(key, tries)) { tries } else { none }
}

// Whether a renaming function gives the same key for two numbers.
pub spec fn repeats_itself<K: Key + Copy + Owned>(rename: fn(K, Int) -> K, key: K) -> Bool {
  any later: Int {
    any earlier in 1..later { rename(key, earlier) == rename(key, later) }
  }
}

// Whether one parcel's entries have come back, under its top entry as before, and that's all.
pub spec fn TrashMap.has_restored(
  self,
  before: TrashMap<K, V>,
  id: ParcelId,
  top: EntryId,
) -> Bool {
  before.parcel(id)?.top == top
    and @parcel(id) is none
    and before.parcel(id)?.size == @size - before.size
    and @keeps_values(before)
    and (every each: EntryId {
      if before.parcel_of(each) == id { @has(each) } else { @keeps_entry(before, each) }
    })
    and (every each: EntryId { each == top or @keeps_place(before, each) })
    and every other: ParcelId { other == id or @keeps_parcel(before, other) }
}

// If a live entry has kept its place, it and its parent were both live or both in one parcel.
pub proof fn TrashMap.shares_parcel_with_parent(self, before: TrashMap<K, V>, id: EntryId) {
  require @keeps_place(before, id)
  claim if @place_of(id) is some(place) { before.parcel_of(id) == before.parcel_of(place.parent) }
}
