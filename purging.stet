// Takes parcels out of the trash for good: one at a time, by age or by weight.
part of trashmap

// A parcel that has left the map for good. Its values are handed back, so that the caller can
// release whatever they stand for.
pub data Purged<K, V> { parcel: Parcel<K>, values: List<(EntryId, V)> }

// Takes one parcel out of the trash for good. Returns none if it isn't there.
pub fn TrashMap.purge(edit self, id: ParcelId) -> ignorable Purged<K, V>? {
  claim identical(result?.parcel, (old self).parcel(id))
  claim if result is some(purged) { (old self).has_parcel_as(purged) }
  claim @trash_weight() == (old self).trash_weight() - (result?.parcel.weight else 0)
  claim if result is not none { @trash.parcels.size == old @trash.parcels.size - 1 }
  claim if result is some(purged) {
    every first: Parcel<K> {
      every limit: Int {
        @weight_from(first, limit)
          == (old self).weight_from(first, limit) - share_from(purged.parcel, first, limit)
      }
    }
  }

  claim @parcel(id) is none and @has_only_lost_parcels(old self)
  claim every other: ParcelId { other == id or @keeps_parcel(old self, other) }

  parcel = try @trash.remove(id)
  entries = @forest.delete(parcel.top)
  proof agree_without_parcel(old self, @forest, @trash, parcel, none)
  var values = List<(EntryId, V)>()
  for at, entry in entries {
    invariant values.size == at and every i in 0..at {
      values[i].0 == entries[i] and identical(some(values[i].1), (old @values).get(entries[i]))
    }

    invariant every each: EntryId {
      if entries[..at].has(each) {
        not @values.has(each)
      } else {
        identical(@values.get(each), (old @values).get(each))
      }
    }

    values.push((entry, @values.swap_remove(entry) else panic("every entry has a value")))
  }

  Purged { parcel, values }
}

// Purges the parcels that were removed more than `age` before `now`, oldest first.
pub fn TrashMap.purge_older_than(
  edit self,
  age: Duration,
  now: Moment,
) -> ignorable List<Purged<K, V>> {
  claim @has_only_lost_parcels(old self) and @has_handed_back(old self, result)
  claim every id: ParcelId {
    if (old self).parcel(id) is some(parcel) {
      (@parcel(id) is none) == (now - parcel.removed_at > age)
    }
  }

  var purged = List<Purged<K, V>>()
  for taken in 0..@trash.parcels.size {
    invariant @trash.parcels.size == old @trash.parcels.size - taken
    invariant @has_only_lost_parcels(old self) and @keeps_ids_retired(old self)
    invariant @has_handed_back(old self, purged)
    invariant every each in purged {
      every _, left in @trash.parcels { is_older(each.parcel, left) }
    }

    invariant every id: ParcelId {
      if (old self).parcel(id) is some(parcel) and @parcel(id) is none {
        now - parcel.removed_at > age
      }
    }

    oldest = @trash.oldest() else panic("there's a parcel for each pass")
    if now - oldest.removed_at <= age { break }
    purged.push(@purge(oldest.id) else panic("the oldest parcel is in the trash"))
  }

  purged
}

// Purges each parcel that weighs more than `limit` by itself, and then the oldest of the others,
// until those that are left weigh no more than `limit` in all. It hands them back oldest first.
pub fn TrashMap.purge_to_weight(edit self, limit: Size) -> ignorable List<Purged<K, V>> {
  claim @trash_weight() <= limit and @has_only_lost_parcels(old self)
  claim @has_handed_back(old self, result)
  claim if result.is_empty() { identical(self, old self) }

  // It stops as soon as it can: a parcel stays if it fits along with the newer ones that could.
  claim every id: ParcelId {
    if (old self).parcel(id) is some(parcel) {
      (@parcel(id) is none)
        == (parcel.weight > limit or (old self).weight_from(parcel, limit) > limit)
    }
  }

  var purged = List<Purged<K, V>>()
  for taken in 0..@trash.parcels.size {
    invariant @trash.parcels.size == old @trash.parcels.size - taken
    invariant @has_only_lost_parcels(old self) and @keeps_ids_retired(old self)
    invariant @has_given_up(old self, purged) and purged.all_distinct(each => each.parcel.id)
    invariant if purged.is_empty() { identical(self, old self) }
    invariant every each in purged {
      each.parcel.weight > limit or (old self).weight_from(each.parcel, limit) > limit
    }

    invariant every _, left in @trash.parcels {
      @weight_from(left, limit) == (old self).weight_from(left, limit)
    }

    if @trash.weight <= limit { break }
    heaviest = @trash.heaviest() else panic("there's a parcel for each pass")
    next = if heaviest.weight > limit {
      heaviest
    } else {
      @trash.oldest() else panic("there's a parcel for each pass")
    }

    proof @weight_from_is_part_of_total(next, limit)
    prove every _, left in @trash.parcels {
      left.id == next.id or share_from(next, left, limit) == 0
    }

    purged.push(@purge(next.id) else panic("that parcel is in the trash"))
  }

  prove @trash_weight() <= limit
  prove every _, left in @trash.parcels {
    left.weight <= limit and @weight_from(left, limit) <= limit
  } by {
    @weight_from_is_part_of_total(left, limit)
  }

  purged.sort_by(each => (each.parcel.removed_at, each.parcel.id.number))
  purged
}

// The claims above are written in terms of these definitions, which are never compiled.

// Whether some parcels are gone with all of their entries, and everything else is as it was.
pub spec fn TrashMap.has_only_lost_parcels(self, before: TrashMap<K, V>) -> Bool {
  (every id: ParcelId { @parcel(id) is none or @keeps_parcel(before, id) })
    and every each: EntryId {
      if before.parcel_of(each) is some(id) and @parcel(id) is none {
        not @holds(each)
      } else {
        @keeps_entry(before, each)
      }
    }
}

// Whether `purged` describes a parcel in the trash, and has each of its entries' values just once.
pub spec fn TrashMap.has_parcel_as(self, purged: Purged<K, V>) -> Bool {
  @parcel(purged.parcel.id) == purged.parcel
    and purged.values.all_distinct(pair => pair.0)
    and (every pair in purged.values {
      @parcel_of(pair.0) == purged.parcel.id and identical(@value_of(pair.0), some(pair.1))
    })
    and every id: EntryId {
      if @parcel_of(id) == purged.parcel.id {
        any pair in purged.values { pair.0 == id }
      }
    }
}

// Whether a list has just the parcels that are gone, with all of their values, in any order.
pub spec fn TrashMap.has_given_up(self, before: TrashMap<K, V>, purged: [Purged<K, V>]) -> Bool {
  (every each in purged {
    before.has_parcel_as(each) and @parcel(each.parcel.id) is none
  })
    and every id: ParcelId {
      if before.parcel(id) is not none and @parcel(id) is none {
        any each in purged { each.parcel.id == id }
      }
    }
}

// Whether a list has just the parcels that are gone, with all of their values, oldest first.
pub spec fn TrashMap.has_handed_back(self, before: TrashMap<K, V>, purged: [Purged<K, V>]) -> Bool {
  @has_given_up(before, purged) and every j in 0..purged.size {
    every i in 0..j { is_older(purged[i].parcel, purged[j].parcel) }
  }
}

// What `first` and the newer parcels weigh, apart from any that's over `limit` by itself.
pub spec fn TrashMap.weight_from(self, first: Parcel<K>, limit: Int) -> Int {
  @trash.parcels.values().sum(parcel => share_from(parcel, first, limit))
}

// What one parcel adds to `weight_from`.
pub spec fn share_from<K>(parcel: Parcel<K>, first: Parcel<K>, limit: Int) -> Int {
  if parcel.weight > limit or is_older(parcel, first) { 0 } else { parcel.weight }
}

// `weight_from` is at most the trash's weight, and is all of it if it leaves no parcel out.
proof fn TrashMap.weight_from_is_part_of_total(self, first: Parcel<K>, limit: Int) {
  claim @weight_from(first, limit) <= @trash_weight()
  claim if every _, parcel in @trash.parcels {
    parcel.weight <= limit and not is_older(parcel, first)
  } {
    @weight_from(first, limit) == @trash_weight()
  }
}
