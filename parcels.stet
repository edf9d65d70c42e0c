// Shows what's in the trash, and changes nothing.
part of trashmap

// An entry in a parcel, which is lent for a look.
pub data TrashedEntry<K, V> { id: EntryId, place: read Place<K>, value: read V }

// Describes a parcel, if it's still in the trash.
pub fn TrashMap.parcel(self, id: ParcelId) -> read Parcel<K>? { @trash.parcels.get(id) }

// Returns the parcel that an entry is in, or none if it isn't in the trash.
pub fn TrashMap.parcel_of(self, id: EntryId) -> ParcelId? {
  @trash.by_top.get(try @forest.top_of(id))
}

// Describes every parcel in the trash, oldest first.
pub fn TrashMap.parcels(self) -> List<Parcel<K>> {
  claim every listed in result { @parcel(listed.id) == listed }
  claim every id: ParcelId {
    if @parcel(id) is some(parcel) { result.has(parcel) }
  }

  claim every j in 0..result.size {
    every i in 0..j { is_older(result[i], result[j]) }
  }

  @trash.oldest_first()
}

// Shows what's in a parcel, with each parent before its children.
pub fn TrashMap.contents(self, id: ParcelId) -> List<TrashedEntry<K, V>>? {
  claim (result is none) == (@parcel(id) is none)
  claim if result is some(entries) {
    (every entry in entries {
      @parcel_of(entry.id) == id and identical(@value_of(entry.id), some(entry.value))
    })
      and every each: EntryId {
        if @parcel_of(each) == id {
          any entry in entries { entry.id == each }
        }
      }
  }

  // Each is listed once, in the place that it had when it was removed, and after its parent.
  claim if result is some(entries) and @parcel(id) is some(parcel) {
    entries.all_distinct(entry => entry.id) and every at, entry in entries {
      if entry.id == parcel.top {
        entry.place == parcel.origin
      } else {
        @forest.place_of(entry.id) == entry.place
          and any earlier in 0..at { entries[earlier].id == entry.place.parent }
      }
    }
  }

  parcel = try @parcel(id)
  prove every each: EntryId { @is_within(each, parcel.top) == (@parcel_of(each) == id) } by {
    @forest.tree_is_branch(each, parcel.top)
  }

  @forest.branch(parcel.top).map(entry => TrashedEntry<K, V> {
    id: entry,
    place: @forest.place_of(entry) else parcel.origin,
    value: @values[entry],
  })
}

// Returns the total weight of the parcels in the trash.
pub fn TrashMap.trash_weight(self) -> Weight {
  claim result == @trash.parcels.values().sum(parcel => parcel.weight)

  @trash.weight
}
