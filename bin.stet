// The list of parcels in the trash. Their entries stay in the forest.
//
// Its methods are `internal`, for the reason that forest.stet gives.
import sorted { SortedMap }
import ./forest { Place }
import ./ids { EntryId, ParcelId }

// A total of Sizes. It's wide enough that no number of them that fits in memory can overflow it.
pub type Weight = i128

// The largest Size, and so the most that one entry can weigh.
pub const max_entry_weight: Weight = 1 << 56

// What one removal put in the trash.
pub data Parcel<K> {
  id: ParcelId,
  top: EntryId,  // The entry that was removed. The others were under it.
  origin: Place<K>,
  removed_at: Moment,
  size: Size,      // How many entries it has.
  weight: Weight,  // What their values weighed when they were removed.
}

pub type Bin<K: Key + Copy + Owned> {
  pub readonly parcels: Map<ParcelId, Parcel<K>>,
  pub readonly by_top: Map<EntryId, ParcelId>,
  // A clock can be set back, so the order of removal only breaks ties.
  by_age: SortedMap<(Moment, Int), ()>,
  by_weight: SortedMap<(Weight, Int), ()>,
  pub readonly weight: Weight,
  pub readonly next_number: Int,
}
  claim @next_number >= 1
  claim every id, parcel in @parcels {
    parcel.id == id and 1 <= id.number < @next_number and @by_top.get(parcel.top) == id
  }
  claim every _, parcel in @parcels { 0 <= parcel.weight <= parcel.size * max_entry_weight }
  claim every top, id in @by_top { @parcels.get(id) is some(parcel) and parcel.top == top }
  claim @weight == @parcels.values().sum(parcel => parcel.weight)
  claim @by_age.is_valid()
  claim every id, parcel in @parcels { @by_age.has((parcel.removed_at, id.number)) }
  claim every entry in @by_age.entries() {
    @parcels.get(ParcelId { number: entry.key.1 })?.removed_at == entry.key.0
  }
  claim @by_weight.is_valid()
  claim every id, parcel in @parcels { @by_weight.has((parcel.weight, id.number)) }
  claim every entry in @by_weight.entries() {
    @parcels.get(ParcelId { number: entry.key.1 })?.weight == entry.key.0
  }
  claim every pub method {
    every id: ParcelId {
      if (old self).has_issued(id) { @has_issued(id) }
    }
  }

internal fn Bin.new(next_number: Int = 1) -> Bin<K> {
  proved require next_number >= 1

  Bin {
    parcels: Map(),
    by_top: Map(),
    by_age: SortedMap.new(),
    by_weight: SortedMap.new(),
    weight: 0,
    next_number,
  }
}

// Gives out the next id, and adds a parcel with it.
internal fn Bin.add_with_new_id(
  edit self,
  top: EntryId,
  take origin: Place<K>,
  removed_at: Moment,
  size: Size,
  weight: Weight,
) -> ParcelId {
  proved require not @by_top.has(top) and 0 <= weight <= size * max_entry_weight
  claim not (old self).has_issued(result) and @has_issued(result)
  claim not (old @parcels).has(result) and @by_top.get(top) == result
  claim @parcels.get(result)
    == Parcel<K> { id: result, top, origin: old origin, removed_at, size, weight }
  claim every other: ParcelId {
    other == result or identical(@parcels.get(other), (old @parcels).get(other))
  }

  claim every other: EntryId {
    other == top or @by_top.get(other) == (old @by_top).get(other)
  }

  id = ParcelId { number: @next_number }
  @next_number += 1
  @add_with_id(Parcel { id, top, origin, removed_at, size, weight })
  id
}

// Adds a parcel whose id has been given out already.
internal fn Bin.add_with_id(edit self, take parcel: Parcel<K>) {
  proved require 1 <= parcel.id.number < @next_number and not @parcels.has(parcel.id)
  proved require not @by_top.has(parcel.top)
  proved require 0 <= parcel.weight <= parcel.size * max_entry_weight

  id = parcel.id
  @weight = @weight.checked_add(parcel.weight) else panic("a Weight holds any total of Sizes")
  @by_top[parcel.top] = id
  _ = @by_age.put((parcel.removed_at, id.number), ())
  _ = @by_weight.put((parcel.weight, id.number), ())
  @parcels[id] = parcel
}

internal fn Bin.remove(edit self, id: ParcelId) -> Parcel<K>? {
  parcel = try @parcels.swap_remove(id)
  @weight = @weight.checked_sub(parcel.weight) else panic("a Weight holds any total of Sizes")
  @by_top.swap_remove(parcel.top)
  _ = @by_age.remove((parcel.removed_at, id.number))
  _ = @by_weight.remove((parcel.weight, id.number))
  parcel
}

internal fn Bin.oldest(self) -> read Parcel<K>? {
  claim (result is none) == every id: ParcelId { not @parcels.has(id) }
  claim if result is some(oldest) {
    identical(@parcels.get(oldest.id), result)
      and every id, other in @parcels { id == oldest.id or is_older(oldest, other) }
  }

  first = try @by_age.first()
  @parcels[ParcelId { number: first.key.1 }]
}

internal fn Bin.heaviest(self) -> read Parcel<K>? {
  claim (result is none) == every id: ParcelId { not @parcels.has(id) }
  claim if result is some(heaviest) {
    identical(@parcels.get(heaviest.id), result)
      and every _, other in @parcels { other.weight <= heaviest.weight }
  }

  last = try @by_weight.last()
  @parcels[ParcelId { number: last.key.1 }]
}

internal fn Bin.oldest_first(self) -> List<Parcel<K>> {
  claim every listed in result { @parcels.get(listed.id) == listed }
  claim every _, parcel in @parcels { result.has(parcel) }
  claim every j in 0..result.size {
    every i in 0..j { is_older(result[i], result[j]) }
  }

  proof @by_age.is_ascending_when_valid()
  @by_age.iter().map(((_, number), _) => {
    @parcels.get(ParcelId { number }) else panic("only parcels are indexed")
  })
}

// Whether an id is among those that have been given out, even if its parcel has since left.
pub spec fn Bin.has_issued(self, id: ParcelId) -> Bool { id.number < @next_number }

// Whether one parcel was removed at an earlier time than another, or at the same time but first.
pub spec fn is_older<K>(a: Parcel<K>, b: Parcel<K>) -> Bool {
  a.removed_at < b.removed_at or (a.removed_at == b.removed_at and a.id.number < b.id.number)
}
