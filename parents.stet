// Restores a parcel along with the parcels that its parents are in.
part of trashmap

// Puts a parcel back where it was. If its parent is in the trash, that one's parcel is put back
// first, and so on up. Returns the top entry of each parcel that came back, outermost first.
pub fn TrashMap.restore_with_parents(edit self, id: ParcelId) -> ignorable List<EntryId>
    fails Refusal {
  spec needed = (old self).parcels_needed(id)

  claim succeeds
    == ((old self).parcel(id) is not none and every link in needed { (old self).can_return(link) })
  claim if fails { identical(self, old self) }
  claim if fails refusal {
    if @parcel(id) is none {
      refusal is :no_such_parcel
    } else {
      @is_first_obstacle(refusal, needed)
    }
  }

  claim if succeeds { @has_returned(old self, needed, result) }
  claim if succeeds and (old self).parcel(id) is some(mine) {
    result.last() == mine.top and @is_at(mine.top, mine.origin.parent, mine.origin.key)
  }

  // Nothing comes back that didn't have to: the parent ends up inside each other parcel's top.
  claim if succeeds and (old self).parcel(id) is some(mine) {
    every other: ParcelId {
      if other != id and (old self).parcel(other) is some(parcel) {
        @keeps_parcel(old self, other) or @is_within(mine.origin.parent, parcel.top)
      }
    }
  }

  if @parcel(id) is none { fail :no_such_parcel }
  chain = @chain_to(id)

  // A refusal has to change nothing, so every place is checked before any parcel moves. No two of
  // them have one parent, so no parcel can take another's place.
  for at, link in chain {
    invariant every earlier in 0..at { @can_return(chain[earlier]) }

    if @obstacle_to_return(link) is some(refusal) { fail refusal }
  }

  var tops = List<EntryId>()
  for at, link in chain {
    invariant @has_returned(old self, chain[..at], tops) and @keeps_ids_retired(old self)
    invariant identical(@weigh, old @weigh)

    origin = copy @trash.parcels[link].origin
    proof @next_place_is_free(old self, chain, tops)
    spec midway = self
    spec tops_so_far = tops
    tops.push(@restore_to(link, origin.parent, origin.key))
    proof @one_more_has_returned(old self, midway, chain, tops_so_far, tops[at])
  }

  spec parent = (old @trash).parcels[id].origin.parent
  prove every at in 0..chain.size - 1 { @is_within(parent, tops[at]) } by {
    @returns_under(old self, chain, tops, at, chain.size - 2, parent)
  }

  tops
}

// Returns a parcel, the one that its old parent is in, and so on up, with the outermost first.
fn TrashMap.chain_to(self, id: ParcelId) -> List<ParcelId> {
  proved require @parcel(id) is not none
  claim result == @parcels_needed(id)

  var chain = List<ParcelId>(), outermost = id

  // An old parent can only be in a later parcel, so there are passes enough to reach the end.
  for number in id.number..@trash.next_number {
    invariant @parcel(outermost) is not none and outermost.number >= number
    invariant @parcels_needed(id) == @parcels_needed(outermost) + chain.reversed()

    proof @parent_left_later(outermost)
    chain.push(outermost)
    outermost = @parcel_of(@trash.parcels[outermost].origin.parent) else break
  }

  chain.reverse()
  chain
}

// Returns what would keep a parcel from its old place, even once its parent was out of the trash.
// Unlike `obstacle`, it looks inside the parent's parcel, since all of that would be live by then.
fn TrashMap.obstacle_to_return(self, id: ParcelId) -> Refusal? {
  proved require @parcel(id) is not none
  claim (result is none) == @can_return(id)
  claim if result is some(refusal) { @is_kept_out_by(refusal, id) }

  origin = @trash.parcels[id].origin
  if not @forest.holds(origin.parent) { return :no_such_parent }
  :key_taken(try @forest.child(origin.parent, origin.key))
}

// The claims above are written in terms of these definitions, which are never compiled.

// The parcels that have to come back for this one to go where it was, in order, ending with itself.
pub spec fn TrashMap.parcels_needed(self, id: ParcelId) -> [ParcelId] {
  decreases @trash.next_number - id.number
  claim if @parcel(id) is none {
    result.is_empty()
  } else {
    result.last() == id and @is_chain(result)
  }

  parcel = @parcel(id) else return []
  holder = @parcel_of(parcel.origin.parent) else return [id]
  @parcels_needed(holder) + [id]
}

// Whether each parcel's old parent is in the one before it, and the first one's isn't in the trash.
// Their ids go down, so none is listed twice.
spec fn TrashMap.is_chain(self, chain: [ParcelId]) -> Bool {
  every at, link in chain {
    @parcel(link) is some(parcel)
      and @parcel_of(parcel.origin.parent) == (if at == 0 { none } else { some(chain[at - 1]) })
      and every earlier in 0..at { chain[earlier].number > link.number }
  }
}

// Whether a parcel's old parent is live or in the trash, and has no child with the parcel's key.
pub spec fn TrashMap.can_return(self, id: ParcelId) -> Bool {
  @parcel(id) is some(parcel)
    and @holds(parcel.origin.parent)
    and every each: EntryId { @forest.place_of(each) != parcel.origin }
}

// Whether a refusal tells the truth about what keeps a parcel from its old place.
pub spec fn TrashMap.is_kept_out_by(self, refusal: Refusal, id: ParcelId) -> Bool {
  @parcel(id) is some(parcel) and match refusal {
    :key_taken(holder) => @forest.place_of(holder) == parcel.origin
    :no_such_parent => not @holds(parcel.origin.parent)
    :parent_in_trash(_) | :no_such_parcel => false
  }
}

// Whether a refusal tells the truth about the first of these parcels that can't return.
pub spec fn TrashMap.is_first_obstacle(self, refusal: Refusal, chain: [ParcelId]) -> Bool {
  any at, link in chain {
    @is_kept_out_by(refusal, link) and every earlier in 0..at { @can_return(chain[earlier]) }
  }
}

// Whether these parcels, which have these tops, are back whole where they were, and that's all.
pub spec fn TrashMap.has_returned(
  self,
  before: TrashMap<K, V>,
  chain: [ParcelId],
  tops: [EntryId],
) -> Bool {
  tops.size == chain.size
    and (every at, link in chain {
      before.parcel(link) is some(parcel)
        and tops[at] == parcel.top
        and @is_at(parcel.top, parcel.origin.parent, parcel.origin.key)
        and @parcel(link) is none
    })
    and @size == before.size + chain.sum(link => before.parcel(link)?.size else 0)
    and @keeps_values(before)
    and (every each: EntryId {
      if before.parcel_of(each) is some(link) and chain.has(link) {
        @has(each) and (tops.has(each) or @keeps_place(before, each))
      } else {
        @keeps_entry(before, each)
      }
    })
    and every other: ParcelId { chain.has(other) or @keeps_parcel(before, other) }
}

proof fn TrashMap.parent_left_later(self, id: ParcelId) {
  claim if @parcel(id) is some(parcel) and @parcel_of(parcel.origin.parent) is some(holder) {
    holder.number > id.number
  }
}

// The parcels that have come back so far bring the next one's parent, and don't take its key.
proof fn TrashMap.next_place_is_free(
  self,
  before: TrashMap<K, V>,
  chain: [ParcelId],
  tops: [EntryId],
) {
  require tops.size < chain.size and before.is_chain(chain) and before.can_return(chain[tops.size])
  require @has_returned(before, chain[..tops.size], tops)
  claim @keeps_parcel(before, chain[tops.size])
  claim @parcel(chain[tops.size])?.origin is some(origin) and @is_free(origin.parent, origin.key)
}

proof fn TrashMap.one_more_has_returned(
  self,
  before: TrashMap<K, V>,
  midway: TrashMap<K, V>,
  chain: [ParcelId],
  tops: [EntryId],
  top: EntryId,
) {
  require tops.size < chain.size and midway.has_returned(before, chain[..tops.size], tops)

  spec link = chain[tops.size]

  require midway.keeps_parcel(before, link) and @has_restored(midway, link, top)
  require before.parcel(link)?.origin is some(origin) and @is_at(top, origin.parent, origin.key)

  claim @has_returned(before, chain[..tops.size + 1], tops + [top])
}

// An entry from one parcel of a chain ends up under the top of that one, and of each before it.
proof fn TrashMap.returns_under(
  self,
  before: TrashMap<K, V>,
  chain: [ParcelId],
  tops: [EntryId],
  outer: Int,
  inner: Int,
  id: EntryId,
) {
  require before.is_chain(chain) and @has_returned(before, chain, tops)
  require 0 <= outer <= inner < chain.size and before.parcel_of(id) == chain[inner]
  claim @is_within(id, tops[outer])
  decreases @forest.keys_down_to(id).size

  if id != tops[outer] and @place_of(id) is some(place) {
    if id == tops[inner] {
      prove before.parcel(chain[inner])?.origin == place
      @returns_under(before, chain, tops, outer, inner - 1, place.parent)
    } else {
      prove every at, top in tops { before.parcel_of(top) == chain[at] }
      prove not tops.has(id)
      @shares_parcel_with_parent(before, id)
      @returns_under(before, chain, tops, outer, inner, place.parent)
    }
  }
}
