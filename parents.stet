// Restores a parcel along with the parcels that its parents are in.
part of trashmap

// Puts a parcel back where it was. If its parent is in the trash, that one's parcel is put back
// first, and so on up. Returns the top entry of each parcel that came back, outermost first.
pub fn TrashMap.restore_with_parents(edit self, id: ParcelId) -> ignorable List<EntryId>
    fails Refusal {
  if @parcel(id) is none { fail :no_such_parcel }
  chain = @chain_to(id)

  // A refusal has to change nothing, so every place is checked before any parcel moves. No two of
  // them have one parent, so no parcel can take another's place.
  for link in chain {
    if @obstacle_to_return(link) is some(refusal) { fail refusal }
  }

  var tops = List<EntryId>()
  for link in chain {
    origin = copy @trash.parcels[link].origin
    tops.push(@restore_to(link, origin.parent, origin.key))
  }

  tops
}

// Returns a parcel, the one that its old parent is in, and so on up, with the outermost first.
fn TrashMap.chain_to(self, id: ParcelId) -> List<ParcelId> {
  var chain: List<ParcelId> = [id], outermost = id

  // An old parent can only be in a later parcel, so there are passes enough to reach the end.
  for _ in id.number..@trash.next_number {
    outermost = @parcel_of(@trash.parcels[outermost].origin.parent) else break
    chain.push(outermost)
  }

  chain.reverse()
  chain
}

// Returns what would keep a parcel from its old place, even once its parent was out of the trash.
// Unlike `obstacle`, it looks inside the parent's parcel, since all of that would be live by then.
fn TrashMap.obstacle_to_return(self, id: ParcelId) -> Refusal? {
  origin = @trash.parcels[id].origin
  if not @forest.has(origin.parent) { return :no_such_parent }
  :key_taken(try @forest.child(origin.parent, origin.key))
}
