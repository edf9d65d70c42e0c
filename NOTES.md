# Notes

## Open questions about the spec
None.

## Rules that must always hold
1. What I've removed never shows up in a lookup, and never stops me from using its key, unless the
   same call would bring it back (rule 6).
2. Removing an entry puts it and all that's live under it in one parcel, and touches nothing else.
3. Restoring a parcel brings back exactly what was removed with it. What I removed earlier stays in
   the trash.
4. Nothing that I add or restore overwrites a live entry, and a refusal changes nothing.
5. A parcel goes back where it was if it can. Otherwise it's renamed or relocated just as I asked,
   or else it's refused, and I'm told what's in the way.
6. A restore with parents brings back my parcel and those that have to come back for its parent to
   be live, and no others. Each is back whole, under the parent and key that it was removed from.
   If any of them can't come back, none does. That includes a key that's taken inside a parent's
   parcel, and the refusal then names that entry, though it's in the trash.
7. A purge takes whole parcels, only the ones that I asked for, and nothing that's live. It hands
   back each of their values once, oldest parcel first, and nothing else ever destroys one.
8. A purge by weight leaves the trash no heavier than that call's limit. It takes every parcel that
   by itself weighs more than the limit, whatever its age, and then the oldest of the others, until
   the rest fit. So one that's too heavy to stay never costs me another: the others fare just as if
   it hadn't been in the trash.
9. A parcel weighs what its entries did when it was removed, and a panic in my weighing function
   leaves the map as it was. Saving and loading weigh nothing, and old parcels keep their weights
   and their exact times. A loaded map weighs its later removals only as I chose at the load.
10. An id is never given out twice, so a parcel never turns up under an unrelated entry. One that
    was given out before a save isn't given out after its load, even if its entry or parcel is long
    gone.
11. If saving gives me bytes, a load with the same types accepts them, whatever those types are.
    Saving only fails for a map whose bytes wouldn't have loaded, and tells me which entry or limit
    is the cause. It never changes the map. If my keys and values read back as they were written,
    then with the same weighing function, the loaded map answers every series of calls as the saved
    one would have, apart from orders that were never promised.
12. Whatever bytes I load, I get either a refusal with a true reason, or a map that keeps all of
    these rules. Loading never hangs, drops a part or repairs anything by a guess. Neither it nor
    saving panics, unless my own conversion code does, or a type that the compiler warns is too wide
    runs out of stack.
13. A purge never costs time in proportion to the parcels that it leaves, so I can purge after every
    removal. A restore with parents takes about as long as restoring its parcels one by one, however
    many there are. Saving and loading take time about in proportion to the map's size, at any depth
    of nesting.

## Other rules
- A parcel's age counts from the time that was passed to `remove`, even if the clock was set back.
  So one that's dated far ahead is newer than later removals, even in a purge by weight. Of two with
  the same time, the one that was removed first is older.
- A parcel that weighs nothing is still purged in its turn, but not once the rest fit, so
  `purge_to_weight(0)` may not empty the trash.
- A parcel's parent is one particular entry, which it follows if that's restored under another key
  or parent. A new entry under the old parent's key isn't that parent, though the caller can
  relocate the parcel there. If the parent is purged, the parcel stays in the trash, and can then
  only be restored somewhere else.
- `remove` returns none for the root or an entry that isn't live, and `purge` does for a parcel that
  isn't in the trash.
- `:rename_by` gives up, and the restore is refused, after one more try than the parent has
  children.
- If a map can't be saved for several reasons, `:out_of_ids` comes first, and then `:too_deep`.
- A program that saves a map doesn't build if its keys or values are of a type that can be written
  but never read, such as `Literal`.
- Saving a loaded map gives the same bytes if `save` wrote them. One that was written by hand may
  come back with its entries in another order.
