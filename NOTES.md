# Notes

## Open questions about the spec
- **Is a new entry under the old parent's key "its parent"?** Here it isn't. A parent is one
  particular entry, so a deleted file never turns up in an unrelated folder that has the same name.
  The caller can relocate it there.
- **Which parcels does a purge by weight take?** Here it's strictly the oldest first. So one new
  parcel that's over the limit by itself takes all the older ones with it, and then goes too. A
  caller who'd rather keep them can purge that parcel first. The alternative is to take such a
  parcel first, and spare the older ones.
- **Is "oldest" by the clock, or by the order of removal?** Here it's by the clock. So a parcel
  that was removed while the clock was far ahead outlasts later removals, even in a purge by weight.
- **Should a map refuse another map's ids?** Here it can't tell them from its own, so `purge` with
  another map's parcel id can destroy the wrong parcel. The alternative is for the caller to give
  each map a tag, which its ids would carry.

## Rules that must always hold
1. What I've removed never shows up in a lookup, and never stops me from using its key.
2. Removing an entry puts it and all that's live under it in one parcel, and touches nothing else.
3. Restoring a parcel brings back exactly what was removed with it. What I removed earlier stays in
   the trash.
4. Nothing that I add or restore overwrites a live entry, and a refusal changes nothing.
5. A parcel goes back where it was if it can. Otherwise it's renamed or relocated just as I asked,
   or else it's refused, and I'm told what's in the way.
6. A purge takes whole parcels, only the ones that I asked for, and nothing that's live. It hands
   back all of their values, and nothing else ever destroys one.
7. An id is never given out twice, so a parcel never turns up under an unrelated entry.
8. A parcel weighs what its entries do, and a panic in my weighing function leaves the map as it was.

## Other rules
- A parcel's age counts from the time that was passed to `remove`, even if the clock was set back.
  Of two with the same time, the one that was removed first is older.
- A parcel is weighed once, when it's removed. One that weighs nothing is still purged in its turn,
  but not once the rest fit, so `purge_to_weight(0)` may not empty the trash.
- Purging a parent's parcel leaves its children's earlier parcels in the trash. They can then only
  be restored somewhere else.
- A parcel follows its parent: if that was restored under another key or parent, so is the parcel.
- `remove` returns none for the root or an entry that isn't live, and `purge` does for a parcel that
  isn't in the trash.
- `:rename_by` gives up, and the restore is refused, after one more try than the parent has
  children. That only happens if the function repeats itself.
