# Reviews

## 2027-01-07, at 221a5d2
One bug was found.

### Bug: a save with a deep JSON value succeeds, and then the whole map won't load
**Input.** A `json.Tree` that nests 101 levels or more, as a value or as a field of one. It can be live or in the trash. `json.parse_with` gives one if its `max_depth` is raised. So does wrapping the deepest document that the default parser accepts, which takes about 200 bytes from outside:

```stet
import json
import trashmap { TrashMap, root }

fn main() {
  var docs = TrashMap<Text, json.Tree>.new()
  docs.insert(root, "keep", :text("precious"))
  parsed = json.Tree.read_json("[".repeat(100) + "1" + "]".repeat(100)) else panic("it parses")
  docs.remove(docs.insert(root, "deep", :list([parsed])), Moment.epoch())
  saved = docs.save()
  _ = TrashMap<Text, json.Tree>.load(saved)
}
```

**The right answer.** Either the save loads, or `save` fails with `:too_deep` and names entry 2. README.md says that "`save` fails rather than give bytes that wouldn't load". Rule 12 in NOTES.md says that a map's save always loads, and that `save` fails for a value that "nests too deeply to be read back". The README's exception for a `skip` or a lossy `StandIn` doesn't apply: the program has neither, and a Tree of up to 100 levels reloads.

**What it did.** `stet check` gives no warning, and `save` returns 263 bytes. `load` refuses them with `:wrong_type`, "entry 2's key or value isn't of the map's type", though it's the type that was saved. So "keep" can't be had back either. A program that saves as the README's does has by then replaced its last good file, and stops at every later start.

### For the owner to decide
README.md or NOTES.md names each of these, so they aren't counted as bugs. Each was tried, and could hurt a user.

1. **A damaged save can load, and then cost a parcel.** There's no checksum. In a save with one parcel, 103 of the 304 changes of one bit loaded. Five of those moved its time back so far that a purge of 30-day-old parcels took it on the day of its removal.
2. **An id can name the wrong parcel.** `purge` with an id from another map destroyed this map's parcel. So did one with an id that was given out after a save, once that save was loaded and something else was removed.
3. **One wrong clock reading outranks later removals.** With a parcel of weight 10 that's dated 27 years ahead, `purge_to_weight(10)` took a note that had just been removed, and kept that parcel. A purge by age doesn't take it either.
4. **The README's way to keep both files only works if the clash is at your own parcel.** Remove "trip/docs/tax" and then "trip/docs", add a new "docs", and remove "trip". `restore_with_parents` for "tax" is refused with `:key_taken(new docs)`. After restoring the holder's parcel, as the README says, restoring "tax" under another key is refused with `:parent_in_trash`. It's the old "docs" that needs another key, and the first refusal doesn't say which parcel was blocked. Nothing is lost. This bears on the open question in NOTES.md.
5. **A save that's loaded as another type can change its meaning.** The Int 3 loads as the `Decimal(2)` 0.03. It isn't only numbers, as README.md has it: the Text "hi" loads as the `List<Int>` [104, 105], and the reverse.
6. **Records reach the limit on nesting at half of the README's 256 levels.** A comment with replies 128 deep fails the save with `:too_deep`, and so none of the map can be saved.
7. **Restoring many parcels with one key is quadratic.** With `:rename_by(numbered)`, 2,000 took 0.1 s, 10,000 took 2.4 s and 20,000 took 9.8 s.
8. **A purge can leave more, or less, than a user expects.** `purge_to_weight(0)` leaves a parcel that weighs nothing, so it isn't "empty the trash". Purging a folder that's too heavy keeps a note that was removed from it earlier, but that can then only be restored somewhere else.

### What else was tried, and was right
- **Saves of other types:** five recursive types, of records, Boxes, Maps and tuples, and `RawJson`, at every depth up to 599. Also odd JSON, NaN, `()`, a record with a new field or an `upgrade`, a rollback to an older record, which is refused, and a save of 2.25 GB.
- **Bad saves:** 1.5 million with one to three bytes changed, added or dropped. None panicked. Each of the 84,180 that loaded could be saved again and have all of its parcels restored. Lists that nest five million deep or claim a huge length were refused, and widely spaced ids loaded about as fast as close ones.
- **Times,** with Text keys, at 100,000 and 800,000 entries: a random tree that's removed from the leaves up with tied times, reloaded and restored with parents; purges that take nothing; an emptied folder; and a 50 MB value that's removed and restored. They grew about in proportion.
- **A new program** with its own key and value types, and two claims of its own about the package, was proved and released. That took two minutes.
