# Reviews
Each describes the package at the commit that it names. Both bugs below have since been fixed, and so have point 4 of the first review and points 1 and 2 of the second. README.md now gives point 3 of the second as a limit.

## 2027-01-07, at 221a5d2
One bug was found.

### Bug: a save with a deep JSON value succeeds, and then the whole map won't load
**Input.** A `json.Tree` that nests 101 levels or more, as a value or as a field of one. It can be live or in the trash. `json.parse_with` gives one if its `max_depth` is raised. So does wrapping the deepest document that the default parser accepts, which takes about 200 bytes from outside:

```stet
import json
import trashmap { TrashMap, root }

fn main() {
  var docs = TrashMap<Text, json.Tree>.new()
  docs.insert(root, "keep", :text("precious"))
  parsed = json.Tree.read_json("[".repeat(100) + "1" + "]".repeat(100)) else panic("it parses")
  docs.remove(docs.insert(root, "deep", :list([parsed])), Moment.epoch())
  saved = docs.save()
  _ = TrashMap<Text, json.Tree>.load(saved)
}
```

**The right answer.** Either the save loads, or `save` fails with `:too_deep` and names entry 2. README.md says that "`save` fails rather than give bytes that wouldn't load". Rule 12 in NOTES.md says that a map's save always loads, and that `save` fails for a value that "nests too deeply to be read back". The README's exception for a `skip` or a lossy `StandIn` doesn't apply: the program has neither, and a Tree of up to 100 levels reloads.

**What it did.** `stet check` gives no warning, and `save` returns 263 bytes. `load` refuses them with `:wrong_type`, "entry 2's key or value isn't of the map's type", though it's the type that was saved. So "keep" can't be had back either. A program that saves as the README's does has by then replaced its last good file, and stops at every later start.

### For the owner to decide
README.md or NOTES.md names each of these, so they aren't counted as bugs. Each was tried, and could hurt a user.

1. **A damaged save can load, and then cost a parcel.** There's no checksum. In a save with one parcel, 103 of the 304 changes of one bit loaded. Five of those moved its time back so far that a purge of 30-day-old parcels took it on the day of its removal.
2. **An id can name the wrong parcel.** `purge` with an id from another map destroyed this map's parcel. So did one with an id that was given out after a save, once that save was loaded and something else was removed.
3. **One wrong clock reading outranks later removals.** With a parcel of weight 10 that's dated 27 years ahead, `purge_to_weight(10)` took a note that had just been removed, and kept that parcel. A purge by age doesn't take it either.
4. **The README's way to keep both files only works if the clash is at your own parcel.** Remove "trip/docs/tax" and then "trip/docs", add a new "docs", and remove "trip". `restore_with_parents` for "tax" is refused with `:key_taken(new docs)`. After restoring the holder's parcel, as the README says, restoring "tax" under another key is refused with `:parent_in_trash`. It's the old "docs" that needs another key, and the first refusal doesn't say which parcel was blocked. Nothing is lost. This bears on the open question in NOTES.md.
5. **A save that's loaded as another type can change its meaning.** The Int 3 loads as the `Decimal(2)` 0.03. It isn't only numbers, as README.md has it: the Text "hi" loads as the `List<Int>` [104, 105], and the reverse.
6. **Records reach the limit on nesting at half of the README's 256 levels.** A comment with replies 128 deep fails the save with `:too_deep`, and so none of the map can be saved.
7. **Restoring many parcels with one key is quadratic.** With `:rename_by(numbered)`, 2,000 took 0.1 s, 10,000 took 2.4 s and 20,000 took 9.8 s.
8. **A purge can leave more, or less, than a user expects.** `purge_to_weight(0)` leaves a parcel that weighs nothing, so it isn't "empty the trash". Purging a folder that's too heavy keeps a note that was removed from it earlier, but that can then only be restored somewhere else.

### What else was tried, and was right
- **Saves of other types:** five recursive types, of records, Boxes, Maps and tuples, and `RawJson`, at every depth up to 599. Also odd JSON, NaN, `()`, a record with a new field or an `upgrade`, a rollback to an older record, which is refused, and a save of 2.25 GB.
- **Bad saves:** 1.5 million with one to three bytes changed, added or dropped. None panicked. Each of the 84,180 that loaded could be saved again and have all of its parcels restored. Lists that nest five million deep or claim a huge length were refused, and widely spaced ids loaded about as fast as close ones.
- **Times,** with Text keys, at 100,000 and 800,000 entries: a random tree that's removed from the leaves up with tied times, reloaded and restored with parents; purges that take nothing; an emptied folder; and a 50 MB value that's removed and restored. They grew about in proportion.
- **A new program** with its own key and value types, and two claims of its own about the package, was proved and released. That took two minutes.

## 2027-01-07, a second look, at 3735ac6
One bug was found. It ends as the one above does, but it takes no nesting. The code hasn't changed since that review.

### Bug: a save with a long number in a `json.AsText` succeeds, and then the whole map won't load
**Input.** A value that's a `json.AsText` of a record with a `big.Nat` or a `big.Integer` of more than 5,000 digits. It can be live or in the trash. Few programs will have one.

```stet
import big
import json { Json }
import trashmap { TrashMap, root }

data Answer is Json { value: big.Nat }
type Answers = TrashMap<Text, json.AsText<Answer>>

fn main() {
  var answers = Answers.new()
  answers.insert(root, "keep", json.AsText(Answer { value: big.Nat.from_u64(1) }))
  value = big.Nat.from_u64(10).pow(5000)
  answers.remove(answers.insert(root, "huge", json.AsText(Answer { value })), Moment.epoch())
  saved = answers.save()
  _ = Answers.load(saved)
}
```

**The right answer.** The save loads. Rule 12 in NOTES.md says that a map's save always does, and this map is at neither of its two limits. At the least, `save` should fail, since README.md says that it "fails rather than give bytes that wouldn't load". The program has no `skip` or `StandIn`. It works with `pow(4999)`, and so does the longer number in a record that's `Bytes`.

**What it did.** `stet check` gives no warning, and `save` returns 5,078 bytes. `load` refuses them with `:wrong_type`, "entry 2's key or value isn't of the map's type", so "keep" can't be had back either.

### For the owner to decide
These aren't counted as bugs, since README.md or the compiler gives some warning of each. Each was tried, and could hurt a user.

1. **A `skip` in a key's type can cost the whole map.** README.md reads as if only that field is lost. Two siblings whose keys differed only in a skipped field were saved, and `load` refused the save with `:key_repeated`.
2. **If `load` isn't given `weigh` again, the limit on weight silently stops working.** Old parcels keep their weights, and new entries weigh 1. In a map that was weighed by bytes, `purge_to_weight(1000)` then took a note of 1,000 bytes and kept a video of 5 MB. The README's example calls `load` without it, as its map has none.
3. **`load` can panic on what `save` wrote, despite rule 13.** It takes a very wide type that contains itself. Records of 512 KB that nest 100 deep ran out of stack, and in Wasm so did ones of 64 KB that nest 127 deep. Records of 16 KB were fine in every build. `stet check` warns of such a type (deep-input).

### What else was tried, and was right
- **A second implementation,** in Python, with a plain model and a writer of saves that follows "The form" in README.md. They agreed over 3,000 histories, with 520,000 calls and 16,800 loads of its saves, whose rows were shuffled. Those had ids around 2^31, 2^32, 2^53 and 2^62, parcels that weigh around 2^63 and 2^64, the earliest and latest times, many ties, and odd keys.
- **JavaScript and Wasm builds** of an importer gave the same answers to those calls as the native one, and the same saves, byte for byte.
- **Library types in saves:** 322,579 `FileName` keys, many of them not UTF-8; dates, times, addresses, UUIDs, money and i128s; a `big.Integer` of 200 KB; and types that contain themselves through a `Deque`, a `SortedMap`, a `Frozen` or a `Box`, at every depth up to 400. Also a save as a value in another map.
- **An `upgrade` between two releases** ran just once for a value that's an `Item`, an `Item?` or a `List<Item>`. Where it would have been skipped, as inside a variant without `is_saved`, `stet check` refused the change.
- **Times,** in native, JavaScript and Wasm builds, at 100,000 entries or more: one entry that's removed and restored over and over, one key that's added and purged over and over, a clock that runs backwards, keys of 600 bytes, a chain that's reloaded and restored with parents, and saves of a large map that has been emptied. They grew about in proportion.
- **The README's program** kept a file that's reached through a link, refused an empty one, and left one that loads after 40 runs at once.
