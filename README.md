# trashmap
A Stet package: a map of nested entries, with a trash bin. Keys are unique within a parent. Removing an entry moves it and everything under it to the trash as one *parcel*, which can be restored later, even after its key has been reused or its parent has been removed too.

Add it to a program with `stet add PATH/TO/THIS/FOLDER me/trashmap`, and then:

```stet
import me/trashmap { TrashMap, numbered, root }

fn main() {
  var notes = TrashMap<Text, Text>.new()
  trip = notes.insert(root, "trip", "Rome")
  packing = notes.insert(trip, "packing", "boots")

  parcel = notes.remove(trip, Clock.now()) else panic("trip is live")
  notes.insert(root, "trip", "Oslo")  // The key is free again.

  notes.restore(parcel, if_key_taken: :rename_by(numbered))
  Console.print((notes.path_of(packing) else []).join("/"))  // trip (1)/packing

  notes.purge_older_than(24h * 30, Clock.now())
}
```

demo/main.stet is a longer example. The package does no input or output, so it saves nothing, and you pass it the time.

## Live entries
An entry has an `EntryId`, which it keeps through the trash and back, and which its map never gives out again. Ids are plain numbers with no tag, so use an entry's or a parcel's id only with its own map. Another map takes it for one of its own, and its `purge` could destroy the wrong parcel. `root` is the parent of the top-level entries, and has no key or value.

| Call | What it does |
|-|-|
| `TrashMap<K, V>.new(weigh)` | Makes an empty map. `weigh` is a named function from a value to a `Size`. Without it, each entry weighs 1. |
| `insert(parent, key, value)` | Adds an entry and returns its id. It's refused if the key is taken or the parent isn't live. |
| `get(id)` | Returns the value, which you can change in place. |
| `find(parent, key)`, `find_path(keys)` | Return an entry's id. |
| `has(id)`, `place_of(id)`, `path_of(id)` | Say whether it's live, its parent and key, and its keys from the root. |
| `children(parent)`, `size` | The ids under a parent, in no particular order, and the number of live entries. |
| `obstacle(parent, key)` | Says why an insert or a restore there would be refused, if it would. |

## The trash
| Call | What it does |
|-|-|
| `remove(id, now)` | Moves a live entry and its live descendants to the trash, and returns the `ParcelId`. |
| `parcels()`, `parcel(id)` | Describe the parcels, oldest first, or one of them: its origin, time, size and weight. |
| `contents(parcel)`, `parcel_of(entry)`, `trash_weight()` | What's in a parcel, which parcel an entry is in, and what they all weigh. |
| `restore(parcel, if_parent_gone, if_key_taken)` | Puts a parcel back. See below. |
| `restore_to(parcel, parent, key)` | Restores it to a place of your choice. |
| `purge(parcel)` | Takes one parcel out for good. Each purge hands back the values that it took, oldest parcel first. |
| `purge_older_than(age, now)` | Purges the parcels that were removed more than `age` ago. |
| `purge_to_weight(limit)` | Purges each parcel that weighs more than `limit` by itself, and then the oldest of the others until the rest weigh at most `limit`. That's a `Size`, so it panics below 0 or above 2^56. |

`restore` settles the parent first, and then checks the key under that parent.

| Option | Choices |
|-|-|
| `if_parent_gone` | `:refuse`, the default, or `:relocate(parent)` |
| `if_key_taken` | `:refuse`, the default, `:rename(key)`, `:rename_by(function)` or `:relocate(parent)` |

`:rename_by` calls a named function with the key and 1, 2, 3 and so on, until it gives a free key. `numbered` does that for Text. If your choice doesn't lead to a free place either, the restore is refused.

A refused call changes nothing, and fails with a `Refusal`: `:key_taken(holder)`, `:parent_in_trash(parcel)`, `:no_such_parent` or `:no_such_parcel`. A refused `insert` doesn't hand its value back, so ask `obstacle` first if that can't be copied.

`insert`, `get` and `find` take constant time on average. A removal, a restore or a purge takes time in proportion to the parcel's size, plus the logarithm of the number of parcels, so you can purge after every removal. `:rename_by` adds a try for each key that's taken, so restoring n parcels with one key takes about n²/2 tries. Nesting can be any depth.

## What's proved
**Lookups**
- No lookup shows a trashed entry, and an insert or a restore is only refused for its key if a live entry has that key.
- `find`, `find_path` and `children` find just the live entries that have that key, path or parent, and `children` lists each once.
- `path_of` gives the keys that lead to a live entry, so `find_path` finds it again by them.
- `parcels` lists each parcel once, oldest first.
- `contents` shows just a parcel's entries, each once and after its parent, with the value and place that it had when it was removed.

**Removing**
- A removal puts the entry and exactly its live descendants in a new parcel. Other entries and parcels stay as they were.
- The parcel's size is the number of those entries. Its weight is the sum of what your weighing function gives for their values.
- They're weighed before anything is changed, so a panic in your function can't leave half a removal.

**Restoring**
- A restore brings back exactly one parcel's entries, with their values and nesting. Earlier deletions stay in the trash.
- A parcel goes back where it was whenever that place is free. Otherwise it goes to the parent and key that your options ask for, and it's refused just when that place isn't free.
- `:rename_by` takes the first free key that its function gives, and only gives up if the function repeats itself. `numbered` never does.
- A refused insert or restore changes nothing, and its `Refusal` gives the true reason.
- A removed entry can be restored to any free place, after any changes that don't restore or purge its own parcel. Those include purges by age and by weight, and values that are changed in place. It comes back with the same entries, values and nesting.

**Purging**
- A purge takes whole parcels, and leaves the rest as they were. By age, it takes exactly those that are too old.
- By weight, it takes each parcel that's over the limit by itself, and then the oldest of the others, and stops as soon as the rest fit. The trash then weighs no more than the limit.
- A parcel that's too heavy to stay never costs another: the same parcels are left as if it hadn't been in the trash.
- A purge hands back each parcel that it took, oldest first, with each of its values once.

**Every call**
- Only a removal disturbs a live entry, and only a purge destroys a value, unless you change it yourself through `get`.
- No entry's or parcel's id is given out twice. So once a parcel's parent has been purged, no later entry is taken for that parent.
- `size` starts at 0. An insert adds 1, a removal takes off its parcel's size, a restore adds that back, and nothing else changes it.
- Every call ends.

### Where the proofs stop
- They're checked for maps from Int to Size and, apart from some lookups, from Text to Text. Those about a series of calls are in proved.stet, and are for Text.
- They use the weighing and renaming functions that are in this project, and suppose that those return. To have a rule proved for your own types and functions, claim it on a function of yours that calls the package.
- They're about calls that return. A few assumptions about the package's own counts and indexes are checked at run time, and would panic if they were wrong.

## What's only tested
Examples test how `numbered` spells a key, the defaults (an entry weighs 1, and a restore refuses) and the words of a `Refusal`. The package is also compared with a plain model over random histories.

No costs are proved. test/large.stet runs a million entries: deep, wide, in separate parcels, with a purge after each removal, too heavy to stay, and in the way of a `:rename_by`.

Two scripts in test/ add the package to a new program and release it: the example above, and one that calls every method under `must only panic explicitly` and `must terminate`. A program can't use it under `must not panic`, because of the package's checks at run time.
