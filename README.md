# trashmap
This Stet package is a map of nested entries with a trash bin, for programs whose users expect to get back what they deleted. Keys are unique within a parent. Removing an entry moves it and everything under it to the trash as one *parcel*. You can restore that later, even after its key has been reused or its parent has been removed too.

## Removing and restoring
Add the package to your program with `stet add PATH/TO/THIS/FOLDER me/trashmap`. This program removes a folder, reuses its name, and then gets the old one back:

```stet
import me/trashmap { TrashMap, numbered, root }

fn main() {
  var notes = TrashMap<Text, Text>.new()
  trip = notes.insert(root, "trip", "Rome")
  packing = notes.insert(trip, "packing", "boots")

  parcel = notes.remove(trip, Clock.now()) else panic("trip is live")
  notes.insert(root, "trip", "Oslo")  // The key is free again.

  notes.restore(parcel, if_key_taken: :rename_by(numbered))
  Console.print((notes.path_of(packing) else []).join("/"))  // trip (1)/packing

  notes.purge_older_than(24h * 30, Clock.now())
}
```

The package does no input or output, so you pass it the time, and you store its saves. demo/main.stet is a longer example.

## What's proved, and what's only tested
These rules are proved for maps from Text to Text or from Int to Size. For other types, the same code runs, but they aren't proved.
- A trashed entry never shows up in a lookup, and never blocks an insert or an ordinary restore.
- A restore brings back exactly what was removed together, and never overwrites a live entry. If it's refused, nothing changes.
- A purge takes whole parcels, and only those that you asked for.
- A map never gives out an id twice.

These two are proved for any types that can be saved, including your own.
- If `save` gives you bytes, `load` accepts them. That's because `save` checks it on every call.
- If your keys and values read back as they were written, the loaded map has the same entries and parcels.

The time that calls take is only tested. So are the bytes of a save, and the reasons that are given when a save or a load fails. [The proofs in full](#the-proofs-in-full) and [the tests](#the-tests) are described at the end.

## Live entries
An entry keeps its `EntryId` through the trash and back. `root` is the parent of the top-level entries, and has no key or value. Ids are plain numbers, so use each only with its own map. Another map would take it for one of its own, and could purge the wrong parcel.

| Call | What it does |
|-|-|
| `TrashMap<K, V>.new(weigh)` | Makes an empty map. `weigh` is a named function from a value to a `Size`. Without it, each entry weighs 1, as with `one_each`. |
| `insert(parent, key, value)` | Adds an entry and returns its id. It's refused if the key is taken or the parent isn't live. |
| `get(id)` | Returns the value, which you can change in place. |
| `find(parent, key)`, `find_path(keys)` | Return an entry's id. |
| `has(id)`, `place_of(id)`, `path_of(id)` | Return whether an entry is live, its parent and key, and its keys from the root. |
| `children(parent)`, `size` | Give the ids under a parent, in no particular order, and the number of live entries. |
| `obstacle(parent, key)` | Says why an insert or a restore there would be refused, if it would. |

## The trash
| Call | What it does |
|-|-|
| `remove(id, now)` | Moves a live entry and its live descendants to the trash, and returns the `ParcelId`. |
| `parcels()`, `parcel(id)` | Describe the parcels, oldest first, or one of them: its origin, time, size and weight. |
| `contents(parcel)`, `parcel_of(entry)`, `trash_weight()` | Say what's in a parcel, which parcel an entry is in, and what all the parcels weigh. |
| `restore(parcel, if_parent_gone, if_key_taken)` | Puts a parcel back, and returns its top entry. |
| `restore_to(parcel, parent, key)` | Restores it to a place of your choice. |
| `restore_with_parents(parcel)` | Puts a parcel back where it was, after any parcels that its parents are in. |
| `purge(parcel)` | Takes one parcel out for good. Each purge hands back the values that it took, oldest parcel first. |
| `purge_older_than(age, now)` | Purges the parcels that were removed more than `age` ago. |
| `purge_to_weight(limit)` | Purges each parcel that weighs more than `limit` by itself, and then the oldest of the others until the rest weigh at most `limit`. That's a `Size`, so it panics below 0 or above 2^56. |

A refused call changes nothing, and fails with a `Refusal`: `:key_taken(holder)`, `:parent_in_trash(parcel)`, `:no_such_parent` or `:no_such_parcel`. A refused `insert` doesn't hand its value back, so ask `obstacle` first if that can't be copied.

### When the old place isn't free
`restore` settles the parent first, and then checks the key under that parent.

| Option | Choices |
|-|-|
| `if_parent_gone` | `:refuse`, the default, or `:relocate(parent)` |
| `if_key_taken` | `:refuse`, the default, `:rename(key)`, `:rename_by(function)` or `:relocate(parent)` |

`:rename_by` calls a named function with the key and 1, 2, 3 and so on, until it gives a free key. `numbered` does that for Text. If your choice doesn't lead to a free place either, the restore is refused.

### When the parent is in the trash
`restore_with_parents` is for a file whose folder was deleted after it. It first restores the parcel that holds the parent, and so on up. Each comes back whole, to the place that it was removed from, and other parcels stay in the trash. It returns their top entries, outermost first, so yours is last.

It restores all of those parcels or none, and never renames or relocates. It's refused if yours isn't in the trash, a parent has been purged or a key is taken, and names the outermost thing in the way. An entry that would come back with the parent also takes a key, as when a file was replaced before its folder was deleted. That `holder` is still in the trash, and `parcel_of(holder)` says where.

To keep both files, wherever the clashes are, restore those parcels yourself as below. That's only refused if your parcel isn't in the trash or a parent has been purged, and then nothing has changed.

```stet
import me/trashmap { EntryId, ParcelId, TrashMap, numbered, root }

type Files = TrashMap<Text, Text>

// Restores a parcel with its parents, numbering each key that's taken, and returns its top entry.
fn restore_keeping_both(edit files: Files, wanted: ParcelId) -> EntryId {
  // These are the parcel that its parent is in, the one that holds that one's parent, and so on.
  var above = List<ParcelId>()
  loop {
    parcel = files.parcel(above.last() else wanted) else break
    above.push(files.parcel_of(parcel.origin.parent) else break)
  }

  for id in reverse above { files.restore(id, if_key_taken: :rename_by(numbered)) }
  files.restore(wanted, if_key_taken: :rename_by(numbered))
}

fn main() {
  var files = Files.new()
  trip = files.insert(root, "trip", "")
  docs = files.insert(trip, "docs", "")
  tax = files.insert(docs, "tax", "paid")

  wanted = files.remove(tax, Clock.now()) else panic("tax is live")
  files.remove(docs, Clock.now())
  files.insert(trip, "docs", "")
  files.remove(trip, Clock.now())

  restored = restore_keeping_both(edit files, wanted)
  Console.print((files.path_of(restored) else []).join("/"))  // trip/docs (1)/tax
}
```

## Saving and loading
`save()` returns the whole map, with its trash, as bytes. `TrashMap<K, V>.load(saved, weigh)` makes a map from them in any later run. Entries and parcels keep their ids, and new ones get the ids that they'd have got.

A save doesn't hold your weighing function, so give `load` the one that you gave to `new`, or `one_each` if you gave none. It's only for later removals, since old parcels keep their weights.

This program keeps its map in a file. It only starts afresh if there's no file, and stops without touching one that's refused.

```stet
import bytes { Bytes }
import io
import me/trashmap { TrashMap, root }

data Note { text: Text, stars: Int = 0 }
Note is Bytes { is_saved = true }

type Notes = TrashMap<Text, Note>

const file: Path = "notes.save"

fn byte_count(note: Note) -> Size { note.text.size }

fn open_notes() -> Notes {
  saved = io.read(file) catch io.Error { reason: :missing, .. } { return Notes.new(byte_count) }
  Notes.load(saved, byte_count)
}

fn main() -> u8 {
  var notes = open_notes() catch problem {
    return io.report(1, "notes.save was left as it is: {problem}")
  }

  if notes.parcels().first() is some(parcel) {
    notes.restore(parcel.id)
    Console.print("Restored {parcel.origin.key}.")
  } else {
    id = notes.find(root, "trip") else notes.insert(root, "trip", Note { text: "Rome" })
    notes.remove(id, Clock.now())
    Console.print("Removed trip. Run this again to get it back.")
  }

  io.save(file, notes.save())  // A crash leaves the old file or the new one, and never a part.
  0
}
```

Before you release it, run `stet needs src/main.stet --fix` to let it use that file, and `stet accept` to record `Note`.

Text and numbers can be saved as they are, as keys or as values. A type of your own needs a line for `Bytes`, or a `StandIn` that says what to write for it (`stet doc BYTES`). A map of other types can do everything but save and load.

### When a save or a load fails
`save` reads its own bytes back first. If they wouldn't load, it fails with a `CannotSave`, and changes nothing.

| Reason | What it means |
|-|-|
| `:too_deep(entry)` | That entry's key or value is of a type that contains itself, and nests more than Stet's 256 levels. A record counts as two. |
| `:unreadable(entry)` | That entry's key or value can be written, but not read back. Examples are a `json.Tree` that nests over 100 levels, a number of over 5,000 digits in a `json.AsText`, and a value that your `from_stand_in` refuses. |
| `:key_clash(entry)` | That entry's key and a sibling's would load as the same key, as when they only differ in a field with `skip`. |
| `:out_of_ids` | The next id is over 2^62, which takes a map that was loaded from a save written by hand. |

The entry may be in the trash, and then `parcel_of(entry)` says where. Change its value or its key, or purge it, and save again. If several are at fault, each save names one.

A bad save is refused whole. `load` then fails with a `BadSave`, which you can match on or print:

| Reason | What it means |
|-|-|
| `:not_a_save` | It's something else, or it was cut short, or it has bytes after its end. |
| `:later_version(number)` | It's in a later version of the form. |
| `:wrong_type(entry)` | That entry's key or value doesn't read as your type. |
| `:broken_rule(flaw)` | It describes a map that would break a rule. The `Flaw` says which, and holds the id of the entry or parcel. They're listed under "The form of a save". |

### Limits of a save
- **Some damage goes unnoticed.** A save has no checksum, so if a changed byte leaves a sound map, that map is loaded.
- **A key or a value may load as another type,** since a save doesn't name its types. The whole number 3 loads as 0.03 in a map of decimals with two places, and the text "hi" loads as [104, 105] in a map of lists of whole numbers.
- **A loaded map knows nothing of what happened after its save.** So it can give out again an id that was given after that. If you keep ids elsewhere, save the map before you store them.
- **What your types leave out is lost.** A field with `skip`, or whatever a `StandIn` drops, doesn't come back. That doesn't stop a save, so long as the map would load.
- **Your own conversion code may panic,** in saving or in loading. That's a `StandIn`, a `read`, an `upgrade` or a function that a `where` calls. Saving runs the code that reads, as well as the code that writes.
- **A very wide type that contains itself may run out of stack,** in saving or in loading. `stet check` warns of such a type (deep-input).

## What calls cost
`insert`, `get` and `find` take constant time on average. A removal, a restore or a purge takes time in proportion to the parcel's size, plus the logarithm of the number of parcels, so you can purge after every removal. `restore_with_parents` takes about as long as restoring its parcels one by one. `:rename_by` adds a try for each key that's taken, so restoring n parcels with one key takes about n²/2 tries.

Saving and loading take time about in proportion to the map's size. `save` takes about as long as writing and then loading, and needs room for a second copy of the map. Entries can nest to any depth.

## The form of a save
A save begins with the eight letters `trashmap`, a zero byte, and a byte for its version, which is 1. Every later version will begin in the same way. The rest is one list:

| Part | It's a list of |
|-|-|
| The rest of the save | The next entry's id, the next parcel's id, a list of the live entries, and a list of the parcels |
| An entry | Its id, its parent's id, its key and its value. The root's id is 0, and it isn't listed. |
| A parcel | Its id, its time in microseconds since the start of 1970 (UTC), its weight, its top entry, and a list of its other entries. The top entry's parent and key are the parcel's origin. |

These are in Stet's binary format, so `bytes.encode` writes them from tuples and Lists. Each thing starts with a byte that's its kind plus a number n:

| Thing | Kind, in hex | n | What follows |
|-|-|-|-|
| A number from 0 up | 00 | The number | |
| A negative number | 20 | -1 minus the number | |
| A text, or a run of bytes | 40 | How many bytes it has | The bytes, in UTF-8 for a text |
| A list | 60 | How many items it has | The items |

If n is 24 or more, add 23 plus its size in bytes to the kind instead, and put n next, lowest byte first, in as few bytes as it takes. So 300 is `19 2c 01`. A weight of 2^63 or more is a list of two numbers: its high 64 bits, and then its low ones.

A key or a value is a run of bytes, which holds what `bytes.encode` gives for it. For a text or a number that's as above, so the key "a" is `42 41 61`. `stet doc BYTES.binary` has records and the other types.

In this save "a" (7) is live, and "b" (1), which holds "c" (300), is in the trash:

```text
74 72 61 73 68 6d 61 70 00 01      "trashmap", a zero and version 1
64 04 02                           the next entry is 4, and the next parcel is 2
61                                 one live entry:
   64 01 00 42 41 61 41 07           entry 1, under the root, "a", 7
61                                 one parcel:
   65 01 1a 40 42 0f 19 2d 01        parcel 1, removed 1,000,000 microseconds into 1970, weighs 301
   64 02 00 42 41 62 41 01           its top is entry 2, from under the root, "b", 1
   61                                one other entry:
      64 03 02 42 41 63 43 19 2c 01    entry 3, under entry 2, "c", 300
```

A save in that form loads if it keeps these rules. Parcels can be in any order.

| Rule | Its `Flaw` |
|-|-|
| Each next id is from 1 to 2^62. | `:next_entry_out_of_range`, `:next_parcel_out_of_range` |
| An entry's or a parcel's id is at least 1, and less than the next one. | `:entry_not_issued`, `:parcel_not_issued` |
| No two entries have one id, and no two parcels do. | `:entry_repeated`, `:parcel_repeated` |
| A live entry's parent is the root, or comes before it in the same list. The same goes for a parcel's other entries, with its top in place of the root. | `:parent_missing` |
| No two entries have one parent and key, leaving aside the tops of parcels. | `:key_repeated` |
| A time is from -2^59 to 2^59. | `:time_out_of_range` |
| A weight is at least 0, and at most 2^56 for each of the parcel's entries. | `:weight_out_of_range` |
| The id of a parcel's old parent is at least 0, and less than the next entry's. That entry needn't be in the save. | `:old_parent_not_issued` |
| If that parent is in a parcel, it's one with a higher id, since it was removed later. | `:old_parent_not_live` |

## The proofs in full
The proofs are for maps from Text to Text or from Int to Size, unless they say otherwise. Those of `path_of` and `contents` are only for Int keys. Those of `children`, and of a series of calls (in proved.stet), are only for Text keys.

- **Lookups** never show a trashed entry. `find`, `find_path` and `children` find just the live entries with that key, path or parent, each once, and `path_of` leads back to its entry. `parcels` lists each parcel once, oldest first. `contents` lists just a parcel's entries, each once and after its parent, as they were when they were removed.
- **A removal** puts the entry and exactly its live descendants in a new parcel, whose size and weight are theirs, and leaves the rest as it was. They're weighed before anything changes, so a panic in your function can't leave half a removal.
- **An ordinary restore** brings back exactly one parcel's entries, with their values and nesting. It goes to its old place if that's free, and otherwise where your options ask. `:rename_by` takes the first free key, and only gives up if its function repeats itself, which `numbered` never does.
- **An insert or an ordinary restore is refused** just when its place isn't free or its parcel isn't in the trash, and only a live entry can be in the way of its key. That changes nothing, and gives the true reason.
- **What was removed can be had back** whole, at any free place, after any series of changes that don't restore or purge its own parcel.
- **A restore with parents** succeeds, returns and is refused just as "When the parent is in the trash" describes, and leaves the rest as it was. No other parcel comes back unless your parcel's parent ends up at or under its top entry.
- **A purge** takes whole parcels, exactly those that "The trash" describes, and leaves the rest as they were. It hands them back oldest first, with each value once. After a purge by weight, the trash is within the limit, and the same parcels are left as if those that were too heavy hadn't been there.
- **A save loads, for any types,** with any weighing function. That's because `save` checks it on every call.
- **A reload is exact, for any types that read back as they were written,** as text does. Saving them only fails with `:too_deep` or `:out_of_ids`. The loaded map has the same entries, ids, places, values, parcels, size, trash weight and next ids, and the weighing function that you gave to `load`.
- **A loaded map is sound,** whatever bytes it came from, so all the other proofs hold for it. Its size and its parcels' sizes are true counts, and no two parcels are each waiting for the other to bring back a parent.
- **A map never gives out an id twice,** and one from before a save isn't given out after its load. So once a parcel's parent has been purged, no later entry is taken for that parent.
- **Every call** ends. Only a removal disturbs a live entry, and only a purge destroys a value, unless you change it yourself through `get`. `size` starts at 0, and only changes by the entries that are inserted, removed or restored.

### Where the proofs stop
The proofs use the weighing and renaming functions that are in this project, and suppose that those return. To have a rule proved for your own types and functions, claim it on a function of yours that calls the package.

They're about calls that return. A few assumptions about the package's own counts and indexes are checked at run time, and would panic if they were wrong. So a program can use the package under `must only panic explicitly` and `must terminate`, but not under `must not panic`.

## The tests
The package is compared with a plain model over random histories, which include reloads. These things are only tested:
- A loaded map answers every series of calls as the saved one would have, and saves as the same bytes. Saving and loading weigh nothing, and the form is as described above.
- A failed save gives a true reason and names an entry at fault, and a map that could be saved doesn't fail as `:too_deep`. That's tried over random histories, with keys and values that don't read back.
- A refused load gives a true reason. Each has examples, and one save is cut at every byte, and has every byte changed to every other.
- `numbered` spells a key as shown, the defaults are as described, and each failure prints the right words.
- Calls cost what's said above. test/large.stet runs maps of a million entries, in deep, wide and other awkward shapes, and reloads them.
- The examples on this page run as shown, and the one that keeps both files works with clashes at random levels. Scripts in test/ release them in a new program. They also release one that calls every method, and check that a load with no weighing function doesn't build.
