# trashmap
A Stet package: a map of nested entries, with a trash bin. Keys are unique within a parent. Removing an entry moves it and everything under it to the trash as one *parcel*, which can be restored later, even after its key has been reused or its parent has been removed too.

Add it to a program with `stet add PATH/TO/THIS/FOLDER me/trashmap`, and then:

```stet
import me/trashmap { TrashMap, numbered, root }

fn main() {
  var notes = TrashMap<Text, Text>.new()
  trip = notes.insert(root, "trip", "Rome")
  packing = notes.insert(trip, "packing", "boots")

  parcel = notes.remove(trip, Clock.now()) else panic("trip is live")
  notes.insert(root, "trip", "Oslo")  // The key is free again.

  notes.restore(parcel, if_key_taken: :rename_by(numbered))
  Console.print((notes.path_of(packing) else []).join("/"))  // trip (1)/packing

  notes.purge_older_than(24h * 30, Clock.now())
}
```

demo/main.stet is a longer example. The package does no input or output, so you pass it the time, and you store its saves.

## Live entries
An entry has an `EntryId`, which it keeps through the trash and back, and which its map never gives out again. Ids are plain numbers with no tag, so use an entry's or a parcel's id only with its own map. Another map takes it for one of its own, and its `purge` could destroy the wrong parcel. `root` is the parent of the top-level entries, and has no key or value.

| Call | What it does |
|-|-|
| `TrashMap<K, V>.new(weigh)` | Makes an empty map. `weigh` is a named function from a value to a `Size`. Without it, each entry weighs 1, as with `one_each`. |
| `insert(parent, key, value)` | Adds an entry and returns its id. It's refused if the key is taken or the parent isn't live. |
| `get(id)` | Returns the value, which you can change in place. |
| `find(parent, key)`, `find_path(keys)` | Return an entry's id. |
| `has(id)`, `place_of(id)`, `path_of(id)` | Say whether it's live, its parent and key, and its keys from the root. |
| `children(parent)`, `size` | The ids under a parent, in no particular order, and the number of live entries. |
| `obstacle(parent, key)` | Says why an insert or a restore there would be refused, if it would. |

## The trash
| Call | What it does |
|-|-|
| `remove(id, now)` | Moves a live entry and its live descendants to the trash, and returns the `ParcelId`. |
| `parcels()`, `parcel(id)` | Describe the parcels, oldest first, or one of them: its origin, time, size and weight. |
| `contents(parcel)`, `parcel_of(entry)`, `trash_weight()` | What's in a parcel, which parcel an entry is in, and what they all weigh. |
| `restore(parcel, if_parent_gone, if_key_taken)` | Puts a parcel back. See below. |
| `restore_to(parcel, parent, key)` | Restores it to a place of your choice. |
| `restore_with_parents(parcel)` | Puts a parcel back where it was, after any parcels that its parents are in. See below. |
| `purge(parcel)` | Takes one parcel out for good. Each purge hands back the values that it took, oldest parcel first. |
| `purge_older_than(age, now)` | Purges the parcels that were removed more than `age` ago. |
| `purge_to_weight(limit)` | Purges each parcel that weighs more than `limit` by itself, and then the oldest of the others until the rest weigh at most `limit`. That's a `Size`, so it panics below 0 or above 2^56. |

`restore` settles the parent first, and then checks the key under that parent.

| Option | Choices |
|-|-|
| `if_parent_gone` | `:refuse`, the default, or `:relocate(parent)` |
| `if_key_taken` | `:refuse`, the default, `:rename(key)`, `:rename_by(function)` or `:relocate(parent)` |

`:rename_by` calls a named function with the key and 1, 2, 3 and so on, until it gives a free key. `numbered` does that for Text. If your choice doesn't lead to a free place either, the restore is refused.

`restore_with_parents` is for a file whose folder was deleted after it. If the parcel's parent is in the trash, it restores the parcel that holds that parent first, and so on up. Each comes back whole, to the parent and key that it was removed from, and other parcels stay in the trash, even those from the same folders. It returns the top entry of each parcel that it restored, outermost first, so yours is last. It has no options, so use `restore` to rename or relocate.

It restores all of those parcels or none. It's refused if yours isn't in the trash, a parent has been purged or a key is taken, and names the outermost thing in the way. A key also counts as taken by an entry that would come back with the parent, as when a file was replaced before its folder was deleted. Then the `holder` in `:key_taken` is still in the trash, and `parcel_of(holder)` says where.

To keep both files, restore those parcels yourself, outermost first, and let each take another key if its own is taken. That works wherever the clashes are, however many there are. With `numbered`, it's only refused if your parcel isn't in the trash or a parent has been purged, and then nothing has changed.

```stet
import me/trashmap { EntryId, ParcelId, TrashMap, numbered, root }

type Files = TrashMap<Text, Text>

// Restores a parcel with its parents, numbering each key that's taken, and returns its top entry.
fn restore_keeping_both(edit files: Files, wanted: ParcelId) -> EntryId {
  // These are the parcel that its parent is in, the one that holds that one's parent, and so on.
  var above = List<ParcelId>()
  loop {
    parcel = files.parcel(above.last() else wanted) else break
    above.push(files.parcel_of(parcel.origin.parent) else break)
  }

  for id in reverse above { files.restore(id, if_key_taken: :rename_by(numbered)) }
  files.restore(wanted, if_key_taken: :rename_by(numbered))
}

fn main() {
  var files = Files.new()
  trip = files.insert(root, "trip", "")
  docs = files.insert(trip, "docs", "")
  tax = files.insert(docs, "tax", "paid")

  wanted = files.remove(tax, Clock.now()) else panic("tax is live")
  files.remove(docs, Clock.now())
  files.insert(trip, "docs", "")
  files.remove(trip, Clock.now())

  restored = restore_keeping_both(edit files, wanted)
  Console.print((files.path_of(restored) else []).join("/"))  // trip/docs (1)/tax
}
```

A refused call changes nothing, and fails with a `Refusal`: `:key_taken(holder)`, `:parent_in_trash(parcel)`, `:no_such_parent` or `:no_such_parcel`. A refused `insert` doesn't hand its value back, so ask `obstacle` first if that can't be copied.

`insert`, `get` and `find` take constant time on average. A removal, a restore or a purge takes time in proportion to the parcel's size, plus the logarithm of the number of parcels, so you can purge after every removal. `restore_with_parents` takes about as long as restoring its parcels one by one. `:rename_by` adds a try for each key that's taken, so restoring n parcels with one key takes about n²/2 tries. Nesting can be any depth.

## Saving and loading
| Call | What it does |
|-|-|
| `save()` | Returns the whole map, with its trash, as bytes. It fails if `load` would refuse them. |
| `TrashMap<K, V>.load(saved, weigh)` | Makes a map from those bytes, in any later run. Entries and parcels keep their ids, and new ones get the ids that they'd have got. `weigh` is only for later removals: old parcels keep their weights. |

A save doesn't hold your weighing function, so every load has to be given one, or the program doesn't build. Pass the one that you gave to `new`. If you gave none, import `one_each`, which weighs a value of any type as 1.

This program keeps its map in a file. It only starts afresh if there's no file, and stops without touching one that's refused.

```stet
import bytes { Bytes }
import io
import me/trashmap { TrashMap, root }

data Note { text: Text, stars: Int = 0 }
Note is Bytes { is_saved = true }

type Notes = TrashMap<Text, Note>

const file: Path = "notes.save"

fn byte_count(note: Note) -> Size { note.text.size }

fn open_notes() -> Notes {
  saved = io.read(file) catch io.Error { reason: :missing, .. } { return Notes.new(byte_count) }
  Notes.load(saved, byte_count)
}

fn main() -> u8 {
  var notes = open_notes() catch problem {
    return io.report(1, "notes.save was left as it is: {problem}")
  }

  if notes.parcels().first() is some(parcel) {
    notes.restore(parcel.id)
    Console.print("Restored {parcel.origin.key}.")
  } else {
    id = notes.find(root, "trip") else notes.insert(root, "trip", Note { text: "Rome" })
    notes.remove(id, Clock.now())
    Console.print("Removed trip. Run this again to get it back.")
  }

  io.save(file, notes.save())  // A crash leaves the old file or the new one, and never a part.
  0
}
```

Before you release it, run `stet needs src/main.stet --fix` to let it use that file, and `stet accept` to record `Note`.

Text and numbers can be saved as they are, as keys or as values. A type of your own needs a line for `Bytes`, or a `StandIn` that says what to write for it (`stet doc BYTES`). A map of other types can do everything but save and load.

`save` reads its own bytes back before it hands them to you, so it takes about as long as writing and loading them, and needs room for a second copy of the map. It weighs nothing. If they wouldn't load, it fails with a `CannotSave`, and changes nothing:

| Reason | What it means |
|-|-|
| `:too_deep(entry)` | That entry's key or value is of a type that contains itself, and nests more than Stet's 256 levels. A record counts as two. |
| `:unreadable(entry)` | That entry's key or value can be written, but not read back. Examples are a `json.Tree` that nests over 100 levels, a number of over 5,000 digits in a `json.AsText`, and a value that your `from_stand_in` refuses. |
| `:key_clash(entry)` | That entry's key and a sibling's would load as the same key, as when they only differ in a field with `skip`. |
| `:out_of_ids` | The next id is over 2^62, which takes a map that was loaded from a save written by hand. |

The entry may be in the trash, and then `parcel_of(entry)` says where. Change its value or its key, or purge it, and save again. If several are at fault, each save names one.

A bad save is refused whole. `load` then fails with a `BadSave`, which you can match on or print:

| Reason | What it means |
|-|-|
| `:not_a_save` | It's something else, or it was cut short, or it has bytes after its end. |
| `:later_version(number)` | It's in a later version of the form. |
| `:wrong_type(entry)` | That entry's key or value doesn't read as your type. |
| `:broken_rule(flaw)` | It describes a map that would break a rule. The `Flaw` says which, and holds the id of the entry or parcel. They're listed under "The form". |

Saving and loading take time about in proportion to the map's size, at any depth. They have these limits:
- **Some damage goes unnoticed.** A save has no checksum, so if a changed byte leaves a sound map, such as one with another letter in a value, that map is loaded. Nor does it name its types, so a number can be read as another kind of number.
- **A loaded map knows nothing of what happened after its save.** So it can give out again an id that was given after that. If you keep ids elsewhere, save the map before you store them.
- **What your types leave out is lost.** A field with `skip`, or whatever a `StandIn` drops, doesn't come back. That doesn't stop a save, so long as the map would load.
- **Your own conversion code may panic,** in saving or in loading. That's a `StandIn`, a `read`, an `upgrade` or a function that a `where` calls. Saving runs the code that reads, as well as the code that writes.
- **A very wide type that contains itself may run out of stack,** in saving or in loading. `stet check` warns of such a type (deep-input).

### The form
A save begins with the eight letters `trashmap`, a zero byte, and a byte for its version, which is 1. Every later version will begin in the same way. The rest is one list:

| Part | It's a list of |
|-|-|
| The rest of the save | The next entry's id, the next parcel's id, a list of the live entries, and a list of the parcels |
| An entry | Its id, its parent's id, its key and its value. The root's id is 0, and it isn't listed. |
| A parcel | Its id, its time in microseconds since the start of 1970 (UTC), its weight, its top entry, and a list of its other entries. The top entry's parent and key are the parcel's origin. |

These are in Stet's binary format, so `bytes.encode` writes them from tuples and Lists. Each thing starts with a byte that's its kind plus a number n:

| Thing | Kind, in hex | n | What follows |
|-|-|-|-|
| A number from 0 up | 00 | The number | |
| A negative number | 20 | -1 minus the number | |
| A text, or a run of bytes | 40 | How many bytes it has | The bytes, in UTF-8 for a text |
| A list | 60 | How many items it has | The items |

If n is 24 or more, add 23 plus its size in bytes to the kind instead, and put n next, lowest byte first, in as few bytes as it takes. So 300 is `19 2c 01`. A weight of 2^63 or more is a list of two numbers: its high 64 bits, and then its low ones.

A key or a value is a run of bytes, which holds what `bytes.encode` gives for it. For a text or a number that's as above, so the key "a" is `42 41 61`. `stet doc BYTES.binary` has records and the other types.

In this save "a" (7) is live, and "b" (1), which holds "c" (300), is in the trash:

```text
74 72 61 73 68 6d 61 70 00 01      "trashmap", a zero and version 1
64 04 02                           the next entry is 4, and the next parcel is 2
61                                 one live entry:
   64 01 00 42 41 61 41 07           entry 1, under the root, "a", 7
61                                 one parcel:
   65 01 1a 40 42 0f 19 2d 01        parcel 1, removed 1,000,000 microseconds into 1970, weighs 301
   64 02 00 42 41 62 41 01           its top is entry 2, from under the root, "b", 1
   61                                one other entry:
      64 03 02 42 41 63 43 19 2c 01    entry 3, under entry 2, "c", 300
```

A save in that form loads if it keeps these rules. Parcels can be in any order.

| Rule | Its `Flaw` |
|-|-|
| Each next id is from 1 to 2^62. | `:next_entry_out_of_range`, `:next_parcel_out_of_range` |
| An entry's or a parcel's id is at least 1, and less than the next one. | `:entry_not_issued`, `:parcel_not_issued` |
| No two entries have one id, and no two parcels do. | `:entry_repeated`, `:parcel_repeated` |
| A live entry's parent is the root, or comes before it in the same list. The same goes for a parcel's other entries, with its top in place of the root. | `:parent_missing` |
| No two entries have one parent and key, leaving aside the tops of parcels. | `:key_repeated` |
| A time is from -2^59 to 2^59. | `:time_out_of_range` |
| A weight is at least 0, and at most 2^56 for each of the parcel's entries. | `:weight_out_of_range` |
| The id of a parcel's old parent is at least 0, and less than the next entry's. That entry needn't be in the save. | `:old_parent_not_issued` |
| If that parent is in a parcel, it's one with a higher id, since it was removed later. | `:old_parent_not_live` |

## What's proved
**Lookups**
- No lookup shows a trashed entry, and an insert or a restore is only refused for its key if a live entry has that key. For `restore_with_parents`, see below.
- `find`, `find_path` and `children` find just the live entries that have that key, path or parent, and `children` lists each once.
- `path_of` gives the keys that lead to a live entry, so `find_path` finds it again by them.
- `parcels` lists each parcel once, oldest first.
- `contents` shows just a parcel's entries, each once and after its parent, with the value and place that it had when it was removed.

**Removing**
- A removal puts the entry and exactly its live descendants in a new parcel. Other entries and parcels stay as they were.
- The parcel's size is the number of those entries. Its weight is the sum of what your weighing function gives for their values.
- They're weighed before anything is changed, so a panic in your function can't leave half a removal.

**Restoring**
- An ordinary restore brings back exactly one parcel's entries, with their values and nesting. Earlier deletions stay in the trash.
- A parcel goes back where it was whenever that place is free. Otherwise it goes to the parent and key that your options ask for, and it's refused just when that place isn't free.
- `:rename_by` takes the first free key that its function gives, and only gives up if the function repeats itself. `numbered` never does.
- A refused insert or restore changes nothing, and its `Refusal` gives the true reason.
- A removed entry can be restored to any free place, after any changes that don't restore or purge its own parcel. Those include purges by age and by weight, and values that are changed in place. It comes back with the same entries, values and nesting.

**Restoring with parents**
- When it succeeds, your parcel's top entry is live, under the parent and key that it was removed from.
- It restores just your parcel, the one that its parent is in, and so on up. Each comes back whole, to its own parent and key, and it returns their top entries, outermost first. Other entries and parcels stay as they were.
- No other parcel comes back unless it has to: your parcel's parent ends up at or under the top entry of each one.
- It's refused just when your parcel isn't in the trash, or one of those parcels can't go back: its parent no longer exists, or has another child with its key. That child counts even if it's in the trash with the parent.
- A refusal changes nothing, and gives the true reason for the outermost parcel that can't go back.

**Purging**
- A purge takes whole parcels, and leaves the rest as they were. By age, it takes exactly those that are too old.
- By weight, it takes each parcel that's over the limit by itself, and then the oldest of the others, and stops as soon as the rest fit. The trash then weighs no more than the limit.
- A parcel that's too heavy to stay never costs another: the same parcels are left as if it hadn't been in the trash.
- A purge hands back each parcel that it took, oldest first, with each of its values once.

**Saving and loading**
- If `save` gives you bytes, a `load` with the same types accepts them, whatever those types and your weighing function are. That's because `save` checks it on every call.
- If your keys and values read back as they were written, as text does, that check never fails: whatever you've done to the map, saving only fails with `:too_deep` or `:out_of_ids`. The loaded map then has the same entries, with their ids, places and values, the same parcels, the same size and trash weight, and the same next ids. It has the weighing function that you gave to `load`.
- An id that was given out before a save isn't given out after its load, whatever changes follow, even if its entry or parcel is long gone.
- Whatever bytes a map was loaded from, all the other proofs hold for it. Its size and its parcels' sizes are true counts of their entries, and no two parcels are each waiting for the other to bring back a parent.

**Every call**
- Only a removal disturbs a live entry, and only a purge destroys a value, unless you change it yourself through `get`.
- A map never gives out an entry's or a parcel's id twice, though one that's loaded from an older save can repeat ids from after that save. Once a parcel's parent has been purged, no later entry is taken for that parent.
- `size` starts at 0. An insert adds 1, a removal takes off its parcel's size, a restore adds that back, and nothing else changes it.
- Every call ends.

### Where the proofs stop
- They're checked for maps from Text to Text and from Int to Size. `path_of` and `contents` are only checked with Int keys. `children`, and the rules about a series of calls (in proved.stet), are only checked with Text keys. The first two about saving are checked for any types.
- It's only tested that a failed save gives a true reason and names an entry at fault, and that `save` doesn't fail with `:too_deep` for a map that it could have saved.
- They use the weighing and renaming functions that are in this project, and suppose that those return. To have a rule proved for your own types and functions, claim it on a function of yours that calls the package.
- They're about calls that return. A few assumptions about the package's own counts and indexes are checked at run time, and would panic if they were wrong.

## What's only tested
That a loaded map answers every series of calls as the saved one would have is tested, by reloading in the model's histories. So is that a second save has the same bytes, that saving and loading weigh nothing, and that the form is as described above. Each reason for refusing a save is tested by examples, and one save is cut at every byte, and has every byte changed to every other. The reasons why saving fails are tested over random histories, with keys and values that don't read back.

Examples test how `numbered` spells a key, the defaults (a new map's entries weigh 1, and a restore refuses) and the words of a `Refusal`, a `CannotSave` and a `BadSave`. The package is also compared with a plain model over random histories. The example that keeps both files is tested as it's shown, with clashes at random levels.

No costs are proved. test/large.stet runs a million entries: deep, wide, in separate parcels, with a purge after each removal, too heavy to stay, in the way of a `:rename_by`, and in a chain of parcels that one call restores. It also reloads a million entries in a chain, under one parent, in separate parcels and in one parcel.

Scripts in test/ add the package to a new program. They release the examples above, and a program that calls every method under `must only panic explicitly` and `must terminate`, and they check that a load with no weighing function doesn't build. A program can't use the package under `must not panic`, because of its checks at run time.
