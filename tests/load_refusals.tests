// When a load is refused, and which `BadSave` it gives. Its saves are damaged, or written by hand.
import bytes
import trashmap { BadSave, EntryId, Flaw, ParcelId, TrashMap, numbered, one_each, root }
import ./by_hand { Row, bundle, row, written }
import ./helpers { Files, day, entry, own_weight, parcel }

// A live entry, and two parcels, one of which holds the other's old parent.
fn trip_save() -> List<u8> {
  var files = Files.new(own_weight)
  trip = files.insert(root, "trip", 1)
  budget = files.insert(trip, "budget", 2)
  files.insert(trip, "route", 3)
  files.insert(trip, "packing", 4)
  files.remove(budget, day(1))
  files.remove(trip, day(2))
  files.insert(root, "trip", 1)
  files.save()
}

const version_at = 9

test "a save that's cut short or runs on is refused, and so is something else" {
  saved = trip_save()
  for size in 0..saved.size { expect Files.load(saved[..size], one_each) fails :not_a_save }
  expect Files.load(concat([saved, [0]]), one_each) fails :not_a_save
  expect Files.load(each("hello", "trashmap is a package"), one_each) fails :not_a_save
}

test "a later version is refused as that, whatever follows" {
  var saved = trip_save()
  saved[version_at] += 1
  expect Files.load(saved, one_each) fails :later_version(2)
  new_form = concat([saved[..version_at + 1], "a new form"])
  expect Files.load(new_form, one_each) fails :later_version(2)

  saved[version_at] = 0
  expect Files.load(saved, one_each) fails :not_a_save
}

// Returns the live entries, after checking that every lookup agrees about each.
fn checked_entries(files: Files) -> List<EntryId> {
  var found = files.children(root), done = 0
  while done < found.size <= files.size {
    id = found[done]
    place = files.place_of(id) else panic("a child has a place")
    expect files.has(id) and files.get(id) is not none and files.parcel_of(id) is none
    expect files.find(place.parent, place.key) == id
    expect files.obstacle(place.parent, place.key) == :key_taken(id)
    expect files.path_of(id) is some(path) and files.find_path(path) == id
    found.append(files.children(id))
    done += 1
  }

  expect found.size == files.size
  found
}

// Makes every call on a map, and checks the rules that a caller can see.
fn expect_sound(take files: Files) {
  saved = files.save()
  expect Files.load(saved, one_each).save() == saved

  var ids = checked_entries(files)
  parcels = files.parcels()
  expect parcels.map(each => (each.removed_at, each.id.number)).is_sorted()
  expect files.trash_weight() == parcels.sum(each => each.weight)
  for each in parcels {
    contents = files.contents(each.id) else panic("a listed parcel has contents")
    expect contents.size == each.size and contents[0].id == each.top and each.weight >= 0
    expect contents.all(held => files.parcel_of(held.id) == each.id and not files.has(held.id))
    ids.append(contents.map(held => held.id))
  }

  expect Set.of(ids).size == ids.size and ids.all(id => id.number > 0)

  newcomer = files.insert(root, "newcomer", 1)
  expect not ids.has(newcomer) and parcels.all(each => each.origin.parent != newcomer)
  expect files.remove(newcomer, day(3)) is some(made) and parcels.all(each => each.id != made)

  var purged = copy files
  taken = purged.purge_older_than(0s, day(2)) + purged.purge_to_weight(0)
  left = purged.parcels().filter_map(each => purged.purge(each.id))
  expect (taken + left).sum(each => each.values.size) == ids.size + 1 - files.size

  // Undoing the removals, latest first, never finds a parent in the trash.
  for each in reverse parcels.sorted_by(each => each.id.number) {
    expect files.parcel_of(each.origin.parent) is none
    files.restore(each.id, :relocate(root), :rename_by(numbered))
  }

  expect Set.of(checked_entries(files)) == Set.of(ids)
  for id in files.children(root) { files.remove(id, day(4)) }
  expect files.size == 0 and files.trash_weight() == ids.size + 1
}

test "with any one byte changed, a save is refused or gives a sound map" {
  saved = trip_save()
  var loads = 0
  for at in 0..saved.size {
    for byte in 0..256 {
      var damaged = copy saved
      damaged[at] = u8(byte)
      files = Files.load(damaged, one_each) catch _ { continue }
      expect_sound(files)
      loads += 1
    }
  }

  expect loads > saved.size  // Some that really were changed got through.
}

fn flaw_in(saved: [u8]) -> Flaw? {
  _ = Files.load(saved, one_each) catch :broken_rule(flaw) { return flaw }
  none
}

test "a key or a value of another type is refused, and its entry is named" {
  text = bytes.encode<Text>("x")
  number = bytes.encode(1)
  bad: Row = each((2, 1, number, number), (2, 1, text, text), (2, 1, text, number + number))
  good = row(1, 0, "a")
  saved = each(written([good, bad]), written([], [bundle(1, good, [bad])]))
  expect Files.load(saved, one_each) fails :wrong_type(id) and id == entry(2)
  expect Files.load(written([good], [bundle(1, bad)]), one_each) fails :wrong_type(top)
    and top == entry(2)
}

test "an id can't be used twice" {
  a = row(1, 0, "a")
  expect flaw_in(written([a, row(1, 0, "b")])) == :entry_repeated(entry(1))
  expect flaw_in(written([a], [bundle(1, a)])) == :entry_repeated(entry(1))
  expect flaw_in(written([], [bundle(1, a), bundle(2, a)])) == :entry_repeated(entry(1))
  expect flaw_in(written([], [bundle(1, a, [row(1, 1, "b")])])) == :entry_repeated(entry(1))
  expect flaw_in(written([], [bundle(1, a), bundle(1, row(2, 0, "b"))]))
    == :parcel_repeated(parcel(1))
}

test "an id has to be one that the map has given out" {
  id = each(Int.min_value(), -1, 0, 10, Int.max_value())
  top = row(1, 0, "a")
  expect flaw_in(written([row(id, 0, "a")])) == :entry_not_issued(entry(id))
  expect flaw_in(written([], [bundle(1, row(id, 0, "a"))])) == :entry_not_issued(entry(id))
  expect flaw_in(written([], [bundle(1, top, [row(id, 1, "a")])])) == :entry_not_issued(entry(id))
  expect flaw_in(written([], [bundle(id, top)], next_parcel: 10)) == :parcel_not_issued(parcel(id))
}

test "a parcel's old parent has to have been given out, but may be gone" {
  expect flaw_in(written([], [bundle(1, row(1, each(-1, 10), "a"))]))
    == :old_parent_not_issued(parcel(1))
  expect_sound(Files.load(written([], [bundle(1, row(1, 9, "a"))]), one_each))
}

test "a key can't be under one parent twice" {
  top = row(1, 0, "a")
  twins = [row(2, 1, "b"), row(3, 1, "b")].list()
  expect flaw_in(written([top] + twins)) == :key_repeated(entry(3))
  expect flaw_in(written([], [bundle(1, top, twins)])) == :key_repeated(entry(3))
}

test "an entry's parent has to be live with it, or in its parcel" {
  a = row(1, 0, "a")
  child = row(2, 1, "b")
  other = row(3, 0, "c")
  missing = Flaw.parent_missing(entry(2))
  expect flaw_in(written([child])) == missing
  expect flaw_in(written([child], [bundle(1, a)])) == missing
  expect flaw_in(written([a], [bundle(1, other, [child])])) == missing
  expect flaw_in(written([], [bundle(1, a), bundle(2, other, [child])])) == missing
  expect flaw_in(written([], [bundle(1, other, [row(2, 0, "b")])])) == missing
}

test "no entry can be its own ancestor" {
  a = row(1, 2, "a")
  b = row(2, 1, "b")
  expect flaw_in(written([a, b])) == :parent_missing(entry(1))
  expect flaw_in(written([row(1, 1, "a")])) == :parent_missing(entry(1))
  expect flaw_in(written([], [bundle(1, row(3, 0, "c"), [a, b])])) == :parent_missing(entry(1))
  expect flaw_in(written([], [bundle(1, a, [b])])) == :old_parent_not_live(parcel(1))
  expect flaw_in(written([], [bundle(1, a), bundle(2, b)])) == :old_parent_not_live(parcel(2))
}

test "a parcel's weight and time have to be ones that it could have" {
  top = row(1, 0, "a")
  weight = each(i128(-1), i128(1 << 56) + 1, i128.max_value())
  expect flaw_in(written([], [bundle(1, top, weight: weight)])) == :weight_out_of_range(parcel(1))

  micros = each(-(1 << 59) - 1, (1 << 59) + 1)
  expect flaw_in(written([], [bundle(1, top, micros: micros)])) == :time_out_of_range(parcel(1))
}

test "a loaded map has room for more ids" {
  next = each(0, (1 << 62) + 1, Int.max_value())
  expect flaw_in(written(next_entry: next)) == :next_entry_out_of_range(entry(next))
  expect flaw_in(written(next_parcel: next)) == :next_parcel_out_of_range(parcel(next))
}

test "two parcels may come from one place, where a live entry now is" {
  saved = written([row(3, 0, "a")], [bundle(2, row(2, 0, "a")), bundle(1, row(1, 0, "a"))])
  files = Files.load(saved, one_each)
  expect files.find(root, "a") == entry(3)
  expect files.parcels().map(each => each.id) == [parcel(1), parcel(2)]
  expect_sound(files)
}

// Ids are few, so that they often clash or form cycles.
type Few = Int where 0 <= it <= 4
type Sketch = (Few, Few, Bool)

fn row_of(sketch: Sketch) -> Row { row(sketch.0, sketch.1, "{sketch.2}") }

test "whatever is written by hand is refused, or gives a sound map with all of its entries" (
  live: List<Sketch>,
  trash: List<(Few, Sketch, Sketch?)>,
) {
  bundles = trash.map(((id, top, under)) => {
    bundle(id, row_of(top), if under is some(child) { [row_of(child)] } else { [] })
  })

  files = Files.load(written(live.map(row_of), bundles), one_each) catch :broken_rule(_) { return }
  expect files.size == live.size and files.parcels().size == trash.size
  expect_sound(files)
}

test "a refusal says what's wrong, and where" {
  refusals: List<BadSave> = [:not_a_save, :later_version(2), :wrong_type(entry(3))]
  flaws: List<Flaw> = [
    :next_entry_out_of_range(entry(0)),
    :next_parcel_out_of_range(parcel(0)),
    :entry_not_issued(entry(3)),
    :entry_repeated(entry(3)),
    :parent_missing(entry(3)),
    :key_repeated(entry(3)),
    :parcel_not_issued(parcel(2)),
    :parcel_repeated(parcel(2)),
    :time_out_of_range(parcel(2)),
    :weight_out_of_range(parcel(2)),
    :old_parent_not_issued(parcel(2)),
    :old_parent_not_live(parcel(2)),
  ]

  all = refusals + flaws.map(flaw => BadSave.broken_rule(flaw))
  expect all.map(refusal => "{refusal}").join("\n") == """
    it isn't a whole save
    it's in version 2 of the form, which is too new to load
    entry 3's key or value isn't of the map's type
    the next entry's id can't be 0
    the next parcel's id can't be 0
    entry 3 has an id that the map hasn't given out
    two entries have the id 3
    entry 3's parent isn't listed before it, among the live entries or in its parcel
    entry 3 has the same parent and key as another
    parcel 2 has an id that the map hasn't given out
    two parcels have the id 2
    parcel 2's time is out of range
    parcel 2 has a weight that its entries can't add up to
    parcel 2's old parent has an id that the map hasn't given out
    parcel 2's old parent is in it, or in an earlier parcel
    """
}
