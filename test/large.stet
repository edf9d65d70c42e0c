// Runs maps of a million entries, in the shapes that would show up recursion or quadratic work.
import trashmap { EntryId, ParcelId, TrashMap, root }

const count = 1_000_000

type Numbers = TrashMap<Int, Size>
type Wrong { what: Text }

Wrong is Shown {
  fn text(self) -> Text { "{@what} went wrong" }
}

fn check(is_right: Bool, what: Str) {
  if not is_right { fail Wrong { what } }
}

fn second(number: Int) -> Moment { Moment.epoch() + 1s * number }

// Removes, restores, removes and purges an entry that has all the others under it.
fn cycle_one_parcel(edit map: Numbers, top: EntryId) {
  first = map.remove(top, second(0)) else fail Wrong { what: "the first removal" }
  check(map.size == 0 and map.contents(first)?.size == count, "the parcel's contents")
  map.restore(first)
  check(map.size == count, "the restore")
  map.remove(top, second(1))
  check(map.purge_to_weight(count - 1).sum(purged => purged.values.size) == count, "the purge")
}

fn deep() {
  var map = Numbers.new()
  top = map.insert(root, 0, 0)
  var last = top
  for number in 1..count { last = map.insert(last, number, number) }
  path = map.path_of(last) else fail Wrong { what: "the deepest path" }
  check(path.size == count and map.find_path(path) == last, "following the deepest path")
  cycle_one_parcel(edit map, top)
}

fn wide() {
  var map = Numbers.new()
  top = map.insert(root, 0, 0)
  for number in 1..count { map.insert(top, number, number) }
  cycle_one_parcel(edit map, top)
}

// Every parcel has the same key, and the clock jumps about.
fn many_parcels() {
  var map = Numbers.new()
  for number in 0..count {
    map.remove(map.insert(root, 0, number), second(number * 7919 % count))
  }

  check(map.parcels().size == count, "the listing")
  check(map.purge_older_than(1s * (count / 2), second(count)).size == count / 2, "the purge by age")
  for limit in reverse 0..count / 2 { check(map.purge_to_weight(limit).size == 1, "a small purge") }
}

fn own_weight(value: Size) -> Size { value }

// A program that purges after every removal. Its trash fills up halfway through.
fn purge_each_time(removals: Size) {
  var map = Numbers.new(own_weight)
  kept = removals / 2
  for number in 0..removals {
    map.remove(map.insert(root, 0, 3), second(number))
    taken = map.purge_to_weight(3 * kept).map(purged => purged.parcel.removed_at)
    if number < kept {
      check(taken.is_empty(), "a purge with room to spare")
    } else {
      check(taken == [second(number - kept)], "a purge of a full trash")
    }
  }
}

// Parcels that are too heavy are purged from among many that stay: first one at a time, and then
// all at once, with their weights in another order than their ages.
fn too_heavy() {
  var map = Numbers.new(own_weight)
  limit = count / 2
  for number in 0..limit {
    map.remove(map.insert(root, 0, 1), second(number))
    heavy = map.remove(map.insert(root, 0, limit + 1), second(number))
    check(map.purge_to_weight(limit) is [only] and only.parcel.id == heavy, "a purge of one")
  }

  for number in 0..limit {
    map.remove(map.insert(root, 0, limit + 1 + number * 7919 % limit), second(number))
  }

  taken = map.purge_to_weight(limit).map(purged => purged.parcel.removed_at)
  check(taken == List.filled_by(limit, second) and map.trash_weight() == limit, "a purge of many")
}

// The prover can only follow `:rename_by` in a program that stores some function for it.
fn moved_up(key: Int, number: Int) -> Int { key +% number }

// Every try but the last one gives a key that's taken.
fn crowded() {
  var map = Numbers.new()
  parcel = map.remove(map.insert(root, 0, 0), second(0)) else fail Wrong { what: "the removal" }
  for number in 0..count { map.insert(root, number, number) }
  top = map.restore(parcel, if_key_taken: :rename_by(moved_up))
  check(map.find(root, count) == top, "the renaming")
}

// A chain is removed one entry at a time from the deepest up, and then asked for in one call.
fn with_parents(length: Size) {
  var map = Numbers.new(), chain = List<EntryId>()
  for number in 0..length {
    chain.push(map.insert(chain.last() else root, number, number))
  }

  for id in reverse chain { map.remove(id, second(0)) }
  first = ParcelId { number: 1 }

  newcomer = map.insert(root, 0, 0)
  refused = map.restore_with_parents(first) catch :key_taken(_) { [] }
  check(refused.is_empty() and map.size == 1 and map.trash_weight() == length, "the refusal")
  map.purge(map.remove(newcomer, second(0)) else fail Wrong { what: "the removal" })

  check(map.restore_with_parents(first) == chain, "the restore with parents")
  check(chain.all(id => map.has(id)) and map.parcels().is_empty(), "the restored chain")
}

fn timed<E>(name: Str, run: fn() fails E) fails E {
  start = Clock.monotonic()
  run()
  Console.print("{name}: {Clock.monotonic() - start}")
}

// Saves and loads a map, and checks that the loaded one is as it was.
fn reload(name: Str, map: Numbers) {
  start = Clock.monotonic()
  saved = map.save()
  middle = Clock.monotonic()
  loaded = Numbers.load(saved, own_weight)
  Console.print("{name}: saved in {middle - start}, loaded in {Clock.monotonic() - middle}")

  check(loaded.size == map.size and loaded.trash_weight() == map.trash_weight(), "the totals")
  check(loaded.parcels() == map.parcels(), "the loaded parcels")
  check(loaded.save() == saved, "the second save")
}

fn reload_chain() {
  var map = Numbers.new(own_weight)
  top = map.insert(root, 0, 0)
  var last = top
  for number in 1..count { last = map.insert(last, number, number) }
  reload("a chain", map)
  map.remove(top, second(0))
  reload("a chain in a parcel", map)
}

fn reload_siblings() {
  var map = Numbers.new(own_weight)
  for number in 0..count { map.insert(root, number, number) }
  reload("one parent", map)
}

// Their times and their weights are each in another order than their ids.
fn reload_parcels() {
  var map = Numbers.new(own_weight)
  for number in 0..count {
    map.remove(map.insert(root, 0, number * 104_729 % count), second(number * 7919 % count))
  }

  reload("separate parcels", map)
}

fn main() {
  timed("deep", () => deep())
  timed("wide", () => wide())
  timed("many parcels", () => many_parcels())
  timed("200,000 purges", () => purge_each_time(200_000))
  timed("a million purges", () => purge_each_time(count))
  timed("too heavy", () => too_heavy())
  timed("crowded", () => crowded())
  timed("200,000 parents", () => with_parents(200_000))
  timed("a million parents", () => with_parents(count))
  reload_chain()
  reload_siblings()
  reload_parcels()
}
