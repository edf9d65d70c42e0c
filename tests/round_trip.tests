// What a save holds, and that a map comes back from it as it was.
import bytes { Bytes }
import codec
import trashmap { EntryId, ParcelId, TrashMap, numbered, one_each, root }
import ./helpers { Files, day, keys_left, own_weight, parcel, reload, remove_on }

// This is the example in README.md.
fn sample_save() -> List<u8> {
  listing = """
    74 72 61 73 68 6d 61 70 00 01
    64 04 02
    61 64 01 00 42 41 61 41 07
    61 65 01 1a 40 42 0f 19 2d 01
    64 02 00 42 41 62 41 01
    61 64 03 02 42 41 63 43 19 2c 01
    """
  codec.from_hex(listing.words().list().join("")) else panic("it's in hex")
}

test "the form, worked by hand" {
  var files = Files.new(own_weight)
  files.insert(root, "a", 7)
  folder = files.insert(root, "b", 1)
  files.insert(folder, "c", 300)
  files.remove(folder, Moment.epoch() + 1s)

  before = copy files
  expect files.save() == sample_save()
  expect files == before
  expect Files.load(sample_save(), one_each).parcels() == files.parcels()
}

test "a parcel still knows its parent after a reload" {
  var files = Files.new(own_weight)
  trip = files.insert(root, "trip", 1)
  budget = files.insert(trip, "budget", 2)
  route = files.insert(trip, "route", 3)
  packing = files.insert(trip, "packing", 4)
  first = remove_on(edit files, budget, 1)
  second = remove_on(edit files, trip, 2)
  new_trip = files.insert(root, "trip", 1)
  reload(edit files)

  expect files.size == 1 and files.children(root) == [new_trip]
  expect files.parcels().map(parcel => parcel.weight) == [2, 8]
  expect files.restore(first) fails :parent_in_trash(holder) and holder == second

  files.restore(second, if_key_taken: :rename_by(numbered))
  expect files.find_path(["trip (1)", "route"]) == route
  expect files.find_path(["trip (1)", "packing"]) == packing and files.children(trip).size == 2

  reload(edit files)
  expect files.restore(first) == budget and files.path_of(budget) == ["trip (1)", "budget"]
}

test "an id isn't given out again after a reload, even if it's long gone" {
  var files = Files.new(own_weight)
  note = files.insert(root, "note", 1)
  first = remove_on(edit files, note, 0)
  folder = files.insert(root, "folder", 1)
  files.restore_to(first, folder, "note")
  expect Files.load(files.save(), one_each).find_path(["folder", "note"]) == note

  second = remove_on(edit files, note, 0)
  third = remove_on(edit files, folder, 0)
  expect [note.number, folder.number, first.number, second.number, third.number] == [1, 2, 1, 2, 3]
  files.purge(third)
  reload(edit files)

  new_folder = files.insert(root, "folder", 1)
  expect new_folder.number == 3
  expect files.restore(second) fails :no_such_parent
  expect remove_on(edit files, new_folder, 0).number == 4
  expect files.purge(third) is none

  files.purge_to_weight(0)
  reload(edit files)
  expect files.size == 0 and files.parcels().is_empty()
  last = files.insert(root, "last", 1)
  expect last.number == 4 and remove_on(edit files, last, 0).number == 5
}

test "parcels keep their exact times, and ties go as before" {
  var files = Files.new(own_weight)
  for (key, time) in [("a", day(5)), ("b", day(2)), ("c", day(5)), ("d", day(5) + 1us)] {
    files.remove(files.insert(root, key, 1), time)
  }

  reload(edit files)
  files.remove(files.insert(root, "e", 1), day(5))
  expect keys_left(files) == ["b", "a", "c", "e", "d"]

  purged = files.purge_older_than(24h, day(6) + 1us)
  expect purged.map(each => each.parcel.origin.key) == ["b", "a", "c", "e"]
  expect keys_left(files) == ["d"]
}

test "the earliest and the latest times come back exactly" {
  forever = Duration.from_ms(Int.max_value())
  times = [day(0) - forever, day(0) + forever]
  var files = Files.new(own_weight)
  for time in times { files.remove(files.insert(root, "a", 1), time) }

  reload(edit files)
  expect files.parcels().map(parcel => parcel.removed_at.micros()) == [-(1 << 59), 1 << 59]
}

fn never_weigh(_value: Int) -> Size { panic("nothing should be weighed") }

test "old parcels keep their weights, and the new function is for later removals" {
  var files = Files.new(own_weight)
  for at, weight in [4, 50, 5] { files.remove(files.insert(root, "old", weight), day(at)) }
  live = files.insert(root, "live", 7)
  saved = files.save()

  var loaded = Files.load(saved, one_each)
  expect loaded.trash_weight() == 59
  loaded.remove(live, day(3))
  expect loaded.trash_weight() == 60
  expect loaded.purge_to_weight(10).map(each => each.parcel.weight) == [50]
  expect loaded.trash_weight() == 10
  expect Files.load(saved, never_weigh).trash_weight() == 59
}

test "a loaded map weighs its removals as it was told to at the load" {
  var files = Files.new(own_weight)
  note = files.insert(root, "note", 1000)
  video = files.insert(root, "video", 5_000_000)
  files.remove(note, day(0))
  saved = files.save()

  var by_bytes = Files.load(saved, own_weight)
  by_bytes.remove(video, day(1))
  expect by_bytes.purge_to_weight(1000).map(each => each.parcel.top) == [video]
  expect by_bytes.trash_weight() == 1000

  var by_count = Files.load(saved, one_each)
  by_count.remove(video, day(1))
  expect by_count.trash_weight() == 1001
}

test "a loaded parcel is weighed afresh if it's restored and removed again" {
  var files = Files.load(sample_save(), one_each)
  expect files.trash_weight() == 301

  folder = files.restore(parcel(1))
  expect files.path_of(folder) == ["b"]
  expect files.remove(folder, day(0)) == parcel(2) and files.trash_weight() == 2
}

test "saving weighs nothing, and a loaded save is written as it was" {
  expect Files.load(sample_save(), never_weigh).save() == sample_save()
}

test "the heaviest parcel that its entries can make comes back" {
  var files = Files.new(own_weight)
  top = files.insert(root, "top", 1 << 56)
  for number in 0..256 { files.insert(top, "{number}", 1 << 56) }
  files.remove(top, day(0))

  reload(edit files)
  expect files.trash_weight() == i128(1 << 56) * 257

  // As README.md says, that's written as its high and low 64 bits.
  expect files.save().contains([0x62, 1, 0x1f, 0, 0, 0, 0, 0, 0, 0, 1])
}

data Card is Bytes { title: Text, number: Int, marks: List<Int> }

test "records and odd keys come back as they were" {
  keys: List<Text> = ["", "a/b", "é", "a \"quote\"", "back\\slash", "line\nbreak", "zero\0byte"]
  var cards = TrashMap<Text, Card>.new()
  for at, key in keys {
    least = Card { title: key, number: Int.min_value(), marks: [] }
    most = Card { title: key, number: Int.max_value(), marks: [Int.min_value(), Int.max_value()] }
    outer = cards.insert(root, key, least)
    cards.insert(outer, key, most)
    if at % 2 == each(0, 1) { cards.remove(outer, day(at)) }
  }

  saved = cards.save()
  var loaded = TrashMap<Text, Card>.load(saved, one_each)
  expect loaded.save() == saved and loaded.parcels() == cards.parcels()
  expect Files.load(saved, one_each) fails :wrong_type(id) and 1 <= id.number <= 14

  for parcel in cards.parcels() {
    cards.restore(parcel.id)
    loaded.restore(parcel.id)
  }

  for number in 1..=14 {
    id = EntryId { number }
    expect loaded.has(id) and loaded.get(id) == cards.get(id)
    expect loaded.path_of(id) == cards.path_of(id)
  }
}

type Cents = Decimal(2)

test "a save doesn't name its types, so text or a number may load as another type" {
  var texts = TrashMap<Text, Text>.new()
  text = texts.insert(root, "a", "hi")
  expect TrashMap<Text, List<Int>>.load(texts.save(), one_each).get(text) == [104, 105]

  var numbers = Files.new()
  number = numbers.insert(root, "a", 3)
  expect TrashMap<Text, Cents>.load(numbers.save(), one_each).get(number) == 0.03
}

test "an empty map reloads" {
  var files = Files.new(own_weight)
  reload(edit files)
  expect files.size == 0 and files.insert(root, "a", 1).number == 1
}

// A type that can't be copied, and says for itself how it's written.
unique type Ticket { seat: Int }

Ticket is StandIn {
  fn stand_in(self) -> Int { @seat }
  fn from_stand_in(take seat: Int) -> Ticket? { Ticket { seat } }
}

test "a value needn't be copyable, and may be optional" {
  var tickets = TrashMap<(Int, Text), Ticket?>.new()
  sold = tickets.insert(root, (1, "a"), Ticket { seat: 12 })
  unsold = tickets.insert(sold, (1, "b"), none)

  loaded = TrashMap<(Int, Text), Ticket?>.load(tickets.save(), one_each)
  expect loaded.get(sold) is some(some(ticket)) and ticket.seat == 12
  expect loaded.get(unsold) is some(none) and loaded.find(sold, (1, "b")) == unsold
}
