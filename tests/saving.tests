import bytes { Bytes }
import codec
import trashmap { EntryId, TrashMap, root }

type Files = TrashMap<Text, Int>

fn own_weight(value: Int) -> Size { value }
fn day(number: Int) -> Moment { Moment.epoch() + 24h * number }

fn by_hand() -> List<u8> {
  listing = """
    74 72 61 73 68 6d 61 70 00 01
    64 04 02
    61 64 01 00 42 41 61 41 07
    61 65 01 1a 40 42 0f 19 2d 01
    64 02 00 42 41 62 41 01
    61 64 03 02 42 41 63 43 19 2c 01
    """
  codec.from_hex(listing.words().list().join("")) else panic("it's in hex")
}

test "the form, worked by hand" {
  var files = Files.new(own_weight)
  files.insert(root, "a", 7)
  folder = files.insert(root, "b", 1)
  files.insert(folder, "c", 300)
  files.remove(folder, Moment.epoch() + 1s)

  before = copy files
  expect files.save() == by_hand()
  expect files == before
}

type Outline is Bytes = point | section(List<Outline>)

fn outline(depth: Int) -> Outline {
  var made = Outline.point
  for _ in 0..depth { made = :section([made]) }
  made
}

test "a value that's too deep to read back isn't saved" {
  var outlines = TrashMap<Text, Outline>.new()
  outlines.insert(root, "shallow", outline(3))
  deep = outlines.insert(root, "deep", outline(300))
  expect outlines.save() fails :too_deep(id) and id == deep
  expect "{trashmap.CannotSave.too_deep(EntryId { number: 2 })}"
    == "entry 2's key or value is nested too deeply to save"
}
