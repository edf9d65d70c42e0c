// Turns a map into bytes.
part of trashmap

// What saving asks of keys and values. Text and numbers have it, and `T is Bytes` gives it to a T.
pub trait Savable = bytes.Bytes<bytes.Anywhere>

// Why a map couldn't be saved. In each case, the bytes wouldn't have loaded.
pub type CannotSave =
  | too_deep(EntryId)    // That entry's key or value nests within itself, too deeply to be read.
  | out_of_ids           // The next entry's or parcel's id is over 2^62.
  | unreadable(EntryId)  // That entry's key or value can be written, but its reader refuses that.
  | key_clash(EntryId)   // That entry's key and a sibling's would be read back as the same key.

pub CannotSave is Shown {
  fn text(self) -> Text {
    match self {
      :too_deep(id) => "entry {id.number}'s key or value is nested too deeply to save"
      :out_of_ids => "the map has given out too many ids to save"
      :unreadable(id) => "entry {id.number}'s key or value couldn't be read back from a save"
      :key_clash(id) => "entry {id.number}'s key would be the same as a sibling's once it was saved"
    }
  }
}

// Returns the whole map as bytes, with its trash, but without its weighing function. It fails if
// `load` would refuse them.
pub fn TrashMap.save<K: Savable, V: Savable>(self) -> List<u8> fails CannotSave {
  claim if succeeds { @is_saved_as(result) }
  claim if succeeds {
    every weigh: fn(V) -> Size { TrashMap<K, V>.load(result, weigh) succeeds }
  }

  claim if reads_back<K, V>() { succeeds or fails :too_deep(_) or fails :out_of_ids }
  claim (fails :out_of_ids) == not @has_ids_to_spare()

  if max(@forest.next_number, @trash.next_number) > max_next_id { fail :out_of_ids }
  live = @rows_under(root)
  parcels = @trash.parcels.values().map(parcel => @parcel_row(parcel))
  body = (@forest.next_number, @trash.next_number, live, parcels)
  prove @is_written_as(body)
  saved = form.write(body)
  TrashMap<K, V>.check_loads(saved)
  saved
}

// A key or a value may not read back as it was written, and only its reader can tell. So this loads
// a map's own save, and says which entry stopped it.
fn TrashMap.check_loads<K: Savable, V: Savable>(saved: [u8]) fails CannotSave {
  claim succeeds == (Loader<K, V>.from_save(saved) succeeds)
  claim succeeds or fails :unreadable(_) or fails :key_clash(_)

  _ = Loader<K, V>.from_save(saved) catch refusal {
    match refusal {
      :wrong_type(id) => fail :unreadable(id)
      :broken_rule(:key_repeated(id)) => fail :key_clash(id)
      else => panic("only a key or a value can keep a map's own save from loading")
    }
  }
}

fn TrashMap.parcel_row<K: Savable, V: Savable>(self, parcel: Parcel<K>) -> ParcelRow
    fails CannotSave {
  proved require @parcel(parcel.id) == parcel
  claim if succeeds { result.id() == parcel.id and @has_parcel_row(result) }
  claim succeeds or fails :too_deep(_)

  top = @entry_row(parcel.top, parcel.origin)
  under_top = @rows_under(parcel.top)
  ParcelRow((parcel.id.number, parcel.removed_at.micros(), parcel.weight, top, under_top))
}

// Lists the entries under the top of a tree, with each parent before its children. Loading adds
// each parent's children in this order, so a second save lists them in the same one.
fn TrashMap.rows_under<K: Savable, V: Savable>(self, top: EntryId) -> List<EntryRow>
    fails CannotSave {
  proved require @forest.top_of(top) == top
  claim if succeeds { @has_rows_under(top, result) }
  claim succeeds or fails :too_deep(_)

  @forest.under(top).map(id => {
    @entry_row(id, @forest.place_of(id) else panic("only the top of a tree has no place"))
  })
}

fn TrashMap.entry_row<K: Savable, V: Savable>(self, id: EntryId, place: Place<K>) -> EntryRow
    fails CannotSave {
  proved require @values.has(id)
  claim if succeeds { result.id() == id and @has_entry_row(result, place) }
  claim succeeds or fails :too_deep(_)

  key = encoding(place.key) else fail :too_deep(id)
  value = encoding(@values[id]) else fail :too_deep(id)
  EntryRow((id.number, place.parent.number, key, value))
}

// Returns none if it nests too deeply. `bytes.encode` wouldn't take a type that contains itself.
fn encoding<T: Owned + Savable>(part: T) -> List<u8>? {
  var out = List<u8>()
  bytes.encode_deep_to(part, edit out) catch _ { return none }
  out
}
