// The bytes of a save, which README.md describes. This module knows their layout and their limit on
// ids, and nothing about what makes a map sound.
import bytes
import ./bad_save { BadSave }
import ./ids { EntryId, ParcelId }

// The zero byte keeps a text that begins with this word from being taken for a save.
const mark: [u8] = "trashmap\0".bytes
const version: u8 = 1

// A loaded map has to have room for more ids, or an insert or a removal would overflow. This leaves
// it half of them. At a billion a second, a new map would take over a century to get here.
pub const max_next_id = 1 << 62

// These are tuples, since a record's bytes would have hashes of its fields' names, which nobody
// could write by hand. Any change to them needs a new version. A distinct type is written as the
// tuple beneath it, so the rows' methods name their fields at no cost.

// The next entry's id, the next parcel's id, the live entries and the parcels.
pub type Body = (Int, Int, List<EntryRow>, List<ParcelRow>)

// The key and the value are encoded by themselves, so that one of the wrong type can be told from a
// save that was cut short.
pub type EntryRow = distinct (Int, Int, List<u8>, List<u8>)

pub fn EntryRow.id(self) -> EntryId { EntryId { number: @value.0 } }
pub fn EntryRow.parent(self) -> EntryId { EntryId { number: @value.1 } }
pub fn EntryRow.key_bytes(self) -> read List<u8> { @value.2 }
pub fn EntryRow.value_bytes(self) -> read List<u8> { @value.3 }

pub type ParcelRow = distinct (Int, Int, i128, EntryRow, List<EntryRow>)

pub fn ParcelRow.id(self) -> ParcelId { ParcelId { number: @value.0 } }
pub fn ParcelRow.micros(self) -> Int { @value.1 }
pub fn ParcelRow.weight(self) -> i128 { @value.2 }
pub fn ParcelRow.top(self) -> read EntryRow { @value.3 }
pub fn ParcelRow.under_top(self) -> read List<EntryRow> { @value.4 }

pub fn write(body: Body) -> List<u8> {
  claim spells(result, body)

  concat([mark, [version], bytes.encode(body)])
}

// Reads a save, which has to take up all of `saved`. A later version may have any layout after its
// number, so that's looked at first.
pub fn read(saved: [u8]) -> Body fails BadSave {
  claim every body: Body {
    if spells(saved, body) { succeeds and result == body }
  }

  rest = saved.strip_prefix(mark) else fail :not_a_save
  found = rest.first() else fail :not_a_save
  if found > version { fail :later_version(found) }
  if found < version { fail :not_a_save }
  bytes.try_decode<Body>(rest[1..]) else fail :not_a_save
}

pub spec fn spells(saved: [u8], body: Body) -> Bool {
  saved.starts_with(mark + [version]) and bytes.spells(saved[mark.size + 1..], body)
}
