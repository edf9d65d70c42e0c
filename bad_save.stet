// The reasons why a load is refused.
import ./ids { EntryId, ParcelId }

pub type BadSave =
  | not_a_save           // It's something else, or it was cut short.
  | later_version(Int)   // It's in that version of the form, which is newer than this package.
  | wrong_type(EntryId)  // That entry's key or value doesn't read as the map's type.
  | broken_rule(Flaw)    // It describes a map that would break one of the package's rules.

// What's wrong with the map that a save describes, and where.
pub type Flaw =
  | next_entry_out_of_range(EntryId)
  | next_parcel_out_of_range(ParcelId)
  | entry_not_issued(EntryId)
  | entry_repeated(EntryId)
  | parent_missing(EntryId)
  | key_repeated(EntryId)
  | parcel_not_issued(ParcelId)
  | parcel_repeated(ParcelId)
  | time_out_of_range(ParcelId)
  | weight_out_of_range(ParcelId)
  | old_parent_not_issued(ParcelId)
  | old_parent_not_live(ParcelId)

pub BadSave is Shown {
  fn text(self) -> Text {
    match self {
      :not_a_save => "it isn't a whole save"
      :later_version(version) => "it's in version {version} of the form, which is too new to load"
      :wrong_type(id) => "entry {id.number}'s key or value isn't of the map's type"
      :broken_rule(flaw) => "{flaw}"
    }
  }
}

pub Flaw is Shown {
  fn text(self) -> Text {
    match self {
      :next_entry_out_of_range(id) => "the next entry's id can't be {id.number}"
      :next_parcel_out_of_range(id) => "the next parcel's id can't be {id.number}"
      :entry_not_issued(id) => "entry {id.number} has an id that the map hasn't given out"
      :entry_repeated(id) => "two entries have the id {id.number}"
      :parent_missing(id) =>
        "entry {id.number}'s parent isn't listed before it, among the live entries or in its parcel"
      :key_repeated(id) => "entry {id.number} has the same parent and key as another"
      :parcel_not_issued(id) => "parcel {id.number} has an id that the map hasn't given out"
      :parcel_repeated(id) => "two parcels have the id {id.number}"
      :time_out_of_range(id) => "parcel {id.number}'s time is out of range"
      :weight_out_of_range(id) => "parcel {id.number} has a weight that its entries can't add up to"
      :old_parent_not_issued(id) =>
        "parcel {id.number}'s old parent has an id that the map hasn't given out"
      :old_parent_not_live(id) =>
        "parcel {id.number}'s old parent is in it, or in an earlier parcel"
    }
  }
}
