// The names that callers hold. They're plain numbers, so that a screen or a message can carry them.
// A map never gives one out twice, but nothing ties an id to its map.

pub data EntryId { number: Int }
pub data ParcelId { number: Int }

// The parent of the top-level entries. It has no key or value, and can't be removed.
pub const root = EntryId { number: 0 }
