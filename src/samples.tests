// Stores that earlier versions of the program wrote, and a way to damage a journal.

// The first version wrote these, by importing `arch` and seven points of the creek. Its journal is
// that of `replace s arch - --first 290 --last 310`, with the row 300 9.
pub const first_version_files = embed "samples/first_version/"

// The second version wrote these, by importing `fence` and seven points of the creek, and then
// correcting the creek twice.
pub const second_version_files = embed "samples/second_version/"

// A journal has four copies of an entry, in a sector each. Damaging one again mends it.
pub fn damage_copy(edit journal: [u8], sector: Size) { journal[sector * 512] ^= 1 }
