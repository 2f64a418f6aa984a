// Who a player is, and which connection they're on.

pub const max_name_size = 20
pub const max_rating = 100_000

// One for each connection, and never used again.
pub type ClientId = distinct Int

// Names are logged and shown to other players, so they're kept too short to hold a token.
pub type Name = Text where 1 <= it.size <= max_name_size and it.bytes.all(byte => is_in_names(byte))

pub type Rating = Int where 0 <= it <= max_rating

// How far another player's rating may be from one's own, in either direction.
pub type Band = Int where 0 <= it <= max_rating

// `source` stands for the address that the player joined from.
pub data Player { name: Name, rating: Rating, band: Band, source: u64 }

fn is_in_names(byte: u8) -> Bool { byte is 'a'..='z' | 'A'..='Z' | '0'..='9' | '_' | '-' }
