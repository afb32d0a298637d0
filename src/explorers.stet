// One player's explorer.

// Other players see a name, so it can't hold anything that would pass for the server's own words.
pub type Name = Text where 2 <= it.size <= 16 and it.bytes.all(byte => byte is 'a'..='z')

pub data Explorer { key_hash: [u8; 32] }
