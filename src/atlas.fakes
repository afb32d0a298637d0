// The atlas as it's read from a game that was saved before the last foot of sand counted.
pub fn without_thin_sand(atlas: Atlas) -> Atlas {
  Atlas { finds: atlas.finds, clues: atlas.clues, streets: atlas.streets, searched: atlas.searched }
}
