// Reads the molds that she names with --use.
import ./tile { Tile }

pub data BadName { name: Text }

// The molds that these names stand for, each the way up that it was first given.
pub fn parse(names: [Text]) -> List<Tile> {
  claim succeeds == every name in names { tile.from_words(name) is not none }
  claim if succeeds { tile.are_distinct(result) and are_named_by(result, names) }

  var molds = List<Tile>()
  for index, name in names {
    invariant tile.are_distinct(molds) and are_named_by(molds, names[..index])

    mold = tile.from_words(name) else fail BadName { name }
    tile.add_mold(edit molds, mold)
  }

  molds
}

// Whether each of the molds is named just as it stands, and each name is a turn of one of them.
pub spec fn are_named_by(molds: [Tile], names: [Text]) -> Bool {
  every mold in molds {
    any name in names { tile.from_words(name) == mold }
  }
    and every name in names {
      tile.from_words(name) is some(named) and any mold in molds { mold.casts(named) }
    }
}
