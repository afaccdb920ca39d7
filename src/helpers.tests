// What the tests of several modules share.
import ./puzzle { Puzzle, Width }
import ./saying { Saying }

pub fn puzzle_of(typed: Str, width: Width) -> Puzzle { Puzzle(Saying.parse(typed).squares, width) }

// Generated sayings use only a few letters, so that they repeat within a column.
pub table Piece | text: Str {
  a             | "a"
  b             | "B"
  c             | "c"
  ab            | "ab "
  ba            | "ba "
  space         | " "
  apostrophe    | "'"
  ampersand     | "&"
}

pub type Pieces = List<Piece> where it.size <= 12
pub type SmallWidth = Int where 1 <= it <= 8

// Ends with a letter, since a saying has to have one.
pub fn typed_from(pieces: [Piece]) -> Text { pieces.map(piece => piece.text).join("") + "c" }
