// What the tests of several modules share.
import ./puzzle { Puzzle, Width }
import ./saying { Saying, Square }

pub fn puzzle_of(typed: Str, width: Width) -> Puzzle { Puzzle(Saying.parse(typed).squares, width) }

// Generated sayings use only a few letters, so that they repeat within a column.
pub table Piece | text: Str {
  a             | "a"
  b             | "B"
  c             | "c"
  ab            | "ab "
  ba            | "ba "
  space         | " "
  apostrophe    | "'"
  ampersand     | "&"
}

pub type Pieces = List<Piece> where it.size <= 12
pub type SmallWidth = Int where 1 <= it <= 8

// Ends with a letter, since a saying has to have one.
pub fn typed_from(pieces: [Piece]) -> Text { pieces.map(piece => piece.text).join("") + "c" }

// The short words that generated sayings can spell. A generated word list has some of them.
const short_words: List<Text> = [
  "A", "B", "C", "AA", "AB", "AC", "BA", "BB", "BC", "CA", "CB", "CC", "AAB", "ABA", "ABC", "ACB",
  "BAA", "BAB", "BAC", "BCA", "CAB", "CBA", "CCA", "BBA", "A'B", "B'A", "C'A", "A'C", "AB'C",
  "ABBA", "CABA", "BAAB",
]

// Each bit of `omitted` leaves a word out.
pub fn word_list_without(omitted: u32) -> List<Text> {
  var listed: List<Text> = ["ZEBRA"]
  for bit, word in short_words {
    if ((omitted >> bit) & 1) == 0 { listed.push(word) }
  }

  listed
}

// A slow model of a reader, who drops the pools' letters in every possible way. Returns each full
// grid, other than the saying, whose words are all listed or in the saying.
pub fn other_readings(puzzle: Puzzle, listed: [Text]) -> List<Text> {
  answer = puzzle.squares.map(square => shown(square)).join("")
  known = listed + plain_words(answer)
  var found = List<Text>()
  drop_letters(puzzle, puzzle.pools, "", known, edit found)
  expect found.has(answer)
  found.filter(reading => reading != answer)
}

fn drop_letters(
  puzzle: Puzzle,
  pools: [List<Text>],
  grid: Str,
  known: [Text],
  edit found: List<Text>,
) {
  square = puzzle.squares.get(grid.size) else {
    if plain_words(grid).all(word => known.has(word)) { found.push(grid) }
    return
  }

  if not plain_words(grid).all(word => known.any(whole => whole.starts_with(word))) { return }
  if square is not :blank(_) {
    return drop_letters(puzzle, pools, grid + shown(square), known, edit found)
  }

  column = grid.size % puzzle.width
  for index, letter in pools[column] {
    if pools[column][..index].has(letter) { continue }
    var left = copy pools
    _ = left[column].remove(index)
    drop_letters(puzzle, left, grid + letter, known, edit found)
  }
}

fn shown(square: Square) -> Text {
  match square {
    :blank(text) | :starter(text) | :mark(text) => text
    :gap => " "
  }
}

// This only knows the punctuation that generated sayings have.
fn plain_words(grid: Str) -> List<Text> {
  spaced = grid.replace("&", " ").replace("''", "  ")
  spaced.words().map(word => Text(word.trim_chars("'"))).filter(word => word != "")
}
