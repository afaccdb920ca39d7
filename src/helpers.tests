// What the tests of several modules share.
import ./puzzle { Puzzle, Width }
import ./saying { Saying, Square, Word }

pub fn puzzle_of(typed: Str, width: Width) -> Puzzle { Puzzle(Saying.parse(typed).squares, width) }

// Generated sayings use only a few letters, so that they repeat within a column. `solved` is what
// the solved grid should have, with a bar between its squares.
pub table Piece | typed: Str         | solved: Str {
  a             | "a"                | "A"
  b             | "B"                | "B"
  c             | "c"                | "C"
  ab            | "ab "              | "A|B| "
  ba            | "ba "              | "B|A| "
  space         | " "                | " "
  apostrophe    | "'"                | "'"
  ampersand     | "&"                | "&"
  accent        | "á"                | "Á"
  accent_apart  | "a\u{301}b "       | "Á|B| "
  two_accents   | "b\u{1ea1}\u{301}" | "B|\u{1ea0}\u{301}"
  curly         | "’"                | "’"
  curly_word    | "a’b "             | "A|’|B| "
  straight_word | "b'a "             | "B|'|A| "
  opening_word  | "b‘a "             | "B|‘|A| "
  acute         | "´"                | "´"
  backtick      | "`"                | "`"
  hyphen        | "ba-"              | "B|A|-"
  digit         | "ab7"              | "A|B|7"
  joiner        | "\u{200d}c "       | "C| "
}

// The marks that people type for an apostrophe.
pub table Apostrophe | typed: Str {
  straight           | "'"
  curly              | "’"
  modifier           | "ʼ"
  opening            | "‘"
  acute              | "´"
  backtick           | "`"
}

// The ways to type the letter I.
pub table LetterI  | typed: Str {
  small            | "i"
  capital          | "I"
  dotless          | "ı"
  dotted           | "İ"
  dot_apart        | "I\u{307}"
  small_dot_apart  | "i\u{307}"
  dot_after_joiner | "I\u{200d}\u{307}"
}

// The model of a reader is too slow for long sayings.
pub type Pieces = List<Piece> where it.size <= 12
pub type SmallWidth = Int where 1 <= it <= 8
pub type ManyPieces = List<Piece> where it.size <= 100
pub type PageWidth = Int where 1 <= it <= 28

// The letters that generated sayings have, in alphabetical order.
pub const alphabet: List<Text> = ["A", "Á", "\u{1ea0}\u{301}", "B", "C"]

// Ends with a letter, since a saying has to have one.
pub fn typed_from(pieces: [Piece]) -> Text { pieces.map(piece => piece.typed).join("") + "c" }

// Returns what each square of the solved grid should have, with a space for a dark one.
pub fn solved_from(pieces: [Piece]) -> List<Text> {
  var grid = List<Text>()
  for piece in pieces {
    for square in piece.solved.split('|') {
      if square != " " or (grid.last() else " ") != " " { grid.push(square) }
    }
  }

  grid + ["C"]
}

// Returns the places of some of the grid's letters, chosen by the bits of `given`.
pub fn clues_from(grid: [Text], given: u32) -> List<Size> {
  places: List<Size> = List.filled_by(grid.size, at => at)
  places.filter(at => alphabet.has(grid[at]) and ((given >> (at % 32)) & 1) == 1)
}

// Returns some of the saying's words, chosen by the bits of `given`.
pub fn words_from(quote: Saying, given: u32) -> List<Word> {
  quote.words.filter(word => ((given >> (word.start % 32)) & 1) == 1)
}

pub fn with_clues(bare: Puzzle, places: [Size]) -> Puzzle {
  var puzzle = copy bare
  for place in places { puzzle = puzzle.with_clue(place) }
  puzzle
}

// Returns the letters that each column is missing, in alphabetical order.
pub fn pools_from(grid: [Text], width: Width, filled_in: [Size]) -> List<List<Text>> {
  var pools = List.filled(width, List<Text>())
  for letter in alphabet {
    for at, square in grid {
      if square == letter and not filled_in.has(at) { pools[at % width].push(letter) }
    }
  }

  pools
}

// The short words that generated sayings can spell. A generated word list has some of them.
const short_words: List<Text> = [
  "A",
  "B",
  "C",
  "AA",
  "AB",
  "AC",
  "BA",
  "BB",
  "BC",
  "CA",
  "CB",
  "CC",
  "AAB",
  "ABA",
  "ABC",
  "ACB",
  "BAA",
  "BAB",
  "BAC",
  "BCA",
  "CAB",
  "CBA",
  "CCA",
  "BBA",
  "A'B",
  "B'A",
  "C'A",
  "A'C",
  "AB'C",
  "ABBA",
  "CABA",
  "BAAB",
  "Á",
  "ÁB",
  "BÁ",
  "ÁA",
  "AÁ",
  "ÁC",
  "CÁ",
  "ÁBA",
  "ABÁ",
  "BÁB",
  "Á'B",
  "B'Á",
  "B'B",
  "\u{1ea0}\u{301}",
  "\u{1ea0}\u{301}B",
  "A\u{1ea0}\u{301}",
]

// Each bit of `omitted` leaves a word out.
pub fn word_list_without(omitted: u64) -> List<Text> {
  var listed: List<Text> = ["ZEBRA"]
  for bit, word in short_words {
    if ((omitted >> bit) & 1) == 0 { listed.push(word) }
  }

  listed
}

// A slow model of a reader, who drops the pools' letters in every possible way. Returns each full
// grid, other than the saying, whose words are all listed or in the saying. A single column can
// have millions, so it stops when it has `enough`.
pub fn other_readings(puzzle: Puzzle, listed: [Text], enough: Size = 1) -> List<List<Text>> {
  answer = puzzle.squares.map(square => solved(square))
  known = listed + plain_words(answer)
  var found = List<List<Text>>()
  drop_letters(puzzle, puzzle.pools, [], known, enough, edit found)
  expect found.has(answer) or found.size > enough
  found.filter(reading => reading != answer).first_items(enough)
}

fn drop_letters(
  puzzle: Puzzle,
  pools: [List<Text>],
  grid: [Text],
  known: [Text],
  enough: Size,
  edit found: List<List<Text>>,
) {
  if found.size > enough { return }
  square = puzzle.squares.get(grid.size) else {
    if plain_words(grid).all(word => known.has(word)) { found.push(grid) }
    return
  }

  // Any words before the last dark square have been looked at already.
  last_gap = grid.find_last_where(filled => filled == " ") else 0
  for word in plain_words(grid[last_gap..]) {
    is_possible = known.any(whole => whole == word or (square != :gap and whole.starts_with(word)))
    if not is_possible { return }
  }

  if square is not :blank(_) {
    return drop_letters(puzzle, pools, grid + [solved(square)], known, enough, edit found)
  }

  column = grid.size % puzzle.width
  for index, letter in pools[column] {
    if pools[column][..index].has(letter) { continue }
    var left = copy pools
    _ = left[column].remove(index)
    drop_letters(puzzle, left, grid + [letter], known, enough, edit found)
  }
}

// A mark keeps any joiner that follows it, as an emoji has to, but a reader doesn't see that.
pub fn visible(marks: Str) -> Text { marks.replace("\u{200d}", "") }

fn solved(square: Square) -> Text {
  match square {
    :blank(letter) | :clue(letter) | :shown(letter) => letter
    :mark(mark) => visible(mark)
    :gap => " "
  }
}

// This only knows the punctuation that generated sayings have.
pub fn plain_words(grid: [Text]) -> List<Text> {
  var spaced = grid.join("")
  for mark in Apostrophe.all { spaced = spaced.replace(mark.typed, "'") }
  for separator in ["&", "-", "7", "''"] { spaced = spaced.replace(separator, " ") }
  spaced.words().map(word => Text(word.trim_chars("'"))).filter(word => word != "")
}
