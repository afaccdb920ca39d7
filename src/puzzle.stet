// Wraps a saying's squares across a grid, and pools the letters that each column is missing.
import unicode
import ./saying { Saying, Square, Word }

pub type Width = Int where it >= 1

// The squares run across each row in turn, so a word may go on in the next row.
pub type Puzzle {
  pub readonly squares: List<Square>,
  pub readonly width: Width,
  pub readonly pools: List<List<Text>>,
}
  // Each column's pool holds exactly the letters missing from that column, including repeats.
  claim @pools.size == @width
  claim every column in 0..@width {
    every letter: Text {
      @pools[column].count_of(letter) == times_missing(@squares, @width, column, letter)
    }
  }
  // Each pool is in alphabetical order.
  claim every pool in @pools { is_alphabetical(pool) }

spec fn is_alphabetical(pool: [Text]) -> Bool { pool.sorted((a, b) => comes_before(a, b)) }

// With its accent split off, É comes between E and F, and not after Z.
spec fn comes_before(a: Text, b: Text) -> Bool { (unicode.nfd(a), a) < (unicode.nfd(b), b) }

// A pool says nothing about the rows: it's the same wherever in the column its letters belong.
pub proof fn rows_are_hidden(a: Puzzle, b: Puzzle, column: Size) {
  require column < a.width and column < b.width
  require every letter: Text {
    times_missing(a.squares, a.width, column, letter)
      == times_missing(b.squares, b.width, column, letter)
  }

  claim a.pools[column] == b.pools[column]
}

pub spec fn times_missing(squares: [Square], width: Width, column: Int, letter: Text) -> Int {
  range_list(0, squares.size).count(at => at % width == column and squares[at] == :blank(letter))
}

// True if the solved grid has the saying's letters, punctuation and spaces, square for square.
pub spec fn Puzzle.solves_to(self, quote: Saying) -> Bool {
  @squares.size == quote.squares.size and every at, square in @squares {
    quote.squares[at]
      == if square is :clue(letter) | :shown(letter) { :blank(letter) } else { square }
  }
}

// True if `grid` is the puzzle with all of each pool's letters dropped into its column's empty
// squares, in any order.
pub spec fn Puzzle.is_filled_as(self, grid: [Square]) -> Bool {
  grid.size == @squares.size
    and (every at, square in @squares {
      if square is :blank(_) { grid[at] is :blank(_) } else { grid[at] == square }
    })
    and every column in 0..@width {
      every letter: Text {
        times_missing(grid, @width, column, letter) == @pools[column].count_of(letter)
      }
    }
}

// True if each of these squares has a clue or a shown letter.
pub spec fn Puzzle.has_filled_in(self, places: Set<Size>) -> Bool {
  every place in places { @squares.get(place) is some(:clue(_) | :shown(_)) }
}

// True if this is the other puzzle, with any number of its empty squares rightly filled in.
pub spec fn Puzzle.builds_on(self, other: Puzzle) -> Bool {
  @width == other.width and @squares.size == other.squares.size and every at, square in @squares {
    square == other.squares[at] or (square is :clue(letter) and other.squares[at] == :blank(letter))
  }
}

// True if the shown squares are just the letters of these words.
pub spec fn Puzzle.shows_just(self, words: [Word]) -> Bool {
  every at, square in @squares {
    (square is :shown(_)) == words.any(word => word.letter_places().has(at))
  }
}

pub fn Puzzle.new(take squares: List<Square>, width: Width) -> Puzzle {
  claim result.squares == old squares and result.width == width

  var pools = List<List<Text>>()
  for column in 0..width { pools.push(pool_of(squares, width, column)) }
  Puzzle { squares, width, pools }
}

// Returns the saying's puzzle with these of its words filled in, and no clues yet.
pub fn Puzzle.showing(quote: Saying, shown: [Word], width: Width) -> Puzzle {
  claim result.solves_to(quote) and result.width == width
  claim result.shows_just(shown)
  claim every square in result.squares { square is not :clue(_) }

  var squares = copy quote.squares
  for word in shown {
    for place in word.places() {
      :blank(letter) = quote.squares[place] else panic("a shown word has to be the saying's")
      squares[place] = :shown(letter)
    }
  }

  Puzzle(squares, width)
}

// Returns the same puzzle with one more letter filled in, and taken out of its pool.
pub fn Puzzle.with_clue(self, place: Size) -> Puzzle {
  claim @squares[place] is :blank(letter)
    and result.squares == @squares.with_item_at(place, :clue(letter))
  claim result.width == @width

  var squares = copy @squares
  :blank(letter) = @squares[place] else panic("a clue has to go in an empty square")
  squares[place] = :clue(letter)
  Puzzle(squares, @width)
}

// Returns the positions that are filled in once a puzzle with no clues has these starters.
pub fn Puzzle.filled_in_with(self, starters: Set<Size>) -> Set<Size> {
  claim every place in result {
    @squares.get(place) is some(:shown(_)) or starters.has(place)
  }

  var places = Set<Size>()
  for at, square in @squares {
    if square is :shown(_) or starters.has(at) { _ = places.add(at) }
  }

  places
}

pub fn Puzzle.rows(self) -> Size { @squares.size.ceil_div(@width) }

// The last row is filled out with dark squares.
pub fn Puzzle.square_at(self, row: Size, column: Size) -> Square {
  require row < @rows() and column < @width

  @squares.get(row * @width + column) else :gap
}

// Returns the number of letters in the fullest pool.
pub fn Puzzle.pool_height(self) -> Size { @pools.map(pool => pool.size).max() else 0 }

// Pools rest on the grid, so level 0 is a pool's last letter, and higher levels are above it.
pub fn Puzzle.pooled_at(self, column: Size, level: Size) -> Text? {
  pool = @pools[column]
  if level < pool.size { pool[pool.size - 1 - level] } else { none }
}

fn pool_of(squares: [Square], width: Width, column: Size) -> List<Text> {
  claim every letter: Text {
    result.count_of(letter) == times_missing(squares, width, column, letter)
  }

  claim is_alphabetical(result)

  var pool = List<Text>()
  for at, square in squares {
    invariant every letter: Text {
      pool.count_of(letter) == range_list(0, at)
        .count(place => place % width == column and squares[place] == :blank(letter))
    }

    if at % width == column and square is :blank(letter) { pool.push(letter) }
  }

  pool.sort_by(letter => (unicode.nfd(letter), letter[..]))
  pool
}

// A letter is in a pool just when an empty square of that column takes it.
pub proof fn pool_has_missing(puzzle: Puzzle, column: Int) {
  require 0 <= column < puzzle.width

  claim every letter in puzzle.pools[column] {
    any at, square in puzzle.squares { at % puzzle.width == column and square == :blank(letter) }
  }

  claim every at, square in puzzle.squares {
    if at % puzzle.width == column and square is :blank(letter) { puzzle.pools[column].has(letter) }
  }
}
