// Why a grid that a reader fills with listed words is one of the solver's readings. Nothing here
// runs.
part of readings

spec fn piece_at(grid: [Square], at: Int) -> Text { saying.piece_of(grid.get(at) else :gap) }

spec fn tile_at(lexicon: Lexicon, width: Width, grid: [Square], at: Int) -> Int {
  lexicon.number_of(piece_at(grid, at)) * width + at % width
}

spec fn fill_of(lexicon: Lexicon, width: Width, grid: [Square], word: Word) -> [Int] {
  word.letter_places().map(at => tile_at(lexicon, width, grid, at))
}

spec fn fills_of(lexicon: Lexicon, width: Width, grid: [Square], words: [Word]) -> [List<Int>] {
  words.map(word => fill_of(lexicon, width, grid, word))
}

spec fn placed(numbers: [Int], places: [Int], width: Width) -> [Int] {
  range_list(0, numbers.size)
    .map(index => numbers[index] * width + (places.get(index) else 0) % width)
}

spec fn is_stocked(fill: [Int], own: [List<Int>]) -> Bool {
  every tile in fill { times_used(own, tile) > 0 }
}

// True if the slot is this word's, and offers each known word that the saying has the tiles for.
spec fn Slot.stands_for(
  self,
  word: Word,
  lexicon: Lexicon,
  width: Width,
  own: [List<Int>],
) -> Bool {
  @places == word.letter_places() and every spelling: List<Text> {
    if lexicon.has(spelling) and letter_offsets(spelling) == letter_offsets(word.spelling) {
      fill = placed(lexicon.numbers_of(spelling), word.letter_places(), width)
      if is_stocked(fill, own) { @offers(fill) }
    }
  }
}

// A word's tiles in a grid are those of what's spelled there, if its apostrophes are in place.
proof fn fill_is_spelled(
  lexicon: Lexicon,
  width: Width,
  grid: [Square],
  word: Word,
  spelling: [Text],
) {
  require spelling == spelled_in(grid, word)
  require letter_offsets(spelling) == letter_offsets(word.spelling)

  claim fill_of(lexicon, width, grid, word)
    == placed(lexicon.numbers_of(spelling), word.letter_places(), width)

  places_are_offsets(word, word.spelling.size)
}

proof fn own_fill(quote: Saying, lexicon: Lexicon, width: Width, word: Word) {
  require word.is_part_of(quote.squares)

  claim fill_of(lexicon, width, quote.squares, word)
    == placed(lexicon.numbers_of(word.spelling), word.letter_places(), width)

  fill_is_spelled(lexicon, width, quote.squares, word, word.spelling)
}

// The letter and the column of each square that's dropped into, among the first `size`.
spec fn drops(grid: [Square], width: Width, size: Int) -> [Drop] {
  range_list(0, size)
    .filter(at => saying.has_letter(grid, at))
    .map(at => Drop { letter: piece_at(grid, at), column: at % width })
}

spec data Drop { letter: Text, column: Int }

proof fn drops_are_missing(grid: [Square], width: Width, drop: Drop) {
  require drop.letter.size <= Size.max_items()

  claim drops(grid, width, grid.size).count_of(drop)
    == times_missing(grid, width, drop.column, drop.letter)
}

// Dropping the pools' letters another way leaves the same letters in each column.
proof fn drops_are_the_same(puzzle: Puzzle, grid: [Square]) {
  require puzzle.is_filled_as(grid)

  spec filled = drops(grid, puzzle.width, grid.size)
  spec own = drops(puzzle.squares, puzzle.width, grid.size)
  claim is_permutation(filled, own)

  prove every drop in filled + own { filled.count_of(drop) == own.count_of(drop) } by {
    drops_are_missing(grid, puzzle.width, drop)
    drops_are_missing(puzzle.squares, puzzle.width, drop)
  }
}

// So any test of a letter and its column passes as often in the filled grid as in the saying.
proof fn counts_are_the_same(
  quote: Saying,
  puzzle: Puzzle,
  grid: [Square],
  passes: fn(Text, Int) -> Bool,
) {
  require puzzle.solves_to(quote), puzzle.is_filled_as(grid)

  spec width = puzzle.width
  spec places = saying.letter_places(quote.squares)
  claim places.count(at => passes(piece_at(grid, at), at % width))
    == places.count(at => passes(piece_at(quote.squares, at), at % width))

  drops_are_the_same(puzzle, grid)
  filled_letters_cancel(quote, puzzle, grid, grid.size, passes)
}

// Filled-in letters count the same in both, so any difference is among those that were dropped.
proof fn filled_letters_cancel(
  quote: Saying,
  puzzle: Puzzle,
  grid: [Square],
  size: Int,
  passes: fn(Text, Int) -> Bool,
) {
  require puzzle.solves_to(quote), puzzle.is_filled_as(grid), 0 <= size <= grid.size
  decreases size

  spec width = puzzle.width
  spec places = saying.letters_between(quote.squares, 0, size)
  claim places.count(at => passes(piece_at(grid, at), at % width))
      - places.count(at => passes(piece_at(quote.squares, at), at % width))
    == drops(grid, width, size).count(drop => passes(drop.letter, drop.column))
      - drops(puzzle.squares, width, size).count(drop => passes(drop.letter, drop.column))

  if size > 0 { filled_letters_cancel(quote, puzzle, grid, size - 1, passes) }
}

// Counting a tile word by word is the same as counting it square by square.
proof fn used_by_place(lexicon: Lexicon, width: Width, grid: [Square], words: [Word], tile: Int) {
  decreases words.size

  claim times_used(fills_of(lexicon, width, grid, words), tile)
    == words
      .flat_map(word => word.letter_places())
      .count(at => tile_at(lexicon, width, grid, at) == tile)

  if words.last() is some(last) {
    earlier = words[..words.size - 1]
    used_by_place(lexicon, width, grid, earlier, tile)
    prove fills_of(lexicon, width, grid, words)
      == fills_of(lexicon, width, grid, earlier) + [fill_of(lexicon, width, grid, last)]
  }
}

proof fn tiles_are_the_same(
  quote: Saying,
  lexicon: Lexicon,
  puzzle: Puzzle,
  grid: [Square],
  tile: Int,
) {
  require puzzle.solves_to(quote), puzzle.is_filled_as(grid)

  spec width = puzzle.width
  claim times_used(fills_of(lexicon, width, grid, quote.words), tile)
    == times_used(fills_of(lexicon, width, quote.squares, quote.words), tile)

  used_by_place(lexicon, width, grid, quote.words, tile)
  used_by_place(lexicon, width, quote.squares, quote.words, tile)
  counts_are_the_same(
    quote,
    puzzle,
    grid,
    (letter, column) => lexicon.number_of(letter) * width + column == tile,
  )
}

spec fn is_letter_of(lexicon: Lexicon, piece: Text) -> Bool {
  piece != saying.apostrophe and lexicon.has_letter(piece)
}

// A reader has no letters but the saying's.
proof fn letters_are_known(quote: Saying, lexicon: Lexicon, puzzle: Puzzle, grid: [Square]) {
  require puzzle.solves_to(quote), puzzle.is_filled_as(grid)
  require every word in quote.words { lexicon.can_spell(word.spelling) }

  claim every at in saying.letter_places(quote.squares) {
    is_letter_of(lexicon, piece_at(quote.squares, at)) and is_letter_of(lexicon, piece_at(grid, at))
  }

  prove every word in quote.words {
    every at in word.letter_places() { is_letter_of(lexicon, piece_at(quote.squares, at)) }
  }

  prove every at in saying.letter_places(quote.squares) {
    is_letter_of(lexicon, piece_at(quote.squares, at))
  }

  counts_are_the_same(quote, puzzle, grid, (letter, _) => not is_letter_of(lexicon, letter))
}

// What a reader spells in a word's squares has that word's shape.
proof fn shape_is_kept(
  quote: Saying,
  lexicon: Lexicon,
  puzzle: Puzzle,
  grid: [Square],
  word: Word,
) {
  require puzzle.solves_to(quote), puzzle.is_filled_as(grid), word.is_part_of(quote.squares)
  require every at in saying.letter_places(quote.squares) {
    is_letter_of(lexicon, piece_at(grid, at))
  }

  spec spelling = spelled_in(grid, word)
  claim lexicon.can_spell(spelling) and letter_offsets(spelling) == letter_offsets(word.spelling)

  prove every at in 0..grid.size {
    if saying.has_letter(quote.squares, at) { is_letter_of(lexicon, piece_at(grid, at)) }
  }

  filter_same(
    range_list(0, spelling.size),
    at => spelling.get(at) != saying.apostrophe,
    at => word.spelling.get(at) != saying.apostrophe,
  )
}

proof fn is_used(fills: [List<Int>], index: Int, tile: Int) {
  require 0 <= index < fills.size, fills[index].has(tile)

  claim times_used(fills, tile) > 0
}

proof fn solution_is_a_reading(
  solver: Solver,
  quote: Saying,
  lexicon: Lexicon,
  puzzle: Puzzle,
  filled_in: Set<Size>,
  grid: [Square],
) {
  require solver.is_for(quote, lexicon, puzzle.width),
    puzzle.solves_to(quote),
    puzzle.has_filled_in(filled_in)
  require is_solution(grid, puzzle, quote, lexicon)

  spec width = puzzle.width
  spec fills = fills_of(lexicon, width, grid, quote.words)
  spec own = fills_of(lexicon, width, quote.squares, quote.words)
  claim solver.is_reading(Reading { fills }, filled_in)

  letters_are_known(quote, lexicon, puzzle, grid)
  prove every tile, stock in solver.stock { times_used(fills, tile) == stock } by {
    tiles_are_the_same(quote, lexicon, puzzle, grid, tile)
  }

  prove every index, fill in fills {
    every tile in fill { times_used(own, tile) > 0 }
  } by {
    is_used(fills, index, tile)
    tiles_are_the_same(quote, lexicon, puzzle, grid, tile)
  }

  prove every index, word in quote.words { solver.slots[index].offers(fills[index]) } by {
    shape_is_kept(quote, lexicon, puzzle, grid, word)
    fill_is_spelled(lexicon, width, grid, word, spelled_in(grid, word))
    prove lexicon.has(spelled_in(grid, word))
    prove is_stocked(fills[index], own)
  }

  prove every at in filled_in { piece_at(grid, at) == piece_at(quote.squares, at) }
  prove every index, slot in solver.slots { slot.agrees(fills[index], filled_in) }
}

// A grid with the saying's tiles has the saying's letters.
proof fn same_tiles_same_grid(quote: Saying, lexicon: Lexicon, puzzle: Puzzle, grid: [Square]) {
  require puzzle.solves_to(quote), puzzle.is_filled_as(grid)
  require every word in quote.words { lexicon.can_spell(word.spelling) }
  require every word in quote.words {
    fill_of(lexicon, puzzle.width, grid, word)
      == fill_of(lexicon, puzzle.width, quote.squares, word)
  }

  claim grid == puzzle.squares

  letters_are_known(quote, lexicon, puzzle, grid)
  prove every word in quote.words {
    every index, at in word.letter_places() {
      tile_at(lexicon, puzzle.width, grid, at) == tile_at(lexicon, puzzle.width, quote.squares, at)
    }
  } by {
    prove fill_of(lexicon, puzzle.width, grid, word)[index]
      == fill_of(lexicon, puzzle.width, quote.squares, word)[index]
  }

  prove every at in saying.letter_places(quote.squares) {
    tile_at(lexicon, puzzle.width, grid, at) == tile_at(lexicon, puzzle.width, quote.squares, at)
  }
}

// If the solver has no reading but the saying, then nor has a reader.
pub proof fn one_reading_is_one_solution(
  solver: Solver,
  quote: Saying,
  lexicon: Lexicon,
  puzzle: Puzzle,
  filled_in: Set<Size>,
) {
  require solver.is_for(quote, lexicon, puzzle.width),
    puzzle.solves_to(quote),
    puzzle.has_filled_in(filled_in)
  require solver.has_one_reading(filled_in)

  claim has_one_solution(puzzle, quote, lexicon)

  prove every grid: List<Square> {
    if is_solution(grid, puzzle, quote, lexicon) { grid == puzzle.squares }
  } by {
    solution_is_a_reading(solver, quote, lexicon, puzzle, filled_in, grid)
    prove solver.is_saying(Reading { fills: fills_of(lexicon, puzzle.width, grid, quote.words) })

    same_tiles_same_grid(quote, lexicon, puzzle, grid)
  }
}

// A solution of a puzzle with more letters filled in would be one of the first puzzle too.
pub proof fn filling_keeps_one_solution(
  quote: Saying,
  lexicon: Lexicon,
  first: Puzzle,
  fuller: Puzzle,
) {
  require fuller.builds_on(first), has_one_solution(first, quote, lexicon)

  claim has_one_solution(fuller, quote, lexicon)

  prove every grid: List<Square> {
    if is_solution(grid, fuller, quote, lexicon) { grid == fuller.squares }
  } by {
    spec dropped = as_dropped(grid, first, fuller)
    prove every column in 0..first.width {
      every letter: Text {
        times_missing(dropped, first.width, column, letter) == first.pools[column].count_of(letter)
      }
    } by {
      fills_cancel(grid, first, fuller, grid.size, column, letter)
    }

    prove every word in quote.words { spelled_in(dropped, word) == spelled_in(grid, word) }

    // The first puzzle has only one solution, so this grid is the saying.
    prove is_solution(dropped, first, quote, lexicon)
  }
}

// The grid as it would be if the reader had dropped in the letters that only `fuller` has filled
// in.
spec fn as_dropped(grid: [Square], first: Puzzle, fuller: Puzzle) -> [Square] {
  range_list(0, grid.size).map(at => {
    (if fuller.squares.get(at) is some(:blank(_)) { grid.get(at) } else { first.squares.get(at) })
      else :gap
  })
}

// Those letters add as much to a column of the grid as they do to its pool.
proof fn fills_cancel(
  grid: [Square],
  first: Puzzle,
  fuller: Puzzle,
  size: Int,
  column: Int,
  letter: Text,
) {
  require fuller.builds_on(first), fuller.is_filled_as(grid), 0 <= size <= grid.size
  decreases size

  spec dropped = as_dropped(grid, first, fuller)
  spec width = first.width
  claim range_list(0, size).count(at => at % width == column and dropped[at] == :blank(letter))
      - range_list(0, size).count(at => at % width == column and grid[at] == :blank(letter))
    == range_list(0, size).count(at => at % width == column and first.squares[at] == :blank(letter))
      - range_list(0, size)
        .count(at => at % width == column and fuller.squares[at] == :blank(letter))

  if size > 0 { fills_cancel(grid, first, fuller, size - 1, column, letter) }
}

// The puzzle can be solved, so `has_one_solution` isn't true for want of any.
pub proof fn saying_is_a_solution(quote: Saying, lexicon: Lexicon, puzzle: Puzzle) {
  require puzzle.solves_to(quote), every word in quote.words { lexicon.covers(word.spelling) }

  claim is_solution(puzzle.squares, puzzle, quote, lexicon)
}
