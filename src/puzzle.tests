import ./helpers {
  ManyPieces, PageWidth, clues_from, pools_from, puzzle_of, solved_from, typed_from, with_clues,
  words_from,
}

fn pool_texts(puzzle: Puzzle) -> List<Text> { puzzle.pools.map(pool => pool.join("")) }

test "a pool lists its column's letters alphabetically, with repeats" {
  // W A S T E
  //   N O T ,
  //   W A N T
  //   N O T .
  puzzle = puzzle_of("Waste not, want not.", 5)
  expect puzzle.rows() == 4
  expect pool_texts(puzzle) == ["W", "ANNW", "AOOS", "NTTT", "ET"]
  expect puzzle.square_at(1, 4) == :mark(",")
}

test "an accented letter is next to its plain one" {
  expect pool_texts(puzzle_of("zéfe", 1)) == ["EÉFZ"]
}

test "the whole alphabet is in order, and letters with no plain form come after it" {
  expect pool_texts(puzzle_of("ßÆ The quick brown fox jumps over the lazy dog, Ça ñ Ö.", 1))
    == ["AABCÇDEEEFGHHIJKLMNÑOOOOÖPQRRSTTUUVWXYZÆß"]
}

test "a clue isn't in its pool" {
  expect pool_texts(Puzzle([:blank("A"), :clue("A"), :clue("B")], 1)) == ["A"]
}

test "the last row is filled out with dark squares" {
  expect puzzle_of("Be kind", 5).square_at(1, each(2..5)) == :gap
}

test "pools rest on the grid" {
  puzzle = puzzle_of("cab", 2)
  expect puzzle.pool_height() == 2
  expect [puzzle.pooled_at(0, 0), puzzle.pooled_at(0, 1)] == [some("C"), some("B")]
  expect [puzzle.pooled_at(1, 0), puzzle.pooled_at(1, 1)] == [some("A"), none]
}

test "pools match the text's columns" (pieces: ManyPieces, width: PageWidth, given: u32) {
  grid = solved_from(pieces)
  clues = clues_from(grid, each(0, given))
  expect with_clues(puzzle_of(typed_from(pieces), width), clues).pools
    == pools_from(grid, width, clues)
}

test "shown words leave their pools" (pieces: ManyPieces, width: PageWidth, picked: u32) {
  quote = Saying.parse(typed_from(pieces))
  shown = words_from(quote, picked)
  expect Puzzle.showing(quote, shown, width).pools
    == pools_from(solved_from(pieces), width, shown.flat_map(word => word.places()))
}
