import ./helpers {
  ManyPieces, PageWidth, alphabet, clues_from, pools_from, puzzle_of, solved_from, typed_from,
  with_clues, words_from,
}
import ./puzzle { Width }
import ./saying { Saying }

fn given_away(typed: Str, width: Width, clues: [Size] = []) -> List<Text> {
  puzzle = with_clues(puzzle_of(typed, width), clues)
  given_away_words(puzzle, Saying.parse(typed).words)
}

test "a single row gives everything away" {
  expect given_away("Be kind.", 8) == ["BE", "KIND"]
  expect free_letter_count(puzzle_of("Be kind.", 8)) == 6
}

test "a word with nothing above or below it is given away" {
  // W E   G O   U P
  // S O   I T
  expect given_away("we go up so it", 9) == ["UP"]
}

test "repeats of one letter are no choice at all" {
  expect given_away("no no no", 3) == ["NO", "NO", "NO"]
}

test "clues can give away their own word, and the one that's left in the pools" {
  expect given_away("we go", 3, clues: [0]) == []
  expect given_away("we go", 3, clues: [0, 1]) == ["WE", "GO"]
}

test "a word that lines up in the pools is given away" {
  // The pools read CAT over DOZ, but CAG over DOT.
  expect given_away("cat doz", 4) == ["CAT", "DOZ"]
  expect given_away("cat dog", 4) == []
  expect given_away("can't zzzzz", 6) == ["CAN'T", "ZZZZZ"]
  expect given_away("am so", 3) == []
}

test "a word is given away if the letters of three or more empty squares are level" {
  // W H E R E    The word's own letters rest on the grid, and the As are above them.
  // 1 A A A A
  expect given_away("where 1aaaa", 6, clues: [0]) == ["WHERE", "AAAA"]
  expect given_away("where 1aaaa", 6, clues: [0, 2]) == ["WHERE"]
  expect given_away("where 1aaaa", 6, clues: [0, 2, 4]) == []
}

test "a word with two empty squares is still given away if the pools spell all of it" {
  expect given_away("zoo zoo aaa", 4, clues: [0]) == ["ZOO", "ZOO"]
}

test "a word that runs on to the next row doesn't count as lining up" {
  // The pools read BCA over YXZ, and both words start in the third column.
  expect given_away("1 abc 1 zyx", 3) == []
}

test "a shown word isn't given away, even if the pools above it spell it" {
  quote = Saying.parse("cat cat")
  puzzle = Puzzle.showing(quote, [quote.words[0]], 4)
  expect quote.words.map(word => is_given_away(puzzle, word)) == [false, true]
  expect free_letter_count(puzzle) == 3
}

test "a letter is free if its column has no other" (pieces: ManyPieces, width: PageWidth) {
  grid = solved_from(pieces)
  puzzle = puzzle_of(typed_from(pieces), width)
  for at, letter in grid {
    var has_choice = false
    for other in at % width..grid.size by width {
      if alphabet.has(grid[other]) and grid[other] != letter { has_choice = true }
    }

    expect is_free(puzzle, at) == (alphabet.has(letter) and not has_choice)
  }
}

test "the words given away are those that are all free, and those that line up in the pools" (
  pieces: ManyPieces,
  width: PageWidth,
  given: u32,
  picked: u32,
) {
  quote = Saying.parse(typed_from(pieces))
  shown = words_from(quote, each(0, picked))
  shown_places = shown.flat_map(word => word.places())
  grid = solved_from(pieces)
  clues = clues_from(grid, each(0, given)).filter(at => not shown_places.has(at))
  pools = pools_from(grid, width, clues + shown_places)

  // The lines of the pools as they're printed, from the bottom up.
  lines = List.filled_by(grid.size, level => {
    pools.map(pool => pool.get(pool.size - 1 - level) else " ")
  })

  var expected = List<Word>()
  for word in quote.words.filter(word => not shown.has(word)) {
    places = word.places()
    is_all_free = places.all(at => {
      clues.has(at) or pools[at % width].all(letter => letter == grid[at])
    })

    is_in_one_row = places.all(at => at / width == places[0] / width)
    empty = places.filter(at => not clues.has(at))
    is_lined_up = [places, empty].any(squares => {
      squares.size >= 3 and lines.any(line => squares.all(at => line[at % width] == grid[at]))
    })

    if is_all_free or (is_in_one_row and is_lined_up) { expected.push(word) }
  }

  puzzle = with_clues(Puzzle.showing(quote, shown, width), clues)
  expect quote.words.filter(word => is_given_away(puzzle, word)) == expected
}
