// What a puzzle hands to the reader for nothing. A function whose name ends in `_spec` says, for
// claims, what the one without that ending has to work out.
import ./puzzle { Puzzle, pool_has_missing }
import ./saying { Word }

// Shorter words line up in the pools by chance all the time, so they don't catch the eye.
const min_eye_catching_letters = 3

// A letter is free if it's a clue (a starter or a hint), or if its pool offers no other. The
// letters of a shown word were asked for, so they don't count.
pub fn is_free(puzzle: Puzzle, place: Size) -> Bool {
  require place < puzzle.squares.size

  claim result == is_free_spec(puzzle, place)

  proof pool_has_missing(puzzle, place % puzzle.width)
  match puzzle.squares[place] {
    :clue(_) => true
    :blank(letter) => puzzle.pools[place % puzzle.width].all(pooled => pooled == letter)
    :shown(_) | :mark(_) | :gap => false
  }
}

pub fn free_letter_count(puzzle: Puzzle) -> Size {
  claim result == free_letter_count_spec(puzzle)

  var count = 0
  for place in 0..puzzle.squares.size {
    if is_free(puzzle, place) { count += 1 }
  }

  count
}

pub fn given_away_count(puzzle: Puzzle, words: [Word]) -> Size {
  words.count(word => is_given_away(puzzle, word))
}

pub fn given_away_words(puzzle: Puzzle, words: [Word]) -> List<Text> {
  claim result == words.filter(word => is_given_away_spec(puzzle, word)).map(word => word.text())

  words.filter(word => is_given_away(puzzle, word)).map(word => word.text())
}

// A word is given away if all its letters are free, or if it's in one row and lines up. A shown
// word was asked for, so it doesn't count.
pub fn is_given_away(puzzle: Puzzle, word: Word) -> Bool {
  claim result == is_given_away_spec(puzzle, word)

  places = word.places()
  if places.all(place => puzzle.squares[place] is :shown(_)) { return false }
  if places.all(place => is_free(puzzle, place)) { return true }

  runs_on = word.start % puzzle.width + word.spelling.size > puzzle.width
  if runs_on { return false }

  empty = places.filter(place => puzzle.squares[place] is :blank(_))
  lines_up(puzzle, word, places) or lines_up(puzzle, word, empty)
}

// True if sorting the pools has left these letters of a word level with each other, above their
// squares. They may be all of its letters, or just those of its empty squares.
fn lines_up(puzzle: Puzzle, word: Word, places: [Size]) -> Bool {
  claim result == lines_up_spec(puzzle, word, places)

  if places.size < min_eye_catching_letters { return false }

  for level in 0..puzzle.pools[places[0] % puzzle.width].size {
    is_on_level = places.all(place => {
      puzzle.pooled_at(place % puzzle.width, level) == word.spelling[place - word.start]
    })

    if is_on_level { return true }
  }

  false
}

// The rest is only for claims. It says what's given away as a reader would see it.

// The letter is a clue, or every empty square of its column takes that same letter.
pub spec fn is_free_spec(puzzle: Puzzle, place: Int) -> Bool {
  match puzzle.squares.get(place) {
    some(:clue(_)) => true
    some(:blank(letter)) => every at, square in puzzle.squares {
      if at % puzzle.width == place % puzzle.width and square is :blank(other) { other == letter }
    }
    else => false
  }
}

pub spec fn free_letter_count_spec(puzzle: Puzzle) -> Int {
  range_list(0, puzzle.squares.size).count(place => is_free_spec(puzzle, place))
}

pub spec fn is_given_away_spec(puzzle: Puzzle, word: Word) -> Bool {
  is_shown = word.letter_places().all(place => puzzle.squares.get(place) is some(:shown(_)))
  is_all_free = word.letter_places().all(place => is_free_spec(puzzle, place))
  empty = word.letter_places().filter(place => puzzle.squares.get(place) is some(:blank(_)))
  is_in_one_row = word.start / puzzle.width == (word.end() - 1) / puzzle.width
  is_lined_up =
    lines_up_spec(puzzle, word, word.letter_places()) or lines_up_spec(puzzle, word, empty)
  not is_shown and (is_all_free or (is_in_one_row and is_lined_up))
}

// These letters of the word are three or more, and are level in the pools above them.
pub spec fn lines_up_spec(puzzle: Puzzle, word: Word, places: [Int]) -> Bool {
  places.size >= 3 and any level: Size { lines_up_on_level(puzzle, word, places, level) }
}

// Pools rest on the grid, so a level is counted from the end of each.
pub spec fn lines_up_on_level(puzzle: Puzzle, word: Word, places: [Int], level: Int) -> Bool {
  every place in places {
    pool = puzzle.pools[place % puzzle.width]
    0 <= level < pool.size and word.spelling.get(place - word.start) == pool[pool.size - 1 - level]
  }
}

// How many words a puzzle gives away, and then how many letters.
pub spec fn giveaway_counts(puzzle: Puzzle, words: [Word]) -> (Int, Int) {
  opaque
  (words.count(word => is_given_away_spec(puzzle, word)), free_letter_count_spec(puzzle))
}
