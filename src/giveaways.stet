// What a puzzle hands to the reader for nothing.
import ./puzzle { Puzzle }
import ./saying { Word }

// Shorter words line up in the pools by chance all the time, so they don't catch the eye.
const min_eye_catching_letters = 3

// A letter is free if it's a starter, or if its pool offers no other.
pub fn is_free(puzzle: Puzzle, place: Size) -> Bool {
  require place < puzzle.squares.size

  match puzzle.squares[place] {
    :starter(_) => true
    :blank(letter) => puzzle.pools[place % puzzle.width].all(pooled => pooled == letter)
    :mark(_) | :gap => false
  }
}

pub fn free_letter_count(puzzle: Puzzle) -> Size {
  var count = 0
  for place in 0..puzzle.squares.size {
    if is_free(puzzle, place) { count += 1 }
  }

  count
}

pub fn given_away_count(puzzle: Puzzle, words: [Word]) -> Size {
  words.count(word => is_given_away(puzzle, word))
}

pub fn is_given_away(puzzle: Puzzle, word: Word) -> Bool {
  places = word.places()
  places.all(place => is_free(puzzle, place)) or is_spelled_out(puzzle, word, places)
}

// Sorting the pools can happen to leave a word's letters side by side above its squares.
fn is_spelled_out(puzzle: Puzzle, word: Word, places: [Size]) -> Bool {
  runs_on = word.start % puzzle.width + word.spelling.size > puzzle.width
  if runs_on or places.size < min_eye_catching_letters { return false }

  for level in 0..puzzle.pools[word.start % puzzle.width].size {
    is_on_level = places.all(place => {
      puzzle.pooled_at(place % puzzle.width, level) == word.spelling[place - word.start]
    })

    if is_on_level { return true }
  }

  false
}
