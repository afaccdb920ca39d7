// Fills in more letters of a puzzle, to make it easier without giving away a word.
import ./giveaways
import ./puzzle { Puzzle }
import ./saying { Word }

pub type Count = Int where it >= 0

// A hint's square is a starter's, since a reader can't tell them apart.
pub data Hinted { puzzle: Puzzle, placed: Count }

// Places hints one at a time, until there are as many as are wanted or no square can take one.
pub fn add(unhinted: Puzzle, words: [Word], wanted: Count) -> Hinted {
  hidden = words.filter(word => not giveaways.is_given_away(unhinted, word))
  var puzzle = copy unhinted, placed = 0
  while placed < wanted {
    place = next_place(puzzle, words, hidden) else break
    puzzle = puzzle.with_starter(place)
    placed += 1
  }

  Hinted { puzzle, placed }
}

// The sort is stable, so of two words that tie, the earlier comes first.
fn next_place(puzzle: Puzzle, words: [Word], hidden: [Word]) -> Size? {
  for word in words.sorted_by(word => priority(puzzle, word)) {
    for place in word.places() {
      if can_take_hint(puzzle, place, hidden) { return place }
    }
  }

  none
}

// The word with the fewest letters filled in comes first, and then the one with the most letters.
fn priority(puzzle: Puzzle, word: Word) -> (Int, Int) {
  places = word.places()
  (places.count(place => puzzle.squares[place] is not :blank(_)), -places.size)
}

// `hidden` has the words that weren't given away before the first hint.
fn can_take_hint(puzzle: Puzzle, place: Size, hidden: [Word]) -> Bool {
  if puzzle.squares[place] is not :blank(_) or giveaways.is_free(puzzle, place) { return false }

  hinted = puzzle.with_starter(place)
  not hidden.any(word => giveaways.is_given_away(hinted, word))
}
