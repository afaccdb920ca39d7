// Fills in more letters of a puzzle, to make it easier without giving away a word.
import ./giveaways
import ./puzzle { Puzzle }
import ./saying { Word }

pub type Count = Int where it >= 0

// The hints that the maker asked for: first letters, and then up to `more` others.
pub data Request { first_letters: Bool = false, more: Count? = none }

pub data Hinted {
  puzzle: Puzzle,
  // How many squares each kind of hint filled in.
  first_letters: Count,
  more: Count,
}

// Fills in any first letters that were asked for, and then the other hints.
pub fn add(unhinted: Puzzle, words: [Word], request: Request) -> Hinted {
  spec first = if request.first_letters { with_first_letters(unhinted, words) } else { unhinted }

  // Hints only fill in letters, and the others follow the first letters.
  claim result.puzzle.builds_on(unhinted) and result.puzzle.builds_on(first)
  claim result.puzzle
    == after_hints(first, words, hidden_words(unhinted, words), request.more else 0)
  claim if (request.more else 0) == 0 { result.puzzle == first }

  // Both kinds are counted correctly, and there are no more than were asked for.
  claim clue_count(first) == clue_count(unhinted) + result.first_letters
  claim clue_count(result.puzzle) == clue_count(first) + result.more
  claim result.more <= (request.more else 0)

  // A hint never gives away a word.
  claim gives_away_no_more(result.puzzle, unhinted, words)

  begun = if request.first_letters { with_first_letters(unhinted, words) } else { unhinted }
  puzzle = with_more(begun, words, hidden_words(unhinted, words), request.more else 0)
  Hinted { first_letters: added_count(begun, unhinted), more: added_count(puzzle, begun), puzzle }
}

// Fills in the first letter of each word, leaving out any that would give away a word.
pub fn with_first_letters(unhinted: Puzzle, words: [Word]) -> Puzzle {
  claim adds_only_first_letters(result, unhinted, words)

  // A first letter never gives away a word.
  claim gives_away_no_more(result, unhinted, words)

  // One is only left out if filling it in as well would give away a word.
  claim every word in words {
    if result.squares.get(word.start) is some(:blank(_)) {
      not gives_away_no_more(result.with_clue(word.start), unhinted, words)
    }
  }

  // None is left out if they can all go in together.
  claim if with_every_first_letter(unhinted, words) returns all_in {
    if gives_away_no_more(all_in, unhinted, words) { result == all_in }
  }

  hidden = hidden_words(unhinted, words)

  // One letter can line a word up in the pools and a later one break it up, so the finished puzzle
  // is judged first.
  full = with_every_first_letter(unhinted, words)
  if keeps_hidden(full, hidden) { return full }

  // For the same reason, a letter that's passed over is tried again once others are in.
  var puzzle = copy unhinted
  loop {
    var has_changed = false
    for done, word in words {
      invariant gives_away_no_more(puzzle, unhinted, words)
      invariant if not has_changed {
        every earlier in words[..done] {
          if puzzle.squares.get(earlier.start) is some(:blank(_)) {
            not gives_away_no_more(puzzle.with_clue(earlier.start), unhinted, words)
          }
        }
      }

      if puzzle.squares[word.start] is not :blank(_) { continue }
      hinted = puzzle.with_clue(word.start)
      if keeps_hidden(hinted, hidden) {
        puzzle = hinted
        has_changed = true
      }
    }

    if not has_changed { return puzzle }
  }
}

fn with_every_first_letter(unhinted: Puzzle, words: [Word]) -> Puzzle {
  claim adds_only_first_letters(result, unhinted, words)
  claim every word in words { result.squares.get(word.start) is not some(:blank(_)) }

  var puzzle = copy unhinted
  for word in words {
    if puzzle.squares[word.start] is :blank(_) { puzzle = puzzle.with_clue(word.start) }
  }

  puzzle
}

// Places hints one at a time, until there are as many as are wanted or no square can take one.
fn with_more(begun: Puzzle, words: [Word], hidden: [Word], wanted: Count) -> Puzzle {
  claim result.builds_on(begun) and clue_count(result) <= clue_count(begun) + wanted
  claim result == begun or every word in hidden { not giveaways.is_given_away_spec(result, word) }
  claim result == after_hints(begun, words, hidden, wanted)

  var puzzle = copy begun, placed = 0
  while placed < wanted {
    invariant puzzle == after_hints(begun, words, hidden, placed)

    place = next_place(puzzle, words, hidden) else break
    puzzle = puzzle.with_clue(place)
    placed += 1
  }

  proof stays_stopped(begun, words, hidden, placed, wanted)
  puzzle
}

fn added_count(after: Puzzle, before: Puzzle) -> Count {
  after.squares.count(square => square is :clue(_))
    - before.squares.count(square => square is :clue(_))
}

// Returns the words that no hint may give away, which are those that aren't given away without any.
fn hidden_words(puzzle: Puzzle, words: [Word]) -> List<Word> {
  words.filter(word => not giveaways.is_given_away(puzzle, word))
}

// The sort is stable, so of two words that tie, the earlier comes first.
fn next_place(puzzle: Puzzle, words: [Word], hidden: [Word]) -> Size? {
  claim if result is some(place) { can_take_hint(puzzle, place, hidden) }

  for word in words.sorted_by(word => priority(puzzle, word)) {
    for place in word.places() {
      if can_take_hint(puzzle, place, hidden) { return place }
    }
  }

  none
}

// The word with the fewest letters filled in comes first, and then the one with the most letters.
fn priority(puzzle: Puzzle, word: Word) -> (Int, Int) {
  places = word.places()
  (places.count(place => puzzle.squares[place] is not :blank(_)), -places.size)
}

fn can_take_hint(puzzle: Puzzle, place: Size, hidden: [Word]) -> Bool {
  if puzzle.squares[place] is not :blank(_) or giveaways.is_free(puzzle, place) { return false }

  keeps_hidden(puzzle.with_clue(place), hidden)
}

fn keeps_hidden(puzzle: Puzzle, hidden: [Word]) -> Bool {
  not hidden.any(word => giveaways.is_given_away(puzzle, word))
}

// The rest is only for claims and proofs.

// The puzzle with one more hint has the same width, and every letter filled in that it had before.
pub proof fn one_more_builds_on(unhinted: Puzzle, words: [Word], request: Request, next: Request) {
  require next.first_letters == request.first_letters
  require (next.more else 0) == (request.more else 0) + 1

  claim if add(unhinted, words, request) returns before {
    if add(unhinted, words, next) returns after { after.puzzle.builds_on(before.puzzle) }
  }
}

// True if every word that the puzzle gives away is given away without its hints too.
spec fn gives_away_no_more(puzzle: Puzzle, unhinted: Puzzle, words: [Word]) -> Bool {
  every word in words {
    if giveaways.is_given_away_spec(puzzle, word) { giveaways.is_given_away_spec(unhinted, word) }
  }
}

// True if the puzzle is the unhinted one with more squares filled in, each the first of a word.
spec fn adds_only_first_letters(puzzle: Puzzle, unhinted: Puzzle, words: [Word]) -> Bool {
  puzzle.builds_on(unhinted) and every at, square in puzzle.squares {
    square == unhinted.squares[at] or words.any(word => word.start == at)
  }
}

spec fn clue_count(puzzle: Puzzle) -> Int { puzzle.squares.count(square => square is :clue(_)) }

// Each hint is chosen without regard to how many are wanted.
spec fn after_hints(begun: Puzzle, words: [Word], hidden: [Word], count: Int) -> Puzzle {
  if count <= 0 { return begun }

  fewer = after_hints(begun, words, hidden, count - 1)
  place = next_place(fewer, words, hidden) else return fewer
  fewer.with_clue(place)
}

proof fn stays_stopped(begun: Puzzle, words: [Word], hidden: [Word], placed: Int, wanted: Int) {
  require 0 <= placed <= wanted
  require placed == wanted
    or after_hints(begun, words, hidden, placed + 1) == after_hints(begun, words, hidden, placed)
  decreases wanted

  claim after_hints(begun, words, hidden, wanted) == after_hints(begun, words, hidden, placed)

  if wanted > placed { stays_stopped(begun, words, hidden, placed, wanted - 1) }
}
