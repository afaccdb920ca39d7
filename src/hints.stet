// Fills in more letters of a puzzle, to make it easier without giving away a word.
import ./giveaways
import ./puzzle { Puzzle }
import ./saying { Word }

pub type Count = Int where it >= 0

// A hint's square is a starter's, since a reader can't tell them apart.
pub data Hinted { puzzle: Puzzle, placed: Count }

// Places hints one at a time, until there are as many as are wanted or no square can take one.
// `begun` is the unhinted puzzle with any first letters in, and these hints follow those.
pub fn add(unhinted: Puzzle, begun: Puzzle, words: [Word], wanted: Count) -> Hinted {
  // Hints only fill in letters, and no more than were asked for.
  claim result.puzzle.builds_on(begun)
  claim result.placed <= wanted
    and starter_count(result.puzzle) == starter_count(begun) + result.placed
  claim if wanted == 0 { result.puzzle == begun }

  // A hint never gives away a word.
  claim if exposes_no_more(begun, unhinted, words) {
    exposes_no_more(result.puzzle, unhinted, words)
  }

  claim result.puzzle == after_hints(unhinted, begun, words, wanted)

  hidden = hidden_words(unhinted, words)
  var puzzle = copy begun, placed = 0
  while placed < wanted {
    invariant puzzle == begun or every word in hidden { not giveaways.is_exposed(puzzle, word) }
    invariant puzzle == after_hints(unhinted, begun, words, placed)

    place = next_place(puzzle, words, hidden) else break
    puzzle = puzzle.with_starter(place)
    placed += 1
  }

  proof stays_stopped(unhinted, begun, words, placed, wanted)
  Hinted { puzzle, placed }
}

// Fills in the first letter of each word, leaving out any that would give away a word.
pub fn first_letters(unhinted: Puzzle, words: [Word]) -> Hinted {
  claim result.adds_only_first_letters(unhinted, words)

  // A first letter never gives away a word.
  claim exposes_no_more(result.puzzle, unhinted, words)

  // One is only left out if filling it in as well would give away a word.
  claim every word in words {
    if result.puzzle.squares.get(word.start) is some(:blank(_)) {
      not exposes_no_more(result.puzzle.with_starter(word.start), unhinted, words)
    }
  }

  // None is left out if they can all go in together.
  claim if every_first_letter(unhinted, words) returns all_in {
    if exposes_no_more(all_in.puzzle, unhinted, words) { result == all_in }
  }

  hidden = hidden_words(unhinted, words)

  // One letter can line a word up in the pools and a later one break it up, so the finished puzzle
  // is judged first.
  full = every_first_letter(unhinted, words)
  if keeps_hidden(full.puzzle, hidden) { return full }

  // For the same reason, a letter that's passed over is tried again once others are in.
  var puzzle = copy unhinted, placed = 0
  loop {
    placed_before = placed
    for done, word in words {
      invariant exposes_no_more(puzzle, unhinted, words)
      invariant placed >= placed_before
      invariant if placed == placed_before {
        every earlier in words[..done] {
          if puzzle.squares.get(earlier.start) is some(:blank(_)) {
            not exposes_no_more(puzzle.with_starter(earlier.start), unhinted, words)
          }
        }
      }

      if puzzle.squares[word.start] is not :blank(_) { continue }
      hinted = puzzle.with_starter(word.start)
      if keeps_hidden(hinted, hidden) {
        puzzle = hinted
        placed += 1
      }
    }

    if placed == placed_before { return Hinted { puzzle, placed } }
  }
}

fn every_first_letter(unhinted: Puzzle, words: [Word]) -> Hinted {
  claim result.adds_only_first_letters(unhinted, words)
  claim every word in words { result.puzzle.squares.get(word.start) is not some(:blank(_)) }

  var puzzle = copy unhinted, placed = 0
  for word in words {
    if puzzle.squares[word.start] is not :blank(_) { continue }
    puzzle = puzzle.with_starter(word.start)
    placed += 1
  }

  Hinted { puzzle, placed }
}

fn hidden_words(puzzle: Puzzle, words: [Word]) -> List<Word> {
  words.filter(word => not giveaways.is_given_away(puzzle, word))
}

// The sort is stable, so of two words that tie, the earlier comes first.
fn next_place(puzzle: Puzzle, words: [Word], hidden: [Word]) -> Size? {
  claim if result is some(place) { can_take_hint(puzzle, place, hidden) }

  for word in words.sorted_by(word => priority(puzzle, word)) {
    for place in word.places() {
      if can_take_hint(puzzle, place, hidden) { return place }
    }
  }

  none
}

// The word with the fewest letters filled in comes first, and then the one with the most letters.
fn priority(puzzle: Puzzle, word: Word) -> (Int, Int) {
  places = word.places()
  (places.count(place => puzzle.squares[place] is not :blank(_)), -places.size)
}

// `hidden` has the words that weren't given away before the first hint.
fn can_take_hint(puzzle: Puzzle, place: Size, hidden: [Word]) -> Bool {
  if puzzle.squares[place] is not :blank(_) or giveaways.is_free(puzzle, place) { return false }

  keeps_hidden(puzzle.with_starter(place), hidden)
}

fn keeps_hidden(puzzle: Puzzle, hidden: [Word]) -> Bool {
  not hidden.any(word => giveaways.is_given_away(puzzle, word))
}

// The rest is only for claims and proofs.

// The puzzle with one more hint has the same width, and every letter filled in that it had before.
pub proof fn one_more_builds_on(
  unhinted: Puzzle,
  begun: Puzzle,
  words: [Word],
  wanted: Count,
  more: Count,
) {
  require more == wanted + 1

  claim if add(unhinted, begun, words, wanted) returns before {
    if add(unhinted, begun, words, more) returns after { after.puzzle.builds_on(before.puzzle) }
  }
}

// True if every word that the puzzle gives away is given away without its hints too.
spec fn exposes_no_more(puzzle: Puzzle, unhinted: Puzzle, words: [Word]) -> Bool {
  every word in words {
    if giveaways.is_exposed(puzzle, word) { giveaways.is_exposed(unhinted, word) }
  }
}

// True if this is the unhinted puzzle with `placed` more squares filled in, each the first of a
// word.
pub spec fn Hinted.adds_only_first_letters(self, unhinted: Puzzle, words: [Word]) -> Bool {
  @puzzle.builds_on(unhinted)
    and starter_count(@puzzle) == starter_count(unhinted) + @placed
    and every at, square in @puzzle.squares {
      square == unhinted.squares[at] or words.any(word => word.start == at)
    }
}

spec fn starter_count(puzzle: Puzzle) -> Int {
  puzzle.squares.count(square => square is :starter(_))
}

// Each hint is chosen without regard to how many are wanted.
spec fn after_hints(unhinted: Puzzle, begun: Puzzle, words: [Word], count: Int) -> Puzzle {
  if count <= 0 { return begun }

  fewer = after_hints(unhinted, begun, words, count - 1)
  place = next_place(fewer, words, hidden_words(unhinted, words)) else return fewer
  fewer.with_starter(place)
}

proof fn stays_stopped(unhinted: Puzzle, begun: Puzzle, words: [Word], placed: Int, wanted: Int) {
  require 0 <= placed <= wanted
  require placed == wanted
    or after_hints(unhinted, begun, words, placed + 1)
      == after_hints(unhinted, begun, words, placed)
  decreases wanted

  claim after_hints(unhinted, begun, words, wanted) == after_hints(unhinted, begun, words, placed)

  if wanted > placed { stays_stopped(unhinted, begun, words, placed, wanted - 1) }
}
