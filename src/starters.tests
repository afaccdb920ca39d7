import random
import ./helpers {
  ManyPieces, PageWidth, Pieces, SmallWidth, alphabet, other_readings, plain_words, solved_from,
  typed_from, with_clues, word_list_without,
}
import ./lexicon { Lexicon }
import ./puzzle { Width }
import ./saying { Saying }

const generous = Limits { readings: 1000, steps: 1_000_000_000 }

fn starters_for(
  quote: Saying,
  listed: [Text],
  width: Width,
  limits: Limits = generous,
) -> List<Size> {
  solver = Solver(quote, Lexicon(quote, listed.join("\n")), width)
  choose(Puzzle(quote.squares, width), quote.words, solver, limits).keys()
}

test "a longer word list can call for more starters" {
  quote = Saying.parse("cat dog")
  expect starters_for(quote, ["COT", "DAG"], 5) == []
  expect starters_for(quote, ["COT"], 4) == [0]
  expect starters_for(quote, ["COT", "DAG"], 4) == [0, 1]
}

test "a starter avoids giving away a word if another square would do" {
  // A   M E 1    The heaviest squares are A and I, but either would give both away.
  // I   W Y
  quote = Saying.parse("a me1i wy")
  expect most_useful(Puzzle(quote.squares, 5), quote.words, [9, 0, 1, 0, 0, 9, 0, 2, 0]) == 7
}

test "a word is given away if nothing else settles the puzzle" {
  expect starters_for(Saying.parse("a i"), ["A"], 2) == [0]
}

test "the starters leave one reading, and each is needed" (
  pieces: Pieces,
  width: SmallWidth,
  omitted: u64,
) {
  quote = Saying.parse(typed_from(pieces))
  listed = word_list_without(omitted)
  places = starters_for(quote, listed, width, Limits { ..generous, readings: each(1, 1000) })
  expect other_readings(with_clues(Puzzle(quote.squares, width), places), listed) == []
  for dropped in places {
    fewer = with_clues(Puzzle(quote.squares, width), places.filter(place => place != dropped))
    expect other_readings(fewer, listed) != []
  }
}

test "searches that run out of steps still leave one reading" (
  pieces: Pieces,
  width: SmallWidth,
  omitted: u64,
  steps: u8,
) {
  quote = Saying.parse(typed_from(pieces))
  listed = word_list_without(omitted)
  places = starters_for(quote, listed, width, Limits { ..generous, steps })
  expect other_readings(with_clues(Puzzle(quote.squares, width), places), listed) == []
}

// Trying every drop would take too long here, so one other drop is made a reading, by listing its
// words.
test "a reading that's planted in a long saying disagrees with a starter" (
  pieces: ManyPieces,
  width: PageWidth,
  seed: u64,
  swaps: u8,
) {
  answer = solved_from(pieces)
  var planted = copy answer, rng = random.new(seed)
  for _ in 0..=swaps {
    at = rng.below(answer.size)
    below = at + width * (1 + rng.below(3))
    if below < answer.size and alphabet.has(answer[at]) and alphabet.has(answer[below]) {
      planted.swap(at, below)
    }
  }

  quote = Saying.parse(typed_from(pieces))
  places = starters_for(quote, plain_words(planted), width, Limits { readings: 20, steps: 5000 })
  expect planted == answer or places.any(place => planted[place] != answer[place])
}
