import ./helpers {
  ManyPieces, PageWidth, Pieces, SmallWidth, other_readings, puzzle_of, shown_from, started,
  starters_from, typed_from, word_list_without, words_from,
}
import ./lexicon { Lexicon }
import ./puzzle { Width }
import ./saying { Saying }
import ./widths

// Returns the squares that the hints go in, in the order that they're placed.
fn hint_order(typed: Str, width: Width, starters: [Size] = []) -> List<Size> {
  words = Saying.parse(typed).words
  bare = started(puzzle_of(typed, width), starters)
  var order = List<Size>()
  for wanted in 1..=bare.squares.size {
    for at, square in add(bare, words, wanted).puzzle.squares {
      if square != bare.squares[at] { _ = order.push_unique(at) }
    }
  }

  order
}

fn given_away(puzzle: Puzzle, words: [Word]) -> List<Word> {
  words.filter(word => giveaways.is_given_away(puzzle, word))
}

test "hints go to the emptiest word, then the longest, and then the earliest" {
  // In one column, no word can be read across, and every square has a choice.
  expect hint_order("ab c'd efg", 1) == [7, 0, 3, 8]
  expect hint_order("ab c'd efg", 1, starters: [7]) == [0, 3, 8]
}

test "a square whose pool offers no choice takes no hint" {
  expect hint_order("Be kind.", 8) == []

  // T E N    The first pool has only Ts, and once the E is in, the second has only the O.
  // T O E    A hint in the third column would then leave no choice in either word.
  expect hint_order("ten toe", 4) == [1]
}

test "a hint isn't placed if the pools would then spell a word" {
  // C A T    The pools read CAG over DOT. Without its T, the third would leave DOG in a line.
  // D O G
  hidden = Saying.parse("cat dog").words
  expect can_take_hint(puzzle_of("cat dog", 4), 1, hidden)
  expect not can_take_hint(puzzle_of("cat dog", 4), 2, hidden)
}

// A slow model, which follows the rules as the ticket words them.
fn model(unhinted: Puzzle, words: [Word], wanted: Count) -> Hinted {
  before = given_away(unhinted, words)
  var made = Hinted { puzzle: unhinted, placed: 0 }
  while made.placed < wanted {
    puzzle = made.puzzle
    var candidates = List<(Int, Int, Int, Size)>()
    for number, word in words {
      letters = word.places()
      filled = letters.count(at => puzzle.squares[at] is :starter(_) | :shown(_))
      for at in letters {
        if puzzle.squares[at] is :blank(_)
            and Set.of(puzzle.pools[at % puzzle.width]).size > 1
            and given_away(puzzle.with_starter(at), words).all(after => before.has(after)) {
          candidates.push((filled, -letters.size, number, at))
        }
      }
    }

    (_, _, _, place) = candidates.min() else break
    made = Hinted { puzzle: puzzle.with_starter(place), placed: made.placed + 1 }
  }

  made
}

test "hints match the model's, give nothing away, and build on each other" (
  pieces: ManyPieces,
  width: PageWidth,
  given: u32,
  picked: u32,
  some_hints: u8,
) {
  quote = Saying.parse(typed_from(pieces))
  bare = Puzzle.showing(quote, words_from(quote, picked & (picked >> 7)), width)
  starters = starters_from(shown_from(pieces), given & (given >> 7))
  unhinted = started(bare, starters.filter(at => bare.squares[at] is :blank(_)))

  wanted = Int(some_hints) % 40
  made = add(unhinted, quote.words, wanted)
  expect made == model(unhinted, quote.words, wanted)

  before = given_away(unhinted, quote.words)
  expect given_away(made.puzzle, quote.words).all(word => before.has(word))

  more = add(unhinted, quote.words, wanted + 1).puzzle
  expect more.width == width
  for at, square in made.puzzle.squares {
    if square is not :blank(_) { expect more.squares[at] == square }
  }
}

test "with shown words and hints, the saying is still the only solution" (
  pieces: Pieces,
  width: SmallWidth,
  omitted: u64,
  picked: u32,
) {
  quote = Saying.parse(typed_from(pieces))
  listed = word_list_without(omitted)
  lexicon = Lexicon(quote, listed.join("\n"))
  unhinted = widths.try_width(quote, words_from(quote, picked), lexicon, width).puzzle
  expect other_readings(add(unhinted, quote.words, each(1, Int.max_value())).puzzle, listed) == []
}
