import ./helpers {
  ManyPieces, PageWidth, Pieces, SmallWidth, clues_from, other_readings, puzzle_of, solved_from,
  typed_from, with_clues, word_list_without, words_from,
}
import ./lexicon { Lexicon }
import ./puzzle { Width }
import ./saying { Saying }
import ./summary
import ./widths

// Returns the squares that the hints go in, in the order that they're placed.
fn hint_order(typed: Str, width: Width, clues: [Size] = []) -> List<Size> {
  words = Saying.parse(typed).words
  bare = with_clues(puzzle_of(typed, width), clues)
  var order = List<Size>()
  for wanted in 1..=bare.squares.size {
    for at, square in add(bare, words, Request { more: wanted }).puzzle.squares {
      if square != bare.squares[at] { _ = order.push_unique(at) }
    }
  }

  order
}

fn given_away(puzzle: Puzzle, words: [Word]) -> List<Word> {
  words.filter(word => giveaways.is_given_away(puzzle, word))
}

fn expect_nothing_new_given_away(hinted: Puzzle, unhinted: Puzzle, words: [Word]) {
  before = given_away(unhinted, words)
  expect given_away(hinted, words).all(word => before.has(word))
}

fn expect_grid_and_letters_kept(after: Puzzle, before: Puzzle) {
  expect after.width == before.width
  for at, square in before.squares {
    if square is not :blank(_) { expect after.squares[at] == square }
  }
}

test "hints go to the emptiest word, then the longest, and then the earliest" {
  // In one column, no word can line up, and every square has a choice.
  expect hint_order("ab c'd efg", 1) == [7, 0, 3, 8]
  expect hint_order("ab c'd efg", 1, clues: [7]) == [0, 3, 8]
}

test "a square whose pool offers no choice takes no hint" {
  expect hint_order("Be kind.", 8) == []

  // T E N    The first pool has only Ts, and once the E is in, the second has only the O.
  // T O E    A hint in the third column would then leave no choice in either word.
  expect hint_order("ten toe", 4) == [1]
}

test "a hint isn't placed if the pools would then spell a word" {
  // C A T    The pools read CAG over DOT. Without its T, the third would leave DOG in a line.
  // D O G
  hidden = Saying.parse("cat dog").words
  expect can_take_hint(puzzle_of("cat dog", 4), 1, hidden)
  expect not can_take_hint(puzzle_of("cat dog", 4), 2, hidden)
}

// A slow model, which follows the rules as README.md and NOTES.md word them.
fn model(unhinted: Puzzle, words: [Word], request: Request) -> Hinted {
  before = given_away(unhinted, words)
  first = if request.first_letters { model_first_letters(unhinted, words) } else { [] }
  var made = Hinted { puzzle: with_clues(unhinted, first), first_letters: first.size, more: 0 }
  while made.more < (request.more else 0) {
    puzzle = made.puzzle
    var candidates = List<(Int, Int, Int, Size)>()
    for number, word in words {
      letters = word.places()
      filled = letters.count(at => puzzle.squares[at] is :clue(_) | :shown(_))
      for at in letters {
        if puzzle.squares[at] is :blank(_)
            and Set.of(puzzle.pools[at % puzzle.width]).size > 1
            and given_away(puzzle.with_clue(at), words).all(after => before.has(after)) {
          candidates.push((filled, -letters.size, number, at))
        }
      }
    }

    (_, _, _, place) = candidates.min() else break
    made = Hinted { ..made, puzzle: puzzle.with_clue(place), more: made.more + 1 }
  }

  made
}

// The bits of `given` choose some clues, and those of `picked` some shown words.
fn unhinted_from(pieces: ManyPieces, width: Width, given: u32, picked: u32) -> Puzzle {
  quote = Saying.parse(typed_from(pieces))
  bare = Puzzle.showing(quote, words_from(quote, picked & (picked >> 7)), width)
  clues = clues_from(solved_from(pieces), given & (given >> 7))
  with_clues(bare, clues.filter(at => bare.squares[at] is :blank(_)))
}

test "hints match the model's, give nothing away, and build on each other" (
  pieces: ManyPieces,
  width: PageWidth,
  given: u32,
  picked: u32,
  some_hints: u8,
) {
  quote = Saying.parse(typed_from(pieces))
  unhinted = unhinted_from(pieces, width, given, picked)
  wanted = Int(some_hints) % 40
  request = Request { first_letters: each(false, true), more: wanted }
  made = add(unhinted, quote.words, request)
  expect made == model(unhinted, quote.words, request)
  expect_nothing_new_given_away(made.puzzle, unhinted, quote.words)
  expect_grid_and_letters_kept(made.puzzle, unhinted)

  more = add(unhinted, quote.words, Request { ..request, more: wanted + 1 }).puzzle
  expect_grid_and_letters_kept(more, made.puzzle)
}

test "with shown words and hints, the saying is still the only solution" (
  pieces: Pieces,
  width: SmallWidth,
  omitted: u64,
  picked: u32,
) {
  quote = Saying.parse(typed_from(pieces))
  listed = word_list_without(omitted)
  lexicon = Lexicon(quote, listed.join("\n"))
  unhinted = widths.try_width(quote, words_from(quote, picked), lexicon, width).puzzle
  request = Request { first_letters: each(false, true), more: each(0, 1, Int.max_value()) }
  hinted = add(unhinted, quote.words, request).puzzle
  expect other_readings(hinted, listed) == []
}

// Returns the saying's words with their first letters in, and how many were placed.
fn begun_as(typed: Str, width: Width, clues: [Size] = []) -> (Text, Count) {
  words = Saying.parse(typed).words
  made = add(with_clues(puzzle_of(typed, width), clues), words, Request { first_letters: true })
  (summary.filled_in(made.puzzle, words).trim_prefix("Filled in: "), made.first_letters)
}

test "each word gets its first letter, unless that's filled in already" {
  expect begun_as("'Tis well-said, isn't it, 'tis", 1) == ("T__ W___ S___ I__'_ I_ T__", 6)
  expect begun_as("cat dog emu", 1, clues: [0, 5]) == ("C__ DO_ E__", 2)
}

test "a first letter is filled in though its pool offers no other" {
  expect begun_as("Be a dear.", 10) == ("B_ A D___", 3)
}

test "a first letter that would give away a word is left out" {
  // It's the whole of its word, or all that's left of it.
  expect begun_as("Be a dear.", 1) == ("B_ _ D___", 2)
  expect begun_as("Be kind.", 1, clues: [1]) == ("_E K___", 1)

  // The S would leave no choice in HAY, which is another word.
  expect begun_as("Make hay while the sun shines.", 8) == ("M___ H__ W____ T__ S__ ______", 5)

  // The W would leave RUN in a line across the pools.
  expect begun_as("Still waters run deep.", 9) == ("S____ ______ R__ D___", 3)

  // The L of LOOK would leave OOK in a line, and the Y would leave all of LOOK in one.
  expect begun_as("Look before you leap.", 4) == ("____ B_____ ___ L___", 2)
}

test "a first letter isn't left out for a word that later ones break up" {
  // The W lines up RUN, until the later letters are in.
  expect begun_as("Still waters run deep.", 8) == ("S____ W_____ R__ D___", 4)

  // The A has to be left out, and the W can only go in on a second try.
  expect begun_as("A watched pot never boils.", 9) == ("_ W______ P__ N____ B____", 4)

  // The S of SEA and the T of TEA can only go in together.
  expect begun_as("sit sea and ant tea", 3) == ("S__ S__ A__ A__ T__", 5)
}

test "the hints that follow are judged against the puzzle before its first letters" {
  // The pools spell a word until the first letters are in, and the A lines it up again.
  words = Saying.parse("car are too").words
  bare = puzzle_of("car are too", 3)
  begun = with_first_letters(bare, words)
  hinted = add(bare, words, Request { first_letters: true, more: 1 }).puzzle
  expect summary.filled_in(hinted, words) == "Filled in: CA_ A__ T__"
  expect given_away(begun, words) == []
  expect given_away(hinted, words) == given_away(bare, words)
}

// A slow model, which makes a new puzzle for each set of first letters that it considers. Returns
// the squares that it fills in.
fn model_first_letters(unhinted: Puzzle, words: [Word]) -> List<Size> {
  before = given_away(unhinted, words)
  empty = words.map(word => word.places()[0]).filter(at => unhinted.squares[at] is :blank(_))
  var chosen = copy empty
  if not given_away(with_clues(unhinted, empty), words).all(word => before.has(word)) {
    chosen.clear()
    for _ in empty {
      earlier = chosen.size
      for at in empty {
        if chosen.has(at) { continue }
        after = given_away(with_clues(unhinted, chosen + [at]), words)
        if after.all(word => before.has(word)) { chosen.push(at) }
      }

      if chosen.size == earlier { break }
    }
  }

  chosen
}

test "first letters match the model's, give nothing away, and keep what was filled in" (
  pieces: ManyPieces,
  width: PageWidth,
  given: u32,
  picked: u32,
) {
  quote = Saying.parse(typed_from(pieces))
  unhinted = unhinted_from(pieces, width, given, picked)
  request = Request { first_letters: true }
  made = add(unhinted, quote.words, request)
  expect made == model(unhinted, quote.words, request)
  expect_nothing_new_given_away(made.puzzle, unhinted, quote.words)
  expect_grid_and_letters_kept(made.puzzle, unhinted)
}
