import ./helpers {
  Pieces, SmallWidth, clues_from, other_readings, solved_from, typed_from, with_clues,
  word_list_without,
}
import ./puzzle { Puzzle }

const generous = Limits { readings: 1_000_000, steps: 1_000_000_000 }

fn solver_of(typed: Str, word_list: Str, width: Width) -> Solver {
  quote = Saying.parse(typed)
  Solver(quote, Lexicon(quote, word_list), width)
}

test "two words that line up can trade rows, or trade letters to make listed words" {
  // CAT over DOG can also be DOG over CAT, and COT and DAG either way up.
  expect solver_of("cat dog", "cot", 4).rivals(Set(), generous).count == 1
  expect solver_of("cat dog", "cot dag", 4).rivals(Set(), generous)
    == Rivals { count: 3, is_complete: true, disputes: [2, 2, 2, 0, 2, 2, 2] }
  expect solver_of("cat dog", "cot dag", 5).rivals(Set(), generous).is_ruled_out()
}

test "a letter that's filled in rules out the readings that disagree with it" {
  solver = solver_of("cat dog", "cot dag", 4)
  expect solver.rivals(Set.of([0]), generous).count == 1
  expect solver.rivals(Set.of([0, 5]), generous).is_ruled_out()
}

test "trading equal letters isn't another reading" {
  expect solver_of("no no no", "no", 3).rivals(Set(), generous).is_ruled_out()
}

test "a word that wraps onto its own column can't use a letter twice" {
  expect solver_of("tea", "tee eat", 1).rivals(Set(), generous).count == 1
}

test "a search that stops at a limit says so" {
  solver = solver_of("ab cd ef gh", "ab", 3)
  expect solver.rivals(Set(), generous).count == 23

  capped = solver.rivals(Set(), Limits { ..generous, readings: 5 })
  expect capped.count == 5 and not capped.is_complete

  tired = solver.rivals(Set(), Limits { ..generous, steps: 1 })
  expect tired.count == 0 and not tired.is_ruled_out()
}

test "the count matches trying every drop" (
  pieces: Pieces,
  width: SmallWidth,
  omitted: u64,
  given: u32,
) {
  quote = Saying.parse(typed_from(pieces))
  listed = word_list_without(omitted)
  answer = solved_from(pieces)
  clues = clues_from(answer, each(0, given))

  limits = Limits { ..generous, readings: 1000 }
  puzzle = with_clues(Puzzle(quote.squares, width), clues)
  expected = other_readings(puzzle, listed, enough: limits.readings)
  solver = Solver(quote, Lexicon(quote, listed.join("\n")), width)
  rivals = solver.rivals(Set.of(clues), limits)
  expect rivals.count == expected.size
  if expected.size == limits.readings { return }

  expect rivals.is_complete
  expect rivals.disputes
    == List.filled_by(answer.size, at => expected.count(other => other[at] != answer[at]))
}
