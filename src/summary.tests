import ./helpers {
  Pieces, SmallWidth, plain_words, solved_from, typed_from, word_list_without, words_from,
}
import ./lexicon { Lexicon }
import ./saying { Saying }

// Other starters are never tried, so the report can't speak for other puzzles, even of this width.
test "each line of the report is a fact about the puzzle that was made" (
  pieces: Pieces,
  width: SmallWidth,
  omitted: u64,
  picked: u32,
) {
  quote = Saying.parse(typed_from(pieces))
  shown = words_from(quote, each(0, picked))
  listed = word_list_without(omitted)
  lexicon = Lexicon(quote, listed.join("\n"))
  comparison = widths.compare(quote, shown, lexicon, [width])
  trial = comparison.chosen()

  grid = solved_from(pieces)
  rows = grid.size.ceil_div(width).with_noun("row", "rows")
  starters = trial.puzzle.squares.count(square => square is :clue(_))
  var facts: List<Text> = [
    "Width {width}, {rows}. Competing readings: {count_text(trial.rivals)}. Starter letters: {starters}.",
  ]
  if not trial.given_away.is_empty() {
    facts.push("This puzzle gives away: {trial.given_away.join(" ")}")
  }

  known = listed + shown.map(word => word.text())
  unlisted = Set.of(plain_words(grid).filter(word => not known.has(word))).keys()
  if not unlisted.is_empty() { facts.push("Not in the word list: {unlisted.join(" ")}") }
  if not shown.is_empty() { facts.push(filled_in(trial.puzzle, quote.words)) }

  request = Request {}
  hinted = hints.add(trial.puzzle, quote.words, request)
  report = Report {
    words: quote.words,
    unlisted: lexicon.unlisted,
    shown,
    request,
    has_table: false,
    comparison,
    hinted,
    given_away: trial.given_away,
  }

  expect report.text() == facts.join("\n")
}
