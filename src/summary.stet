// Writes the report, which tells the puzzle's maker how the widths compared and what was made.
import unicode
import ./hints { Hinted, Request }
import ./puzzle { Puzzle }
import ./readings { Rivals }
import ./saying { Word }
import ./widths { Comparison, Trial }

pub data Report {
  // The saying's words, and those of them that the word list lacks.
  words: [Word],
  unlisted: [Text],

  // What the maker asked for.
  shown: [Word],
  request: Request,
  has_table: Bool,

  // What was made.
  comparison: read Comparison,
  hinted: read Hinted,
  // This is for the finished puzzle, where hints may have hidden words that its trial gave away.
  given_away: [Text],
}

pub fn Report.text(self) -> Text {
  var lines = List<Text>()
  if @has_table { lines.push(table_of(@comparison)) }
  lines.push(first_line(@comparison.chosen()))
  if not @given_away.is_empty() {
    lines.push("This puzzle gives away: {@given_away.join(" ")}")
  }

  unknown = @unlisted.filter(text => not @shown.any(word => word.text() == text))
  if not unknown.is_empty() { lines.push("Not in the word list: {unknown.join(" ")}") }

  if @request.first_letters { lines.push("First letters: {@hinted.first_letters}.") }
  if @request.more is some(wanted) { lines.push("Hints: {@hinted.more} of {wanted}.") }
  if not @shown.is_empty() or @request.first_letters or @request.more is not none {
    lines.push(filled_in(@hinted.puzzle, @words))
  }

  lines.join("\n")
}

fn first_line(chosen: Trial) -> Text {
  "Width {chosen.puzzle.width}, {chosen.puzzle.rows().with_noun("row", "rows")}. "
    + "Competing readings: {count_text(chosen.rivals)}. Starter letters: {chosen.starters}."
}

pub fn filled_in(puzzle: Puzzle, words: [Word]) -> Text {
  "Filled in: {words.map(word => as_printed(puzzle, word)).join(" ")}"
}

fn as_printed(puzzle: Puzzle, word: Word) -> Text {
  var printed = ""
  for offset, piece in word.spelling {
    printed.add(if puzzle.squares[word.start + offset] is :blank(_) { "_" } else { piece })
  }

  printed
}

// A star marks the chosen width. The table ends with a line break, which leaves a blank line below.
fn table_of(comparison: Comparison) -> Text {
  var rows: List<List<Text>> = [
    ["width", "rows", "competing", "starters", "free letters", "words given away"],
  ]
  for index, trial in comparison.trials {
    star = if index == comparison.best { "* " } else { "" }
    rows.push([
      "{star}{trial.puzzle.width}",
      "{trial.puzzle.rows()}",
      count_text(trial.rivals),
      "{trial.starters}",
      "{trial.free_letters}",
      if trial.given_away.is_empty() { "-" } else { trial.given_away.join(" ") },
    ])
  }

  unicode.format_table(rows, [:right, :right, :right, :right, :right])
}

fn count_text(rivals: Rivals) -> Text {
  if rivals.is_complete { return "{rivals.count}" }
  if rivals.count > 0 { "{rivals.count}+" } else { "unknown" }
}

expect count_text(Rivals { count: 7, is_complete: false, disputes: [] }) == "7+"
expect count_text(Rivals { count: 0, is_complete: false, disputes: [] }) == "unknown"
