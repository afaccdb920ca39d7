// Tells the puzzle's maker how the widths compared, and what was chosen.
import unicode
import ./puzzle { Puzzle }
import ./readings { Rivals }
import ./saying { Word }
import ./widths { Trial }

// `given_away` is for the finished picture, where hints may have hidden words that the trial's gave
// away.
pub fn of_choice(chosen: Trial, given_away: [Text], unlisted: [Text], shown: [Word]) -> Text {
  var lines: List<Text> = [
    "Width {chosen.puzzle.width}, {chosen.puzzle.rows().with_noun("row", "rows")}. "
      + "Competing readings: {count_text(chosen.rivals)}. Starter letters: {chosen.starters}.",
  ]
  if not given_away.is_empty() { lines.push("This puzzle gives away: {given_away.join(" ")}") }

  unknown = unlisted.filter(text => not shown.any(word => word.text() == text))
  if not unknown.is_empty() { lines.push("Not in the word list: {unknown.join(" ")}") }
  lines.join("\n")
}

pub fn filled_in(puzzle: Puzzle, words: [Word]) -> Text {
  "Filled in: {words.map(word => as_printed(puzzle, word)).join(" ")}"
}

fn as_printed(puzzle: Puzzle, word: Word) -> Text {
  var printed = ""
  for offset, piece in word.spelling {
    printed.add(if puzzle.squares[word.start + offset] is :blank(_) { "_" } else { piece })
  }

  printed
}

// A star marks the chosen width.
pub fn comparison(trials: [Trial], chosen: Size) -> Text {
  var rows: List<List<Text>> = [
    ["width", "rows", "competing", "starters", "free letters", "words given away"],
  ]
  for index, trial in trials {
    star = if index == chosen { "* " } else { "" }
    rows.push([
      "{star}{trial.puzzle.width}",
      "{trial.puzzle.rows()}",
      count_text(trial.rivals),
      "{trial.starters}",
      "{trial.free_letters}",
      if trial.given_away.is_empty() { "-" } else { trial.given_away.join(" ") },
    ])
  }

  unicode.format_table(rows, [:right, :right, :right, :right, :right])
}

fn count_text(rivals: Rivals) -> Text {
  if rivals.is_complete { return "{rivals.count}" }
  if rivals.count > 0 { "{rivals.count}+" } else { "unknown" }
}

expect count_text(Rivals { count: 7, is_complete: false, disputes: [] }) == "7+"
expect count_text(Rivals { count: 0, is_complete: false, disputes: [] }) == "unknown"
