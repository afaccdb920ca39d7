// Tells the puzzle's maker how the widths compared, and what was chosen.
import unicode
import ./readings { Rivals }
import ./widths { Trial }

pub fn of_choice(chosen: Trial, unlisted: [Text]) -> Text {
  var lines: List<Text> = [
    "Width {chosen.puzzle.width}, {chosen.puzzle.rows().with_noun("row", "rows")}. "
      + "Competing readings: {count_text(chosen.rivals)}. Starter letters: {chosen.starters}.",
  ]
  if not chosen.given_away.is_empty() {
    lines.push("This puzzle gives away: {chosen.given_away.join(" ")}")
  }

  if not unlisted.is_empty() { lines.push("Not in the word list: {unlisted.join(" ")}") }
  lines.join("\n")
}

// A star marks the chosen width.
pub fn comparison(trials: [Trial], chosen: Size) -> Text {
  var rows: List<List<Text>> = [
    ["width", "rows", "competing", "starters", "free letters", "words given away"],
  ]
  for index, trial in trials {
    star = if index == chosen { "* " } else { "" }
    rows.push([
      "{star}{trial.puzzle.width}",
      "{trial.puzzle.rows()}",
      count_text(trial.rivals),
      "{trial.starters}",
      "{trial.free_letters}",
      if trial.given_away.is_empty() { "-" } else { trial.given_away.join(" ") },
    ])
  }

  unicode.format_table(rows, [:right, :right, :right, :right, :right])
}

fn count_text(rivals: Rivals) -> Text {
  if rivals.is_complete { return "{rivals.count}" }
  if rivals.count > 0 { "{rivals.count}+" } else { "unknown" }
}

expect count_text(Rivals { count: 7, is_complete: false, disputes: [] }) == "7+"
expect count_text(Rivals { count: 0, is_complete: false, disputes: [] }) == "unknown"
