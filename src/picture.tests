// These tests read the SVG back by where things are drawn, as a reader would.
import unicode
import ./helpers {
  ManyPieces, PageWidth, alphabet, clues_from, plain_words, pools_from, puzzle_of, solved_from,
  typed_from, visible, with_clues, words_from,
}
import ./hints
import ./saying { Saying }
import ./summary

fn between(text: Str, before: Str, after: Str) -> Text {
  rest = text.cut_text(before).1 else panic("expected {before} in {text}")
  rest.cut_text(after).0
}

// Returns a group's elements that have this tag. Each is on a line of its own.
fn elements(svg: Str, group: Str, tag: Str) -> List<Text> {
  body = between(svg, "<g id=\"{group}\"", "</g>")
  body.lines().filter(line => line.starts_with("<{tag} ")).map(line => Text(line))
}

fn number(element: Str, name: Str) -> Int {
  between(element, " {name}=\"", "\"").to_int() else panic("expected a number")
}

fn content(element: Str) -> Text {
  between(element, ">", "</text>").replace("&#39;", "'").replace("&amp;", "&")
}

// Returns the grid's squares in reading order, with _ for an empty one and # for a dark one.
fn drawn_grid(svg: Str) -> Text {
  labels = elements(svg, "grid", "text")
  var grid = ""
  for box in elements(svg, "grid", "rect").sorted_by(box => (number(box, "y"), number(box, "x"))) {
    inside = labels.filter(label => {
      0 < number(label, "x") - number(box, "x") < 40
        and 0 < number(label, "y") - number(box, "y") < 40
    })

    if inside.is_empty() {
      grid.add(if box.contains("fill=\"white\"") { "_" } else { "#" })
    }

    for label in inside { grid.add(content(label)) }
  }

  grid
}

// Returns the letters above each of the grid's columns, from the top down.
fn drawn_pools(svg: Str) -> List<List<Text>> {
  letters = elements(svg, "pools", "text").sorted_by(letter => number(letter, "y"))
  boxes = elements(svg, "grid", "rect")
  top_row = boxes.filter(box => number(box, "y") == number(boxes[0], "y"))
  top_row.map(box => {
    above = letters.filter(letter => {
      0 < number(letter, "x") - number(box, "x") < 40 and number(letter, "y") < number(box, "y")
    })

    above.map(letter => content(letter))
  })
}

fn drawn_answer(svg: Str) -> List<Text> {
  elements(svg, "answer", "text").map(line => content(line))
}

test "the grid has clues and punctuation in place, and hides the other letters" {
  var squares = puzzle_of("Don't go, dear!", 6).squares
  squares[6] = :clue("G")
  svg = draw(Puzzle(squares, 6), "", "")
  expect drawn_grid(svg) == "___'_#G_,#____!###"
  expect drawn_pools(svg).map(pool => pool.join("")) == ["AD", "OOR", "N", "", "DT", "E"]
}

test "a shown word is drawn as clues are" {
  quote = Saying.parse("Don't go, dear!")
  expect draw(Puzzle.showing(quote, [quote.words[0]], 6), "", "")
    == draw(with_clues(Puzzle(quote.squares, 6), [0, 1, 2, 4]), "", "")
}

test "any puzzle is drawn as it is" (pieces: ManyPieces, width: PageWidth, given: u32) {
  typed = typed_from(pieces)
  quote = Saying.parse(typed)
  grid = solved_from(pieces)
  clues = clues_from(grid, each(0, given))
  svg = draw(with_clues(Puzzle(quote.squares, width), clues), "Title", quote.text)

  expected = List.filled_by(grid.size.round_up(width), at => {
    square = grid.get(at) else " "
    if alphabet.has(square) and not clues.has(at) { "_" } else { square.replace(" ", "#") }
  })

  expect visible(drawn_grid(svg)) == expected.join("")
  expect drawn_pools(svg) == pools_from(grid, width, clues)
  expect drawn_answer(svg).join(" ") == typed.words().list().join(" ")
}

test "the picture has just the letters that the report says are filled in" (
  pieces: ManyPieces,
  width: PageWidth,
  picked: u32,
  wanted: u8,
) {
  quote = Saying.parse(typed_from(pieces))
  bare = Puzzle.showing(quote, words_from(quote, picked), width)
  request = hints.Request { first_letters: each(false, true), more: Int(wanted) }
  hinted = hints.add(bare, quote.words, request).puzzle
  svg = draw(hinted, "Title", quote.text)

  // An empty square stands in a word as a letter does.
  words = plain_words([visible(drawn_grid(svg)).replace("#", " ")])
  expect summary.filled_in(hinted, quote.words) == "Filled in: {words.join(" ")}"

  grid = solved_from(pieces)
  places: List<Size> = List.filled_by(grid.size, at => at)
  filled = places.filter(at => hinted.squares[at] is :clue(_) | :shown(_))
  expect drawn_pools(svg) == pools_from(grid, width, filled)
}

test "a long answer is wrapped at its spaces, and is upside down below the grid" {
  answer = "Don't count your chickens & ducks before they hatch. ".repeat(4) + "W".repeat(50)
  svg = draw(puzzle_of(answer, 12), "Title", answer)
  expect drawn_answer(svg).size > 1 and drawn_answer(svg).join(" ") == answer
  expect number(svg, "width") > 50 * 14

  turn = between(svg, "transform=\"rotate(", ")\">\n<g id=\"answer\"")
  [angle, _, center] = turn.words().map(word => word.to_int() else -1) else panic("expected a turn")
  expect angle == 180
  grid_bottom = (elements(svg, "grid", "rect").map(box => number(box, "y")).max() else 0) + 40
  for line in elements(svg, "answer", "text") {
    expect grid_bottom < 2 * center - number(line, "y") < number(svg, "height")
  }
}

test "markup in a title or a saying is only text" {
  svg = draw(puzzle_of("<b>", 2), "<b>\u{1}", "<b>")
  expect not svg.contains("<b>") and not svg.contains("\u{1}")
}

// Returns the lines of the title or the answer, after checking that each has room between the
// margins for its copies of this emoji, at 1.3 times the font's size.
fn lines_with_room(svg: Str, group: Str, emoji: Str) -> List<Text> {
  font_size = number(between(svg, "<g id=\"{group}\"", ">"), "font-size")
  lines = elements(svg, group, "text").map(line => content(line))
  for line in lines {
    expect 13 * font_size * line.count(emoji) <= 10 * (number(svg, "width") - 2 * margin)
  }

  lines
}

test "a title with sixteen hearts is wrapped" {
  hearts = "❤️".repeat(8)
  svg = draw(puzzle_of("Many hands make light work.", 7), "{hearts} Gran {hearts}", "")
  expect lines_with_room(svg, "title", "❤️") == ["{hearts} Gran", hearts]
  expect number(svg, "width") == 544
}

// Each character that Unicode calls an emoji, as it is and with the selector that asks for a
// picture, and then some that take several characters. Digits and flags' letters only count there.
fn all_emoji() -> List<Text> {
  var emoji = List<Text>()
  ranges = unicode.property_ranges("Emoji") else panic("expected a property")
  for range in ranges.chunks(2) {
    for code in range[0]..=range[1] {
      c = Char.of(u32(code)) else panic("expected a character")
      if code < 128 { emoji.extend(["{c}\u{fe0f}\u{20e3}", "{c}\u{20e3}"]) }
      if code >= 128 and c is not '🇦'..='🇿' { emoji.push("{c}") }
      emoji.push("{c}\u{fe0f}")
    }
  }

  emoji + ["🇹🇷", "☝🏽", "❤️\u{200d}🔥", "👁️\u{200d}🗨️", "👨\u{200d}👩\u{200d}👧"]
}

test "every emoji has room in the title and the answer, on a wider page or on more lines" {
  puzzle = puzzle_of("Hi", 2)
  group = each("title", "answer")

  // A font draws emoji apart if it has no picture for them joined.
  separator = each("", " ", "\u{200d}")
  for emoji in all_emoji() {
    text = List.filled(40, emoji).join(separator)
    svg = if group == "title" { draw(puzzle, text, "") } else { draw(puzzle, "", text) }
    expect lines_with_room(svg, group, emoji).join(" ") == text
    if separator == " " { expect number(svg, "width") == 544 }
  }
}
