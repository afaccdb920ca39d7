// Draws a puzzle as SVG: a heading, the pools, the grid, and the answer upside down.
import markup
import unicode/wrapping
import ./puzzle { Puzzle }
import ./text_width

// Lengths are in pixels. These are the page's.
const margin = 32
const min_content_width = 480
const space_below_paragraph = 8
const space_above_pools = 12
const space_above_rule = 36
const space_below_rule = 14

// The grid's squares touch each other.
const square_size = 40
const grid_font_size = 24

// A pool is a box with a line for each letter, and padding above and below those. It leaves a gap
// between itself and the next pool, and the same gap above the grid.
const pool_line_height = 30
const pool_padding = 5
const pool_gap = 4
const pool_corner_radius = 6
const pool_font_size = 21

// These are dark or pale enough to tell apart when a newsletter is printed in gray.
const ink = "#24313f"
const accent = "#a3402a"
const pool_tint = "#f6ecd6"
const mark_tint = "#dfe4e9"

const instructions: List<Text> = [
  "Drop each letter into an empty square directly below it.",
  "Dark squares separate words, which may run on to the next row.",
]

table Role     | font_size: Int | weight: Str | slant: Str {
  title        | 26             | "bold"      | "normal"
  instructions | 14             | "normal"    | "italic"
  answer       | 14             | "normal"    | "normal"
}

// The parts of a page, from the top down. Each is centered, and the next one goes at `bottom`.
type Page { width: Int, bottom: Int = margin, parts: List<Html> = [] }

pub fn draw(puzzle: Puzzle, typed_title: Str, answer: Str) -> Text {
  title = drawable_title(typed_title)
  content_width = max(
    max(puzzle.width * square_size, min_content_width),
    max(Role.title.widest_word(title), Role.answer.widest_word(answer)),
  )
  var page = Page { width: content_width + 2 * margin }
  page.add_paragraph(page.lines_of(title, :title), :title)
  page.add_paragraph(instructions, :instructions)
  page.add_pools(puzzle)
  page.add_grid(puzzle)
  page.add_answer(answer)

  width = page.width
  height = page.bottom + margin
  svg: Html = """
    <svg xmlns="http://www.w3.org/2000/svg" width="{width}" height="{height}" viewBox="0 0 {width} {height}" font-family="Georgia, 'Times New Roman', serif" text-anchor="middle" fill="{ink}">
    <title>{title}</title>
    <rect width="{width}" height="{height}" fill="white"/>
    {page.parts}</svg>

    """
  svg.xml()
}

// SVG can't hold a vertical tab or a form feed, so each becomes a space. That has to happen before
// the title is measured as well as drawn, so that it separates words and a line can wrap there.
fn drawable_title(typed: Str) -> Text { typed.replace("\u{b}", " ").replace("\u{c}", " ") }

fn Page.add_paragraph(edit self, lines: [Text], role: Role) {
  @parts.push(paragraph(lines, role, @width / 2, @bottom))
  @bottom += lines.size * role.line_height() + space_below_paragraph
}

fn Page.add_pools(edit self, puzzle: Puzzle) {
  top = @bottom + space_above_pools
  height = puzzle.pool_height() * pool_line_height + 2 * pool_padding
  lowest_line = top + height - pool_padding - pool_line_height
  var parts = List<Html>()
  for column in 0..puzzle.width {
    x = @grid_left(puzzle) + column * square_size
    parts.push("""
      <rect x="{x + pool_gap / 2}" y="{top}" width="{square_size - pool_gap}" height="{height}" rx="{pool_corner_radius}" fill="{pool_tint}"/>

      """)
    for level in reverse 0..puzzle.pool_height() {
      letter = puzzle.pooled_at(column, level) else continue
      y = lowest_line - level * pool_line_height + baseline_in(pool_line_height, pool_font_size)
      parts.push("<text x=\"{x + square_size / 2}\" y=\"{y}\">{letter}</text>\n")
    }
  }

  @parts.push("""
    <g id="pools" font-family="Helvetica, Arial, sans-serif" font-size="{pool_font_size}">
    {parts}</g>

    """)
  @bottom = top + height + pool_gap
}

fn Page.add_grid(edit self, puzzle: Puzzle) {
  left = @grid_left(puzzle)
  height = puzzle.rows() * square_size
  var parts = List<Html>()
  for row in 0..puzzle.rows() {
    for column in 0..puzzle.width {
      x = left + column * square_size
      y = @bottom + row * square_size
      match puzzle.square_at(row, column) {
        :blank(_) => parts.push(box(x, y, "white"))
        :gap => parts.push(box(x, y, ink))
        :clue(letter) | :shown(letter) => {
          parts.extend([box(x, y, "white"), label(x, y, letter, accent)])
        }
        :mark(mark) => parts.extend([box(x, y, mark_tint), label(x, y, mark, ink)])
      }
    }
  }

  @parts.push("""
    <g id="grid" font-family="Helvetica, Arial, sans-serif" font-size="{grid_font_size}" font-weight="bold">
    {parts}</g>
    <rect x="{left}" y="{@bottom}" width="{puzzle.width * square_size}" height="{height}" fill="none" stroke="{ink}" stroke-width="3"/>

    """)
  @bottom += height
}

// The answer is turned about its own center, so it stays where it was laid out.
fn Page.add_answer(edit self, answer: Str) {
  rule = @bottom + space_above_rule
  top = rule + space_below_rule
  lines = @lines_of(answer, :answer)
  height = lines.size * Role.answer.line_height()
  @parts.push("""
    <line x1="{margin}" y1="{rule}" x2="{@width - margin}" y2="{rule}" stroke="{ink}" stroke-dasharray="2 5"/>
    <g transform="rotate(180 {@width / 2} {top + height / 2})">
    {paragraph(lines, :answer, @width / 2, top)}</g>

    """)
  @bottom = top + height
}

fn Page.grid_left(self, puzzle: Puzzle) -> Int { (@width - puzzle.width * square_size) / 2 }

fn Page.lines_of(self, text: Str, role: Role) -> List<Text> {
  wrapping.at_spaces(
    text,
    F64(@width - 2 * margin),
    words => F64(text_width.of(words, role.font_size)),
  )
}

fn Role.widest_word(self, text: Str) -> Int {
  text.words().map(word => text_width.of(word, @font_size)).max() else 0
}

fn Role.line_height(self) -> Int { @font_size * 3 / 2 }

fn paragraph(lines: [Text], role: Role, center: Int, top: Int) -> Html {
  var parts = List<Html>()
  for index, line in lines {
    y = top + index * role.line_height() + role.font_size
    parts.push("<text x=\"{center}\" y=\"{y}\">{line}</text>\n")
  }

  """
    <g id="{role.name}" font-size="{role.font_size}" font-weight="{role.weight}" font-style="{role.slant}">
    {parts}</g>

    """
}

fn box(x: Int, y: Int, fill: Str) -> Html {
  """
    <rect x="{x}" y="{y}" width="{square_size}" height="{square_size}" fill="{fill}" stroke="{ink}"/>

    """
}

fn label(x: Int, y: Int, text: Str, fill: Str) -> Html {
  baseline = y + baseline_in(square_size, grid_font_size)
  "<text x=\"{x + square_size / 2}\" y=\"{baseline}\" fill=\"{fill}\">{text}</text>\n"
}

// Returns how far down a box of this height a capital has to stand, to be in the middle of it. A
// capital's height is about three quarters of the font's size.
fn baseline_in(height: Int, font_size: Int) -> Int {
  capital_height = (font_size * 3).ceil_div(4)
  (height + capital_height) / 2
}
