// Makes a puzzle at each width, and picks the best.
import cores
import ./giveaways
import ./lexicon { Lexicon }
import ./puzzle { Puzzle, Width }
import ./readings { Limits, Rivals, Solver }
import ./saying { Saying, Word }
import ./starters

// Fewer rows leave the reader little to choose from, and more make a slog.
const ideal_rows = 4
const min_default_rows = 2
const max_default_rows = 6

// One column would put all the letters in one pool.
const min_default_width = 2

// Any more columns than this are too small to write in on a printed page.
const max_default_width = 28

// There's still a choice of widths if a saying is too long for the default rows, or a bound rules
// them out.
const min_choices = 6

// Readings multiply, so a long saying can have too many to count.
const limits = Limits { readings: 1000, steps: 2_000_000 }

// The puzzle for one width, before any hints, and how good it is.
pub data Trial {
  puzzle: Puzzle,
  // The competing readings that there were with the shown words in, before any starters.
  rivals: Rivals,
  starters: Size,
  free_letters: Size,
  given_away: List<Text>,
}

// A trial for each width, and the position of the one that's chosen.
pub data Comparison { trials: List<Trial>, best: Size }

pub fn Comparison.chosen(self) -> read Trial { @trials[@best] }

pub fn compare(quote: Saying, shown: [Word], lexicon: Lexicon, widths: [Width]) -> Comparison {
  require not widths.is_empty()

  trials = cores.map(widths, width => try_width(quote, shown, lexicon, width))
  Comparison { best: best(trials), trials }
}

// Returns the widths to compare, given any bounds that the user chose. A grid is never wider than
// its saying, so the list is empty if `at_least` is.
pub fn to_compare(square_count: Width, at_least: Width?, at_most: Width?) -> List<Width> {
  claim if narrowest_and_widest(square_count, at_least, at_most) returns (low, high) {
    every width: Width { result.has(width) == (low <= width <= high) }
  }

  (narrowest, widest) = narrowest_and_widest(square_count, at_least, at_most)
  var widths = List<Width>()
  for width in narrowest..=widest { widths.push(width) }
  widths
}

// This is README.md's table. `--width N` is the same as both bounds at N.
fn narrowest_and_widest(square_count: Width, at_least: Width?, at_most: Width?) -> (Width, Width) {
  default_widest = min(square_count.ceil_div(min_default_rows), max_default_width)
  (narrowest, widest) = match (at_least, at_most) {
    (none, none) => (narrowest_up_to(default_widest, square_count), default_widest)
    (some(low), some(high)) => (low, high)
    // An upper bound can lower the narrowest width, but never raises it.
    (none, some(high)) => (narrowest_up_to(min(high, default_widest), square_count), high)
    (some(low), none) if low < default_widest => (low, default_widest)
    // The user's number may be the largest Int, so it's cut to the saying's length before the sum.
    (some(low), none) => (low, min(low, square_count) + min_choices - 1)
  }

  (narrowest, min(widest, square_count))
}

// Returns where to start if there's no lower bound, for widths that run at least to `widest`.
fn narrowest_up_to(widest: Width, square_count: Width) -> Width {
  if widest < min_default_width { return widest }

  first_to_fit = square_count.ceil_div(max_default_rows)
  leaves_enough_choices = widest - min_choices + 1
  max(min(first_to_fit, leaves_enough_choices), min_default_width)
}

pub fn try_width(quote: Saying, shown: [Word], lexicon: Lexicon, width: Width) -> Trial {
  // Filling in letters doesn't change the saying.
  claim result.puzzle.solves_to(quote) and result.puzzle.width == width
  claim result.puzzle.shows_just(shown)

  // A reader who fills the grid with listed words can only arrive at the saying.
  claim readings.has_one_solution(result.puzzle, quote, lexicon)

  // What the trial reports is true of its own puzzle.
  claim result.given_away
    == quote.words
      .filter(word => giveaways.is_given_away_spec(result.puzzle, word))
      .map(word => word.text())
  claim (result.given_away.size, result.free_letters)
    == giveaways.giveaway_counts(result.puzzle, quote.words)
  claim result.starters == result.puzzle.squares.count(square => square is :clue(_))

  solver = Solver(quote, lexicon, width)
  bare = Puzzle.showing(quote, shown, width)
  places = starters.choose(bare, quote.words, solver, limits)
  var puzzle = copy bare
  for done, place in places.keys() {
    invariant puzzle.builds_on(bare)
    invariant puzzle.squares.count(square => square is :clue(_)) == done
    invariant every earlier in places.keys()[..done] {
      puzzle.squares.get(earlier) is some(:clue(_))
    }

    puzzle = puzzle.with_clue(place)
  }

  // Only the proof uses this, but it needs a value that the code has.
  filled_in = bare.filled_in_with(places)
  proof readings.one_reading_is_one_solution(solver, quote, lexicon, puzzle, filled_in)
  Trial {
    rivals: solver.rivals(bare.filled_in_with(starters: Set()), limits),
    starters: places.size,
    free_letters: giveaways.free_letter_count(puzzle),
    given_away: giveaways.given_away_words(puzzle, quote.words),
    puzzle,
  }
}

// Returns the position of the best trial, or the first of them if several are as good.
pub fn best(trials: [Trial]) -> Size {
  require not trials.is_empty()

  claim result < trials.size

  // No other width gives away fewer words, or as few words and fewer letters.
  claim every other in trials {
    trials[result].given_away.size < other.given_away.size
      or (trials[result].given_away.size == other.given_away.size
        and trials[result].free_letters <= other.free_letters)
  }

  // Of the widths that tie so far, one whose readings were all counted only loses to one that's
  // known to have no more. If no count was finished, the shape decides.
  claim every other in trials {
    chosen = trials[result]
    if other.given_away.size == chosen.given_away.size
        and other.free_letters == chosen.free_letters {
      if chosen.rivals.is_complete {
        not other.rivals.is_complete or chosen.rivals.count <= other.rivals.count
      } else {
        not other.rivals.is_complete
          and (chosen.puzzle.rows() - ideal_rows).abs() <= (other.puzzle.rows() - ideal_rows).abs()
      }
    }
  }

  trials.find_min_by(trial => trial.flaws()) else panic("there's at least one trial")
}

// The worst kind of flaw comes first. A count that was cut short only says how far its search got,
// so all such counts tie, after the finished ones.
fn Trial.flaws(self) -> (Size, Size, (Bool, Size), Size) {
  competing = if @rivals.is_complete { (false, @rivals.count) } else { (true, 0) }
  (@given_away.size, @free_letters, competing, (@puzzle.rows() - ideal_rows).abs())
}

// The rest is only for claims and proofs.

// With just an upper bound, every default width that it allows is still compared.
pub proof fn upper_bound_keeps_default_widths(square_count: Width, at_most: Width) {
  claim every width in to_compare(square_count, none, none) {
    if width <= at_most { to_compare(square_count, none, at_most).has(width) }
  }
}
