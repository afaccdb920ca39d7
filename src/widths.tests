import ./helpers {
  Pieces, SmallWidth, other_readings, puzzle_of, typed_from, with_clues, word_list_without,
  words_from,
}

fn ends(widths: [Width]) -> (Int?, Int?) { (widths.first(), widths.last()) }

fn trial(words: Size, letters: Size, readings: Size, width: Width) -> Trial {
  Trial {
    puzzle: puzzle_of("twelve chars", width),
    rivals: Rivals { count: readings, is_complete: true, disputes: [] },
    starters: 0,
    free_letters: letters,
    given_away: List.filled(words, "WORD"),
  }
}

test "the default widths make two to six rows, and fit on a page" {
  expect ends(to_compare(30, none, none)) == (5, 15)
  expect ends(to_compare(100, none, none)) == (17, 28)
  expect ends(to_compare(1000, none, none)) == (23, 28)
  expect to_compare(8, none, none) == [2, 3, 4]
  expect to_compare(each(1, 2), none, none) == [1]
}

test "the user's bounds replace the default ones" {
  expect to_compare(100, 3, 5) == [3, 4, 5]
  expect ends(to_compare(100, 40, none)) == (40, 45)
  expect to_compare(100, Int.max_value(), none) == []
  expect ends(to_compare(100, none, 10)) == (5, 10)
  expect to_compare(8, 7, 1_000_000_000) == [7, 8]
  expect to_compare(8, 9, none) == []
}

test "an upper bound alone leaves no gaps, and never raises the narrowest width" {
  for count in 1..=saying.max_squares {
    defaults = to_compare(count, none, none)
    for high in 1..=count + 1 {
      widths = to_compare(count, none, high)
      expect widths.last() == min(high, count) and widths.size == min(high, count) - widths[0] + 1
      expect if defaults.any(width => width > high) {
        widths[0] <= defaults[0]
      } else {
        widths[0] == defaults[0]
      }
    }
  }
}

test "a lower bound alone runs to the widest default width, or from there on has six widths" {
  for count in 1..=saying.max_squares {
    widest = to_compare(count, none, none).max() else panic("expected a width")
    for low in 1..=count + 1 {
      allowed = to_compare(count, low, count)
      expect to_compare(count, low, none)
        == if low < widest {
          allowed.filter(width => width <= widest)
        } else {
          allowed.first_items(6)
        }
    }
  }
}

test "bounds that can be met always leave a width" (squares: Width, low: Width?, high: Width?) {
  count = 1 + squares % 500
  widths = to_compare(count, low, high)
  expect widths.all(width => (low else 1) <= width <= min(high else count, count))
  expect widths.is_empty() == ((low else 1) > min(high else count, count))
}

test "whole words count most, then free letters, then readings, and then the shape" {
  expect best([trial(1, 1, 0, 3), trial(0, 9, 9, 6)]) == 1
  expect best([trial(0, 2, 0, 3), trial(0, 1, 9, 6)]) == 1
  expect best([trial(0, 1, 2, 3), trial(0, 1, 1, 6)]) == 1
  expect best([trial(0, 1, 1, 2), trial(0, 1, 1, 3), trial(0, 1, 1, 6)]) == 1
}

fn cut_short(found: Size, width: Width) -> Trial {
  Trial {
    ..trial(0, 1, 0, width),
    rivals: Rivals { count: found, is_complete: false, disputes: [] },
  }
}

test "a count that was cut short doesn't pass for a low one" {
  expect best([cut_short(each(0, 75), 3), trial(0, 1, 223, 6)]) == 1
  expect best([cut_short(each(0, 75), 6), cut_short(1000, 3)]) == 1
}

test "a width that gives away a word loses, even to one that needs a starter" {
  quote = Saying.parse("cat dog")
  lexicon = Lexicon(quote, "cat dog")
  trials: List<Trial> = [try_width(quote, [], lexicon, 7), try_width(quote, [], lexicon, 4)]
  expect trials.map(each => (each.starters, each.given_away)) == [(0, ["CAT", "DOG"]), (1, [])]
  expect best(trials) == 1
}

test "every width's puzzle holds the saying, and has no other reading" (
  pieces: Pieces,
  omitted: u64,
) {
  quote = Saying.parse(typed_from(pieces))
  listed = word_list_without(omitted)
  lexicon = Lexicon(quote, listed.join("\n"))
  for width in to_compare(quote.squares.size, none, none) {
    puzzle = try_width(quote, [], lexicon, width).puzzle
    solved =
      puzzle.squares.map(square => if square is :clue(letter) { :blank(letter) } else { square })
    expect quote.squares == solved
    expect other_readings(puzzle, listed) == []
  }
}

test "a shown word can settle the puzzle, and isn't counted against it" {
  quote = Saying.parse("cat dog")
  lexicon = Lexicon(quote, "cot dag")
  expect try_width(quote, [], lexicon, 4).starters == 2

  made = try_width(quote, [quote.words[0]], lexicon, 4)
  expect (made.rivals.count, made.starters, made.free_letters) == (0, 0, 3)
  expect made.given_away == ["DOG"]
}

test "readings and starters are those of the puzzle that has the shown words" (
  pieces: Pieces,
  width: SmallWidth,
  omitted: u64,
  picked: u32,
) {
  quote = Saying.parse(typed_from(pieces))
  shown = words_from(quote, picked)
  listed = word_list_without(omitted)
  made = try_width(quote, shown, Lexicon(quote, listed.join("\n")), width)

  bare = Puzzle.showing(quote, shown, width)
  expect made.rivals.count == other_readings(bare, listed, enough: limits.readings).size

  places: List<Size> = List.filled_by(quote.squares.size, at => at)
  chosen = places.filter(at => made.puzzle.squares[at] is :clue(_))
  expect made.puzzle == with_clues(bare, chosen) and made.starters == chosen.size
  expect other_readings(made.puzzle, listed) == []
  for dropped in chosen {
    expect other_readings(with_clues(bare, chosen.filter(at => at != dropped)), listed) != []
  }
}
