// The command: reads a saying, and prints or saves its drop-quote puzzle.
import cli
import io
import system
import unicode
import ./giveaways
import ./hints
import ./lexicon { Lexicon }
import ./picture
import ./puzzle { Width }
import ./readings
import ./saying { Saying, Word }
import ./shown_words
import ./summary { Report }
import ./widths

// Makes a drop-quote puzzle from a saying, and prints it as SVG.
data Options {
  saying: Text?,  // the saying, in quotes. Without it, standard input is read
  words: cli.File,  // the words that readers know, one on each line
  width: Width?,  // use this many columns, and compare no others
  min_width: Width?,  // the narrowest grid to compare
  max_width: Width?,  // the widest grid to compare
  show: List<Text>,  // fill in these words of the saying
  first_letters: Bool,  // fill in each word's first letter, unless that would give away a word
  hints: hints.Count?,  // fill in up to this many more letters, without giving away a word
  compare: Bool,  // show how each width did, on standard error
  title: Text = "Letters Fallen From a Saying",  // the heading above the puzzle
  out: cli.File?,  // save the SVG here, and don't print it
}
  where width is none or (min_width is none and max_width is none),
    "--width can't go with --min-width or --max-width",
    max_width is not some(widest) or (min_width else 1) <= widest,
    "--min-width is above --max-width"

Options is cli.Cli {
  saying as "SAYING",
  words as "-w --words FILE",
  width as "--width N",
  min_width as "--min-width N",
  max_width as "--max-width N",
  show as "--show WORDS",
  hints as "--hints N",
  out as "-o --out FILE"
}

// The ways that a run can fail. Each one holds the message for the user.
type Failure = bad_saying(Text) | bad_input(Text) | write_failed(Text)

fn read_saying(given: Text?) -> Saying {
  bytes = if given is some(argument) { system.raw_name_bytes(argument) } else { read_input() }
  typed = bytes.into_text() else fail Failure.bad_saying("the saying isn't UTF-8")
  Saying.parse(typed) catch e {
    fail Failure.bad_saying(match e {
      :no_letters => "the saying has no letters"
      :unprintable(c) => unprintable_message("the saying", c)
      :too_long(count) => {
        "the saying is too long: it has {count} squares, and the limit is {saying.max_squares}"
      }
    })
  }
}

fn read_input() -> List<u8> {
  io.read_stdin() catch e { fail Failure.bad_input("{e}") }
}

// `what` is how a message refers to the argument.
fn read_printable(what: Str, argument: Str) -> Text {
  bytes = system.raw_name_bytes(argument)
  text = bytes.into_text() else fail Failure.bad_input("{what} isn't UTF-8")
  if saying.first_unprintable(text) is some(c) {
    fail Failure.bad_input(unprintable_message(what, c))
  }

  text
}

fn read_shown(quote: Saying, given: [Text]) -> List<Word> {
  claim if succeeds {
    if given.is_empty() {
      result.is_empty()
    } else {
      any shown_words.find(said, texts) returned found {
        said == quote
          and result == found
          and texts.size == given.size
          and every at, text in texts { text.bytes == system.raw_name_bytes(given[at]) }
      }
    }
  }

  if given.is_empty() { return [] }
  var typed = List<Text>()
  for argument in given { typed.push(read_printable("--show", argument)) }
  shown_words.find(quote, typed) catch e {
    fail Failure.bad_input(match e {
      :no_words => "--show has no words"
      :not_in_saying(missing) => "--show asks for what isn't in the saying: {missing.join(" ")}"
      :every_word => "--show would fill in every word of the saying"
    })
  }
}

fn unprintable_message(what: Str, c: Char) -> Text {
  "{what} has a character that can't be printed: U+{Int(c).hex(4)}"
}

fn read_lexicon(quote: Saying, path: Path) -> Lexicon {
  claim if succeeds {
    any io.read_text(from, _) returned listed { from == path and result.covers_list(listed) }
  }

  word_list = io.read_text(path) catch e { fail Failure.bad_input("{e}") }
  Lexicon(quote, word_list) catch _ { fail Failure.bad_input("the word list has no words") }
}

fn protect_word_list(word_list: Path, out: Path) {
  is_same = io.is_same_file(word_list, out) catch e { fail Failure.bad_input("{e}") }
  if is_same {
    fail Failure.bad_input("--out would overwrite the word list")
  }
}

fn allowed_widths(options: Options, quote: Saying) -> List<Width> {
  size = quote.squares.size
  at_least = options.width else options.min_width
  at_most = options.width else options.max_width
  allowed = widths.to_compare(size, at_least, at_most)
  if allowed.is_empty() {
    fail Failure.bad_saying(
      "the saying is too short for that width: it has {size.with_noun("square", "squares")}"
    )
  }

  proof if options.max_width is some(high) { widths.upper_bound_keeps_default_widths(size, high) }
  allowed
}

fn save_or_print(svg: Str, out: cli.File?) {
  io.save_or_print(out?.path(), add => add(svg)) catch e {
    fail Failure.write_failed("the puzzle couldn't be written: {e}")
  }
}

// The claims are in the order of the five steps that follow them.
fn run(options: Options) {
  // 1. Reading the inputs

  // A run that's refused prints no picture, and changes no file.
  claim if fails Failure.bad_saying(_) | Failure.bad_input(_) { io.save_or_print never called }
  claim never uses files except [io.read_text, io.is_same_file, io.save_or_print]
  claim never uses Stdout except [io.save_or_print]

  // The word list is read for the saying that was read.
  claim before read_lexicon(given, _) {
    any read_saying(_) returned said { given == said }
  }

  // 2. Choosing the width

  // Before its hints, no width that was to be compared makes a puzzle that gives away fewer words,
  // or as few words and fewer letters.
  claim before hints.add(unhinted, _, _) {
    any read_lexicon(said, _) returned known {
      any widths.to_compare(_, _, _) returned compared {
        any read_shown(_, _) returned asked {
          compared.has(unhinted.width) and every width in compared {
            other = widths.try_width(said, asked, known, width).puzzle
            giveaways.giveaway_counts(unhinted, said.words)
              <= giveaways.giveaway_counts(other, said.words)
          }
        }
      }
    }
  }

  // Nor does any default width that a --max-width alone allows, so allowing more can't do harm.
  claim before hints.add(unhinted, _, _) {
    if options.min_width is none and options.max_width is some(at_most) {
      any read_lexicon(said, _) returned known {
        any read_shown(_, _) returned asked {
          every width in widths.to_compare(said.squares.size, none, none) {
            other = widths.try_width(said, asked, known, width).puzzle
            width > at_most
              or giveaways.giveaway_counts(unhinted, said.words)
                <= giveaways.giveaway_counts(other, said.words)
          }
        }
      }
    }
  }

  // 3. Adding hints

  // The chosen puzzle is the one that's drawn, apart from the hints that were asked for, which give
  // away no word.
  claim before picture.draw(drawn, _, _) {
    any read_saying(_) returned said {
      any hints.add(unhinted, words, request) returned made {
        drawn == made.puzzle
          and words == said.words
          and request == hints.Request { first_letters: options.first_letters, more: options.hints }
          and drawn.builds_on(unhinted)
          and every word in said.words {
            if giveaways.is_given_away_spec(drawn, word) {
              giveaways.is_given_away_spec(unhinted, word)
            }
          }
      }
    }
  }

  // With --first-letters, those go in first, and the other hints follow. Without it, none go in.
  claim before picture.draw(drawn, _, _) {
    any read_saying(_) returned said {
      any hints.add(unhinted, _, _) returned _ {
        begun = if options.first_letters {
          hints.with_first_letters(unhinted, said.words)
        } else {
          unhinted
        }

        drawn.builds_on(begun) and ((options.hints else 0) > 0 or drawn == begun)
      }
    }
  }

  // 4. Drawing the picture

  // The grid that's drawn and the answer below it are both the saying that was read.
  claim before picture.draw(drawn, _, answer) {
    any read_saying(_) returned said { drawn.solves_to(said) and answer == said.text }
  }

  // The word list allows the saying, and no other way to fill that grid.
  claim before picture.draw(drawn, _, _) {
    any read_lexicon(said, from) returned known {
      from == options.words.path()
        and readings.is_solution(drawn.squares, drawn, said, known)
        and readings.has_one_solution(drawn, said, known)
    }
  }

  // The words that any --show asks for are filled in, and no others are shown.
  claim before picture.draw(drawn, _, _) {
    any read_shown(said, given) returned asked {
      given == options.show and drawn.solves_to(said) and drawn.shows_just(asked)
    }
  }

  // The title is the one that was given, and has only printable characters, white space and
  // invisible ones.
  claim before picture.draw(_, heading, _) {
    heading.bytes == system.raw_name_bytes(options.title) and every c in heading.chars {
      unicode.is_printable(c) or c.is_space() or unicode.is_default_ignorable(c)
    }
  }

  // 5. Reporting

  // The report is given just the words that the drawn puzzle gives away.
  claim before Report.text(report) {
    any read_saying(_) returned said {
      any picture.draw(drawn, _, _) returned _ {
        report.given_away
          == said.words
            .filter(word => giveaways.is_given_away_spec(drawn, word))
            .map(word => word.text())
      }
    }
  }

  if options.out is some(out) { protect_word_list(options.words.path(), out.path()) }
  title = read_printable("the title", options.title)
  quote = read_saying(options.saying)
  shown = read_shown(quote, options.show)
  lexicon = read_lexicon(quote, options.words.path())

  comparison = widths.compare(quote, shown, lexicon, allowed_widths(options, quote))
  chosen = comparison.chosen().puzzle

  request = hints.Request { first_letters: options.first_letters, more: options.hints }
  hinted = hints.add(chosen, quote.words, request)
  proof readings.filling_keeps_one_solution(quote, lexicon, chosen, hinted.puzzle)
  proof readings.saying_is_a_solution(quote, lexicon, hinted.puzzle)

  save_or_print(picture.draw(hinted.puzzle, title, quote.text), options.out)

  given_away = giveaways.given_away_words(hinted.puzzle, quote.words)
  report = Report {
    words: quote.words,
    unlisted: lexicon.unlisted,
    shown,
    request,
    has_table: options.compare,
    comparison,
    hinted,
    given_away,
  }

  io.print_error(report.text())
}

// Prints the message on standard error, with any control characters escaped, and returns the code.
fn report_error(exit_code: u8, message: Str) -> u8 {
  io.report(exit_code, "dropquote: {system.unquoted_line(message)}")
}

fn main() -> u8 {
  options = cli.read<Options>("dropquote") catch e { return cli.report(e) }
  run(options) catch failure {
    return match failure {
      :bad_saying(message) => report_error(1, message)
      :bad_input(message) => report_error(2, message)
      :write_failed(message) => report_error(3, message)
    }
  }

  0
}
