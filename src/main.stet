// The command: reads a saying, and prints or saves its drop-quote puzzle.
import cli
import io
import system
import ./picture
import ./puzzle { Puzzle, Width }
import ./saying { Saying, SayingError }

// Makes a drop-quote puzzle from a saying, and prints it as SVG.
data Options {
  saying: Text?,  // the saying, in quotes. Without it, standard input is read
  width: Width,  // the number of columns
  title: Text = "Letters Fallen From a Saying",  // the heading above the puzzle
  out: cli.File?,  // save the SVG here, and don't print it
}

Options is cli.Cli {
  saying as "SAYING", width as "--width N", out as "-o --out FILE"
}

// The ways that a run can fail. Each one holds the message for the user.
type Failure = bad_saying(Text) | read_failed(Text) | write_failed(Text)

fn read_saying(given: Text?) -> Saying {
  typed = given else read_input()
  Saying.parse(typed) catch e {
    fail Failure.bad_saying(match e {
      :no_letters => "the saying has no letters"
      :unprintable(c) => "the saying has a character that can't be printed: U+{Int(c).hex(4)}"
    })
  }
}

fn read_input() -> Text {
  input = io.read_stdin() catch e { fail Failure.read_failed("{e}") }
  input.into_text() else fail Failure.bad_saying("the saying isn't UTF-8")
}

fn run(options: Options) {
  quote = read_saying(options.saying)
  if options.width > quote.squares.size {
    fail Failure.bad_saying("the saying has too few squares for a width of {options.width}")
  }

  svg = picture.draw(Puzzle(quote.squares, options.width), options.title, quote.text)
  io.save_or_print(options.out?.path(), add => add(svg)) catch e {
    fail Failure.write_failed("the puzzle couldn't be written: {e}")
  }
}

// Prints the message on standard error, with any control characters escaped, and returns the code.
fn report_error(exit_code: u8, message: Str) -> u8 {
  io.report(exit_code, "dropquote: {system.unquoted_line(message)}")
}

fn main() -> u8 {
  options = cli.read<Options>("dropquote") catch e { return cli.report(e) }
  run(options) catch failure {
    return match failure {
      :bad_saying(message) => report_error(1, message)
      :read_failed(message) => report_error(2, message)
      :write_failed(message) => report_error(3, message)
    }
  }

  0
}
