// These tests run the real main on a simulated machine.
import shlex
import server/scenarios { CommandResult, read_file, run_command, write_file }
import ./helpers { Apostrophe, LetterI, Pieces, typed_from, word_list_without }

// ---- What the tests share ----

// The file "words" starts out with this list.
const word_list = "a\nbe\ncat\ncot\ndag\ndog\nkind\n"

// Sayings that several tests use, quoted for the command line, and their word lists.
const dear = "\"You won't, dear.\""
const dear_words = "you\nwon't\ndon't\ndear\nwear\n"
const hands = "'Many hands make light work.'"
const hands_words = "many\nhands\nmake\nlight\nwork\n"
const least = "'Least said, soonest mended.'"
const least_words = "least\nsaid\nsoonest\nmended\n"
const scissors = "'Never lend Zelda your good scissors.'"
const scissors_words = "never\nlend\nyour\ngood\nscissors\n"
const stitch = "'A stitch in time saves nine.'"
const stitch_words = "a\nstitch\nin\ntime\nsaves\nnine\n"

const turkish_words = "iyi\ndost\nkara\ngünde\nbelli\nolur\n"
const example_words: [u8] = embed "../examples/words.txt"

// This is how the program is handed the byte E9 when it isn't part of a character.
const stray_byte = system.decode_file_name([0xe9])

fn with_tool(scene: fn()) {
  scenarios.run(main, autostart: false, files: [("words", word_list)], scene)
}

// Returns the lines of the report, for a run that succeeds with this word list.
fn report_of(arguments: Str, listed: [u8], input: Str = "") -> List<Text> {
  write_file("words", listed)
  made = run_command("{arguments} -w words -o p.svg", input)
  expect made.exit_code == 0 and made.stdout == "" and made.stderr.ends_with("\n")
  made.stderr.trim_suffix("\n").split('\n').map(line => Text(line))
}

// Returns the picture that `report_of` last saved.
fn saved_picture() -> Text { read_file("p.svg") else panic("expected a picture") }

fn refusal(exit_code: Int, message: Str) -> CommandResult {
  CommandResult { exit_code, stderr: "dropquote: {message}\n" }
}

// Tries the command with its picture printed, saved to a new file and saved over an old one.
fn expect_refused(arguments: Str, expected: CommandResult, input: Str = "") {
  write_file("old.svg", "last month's puzzle")
  for out in ["", "-o new.svg", "-o old.svg"] {
    expect run_command("{arguments} {out}", input) == expected
  }

  expect read_file("new.svg") is none and read_file("old.svg") == "last month's puzzle"
}

// ---- Input, output and options ----

test "the saying comes from an argument or standard input, and is printed or saved" with scenarios {
  with_tool(() => {
    printed = run_command("'Be kind.' -w words")
    expect printed.exit_code == 0 and printed.stdout.contains(">Be kind.</text>")
    expect run_command("-w words", input: "Be\nkind.\n") == printed
    expect run_command("'Be kind.' -w words -o a.svg") == CommandResult { ..printed, stdout: "" }
    expect read_file("a.svg") == printed.stdout
  })
}

const dont_fret_picture: [u8] = embed "golden/dont_fret.svg"

test "a whole picture is as it should be, byte for byte" with scenarios {
  with_tool(() => {
    write_file("words", "don't\nfret\n")
    made = run_command(
      "-w words --width 6 --show zoë --hints 1 --title 'Gran\u{c}& Co'",
      input: "Don't  fret,\nZoë!\n",
    )
    expect made.exit_code == 0 and made.stdout.bytes == dont_fret_picture
    expect made.stderr.lines() == [
      "Width 6, 3 rows. Competing readings: 0. Starter letters: 0.",
      "Hints: 1 of 1.",
      "Filled in: D__'_ ____ ZOË",
    ]
  })
}

test "the word list has to have words, and is never overwritten" with scenarios {
  with_tool(() => {
    write_file("empty", "\n")
    expect run_command("Hi -w empty") == refusal(2, "the word list has no words")
    expect run_command("Hi -w lost") == refusal(2, "\"lost\": no such file or folder")
    expect run_command("'Be kind.' -w words -o ./words")
      == refusal(2, "--out would overwrite the word list")
    expect read_file("words") == word_list
  })
}

test "a wrong option exits with 2, and a failed save with 3" with scenarios {
  with_tool(() => {
    expect run_command("Hi").exit_code == 2
    expect run_command("Hi -w words --width 0").exit_code == 2
    expect run_command("Hi -w words --width 1 --max-width 2").exit_code == 2
    expect run_command("Hi -w words --min-width 2 --max-width 1").exit_code == 2
    expect run_command("'Be kind.' -w words -o missing/p.svg")
      == refusal(3, "the puzzle couldn't be written: \"missing/p.svg\": no such file or folder")
  })
}

test "an argument that isn't UTF-8 is refused in those words" with scenarios {
  with_tool(() => {
    expect_refused("'Caf{stray_byte} au lait' -w words", refusal(1, "the saying isn't UTF-8"))
    expect_refused("Hi -w words --title Caf{stray_byte}", refusal(2, "the title isn't UTF-8"))
  })
}

test "if any option but --show is given twice, the last one counts" with scenarios {
  last = "'cat dog' -w words --width 4 --title Pets --hints 0"
  with_tool(() => {
    expect run_command("-w lost --width 2 --title Farm --hints 3 {last}") == run_command(last)
  })
}

// ---- The saying ----

test "a saying that can't make a puzzle is refused" with scenarios {
  with_tool(() => {
    for digits in ["1 2 3", "1 + 1 = 2"] {
      expect run_command("'{digits}' -w words") == refusal(1, "the saying has no letters")
    }

    expect run_command("-w words", input: [0xff]) == refusal(1, "the saying isn't UTF-8")
    expect run_command("-w words", input: "a\u{1}")
      == refusal(1, "the saying has a character that can't be printed: U+0001")
    expect run_command("Hi -w words --width 3")
      == refusal(1, "the saying is too short for that width: it has 2 squares")
    expect run_command("'Be kind.' --min-width 9 -w words")
      == refusal(1, "the saying is too short for that width: it has 8 squares")
  })
}

test "a saying of more than 500 squares is refused" with scenarios {
  with_tool(() => {
    write_file("words", "a\nab\n")
    expect_refused(
      "-w words",
      refusal(1, "the saying is too long: it has 501 squares, and the limit is 500"),
      input: "ab ".repeat(166) + "ab.\n",
    )
  })
}

test "a saying of just 500 squares is allowed, however much white space it has" with scenarios {
  typed = "  ab".repeat(6) + " ab".repeat(160) + " a.\n"
  with_tool(() => {
    expect report_of("--width 25", "a\nab\n", input: typed)[0].starts_with("Width 25, 20 rows.")
  })
}

// ---- Apostrophes and the letter I ----

test "an odd apostrophe doesn't hide a competing reading" with scenarios {
  report: List<Text> = ["Width 7, 3 rows. Competing readings: 1. Starter letters: 1."]
  with_tool(() => {
    expect report_of("'You won‘t, dear.' --width 7", dear_words) == report
    expect saved_picture().contains(">‘</text>")
    expect saved_picture().contains(">You won‘t, dear.</text>")

    expect report_of("{dear} --width 7", "you\nwon´t\ndon`t\ndear\nwear\n") == report
  })
}

test "an odd apostrophe is punctuation unless it's between letters" with scenarios {
  with_tool(() => {
    expect report_of("'‘Tis the dogs´ day, isn`t it?'", "the\nday\nit\n").last()
      == "Not in the word list: TIS DOGS ISN'T"
  })
}

// Returns the report, and the picture as far as its answer, with straight apostrophes in the grid.
fn made_with(typed: Str, listed: Str, in_saying: Apostrophe, in_list: Apostrophe) -> (Text, Text) {
  write_file("words", listed.replace("'", in_list.typed))
  made = run_command("-w words --compare", input: typed.replace("'", in_saying.typed))
  expect made.exit_code == 0
  var drawn = Text(made.stdout.cut_text("<line ").0)
  for mark in Apostrophe.all {
    // An odd apostrophe keeps a joiner that follows it, as other punctuation does.
    for joiner in ["", "\u{200d}"] { drawn = drawn.replace(">{mark.typed}{joiner}<", ">&#39;<") }
  }

  (made.stderr, drawn)
}

test "the puzzle and its report are the same whichever apostrophes are typed" (
  pieces: Pieces,
  omitted: u64,
  in_saying: Apostrophe,
  in_list: Apostrophe,
) with scenarios {
  typed = "a'b " + typed_from(pieces)
  listed = word_list_without(omitted).join("\n")
  with_tool(() => {
    expect made_with(typed, listed, in_saying, in_list)
      == made_with(typed, listed, :straight, :straight)
  })
}

test "İ is a capital of i" with scenarios {
  with_tool(() => {
    expect report_of("'İyi dost kara günde belli olur.' --show iyi", turkish_words) == [
      "Width 8, 4 rows. Competing readings: 0. Starter letters: 0.",
      "Filled in: IYI ____ ____ _____ _____ ____",
    ]
  })
}

test "only the answer shows how an I was typed in the saying, the list or --show" (
  in_saying: LetterI,
  in_list: LetterI,
  in_show: LetterI,
) with scenarios {
  plain = "iyi dost kara günde belli olur."
  typed = plain.replace("i", in_saying.typed)
  with_tool(() => {
    write_file("plain", turkish_words)
    write_file("words", turkish_words.replace("i", in_list.typed))
    expected = run_command("'{plain}' -w plain --show iyi --compare")
    expect run_command("'{typed}' -w words --show {in_show.typed}yi --compare")
      == CommandResult { ..expected, stdout: expected.stdout.replace(plain, typed) }
  })
}

// ---- The title ----

test "a title that can't be printed is refused" with scenarios {
  with_tool(() => {
    write_file("words", dear_words)
    expect_refused(
      "{dear} -w words --title 'Gran\u{7}ma'",
      refusal(2, "the title has a character that can't be printed: U+0007"),
    )
  })
}

test "a title is refused for just the characters that a saying is" (first: Char, last: Char)
    with scenarios {
  text = "a{first}b{last}"
  with_tool(() => {
    as_saying = run_command(shlex.join(["-w", "words", text]))
    as_title = run_command(shlex.join(["Hi", "-w", "words", "--title", text]))
    if as_saying.exit_code == 0 {
      expect as_title.exit_code == 0
    } else {
      expect as_title
        == CommandResult { exit_code: 2, stderr: as_saying.stderr.replace("saying", "title") }
    }
  })
}

test "a title may be empty, or have line breaks and tabs" with scenarios {
  title = each("", "Grandma\nSays", "Grandma\tSays")
  with_tool(() => {
    made = run_command("Hi -w words --title '{title}'")
    expect made.exit_code == 0 and made.stdout.contains("<title>{title}</title>")
  })
}

test "a form feed or a vertical tab in a title acts as a space" with scenarios {
  // The long title would widen the page if it were measured as one word.
  spaced = each("Grandma Says", " Grandma  Says ", "Grandma ".repeat(12))
  title = spaced.replace(" ", each("\u{b}", "\u{c}"))
  with_tool(() => {
    made = run_command("Hi -w words --title '{title}'")
    expect made.exit_code == 0 and made == run_command("Hi -w words --title '{spaced}'")
  })
}

test "a title with emoji leaves the puzzle as it is" with scenarios {
  hearts = "❤️".repeat(8)
  with_tool(() => {
    expect report_of("{hands} --title '{hearts} Gran {hearts}'", hands_words)
      == ["Width 7, 4 rows. Competing readings: 0. Starter letters: 0."]
    expect saved_picture().contains(">{hearts} Gran</text>")
  })
}

// ---- Widths ----

test "widths are compared, and the best is the one that's drawn" with scenarios {
  with_tool(() => {
    compared = run_command("'Cat, dog' -w words --min-width 4 --max-width 8 --compare")
    expect compared.stderr == """
      width  rows  competing  starters  free letters  words given away
        * 4     2          0         0             2  -
          5     2          3         2             4  -
          6     2          0         0             2  -
          7     2          0         0             4  -
          8     1          0         0             6  CAT DOG

      Width 4, 2 rows. Competing readings: 0. Starter letters: 0.

      """
    expect compared.stdout == run_command("'Cat, dog' -w words --width 4").stdout
  })
}

test "a --max-width above the default widths still compares them" with scenarios {
  typed = "Least said, soonest mended. A stitch in time saves nine. Waste not, want not. "
    + "A place for everything, and everything in its place. Never go to bed angry."
  with_tool(() => {
    expect report_of("'{typed}' " + each("", "--max-width 30"), listed: typed)
      == ["Width 24, 7 rows. Competing readings: 0. Starter letters: 0."]
  })
}

test "a --max-width below the default widest starts lower, to compare six" with scenarios {
  with_tool(() => {
    expect report_of("{least} --max-width 8 --hints 0 --compare", least_words) == [
      "width  rows  competing  starters  free letters  words given away",
      "    3     9          0         0             0  -",
      "    4     7          0         0             0  -",
      "    5     6          0         0             0  -",
      "  * 6     5          0         0             0  -",
      "    7     4          0         0             1  -",
      "    8     4          0         0             1  -",
      "",
      "Width 6, 5 rows. Competing readings: 0. Starter letters: 0.",
      "Hints: 0 of 0.",
      "Filled in: _____ ____ _______ ______",
    ]
  })
}

test "a --min-width at the widest of the default widths compares six" with scenarios {
  with_tool(() => {
    expect report_of("{least} --min-width 14 --compare", least_words) == [
      "width  rows  competing  starters  free letters  words given away",
      "   14     2          0         0            10  LEAST",
      " * 15     2          0         0             8  -",
      "   16     2          0         0             8  -",
      "   17     2          0         0             8  -",
      "   18     2          0         0            10  -",
      "   19     2          0         0            12  SAID SOONEST",
      "",
      "Width 15, 2 rows. Competing readings: 0. Starter letters: 0.",
    ]
  })
}

// ---- Starters and the report ----

test "starters are drawn and reported" with scenarios {
  with_tool(() => {
    expect report_of("'cat dog' --width 4 --title Pets", word_list)
      == ["Width 4, 2 rows. Competing readings: 3. Starter letters: 2."]
    for drawn in ["\"#a3402a\">C</text>", "\"#a3402a\">A</text>", ">Pets</text>"] {
      expect saved_picture().contains(drawn)
    }
  })
}

test "the count of competing readings stops at 1,000" with scenarios {
  with_tool(() => {
    expect report_of("'ab cd ef gh ij kl mn' --width 3", "ab\n")[0]
      .starts_with("Width 3, 7 rows. Competing readings: 1000+.")
  })
}

test "the maker hears of words that are given away or unlisted" with scenarios {
  with_tool(() => {
    expect report_of("Zelda --width 5", word_list) == [
      "Width 5, 1 row. Competing readings: 0. Starter letters: 0.",
      "This puzzle gives away: ZELDA",
      "Not in the word list: ZELDA",
    ]
  })
}

test "words that are given away are only said to be so in this puzzle" with scenarios {
  with_tool(() => {
    // Another starter would hide every word at this width.
    place = "'A place for everything, and everything in its place.' --width 18"
    expect report_of(place, example_words)[1] == "This puzzle gives away: ITS"

    expect report_of("'Cat, dog' --width 8", "cat\ndog\n") == [
      "Width 8, 1 row. Competing readings: 0. Starter letters: 0.",
      "This puzzle gives away: CAT DOG",
    ]
  })
}

test "a report with every kind of line has them in order" with scenarios {
  pair = "'Never lend Zelda a pair of your good scissors.'"
  options = "--min-width 17 --max-width 18 --show Zelda --first-letters --hints 2 --compare"
  with_tool(() => {
    expect report_of("{pair} {options}", "never\nlend\na\npair\nof\nyour\ngood\n") == [
      "width  rows  competing  starters  free letters  words given away",
      " * 17     3          0         0             5  YOUR",
      "   18     3          0         0             8  YOUR GOOD",
      "",
      "Width 17, 3 rows. Competing readings: 0. Starter letters: 0.",
      "This puzzle gives away: YOUR",
      "Not in the word list: SCISSORS",
      "First letters: 5.",
      "Hints: 2 of 2.",
      "Filled in: N____ L___ ZELDA _ P___ _F Y___ G___ _C______",
    ]
  })
}

// ---- --show ----

test "shown words are filled in, and aren't reported as given away or unlisted" with scenarios {
  with_tool(() => {
    expect report_of("{scissors} --show zelda", scissors_words) == [
      "Width 6, 6 rows. Competing readings: 0. Starter letters: 0.",
      "Filled in: _____ ____ ZELDA ____ ____ ________",
    ]
    expect report_of("{dear} --width 7 --show WON‘T", dear_words) == [
      "Width 7, 3 rows. Competing readings: 0. Starter letters: 0.",
      "This puzzle gives away: YOU",
      "Filled in: ___ WON'T ____",
    ]

    cake = "\"Mary-Jane takes Mary's cake to Mary.\""
    expect report_of("{cake} --width 16 --show mary-jane", "takes\ncake\nto\n") == [
      "Width 16, 3 rows. Competing readings: 0. Starter letters: 0.",
      "This puzzle gives away: MARY'S",
      "Not in the word list: MARY'S",
      "Filled in: MARY JANE _____ ____'_ ____ __ MARY",
    ]
  })
}

test "widths are compared with the shown words in" with scenarios {
  command = "{scissors} --min-width 8 --max-width 9 --compare"
  with_tool(() => {
    expect report_of("{command} --show zelda", scissors_words)[..3] == [
      "width  rows  competing  starters  free letters  words given away",
      "    8     5          1         1             2  -",
      "  * 9     4          0         0             2  -",
    ]
    expect report_of("{command} --show good", scissors_words)[1]
      == "    8     5          0         0             0  -"
  })
}

test "words that can't be shown are refused" with scenarios {
  with_tool(() => {
    expect_refused(
      "\"Never borrow Zelda's good scissors.\" --show 'good Zelda' -w words",
      refusal(2, "--show asks for what isn't in the saying: ZELDA"),
    )

    show = "'Waste not, want not.' -w words --show"
    expect_refused(
      "{show} 'want, not, waste'",
      refusal(2, "--show would fill in every word of the saying"),
    )
    expect_refused("{show} ''", refusal(2, "--show has no words"))
    expect_refused(
      "{show} 'not\u{7}'",
      refusal(2, "--show has a character that can't be printed: U+0007"),
    )
    expect_refused("{show} not{stray_byte}", refusal(2, "--show isn't UTF-8"))
  })
}

test "a second --show adds to the first, and doesn't excuse it" with scenarios {
  with_tool(() => {
    expect report_of("{scissors} --show Zelda --show scissors", scissors_words) == [
      "Width 6, 6 rows. Competing readings: 0. Starter letters: 0.",
      "Filled in: _____ ____ ZELDA ____ ____ SCISSORS",
    ]
    expect_refused(
      "{scissors} --show Zebra --show scissors -w words",
      refusal(2, "--show asks for what isn't in the saying: ZEBRA"),
    )
  })
}

// What a --show may hold, for the saying "Don't go, Zoë".
table Asked   | typed: Str | has_word: Bool = true {
  first       | "don’t"
  second      | "GO,"
  third       | "zoë"
  two         | "zoë go"
  first_half  | "don"
  second_half | "'t"
  unprintable | "go\u{7}"
  empty       | ""         | false
  marks       | "7 ?"      | false
}

type FewAsked = List<Asked> where 1 <= it.size <= 4

test "several --show act as one with all their words, unless one has none" (asked: FewAsked)
    with scenarios {
  command = "\"Don't go, Zoë\" -w words"
  with_tool(() => {
    apart = asked.map(one => shlex.join(["--show", one.typed])).join(" ")
    together = shlex.join(["--show", asked.map(one => Text(one.typed)).join(" ")])
    expect run_command("{command} {apart}")
      == if asked.has(:unprintable) or asked.all(one => one.has_word) {
        run_command("{command} {together}")
      } else {
        refusal(2, "--show has no words")
      }
  })
}

// ---- --hints ----

test "hints are placed until there are enough, or no square can take one" with scenarios {
  with_tool(() => {
    expect report_of("{stitch} --hints 3", stitch_words) == [
      "Width 8, 4 rows. Competing readings: 0. Starter letters: 0.",
      "Hints: 3 of 3.",
      "Filled in: _ S_____ __ T___ S____ ____",
    ]
    expect report_of("{dear} --width 7 --hints 9", dear_words) == [
      "Width 7, 3 rows. Competing readings: 1. Starter letters: 1.",
      "Hints: 2 of 9.",
      "Filled in: Y__ W__'_ _E__",
    ]

    expect report_of("{scissors} --show Zelda --hints 6", scissors_words) == [
      "Width 6, 6 rows. Competing readings: 0. Starter letters: 0.",
      "Hints: 6 of 6.",
      "Filled in: N____ L___ ZELDA Y___ G___ SC______",
    ]
  })
}

test "the number of hints is a whole number from 0 up" with scenarios {
  with_tool(() => {
    plain = run_command("'cat dog' -w words --width 4")
    expect run_command("'cat dog' -w words --width 4 --hints 0")
      == CommandResult { ..plain, stderr: plain.stderr + "Hints: 0 of 0.\nFilled in: CA_ ___\n" }
    expect run_command("Hi -w words --hints {Int.max_value()}").exit_code == 0
    for wrong in ["-1", "1.5", "some"] {
      refused = run_command("Hi -w words --hints {wrong}")
      expect refused.exit_code == 2 and refused.stderr.contains("--hints")
    }
  })
}

test "the report names the words that are given away after the hints" with scenarios {
  with_tool(() => {
    // The pools read CAT over DOZY, until the hint takes out the D, and the C falls into its place.
    // That breaks up CAT, but leaves OZY in a line.
    expect report_of("'cat dozy' --width 4 --hints 1 --compare", "cat\ndozy\n")[1..] == [
      "  * 4     2          0         0             1  CAT DOZY",
      "",
      "Width 4, 2 rows. Competing readings: 0. Starter letters: 0.",
      "This puzzle gives away: DOZY",
      "Hints: 1 of 1.",
      "Filled in: ___ D___",
    ]
  })
}

test "hints change neither the comparison nor the report's first line" (
  pieces: Pieces,
  omitted: u64,
  wanted: u8,
) with scenarios {
  typed = "ab " + typed_from(pieces)
  command = "-w words --compare " + each("", "--show ab")
  hints = each("--hints {wanted}", "--first-letters", "--first-letters --hints {wanted}")
  with_tool(() => {
    write_file("words", word_list_without(omitted).join("\n"))
    plain = run_command(command, input: typed).stderr.lines()
    hinted = run_command("{command} {hints}", input: typed).stderr.lines()
    first_line =
      plain.find_where(line => line.starts_with("Width ")) else panic("expected a report")
    expect hinted[..first_line + 1] == plain[..first_line + 1]
  })
}

// ---- --first-letters ----

test "each word's first letter is filled in, even where its pool offers no other" with scenarios {
  with_tool(() => {
    expect report_of("{hands} --first-letters", hands_words) == [
      "Width 7, 4 rows. Competing readings: 0. Starter letters: 0.",
      "First letters: 5.",
      "Filled in: M___ H____ M___ L____ W___",
    ]

    eclairs = shlex.join(["\"Don't serve half-baked éclairs.\"", "--width", "7", "--first-letters"])
    expect report_of(eclairs, "don't\nserve\nhalf\nbaked\néclairs\n") == [
      "Width 7, 5 rows. Competing readings: 0. Starter letters: 0.",
      "First letters: 5.",
      "Filled in: D__'_ S____ H___ B____ É______",
    ]

    expect report_of("{least} --width 7 --first-letters", least_words) == [
      "Width 7, 4 rows. Competing readings: 0. Starter letters: 0.",
      "First letters: 4.",
      "Filled in: L____ S___ S______ M_____",
    ]
  })
}

test "first letters that are starters or shown aren't counted" with scenarios {
  with_tool(() => {
    expect report_of("{hands} --first-letters --width 5", hands_words + "lake\nmight\n") == [
      "Width 5, 6 rows. Competing readings: 1. Starter letters: 1.",
      "First letters: 3.",
      "Filled in: M___ H____ M___ L____ ____",
    ]

    borrow = "\"Never borrow Zelda's good scissors.\" --show \"Zelda's\" --first-letters"
    expect report_of(borrow, "never\nborrow\ngood\nscissors\n") == [
      "Width 10, 4 rows. Competing readings: 0. Starter letters: 0.",
      "First letters: 4.",
      "Filled in: N____ B_____ ZELDA'S G___ S_______",
    ]
  })
}

test "more hints follow the first letters, and are counted apart" with scenarios {
  with_tool(() => {
    expect report_of("{hands} --first-letters --hints 3", hands_words) == [
      "Width 7, 4 rows. Competing readings: 0. Starter letters: 0.",
      "First letters: 5.",
      "Hints: 3 of 3.",
      "Filled in: MA__ HA___ M___ LI___ W___",
    ]

    without_work = hands_words.replace("work\n", "")
    expect report_of("{hands} --first-letters --width 7 --hints 0", without_work)[1..4]
      == ["Not in the word list: WORK", "First letters: 5.", "Hints: 0 of 0."]
  })
}

test "widths are compared without the first letters" with scenarios {
  with_tool(() => {
    measure = "'Measure twice, cut once.' --min-width 5 --max-width 8 --first-letters --compare"
    expect report_of(measure, "measure\ntwice\ncut\nonce\n") == [
      "width  rows  competing  starters  free letters  words given away",
      "    5     5          0         0             0  -",
      "  * 6     4          0         0             0  -",
      "    7     4          0         0             0  -",
      "    8     3          0         0             3  ONCE",
      "",
      "Width 6, 4 rows. Competing readings: 0. Starter letters: 0.",
      "First letters: 4.",
      "Filled in: M______ T____ C__ O___",
    ]
  })
}

test "first letters give away no word, even if none can then go in" with scenarios {
  with_tool(() => {
    expect report_of("{stitch} --first-letters", stitch_words) == [
      "Width 8, 4 rows. Competing readings: 0. Starter letters: 0.",
      "First letters: 5.",
      "Filled in: _ S_____ I_ T___ S____ N___",
    ]
    expect report_of("Hi --first-letters --width 1", "hi\n")[1..]
      == ["First letters: 0.", "Filled in: __"]
  })
}

test "a first letter is left out if the rest of its word would line up in the pools"
    with scenarios {
  with_tool(() => {
    home = "'Home is where the heart is.' --first-letters"
    expect report_of(home, "home\nis\nwhere\nthe\nheart\n") == [
      "Width 7, 4 rows. Competing readings: 0. Starter letters: 0.",
      "First letters: 5.",
      "Filled in: H___ I_ _____ T__ H____ I_",
    ]
  })
}

test "a word that lines up in the pools is still reported once it has its first letter"
    with scenarios {
  with_tool(() => {
    waste = "'Waste not, want not.' --width 11 --first-letters"
    expect report_of(waste, "waste\nnot\nwant\n") == [
      "Width 11, 2 rows. Competing readings: 0. Starter letters: 0.",
      "This puzzle gives away: WASTE WANT",
      "First letters: 4.",
      "Filled in: W____ N__ W___ N__",
    ]
  })
}

test "--first-letters takes no value, and is in the help" with scenarios {
  with_tool(() => {
    expect run_command("--first-letters Hi -w words").exit_code == 0
    expect run_command("Hi -w words --first-letters=2").exit_code == 2
    expect run_command("--help").stdout
      .contains("--first-letters   fill in each word's first letter")
  })
}
