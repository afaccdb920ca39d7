# Letters Fallen From a Saying

`dropquote` turns a saying into a drop-quote puzzle for a newsletter. It wraps the saying across a
grid, and lists each column's letters alphabetically in a pool above it, for readers to drop back
into the right rows. The puzzle is an SVG picture, with punctuation in place and the answer upside
down below.

## Making a puzzle
Build the program, and give it a saying and a list of the words that your readers know:

    stet build -o tmp/dropquote
    tmp/dropquote "A stitch in time saves nine." --words examples/words.txt -o tmp/nine.svg

This picks the best width, saves the puzzle as tmp/nine.svg, and prints a report:

    Width 8, 4 rows. Competing readings: 0. Starter letters: 0.

A **competing reading** is another way to drop the letters that also makes only known words, whether
or not it makes sense. If there are any, the program fills in **starter** letters until the saying is
the only reading left.

The word list is a UTF-8 file with a word on each line. examples/words.txt is a small one, and a
fuller list will catch more competing readings. A word of the saying that the list lacks still counts
as known, and the report names it in case it's a typo.

Without `-o` the SVG is printed, and without a saying it's read from standard input. `--title` sets
the heading:

    echo "Waste not, want not." | tmp/dropquote -w examples/words.txt --title "Grandma Says" > tmp/waste.svg

Everything but the SVG goes to standard error. The exit code is 1 for a saying that can't make a
puzzle, 2 for a wrong option, title or word list, and 3 if the puzzle couldn't be written.

## Giving readers a hand
`--show` fills in whole words, such as a name that a newcomer couldn't guess, and `--hints` fills in
up to that many more letters. They work alone or together:

    tmp/dropquote "Never lend Zelda your good scissors." -w examples/words.txt --show Zelda --hints 6 -o tmp/zelda.svg

The report then ends with the letters that are filled in:

    Width 6, 6 rows. Competing readings: 0. Starter letters: 0.
    Not in the word list: SCISSORS
    Hints: 6 of 6.
    Filled in: N____ L___ ZELDA Y___ G___ SC______

Shown words go in first, so they can change the width and the starters. Put several in one argument,
as in `--show "Zelda scissors"`, or repeat the option. Each has to be a whole word of the saying, and
at least one word has to be left to solve.

Hints go in last, so a children's copy with hints has the same grid as the adults' copy without.
Each goes to the word with the fewest letters filled in. None gives away a word, so there may be
fewer than you asked for.

`--first-letters` fills in the first letter of each word as a hint. DON'T is one word, and
HALF-BAKED is two:

    tmp/dropquote "A stitch in time saves nine." -w examples/words.txt --first-letters -o tmp/stitch.svg

The report says how many squares that filled in, not counting starters or shown words:

    Width 8, 4 rows. Competing readings: 0. Starter letters: 0.
    First letters: 5.
    Filled in: _ S_____ I_ T___ S____ N___

Like other hints, first letters keep the grid and never give away a word. That's why the A is still
empty here. A longer word also goes without its letter if taking that out of its pool would give
away some word. With `--hints N` as well, the first letters go in first, and up to N more follow.

## How the width is chosen
The program makes a puzzle at several widths, with any shown words in and before any hints.
`--compare` adds a table of them to the report:

    tmp/dropquote "A stitch in time saves nine." -w examples/words.txt --compare -o tmp/nine.svg

A star marks the one that was chosen:

    width  rows  competing  starters  free letters  words given away
        5     6          0         0             0  -
        6     5          0         0             0  -
        7     4          0         0             1  -
      * 8     4          0         0             0  -
        9     4          1         1             3  A
       10     3          0         0             2  -
       11     3          1         1             5  A TIME
       12     3          0         0             4  -
       13     3          1         1             8  IN
       14     2          0         0             4  -

    Width 8, 4 rows. Competing readings: 0. Starter letters: 0.

- A **free letter** is a starter, a hint, or a letter whose pool offers no other.
- A word is **given away** if all its letters are free, or if it's all in one row and lines up.
- A word **lines up** if all its letters, or just those of its empty squares, are three or more and
  stand level with each other in their pools. So W____ under a level H E R E gives away WHERE.
- A shown word isn't counted as given away, and its letters aren't counted as starters or as free.

The best width gives away the fewest words. Ties go to the fewest free letters, then the fewest
competing readings, then the grid that's nearest to four rows, and then the narrowest. A count of
readings that was cut short, such as `75+`, ranks after every finished count, whatever its number.

By default, the widest grid that's compared has two rows, or 28 columns if that's narrower. The
narrowest is the first that fits in six rows, lowered if need be to make six widths, but never
below 2. So 30 squares get widths 5 to 15, and a long saying gets 23 to 28. One or two squares get
just width 1. Three options change that:

| With | The widths that are compared |
|-|-|
| `--width N` | Just N. |
| `--min-width` and `--max-width` | All from the one to the other. |
| `--max-width N` alone | From the default's narrowest up to N. If N is below the default's widest, they start lower if need be, to make six widths. They still don't start below 2, unless N is 1. |
| `--min-width N` alone | From N up to the default's widest. If N is at or above that, the six from N upwards. |

The widths always stop at the saying's length in squares.

## Limits
- A saying can have up to 500 squares: its letters, its marks, and one for each gap between words.
- With a list of 400,000 words on four cores, a proverb takes under a second, and 500 squares take
  20 to 30 seconds. Hints add up to about 3 seconds to that, and comparing more widths takes longer.
- A long title or answer is wrapped at its spaces, and a long word widens the page. The fit is an
  estimate, since the viewer picks the font. Each emoji is allowed at least 1.3 times the font's size.
- The saying's language can't be known. So the pools are in the English alphabet's order, and the
  page runs from left to right, whatever the script.
- For the same reason, Turkish İ is the letter I, as i and ı are, even with its dot typed separately.
  That goes for the saying, the word list and `--show`. The grid, the pools and the report have I,
  with any other accent that it had, and the answer keeps what was typed.

## What's proved, and what's only tested
The proofs hold for any saying, word list and options, in a run that finishes. Those about the puzzle
start once the text has been split into squares and words, and end before the picture is drawn.

These things are **proved**:
- Each pool holds exactly the letters missing from its column, including repeats. It's sorted, so its
  order says nothing about the rows.
- The solved grid and the answer are both the saying.
- The saying is the only way to drop the letters so that every word is known.
- No compared width gives away fewer words than the chosen one, or as few words and fewer free
  letters. Each is judged with the starters that it got, and before any hints.
- The words of `--show` are filled in wherever they're whole words of the saying.
- Hints keep the chosen grid and its filled-in letters, and give away no new word. `--hints` adds no
  more than you asked for, and `--first-letters` only leaves out a letter that would give away a word.
- The words that the report is given to name as given away are just those of the finished puzzle.
- A run that refuses its saying, title, shown words or word list prints no SVG, and changes no file.

These things are **only tested**:
- A run finishes without a panic, and refuses nothing that it should accept.
- The options are read correctly, and text is split into the right squares and words, whatever its
  capitals, accents and apostrophes. The pools' order runs from A to Z.
- Competing readings are counted correctly, and no starter is needless unless a search was cut short.
  The proofs alone would allow a puzzle with every letter filled in.
- The right widths are compared, and the right one is drawn when they tie on words and free letters.
- Hints go in the right squares, and stop early only when no square can take one. Runs with and
  without hints choose the same width and starters.
- The picture is drawn and saved correctly, with room for its text, and the report is printed correctly.

`stet prove` checks the proofs, and with `--list-claims` it lists them all, including smaller ones
that aren't named here. `stet test --scripts` runs the tests. NOTES.md has the finer rules.
