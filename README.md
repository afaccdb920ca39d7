# Letters Fallen From a Saying

`dropquote` turns a saying into a drop-quote puzzle for a newsletter. It wraps the saying across a
grid, and lists each column's letters alphabetically above it, for readers to drop back into the
right rows. The puzzle is an SVG picture, with punctuation in place and the answer upside down below.
The pools are in the English alphabet's order, which may not be another language's, and the page is
laid out from left to right, whatever the script.

The saying's language can't be known, so Turkish İ is the letter I, as i and ı are, even with its dot
typed separately. That goes for the saying, the word list and `--show`, so words that differ only in
that dot are one word. The grid, the pools and the report have I, and the answer keeps what was typed.

## Making a puzzle

    stet build -o tmp/dropquote
    tmp/dropquote "A stitch in time saves nine." --words examples/words.txt --compare -o tmp/nine.svg

This saves the puzzle, and shows how the widths compared:

    width  rows  competing  starters  free letters  words given away
        5     6          0         0             0  -
        6     5          0         0             0  -
        7     4          0         0             1  -
      * 8     4          0         0             0  -
        9     4          1         1             3  A
       10     3          0         0             2  -
       11     3          1         1             5  A TIME
       12     3          0         0             4  -
       13     3          1         1             8  IN
       14     2          0         0             4  -

    Width 8, 4 rows. Competing readings: 0. Starter letters: 0.

Without `-o` the SVG is printed, and without a saying it's read from standard input:

    echo "Waste not, want not." | tmp/dropquote -w examples/words.txt --title "Grandma Says" > tmp/waste.svg

A saying can have up to 500 squares: its letters, its marks, and one for each gap between words.

The word list is a UTF-8 file with a word on each line. examples/words.txt is a small one, and a
fuller list will catch more competing readings. `--width` fixes the width, and `--min-width` and
`--max-width` bound those that are compared. The exit code is 1 for a saying that can't make a
puzzle, 2 for a wrong option, title or word list, and 3 if the puzzle couldn't be written.

A long title or answer is wrapped at its spaces, and a long word widens the page. The fit is an
estimate, since the viewer picks the font. Each emoji is allowed at least 1.3 times the font's size.

## Giving readers a hand
`--show` fills in whole words, such as a name that a newcomer couldn't guess, and `--hints` fills in
up to that many more letters. They work alone or together:

    tmp/dropquote "Never lend Zelda your good scissors." -w examples/words.txt --show Zelda --hints 6 -o tmp/zelda.svg

The report then ends with the letters that are filled in:

    Width 6, 6 rows. Competing readings: 0. Starter letters: 0.
    Not in the word list: SCISSORS
    Hints: 6 of 6.
    Filled in: N____ L___ ZELDA Y___ G___ SC______

Shown words go in first, so they can change the width and the starters. Put several in one argument,
as in `--show "Zelda scissors"`, or repeat the option. Each has to be a whole word of the saying, and
at least one word has to be left to solve.

Hints go in last, so a children's copy with hints has the same grid as the adults' copy without.
Each goes to the word with the fewest letters filled in. None gives away a word, so there may be
fewer than you asked for.

`--first-letters` fills in the first letter of each word as a hint. DON'T is one word, and
HALF-BAKED is two:

    tmp/dropquote "A stitch in time saves nine." -w examples/words.txt --first-letters -o tmp/stitch.svg

The report says how many squares that filled in, not counting starters or shown words:

    Width 8, 4 rows. Competing readings: 0. Starter letters: 0.
    First letters: 5.
    Filled in: _ S_____ I_ T___ S____ N___

Like other hints, first letters keep the grid and never give away a word. That's why the A is still
empty here. A longer word also goes without its letter if taking that out of its pool would give
away some word. With `--hints N` as well, the first letters go in first, and up to N more follow.

## How the width is chosen
By default, the widest grid that's compared has two rows, or 28 columns if that's narrower. The
narrowest is the first that fits in six rows, lowered if need be to make six widths, but never
below 2. So 30 squares get widths 5 to 15, and a long saying gets 23 to 28. One or two squares get
just width 1.

| With | The widths that are compared |
|-|-|
| `--width N` | Just N. |
| `--min-width` and `--max-width` | All from the one to the other. |
| `--max-width N` alone | From the default's narrowest up to N. If N is below the default's widest, they start lower if need be, to make six widths. They still don't start below 2, unless N is 1. |
| `--min-width N` alone | From N up to the default's widest. If N is at or above that, the six from N upwards. |

They always stop at the saying's length in squares.

Widths are compared with any shown words in, and before any hints. A shown word isn't counted as
given away, and its letters aren't counted as starters or as free.
- A **competing reading** is another way to drop the letters that also makes only known words,
  whether or not it makes sense. **Starters** are filled in until there are none.
- A **free letter** is a starter, or a letter whose pool offers no other.
- A word is **given away** if all its letters are free. So is one that's all in one row, if it has
  three or more letters and can be read straight across the pools, or has three or more empty squares
  whose letters can be. So W____ under a level H E R E gives away WHERE.

The best width gives away the fewest words. Ties go to the fewest free letters, then the fewest
competing readings, then the grid that's nearest to four rows, and then the narrowest. A count of
readings that was cut short, such as `75+`, ranks after every finished count, whatever its number.

With a list of 400,000 words on four cores, a proverb takes under a second, and 500 squares take
20 to 30 seconds. Hints add up to about 3 seconds to that.

## What's proved, and what's tested
The proofs hold for any saying, word list and options, in a run that finishes. Those about the puzzle
start once the text has been split into squares and words, and end before the picture is drawn.

**Proved** of the puzzle:
- Each column's pool holds exactly the letters missing from that column, including repeats.
- Each pool is sorted, so its order says nothing about which rows its letters belong in.
- The solved grid and the answer below it are both the saying.
- The saying is the only way to drop the letters so that every word is in the list or the saying.
  That holds even if a search was cut short.
- The saying has at most 500 squares.
- The title is the one that was given, and has only printable characters, white space and invisible
  ones.

**Proved** of the choice of width, before any hints or first letters:
- No width that was compared gives away fewer words than the chosen one, or as few words and fewer
  free letters. Each is judged with the starters that it got, though others might give away less.
- With `--max-width` alone, the same goes for each of the default's widths that it allows. So one at
  or above the default's widest never picks a width that gives away more words than the default does.
- Each width's starters, free letters and given-away words are counted correctly.
- Among widths that tie on words and free letters, a finished count of competing readings ranks
  ahead of a higher count, or one that was cut short. That the winner of such a tie is the one drawn
  is only tested.

**Proved** of shown words, first letters and hints:
- The words of every `--show` are filled in wherever they're whole words of the saying, and no others
  are shown. The saying has each of them, and at least one other word.
- First letters and hints keep the chosen width, and every letter that was filled in.
- Every word that's given away with them is also given away in the copy that has neither. First
  letters can happen to hide such a word, and `--hints` may then give it away again.
- The words that go into the report as given away are just those that the finished puzzle gives away.
  Printing them is only tested.
- `--first-letters` only fills in the first squares of words. It fills in all the empty ones if that
  gives away no new word. Otherwise, it leaves one empty only if filling it in too would give one
  away.
- `--hints` keeps any first letters, and adds no more letters than were asked for.
- One more hint keeps every letter that was filled in, given the same width and starters. That these
  stay the same from run to run, whatever the hints and first letters, is only tested.

It's also proved that a run which refuses its saying, title, shown words or word list prints no SVG,
and neither makes nor changes the `--out` file.

**Only tested:**
- That a run always finishes, without a panic.
- Turning typed text into the saying's squares and answer, with capitals, accents, white space and
  invisible characters. That includes which squares are letters to pool, which are printed in place,
  and that İ is I.
- Collecting each `--show` from the command line, and splitting those and the word list into words.
- That nothing is refused without a reason in NOTES.md, so a saying of just 500 squares is allowed.
- That the pools' order runs from A to Z, with É after E.
- That the puzzle and its report are the same whichever apostrophe is typed, and that an invisible
  character after an apostrophe makes no difference.
- That no starter could be left out, as long as no search is cut short, and the count of competing
  readings. Both are compared with a model that tries every drop, on sayings of up to 12 short
  pieces. The proofs alone would allow a puzzle with every letter filled in.
- Which squares `--hints` fills in, and that it stops early only when no square can take one. Both
  are compared with a model that tries every square. The proofs alone would allow it to add none.
- Which first letter is left out, when either of two could go in but not both.
- Which widths are compared, the ties after competing readings, and the report on standard error.
- Drawing and saving the picture, by reading the SVG back. Generated sayings for that have up to
  100 pieces, with accents, several kinds of apostrophe, hyphens, digits, starters, shown words,
  first letters and hints. The "Filled in:" line is compared with the picture, and for a saying of
  500 squares, so are the words that are given away.
- That every emoji has its room in the title and the answer.
- Drawing a form feed or a vertical tab in a title as a space.

`stet prove --list-claims` lists the claims. The longer proofs about the search are in src/proofs/.
