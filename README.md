# Letters Fallen From a Saying

`dropquote` turns a saying into a drop-quote puzzle for a newsletter. It wraps the saying across a
grid, and lists each column's letters alphabetically above it, for readers to drop back into the
right rows. The puzzle is an SVG picture, with punctuation in place and the answer upside down below.

## Making a puzzle

    stet build -o tmp/dropquote
    tmp/dropquote "A stitch in time saves nine." --words examples/words.txt --compare -o tmp/nine.svg

This saves the puzzle, and shows how the widths compared:

    width  rows  competing  starters  free letters  words given away
        5     6          0         0             0  -
        6     5          0         0             0  -
        7     4          0         0             1  -
      * 8     4          0         0             0  -
        9     4          1         1             3  A
       10     3          0         0             2  -
       11     3          1         1             5  A
       12     3          0         0             4  -
       13     3          1         1             8  IN
       14     2          0         0             4  -

    Width 8, 4 rows. Competing readings: 0. Starter letters: 0.

Without `-o` the SVG is printed, and without a saying it's read from standard input:

    echo "Waste not, want not." | tmp/dropquote -w examples/words.txt --title "Grandma Says" > tmp/waste.svg

The word list is a UTF-8 file with a word on each line. examples/words.txt is a small one, and a
fuller list will catch more competing readings. `--width` fixes the width, and `--min-width` and
`--max-width` bound those that are compared. The exit code is 1 for a saying that can't make a
puzzle, 2 for a wrong option or word list, and 3 if the puzzle couldn't be written.

## How the width is chosen
- A **competing reading** is another way to drop the letters that also makes only known words,
  whether or not it makes sense. **Starters** are filled in until there are none.
- A **free letter** is a starter, or a letter whose pool offers no other.
- A word is **given away** if all its letters are free, or if it has three or more and can be read
  straight across the pools.

The best width gives away the fewest words. Ties go to the fewest free letters, then the fewest
competing readings, then the grid that's nearest to four rows, and then the narrowest.

With a list of 400,000 words on four cores, a proverb takes under a second, 500 characters take
about 20 seconds, and 1,000 take a few minutes.

## What's proved, and what's tested
**Proved:**
- Each column's pool holds exactly the letters missing from that column, including repeats. Drawing
  the pools is only tested.
- No width that was compared gives away fewer words than the chosen one, or as few words and fewer
  free letters. Finding the given-away words and the free letters is only tested.

**Checked on every run:** starters are only accepted once a search has run to its end and found no
competing reading. That the search misses nothing is tested, against a model that tries every drop.

**Only tested:** the pools are alphabetical; the answer and the grid have the saying's words and
punctuation; and no starter could be left out, as long as no search is cut short. The picture is
tested by reading the SVG back.
