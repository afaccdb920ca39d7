# Notes

## Open questions
- **What makes one width better than another?** The spec only says that giving away whole words is
  worse. After that, we prefer fewer free letters, then fewer competing readings, then a grid of
  about four rows.
- **What gives a word away?** We count a word whose letters are all free, and a word of three or
  more letters that can be read straight across the pools. A letter is free if it's a starter, or if
  its pool offers no other letter. A word of two letters, or one that runs on to the next row, isn't
  counted when it lines up in the pools.
- **What if the word list lacks a word of the saying?** Names and family words often won't be in it.
  We treat them as words, and say which they were, in case one is a typo.
- **How hard should we try to hide every word?** Starters are chosen one at a time, so a width can
  give away a word that other starters would have hidden. With examples/words.txt, "A place for
  everything, and everything in its place." does so at `--width 18`. Searching all sets of starters
  would avoid that, but take longer. Nor do we look past the usual widths when each gives one away.
- **Whose alphabet?** We sort by Unicode's numbers, with accents split off. That suits English, but
  Polish Ł comes after Z, and Ukrainian Є, І and Ї come before А. The alternative is an option that
  names the language.
- **Should a form feed or a vertical tab in a title be drawn as a space?** A saying takes them as
  white space, so a title isn't refused for them. But SVG can't hold either, so each is drawn as a
  placeholder, with no warning. We leave that, because other inputs have to keep their pictures.

## Rules that must always hold
1. Each column's pool holds exactly the letters missing from that column, including repeats.
2. Each pool is in alphabetical order, so its order says nothing about the rows.
3. The answer has the saying's words and punctuation, and so does the solved grid.
4. A reader who fills the grid with words from the list can only arrive at the saying.
5. A starter letter is only filled in where the puzzle needs it, or where a search was cut short
   before it could tell.
6. A width that gives away whole words is never chosen over a compared one that gives away fewer.
7. Whichever apostrophe is typed between two letters, in the saying or the list, the puzzle has the
   same width, pools, starters and report.
8. A saying of more than 500 squares is refused before any search.
9. A refused run prints no SVG, and neither makes nor changes the `--out` file.

## Other rules
- Words run on from one row to the next, and a space keeps its dark square even at a row's edge.
- The widths that are compared by default make two to six rows, and are at most 28 columns. A long
  saying gets widths 23 to 28, however many rows that makes, and a very short one starts at 2.
- A width beyond the saying's length is refused, except as `--max-width`.
- If every compared width gives away a word, the best is still used. The report names the words that
  this puzzle gives away, and doesn't say that no other could hide them.
- The grid is in capitals, and the answer keeps the case that was typed. Any run of white space is
  one space, and invisible characters take no square. A control character is refused.
- A title is refused for any character that a saying would be. It may be empty, or have line breaks
  and tabs.
- A saying or a title that isn't UTF-8 is refused in those words, however it was given.
- A ligature such as ﬁ takes a square for each of its capitals, but ß keeps one, in either case.
- Digits and symbols are printed in place, like punctuation, and so is an accent with no letter.
  Unicode says what's a letter, so the º of 350º goes in a pool.
- Between two letters, each of ' ’ ʼ ‘ ´ and ` is an apostrophe, and part of its word. Anywhere else
  it's punctuation. The grid and the answer keep the mark that was typed. A hyphen separates words.
  The word list is split into words in the same way, and its case is ignored.
- An accented letter differs from the plain one, and follows it in a pool. Letters with no plain
  form, such as Æ and ß, come after Z. The grid always runs from left to right.
- Counting stops at 1,000 readings, or after a fixed amount of work, so the same input always gives
  the same puzzle. A count that was cut short is shown as `12+`, or as `unknown` if it found none.
- Starters are chosen one at a time, avoiding any that would give away a word while another will do.
  So they aren't always the fewest possible.
- Everything but the SVG goes to standard error. `--out` never overwrites the word list.
