# Notes

## Open questions
- **Should a form feed or a vertical tab in a title be drawn as a space?** A saying takes them as
  white space, so a title isn't refused for them. But SVG can't hold either, so each is drawn as a
  placeholder, with no warning. We leave that, because other inputs have to keep their pictures.

## Rules that must always hold
1. Each column's pool holds exactly the letters missing from that column, including repeats.
2. Each pool is in alphabetical order, so its order says nothing about the rows.
3. The answer has the saying's words and punctuation, and so does the solved grid.
4. A reader who fills the grid with words from the list can only arrive at the saying.
5. A starter letter is only filled in where the puzzle needs it, or where a search was cut short
   before it could tell.
6. A width that gives away whole words is never chosen over a compared one that gives away fewer.
7. Whichever apostrophe is typed between two letters, in the saying or the list, the puzzle has the
   same width, pools, starters and report.
8. A saying of more than 500 squares is refused before any search.
9. A refused run prints no SVG, and neither makes nor changes the `--out` file.

## Other rules
- The best width gives away the fewest words. After that, we prefer fewer free letters, then fewer
  competing readings, then a grid of about four rows.
- A word is given away if its letters are all free, or if it has three or more and can be read
  straight across the pools. A letter is free if it's a starter, or if its pool offers no other. A
  word of two letters, or one that runs on to the next row, isn't counted when it lines up.
- A word of the saying that the list lacks still counts as a word, and is named in case it's a typo.
- Words run on from one row to the next, and a space keeps its dark square even at a row's edge.
- The widths that are compared by default make two to six rows, and are at most 28 columns. A long
  saying gets widths 23 to 28, however many rows that makes, and a very short one starts at 2. No
  others are tried, even when each of those gives a word away.
- A width beyond the saying's length is refused, except as `--max-width`.
- If every compared width gives away a word, the best is still used. The report names the words that
  this puzzle gives away, and doesn't say that no other could hide them.
- The grid is in capitals, and the answer keeps the case that was typed. Any run of white space is
  one space, and invisible characters take no square. A control character is refused.
- A title is refused for any character that a saying would be. It may be empty, or have line breaks
  and tabs.
- A saying or a title that isn't UTF-8 is refused in those words, however it was given.
- A ligature such as ﬁ takes a square for each of its capitals, but ß keeps one, in either case.
- Digits and symbols are printed in place, like punctuation, and so is an accent with no letter.
  Unicode says what's a letter, so the º of 350º goes in a pool.
- Between two letters, each of ' ’ ʼ ‘ ´ and ` is an apostrophe, and part of its word. Anywhere else
  it's punctuation. The grid and the answer keep the mark that was typed. A hyphen separates words.
  The word list is split into words in the same way, and its case is ignored.
- Pools are in the English alphabet's order, whatever the language. An accented letter differs from
  the plain one, and follows it. Letters with no plain form, such as Æ, ß and Ł, come after Z, in
  the order of their Unicode numbers. The grid always runs from left to right.
- Counting stops at 1,000 readings, or after a fixed amount of work, so the same input always gives
  the same puzzle. A count that was cut short is shown as `12+`, or as `unknown` if it found none.
- Starters are chosen one at a time, avoiding any that would give away a word while another will do.
  So they aren't always the fewest possible, and can give away a word that others would have hidden.
- Everything but the SVG goes to standard error. `--out` never overwrites the word list.
