# Notes

## Open questions
None.

## Rules that must always hold
1. Each column's pool holds exactly the letters missing from that column, including repeats.
2. Each pool is in alphabetical order, so its order says nothing about the rows.
3. The answer has the saying's words and punctuation, and so does the solved grid.
4. A reader who fills the grid with words from the list can only arrive at the saying.
5. A starter letter is only filled in where the puzzle needs it, or where a search was cut short
   before it could tell. That's judged with the shown words in, and before any hints.
6. A width that gives away whole words is never chosen over a compared one that gives away fewer.
   That too is judged with the shown words in, and before any hints.
7. Whichever apostrophe is typed between two letters, in the saying, the list or `--show`, the puzzle
   has the same width, pools, starters and report.
8. A saying of more than 500 squares is refused before any search.
9. A refused run prints no SVG, and neither makes nor changes the `--out` file.
10. A hint never gives away a word: every word that the puzzle gives away with hints, it also gives
    away without them. The letters of `--first-letters` are hints, here and in the other rules.
11. The puzzle with one more hint has the same width, and every letter filled in that it had before.
12. Rules 1 and 4 hold with shown words and hints too.
13. The copy with first letters has the same grid as the copy with no hints, and every letter that's
    filled in there.
14. The report names every word that the picture gives away.
15. A `--max-width` alone, at or above the default's widest, never picks a width that gives away more
    words than the default's choice. That's judged as rule 6 is.
16. Every word that any `--show` asks for is filled in, or the run is refused.

## Other rules
- The best width gives away the fewest words. After that, we prefer fewer free letters, then fewer
  competing readings, then a grid of about four rows.
- A word is given away if its letters are all free, or if it's all in one row and lines up. A letter
  is free if it's a starter or a hint, or if its pool offers no other. A word lines up if all its
  letters, or just those of its empty squares, are three or more and stand at one level in their
  pools. One that runs on to the next row isn't counted when it lines up.
- A word of the saying that the list lacks still counts as a word, and is named in case it's a typo.
- Words run on from one row to the next, and a space keeps its dark square even at a row's edge.
- README.md says which widths are compared. No others are tried, even when each of those gives a word
  away.
- A width beyond the saying's length is refused, except as `--max-width`.
- If every compared width gives away a word, the best is still used. The report names the words that
  this puzzle gives away, and doesn't say that no other could hide them.
- The grid is in capitals, and the answer keeps the case that was typed. Any run of white space is
  one space, and invisible characters take no square. A control character is refused.
- A title is refused for any character that a saying would be. It may be empty, or have line breaks
  and tabs. A form feed or a vertical tab in it acts as a space, everywhere in the SVG.
- An emoji, for the room that it's allowed, is anything that Unicode lists as one, even a bare ❤ or ©.
  A digit, # or * only counts with an emoji selector or a keycap. Joined emoji each get their room.
- A saying or a title that isn't UTF-8 is refused in those words, however it was given.
- A ligature such as ﬁ takes a square for each of its capitals, but ß keeps one, in either case.
- İ is the letter I, so a dot above an I or an i is dropped, and any other accent on it is kept.
- Digits and symbols are printed in place, like punctuation, and so is an accent with no letter.
  Unicode says what's a letter, so the º of 350º goes in a pool.
- Between two letters, each of ' ’ ʼ ‘ ´ and ` is an apostrophe, and part of its word. Anywhere else
  it's punctuation. The grid and the answer keep the mark that was typed. A hyphen separates words.
  The word list is split into words in the same way, and its case is ignored.
- Pools are in the English alphabet's order, whatever the language. An accented letter differs from
  the plain one, and follows it. Letters with no plain form, such as Æ, ß and Ł, come after Z, in
  the order of their Unicode numbers. The grid always runs from left to right.
- Counting stops at 1,000 readings, or after a fixed amount of work, so the same input always gives
  the same puzzle. A count that was cut short is shown as `12+`, or as `unknown` if it found none.
- Starters are chosen one at a time, avoiding any that would give away a word while another will do.
  So they aren't always the fewest possible, and can give away a word that others would have hidden.
- `--show` is split into words as the list is, and each is filled in wherever it's a whole word of
  the saying. Readings, starters and widths are worked out for the puzzle that has them.
- A shown word is a known word. It's never counted as given away or named as not in the list, and its
  letters are neither starters nor free letters. Other words are judged by the pools that are left.
- `--show` is refused, with exit code 2, if it has no word, has anything that a title is refused for,
  has words that aren't in the saying, or would show every word. All the missing words are named.
- Hints go in last, and change neither the width, the starters, the report's first line nor the
  `--compare` table. "This puzzle gives away:" speaks of the finished picture, so it can name fewer
  words than the table, if a hint breaks up a word that could be read across the pools.
- `--first-letters` fills in each word's first square if it's empty, even if its pool offers no other
  letter. These are the first hints to go in. A repeated word is two words, here and for `--hints`.
- If all the first letters together would give away a word that wasn't before, they're tried one at
  a time in the saying's order, and any that would give one away is passed over. Those are tried
  again, in the same order, until no more can go in, since a later letter can break up a word.
- A square can take one of `--hints` if it's empty, its pool offers more than one different letter,
  and filling it in leaves no word given away that wasn't before the first hint or first letter.
- Each goes in the first such square of the word with the fewest letters filled in, counting starters
  and first letters. Ties go to the word with the most letters, and then to the earliest. When no
  square can take one, the puzzle is made with those placed. A `--hints` of 2^63 or more is refused.
- With `--first-letters`, the report adds "First letters: 5.", for the squares that it filled in, even
  if there are none. With `--hints`, it then adds "Hints: 2 of 9.", which doesn't count those.
- With either of those or `--show`, the report ends with a "Filled in:" line, which has the saying's
  words with `_` for each empty square, and straight apostrophes.
- Several `--show` options act as one that has all their words, refusals included, but each has to
  have a word. If any other option is given twice, the last one counts.
- Everything but the SVG goes to standard error. `--out` never overwrites the word list.
