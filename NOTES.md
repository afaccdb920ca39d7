# Notes

## Open questions
None.

## Rules that must always hold
They hold with shown words and hints too, and the letters of `--first-letters` count as hints.

1. Each column's pool holds exactly the letters missing from that column, including repeats.
2. Each pool is in alphabetical order, so its order says nothing about the rows.
3. The answer has the saying's words and punctuation, and so does the solved grid.
4. A reader who fills the grid with words from the list can only arrive at the saying.
5. A starter letter is only filled in where the puzzle needs it, or where a search was cut short
   before it could tell. That's judged with the shown words in, and before any hints.
6. A width that gives away whole words is never chosen over a compared one that gives away fewer.
   With `--max-width` alone, that includes each of the default's widths that it allows. This too is
   judged with the shown words in, and before any hints.
7. Whichever apostrophe is typed between two letters, in the saying, the list or `--show`, the puzzle
   has the same width, pools, starters and report.
8. A saying of more than 500 squares is refused before any search.
9. A refused run prints no SVG, and neither makes nor changes the `--out` file.
10. A hint never gives away a word: every word that the puzzle gives away with hints, it also gives
    away without any.
11. Hints keep the grid and its letters. A copy with first letters has the same width as the copy with
    no hints, and every letter that's filled in there. So does a copy with one more of `--hints`,
    beside the copy with one fewer.
12. The report names every word that the picture gives away.
13. Every word that any `--show` asks for is filled in, or the run is refused.

## Other rules
These are the ones that neither SPEC.md nor README.md gives.

### Text
- The grid is in capitals, and the answer keeps the case that was typed. Any run of white space is
  one space, and invisible characters take no square.
- A saying is refused if it has no letters, or has a control character. A saying or a title that
  isn't UTF-8 is refused in those words, however it was given.
- A ligature such as ﬁ takes a square for each of its capitals, but ß keeps one, in either case.
- Digits and symbols are printed in place, like punctuation, and so is an accent with no letter.
  Unicode says what's a letter, so the º of 350º goes in a pool.
- Between two letters, each of ' ’ ʼ ‘ ´ and ` is an apostrophe, and part of its word, even with an
  invisible character after it. Anywhere else it's punctuation. The grid and the answer keep the mark
  that was typed.
- The word list and `--show` are split into words as the saying is, and their case is ignored.

### The picture
- Words run on from one row to the next, and a space keeps its dark square even at a row's edge.
- In a pool, an accented letter differs from the plain one, and follows it. Letters with no plain
  form, such as Æ, ß and Ł, come after Z, in the order of their Unicode numbers.
- A title is refused for any character that a saying would be. It may be empty, or have line breaks
  and tabs. A form feed or a vertical tab in it acts as a space, everywhere in the SVG.
- An emoji, for the room that it's allowed, is anything that Unicode lists as one, even a bare ❤ or ©.
  A digit, # or * only counts with an emoji selector or a keycap. Joined emoji each get their room.

### Widths and starters
- A width beyond the saying's length is refused, except as `--max-width`.
- If every compared width gives away a word, the best is still used, and no others are tried.
- Counting stops at 1,000 readings, or after a fixed amount of work, so the same input always gives
  the same puzzle. A count that was cut short before it found any is printed as `unknown`.
- Starters are chosen one at a time, avoiding any that would give away a word while another will do.
  So they aren't always the fewest possible, and can give away a word that others would have hidden.

### Shown words
- A shown word is never named as not in the list. Other words are judged by the pools that are left.
- Several `--show` options act as one that has all their words, refusals included, but each has to
  have a word. One with anything that a title is refused for is refused too. If words aren't in the
  saying, they're all named.

### Hints
- A repeated word is two words, for `--first-letters` and for `--hints`.
- `--first-letters` fills in a word's first square even if its pool offers no other letter.
- If all the first letters together would give away a word that wasn't before, they're tried one at
  a time in the saying's order, and any that would give one away is passed over. Those are tried
  again, in the same order, until no more can go in, since a later letter can break up a word.
- A square can take one of `--hints` if it's empty, its pool offers more than one different letter,
  and filling it in leaves no word given away that wasn't before the first hint or first letter. So
  it may give away again a word that the first letters happened to hide.
- Each goes in the first such square of its word. Starters and first letters count among a word's
  filled-in letters, and ties go to the word with the most letters, and then to the earliest. When no
  square can take one, the puzzle is made with those placed. A `--hints` of 2^63 or more is refused.

### The report and the command line
- The report's first line and the `--compare` table are for the puzzle before any hints.
- "This puzzle gives away:" speaks of the finished picture, and doesn't say that no other puzzle could
  hide those words. It can name fewer than the table, if a hint breaks up a word that lined up.
- `--first-letters` adds its line even if it filled in none. `--hints` then adds its own, which
  doesn't count the first letters.
- With either of those or `--show`, the report ends with "Filled in:", which has straight apostrophes.
- If any option but `--show` is given twice, the last one counts.
- `--out` never overwrites the word list.
