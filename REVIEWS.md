# Reviews
The owner has since settled questions 1 to 10 below. NOTES.md and README.md have today's rules.

## 2027-01-07, after `--first-letters`
**No bug found.** These were tried on the built program:
- 6,000 random cases against a separate model, written from the tickets and NOTES.md. They mixed
  proverbs, made-up sayings with many ties, `--width`, `--show`, `--first-letters` and `--hints`. The
  grid, pools and answer were read back from the SVG. The model counted the readings, checked that
  each starter is needed, and placed the first letters and hints itself. Everything agreed.
- Odd text: one letter, apostrophes, digits, ligatures, emoji, markup, and invisible characters and
  spaces, in sayings and titles. Two pictures were looked at in a browser.
- Word lists with a byte-order mark, CR line ends, UTF-16 or a last character cut short, and from a
  pipe. `--out` on a full disk, a folder, a link, and the word list by a soft or a hard link. The
  program piped into itself.
- 491 squares with a list of 400,000 words, `--first-letters` and `--hints 999`, which took 33
  seconds. The same saying at widths 1, 8 and 250, with shorter lists.

### For the owner to decide
None of these clearly breaks a rule, but each could surprise a user. The examples use
examples/words.txt.

1. **Should `--first-letters` fill in every word's first letter?** This is the open question in
   NOTES.md. Of 33 ordinary sayings, 9 went without a first letter. In 7 that was only A or I, but in
   2 it was a longer word, and the report doesn't say why.
   - "A penny saved is a penny earned." gets 3 of 7: `_ P____ _____ I_ _ P____ ______`.
   - "Honesty is the best policy." gets `H______ I_ T__ B___ ______`. With `--hints 1` as well,
     POLICY becomes `__L___`, which is the hint in the middle of a word that the ticket complains of.
     Widths 5, 6, 8 and 9 take all five first letters, but the ticket says to keep the width.
2. **May `--hints` give away a word that the copy with just first letters hides?** "Waste not, want
   not." with `--width 11 --first-letters` gives away nothing. Adding `--hints 1` reports "This puzzle
   gives away: WASTE WANT". NOTES.md allows it, since the copy with neither option gives them away
   too. In those 33 sayings it only happened with a width that was fixed by hand.
3. **Should a `--max-width` above 28 still compare the default widths?** For a long saying it raises
   the narrowest width too, which neither README.md nor NOTES.md says. The saying below gets width 27
   by default, and gives away nothing. With `--max-width 35`, only 30 to 35 are compared, and the
   puzzle has width 33 and gives away WHAT. SPEC.md says that such a width is passed over "when a
   better width is available". The wider grid does have fewer rows, so this may be wanted. It
   happened to 2 of 250 long sayings.

   > Never put off until tomorrow what you can do today. Out of sight, out of mind. Make hay while
   > the sun shines. No pain, no gain. If it ain't broke, don't fix it. Waste not, want not. Time is
   > money.
4. **Should a second `--show` add to the first?** "Never lend Zelda your good scissors." with
   `--show Zelda --show scissors` leaves ZELDA empty, as NOTES.md says, and with no warning.
5. **Should a long run say that it's working?** README.md's times are for the default widths. 491
   squares with a list of 91,000 words took 18 seconds by default, and 104 silent seconds with
   `--min-width 10`. Searches that long are also cut short, so some of that puzzle's 113 starters may
   not be needed.

## 2027-01-07, a second look
**No bug found.** This review looked where the one above didn't, again on the built program:
- 200 sets of sayings and options, with a list of 53,000 words. Each gave the same picture and report
  as the program from before `--first-letters`. The width drawn was the table's best, ties included,
  and `--width` drew it the same. One more hint kept every letter. Another case or apostrophe changed
  nothing in the report. Shuffling the list only changed rows of the table whose count was cut short.
- 144,000 printable characters, and every control, format and space character, in the saying and the
  title. Each gave well-formed SVG with the right answer, or was refused as unprintable.
- 38 titles and sayings in a dozen scripts, with the text measured against the page in a browser.
- About 40 odd command lines, with leading dashes, missing values, huge numbers and odd file names.
  Closed or full standard streams, Ctrl-C during a search, six runs saving to one file, and one core.
- Word lists as CSV, as one line of JSON, and as UTF-16 with no byte-order mark.
- Narrow grids, sayings of one repeated phrase, and a word of 500 letters. The slowest run compared
  every width from 1 to 500, and took 39 seconds.
- The gaps that NOTES.md names, on 50 ordinary sayings. Questions 6 to 8 come from those.

### For the owner to decide
The five questions above are still open. These examples use examples/words.txt too.

6. **Is a word given away if its first letter is filled in, and the rest reads across the pools?**
   Today it isn't, since NOTES.md's rule needs the whole word to be in the pools. But a reader sees it
   just as easily, and README.md says that hints never give away a word. This is the closest to a bug.
   - "Home is where the heart is." with `--first-letters` has `W____` in the grid, and H E R E side by
     side above those four squares. Without the option they don't line up. The report names no word.
     That happened to 6 of the 50 sayings, counting only words in one row with three or more letters
     left. `--hints 3` did it to 3 of them.
   - "Waste not, want not." with `--width 11` reports "This puzzle gives away: WASTE WANT NOT". Add
     `--first-letters` and that warning goes, though the picture is no harder. So in question 2, the
     copy with first letters doesn't really hide those words. Its pools and grid are:

           . A N T . . . O . . .
           . A S T E . O T T . .
           ---------------------
           W _ _ _ _ # N _ _ , #
           W _ _ _ # N _ _ . # #
7. **Should a word that runs on to the next row count when it lines up?** NOTES.md says that it
   doesn't. "Never put off until tomorrow what you can do today." has C at the right end of the pools,
   and A N level with it at the left end. That's hard to spot, and was the only case in the 50 without
   hints, so the rule looks fair.
8. **Should a starter be chosen to hide a word?** "To be or not to be." with `--width 6` fills in
   `T_ B_ __ ___ __ __`, and gives away NOT. `T_ __ __ N__ __ __` also leaves one reading, and by
   today's rule gives away nothing. NOTES.md allows this. In 84 short and ordinary sayings, the
   default width never gave a word away, so it mostly matters when the width is fixed by hand.
9. **Should a `--min-width` of 28 or more compare anything wider?** By itself it acts as `--width`,
   though `--help` calls it "the narrowest grid to compare". "Early to bed and early to rise makes a
   man healthy, wealthy and wise." with `--min-width 30` tries only 30, and gives away WISE. With
   `--max-width 40` as well, it gets width 34 and gives away nothing. Question 3 is the other side
   of this.
10. **Do these three small things matter for the newsletter?**
    - A title of eight ❤️, " Gran " and eight more ❤️ runs off both sides of the page in Chromium.
      Five on each side of "Grandma Says" fit.
    - The answer to the Hebrew "אין חדש תחת השמש." is drawn with its full stop at the right, where the
      sentence starts.
    - Turkish İ isn't taken as the capital of i. "İyi dost kara günde belli olur." refuses
      `--show iyi`, and names İYI as not in a list that has "iyi".
