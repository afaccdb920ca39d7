# Reviews

## 2027-01-07, after `--first-letters`
**No bug found.** These were tried on the built program:
- 6,000 random cases against a separate model, written from the tickets and NOTES.md. They mixed
  proverbs, made-up sayings with many ties, `--width`, `--show`, `--first-letters` and `--hints`. The
  grid, pools and answer were read back from the SVG. The model counted the readings, checked that
  each starter is needed, and placed the first letters and hints itself. Everything agreed.
- Odd text: one letter, apostrophes, digits, ligatures, emoji, markup, and invisible characters and
  spaces, in sayings and titles. Two pictures were looked at in a browser.
- Word lists with a byte-order mark, CR line ends, UTF-16 or a last character cut short, and from a
  pipe. `--out` on a full disk, a folder, a link, and the word list by a soft or a hard link. The
  program piped into itself.
- 491 squares with a list of 400,000 words, `--first-letters` and `--hints 999`, which took 33
  seconds. The same saying at widths 1, 8 and 250, with shorter lists.

### For the owner to decide
None of these clearly breaks a rule, but each could surprise a user. The examples use
examples/words.txt.

1. **Should `--first-letters` fill in every word's first letter?** This is the open question in
   NOTES.md. Of 33 ordinary sayings, 9 went without a first letter. In 7 that was only A or I, but in
   2 it was a longer word, and the report doesn't say why.
   - "A penny saved is a penny earned." gets 3 of 7: `_ P____ _____ I_ _ P____ ______`.
   - "Honesty is the best policy." gets `H______ I_ T__ B___ ______`. With `--hints 1` as well,
     POLICY becomes `__L___`, which is the hint in the middle of a word that the ticket complains of.
     Widths 5, 6, 8 and 9 take all five first letters, but the ticket says to keep the width.
2. **May `--hints` give away a word that the copy with just first letters hides?** "Waste not, want
   not." with `--width 11 --first-letters` gives away nothing. Adding `--hints 1` reports "This puzzle
   gives away: WASTE WANT". NOTES.md allows it, since the copy with neither option gives them away
   too. In those 33 sayings it only happened with a width that was fixed by hand.
3. **Should a `--max-width` above 28 still compare the default widths?** For a long saying it raises
   the narrowest width too, which neither README.md nor NOTES.md says. The saying below gets width 27
   by default, and gives away nothing. With `--max-width 35`, only 30 to 35 are compared, and the
   puzzle has width 33 and gives away WHAT. SPEC.md says that such a width is passed over "when a
   better width is available". The wider grid does have fewer rows, so this may be wanted. It
   happened to 2 of 250 long sayings.

   > Never put off until tomorrow what you can do today. Out of sight, out of mind. Make hay while
   > the sun shines. No pain, no gain. If it ain't broke, don't fix it. Waste not, want not. Time is
   > money.
4. **Should a second `--show` add to the first?** "Never lend Zelda your good scissors." with
   `--show Zelda --show scissors` leaves ZELDA empty, as NOTES.md says, and with no warning.
5. **Should a long run say that it's working?** README.md's times are for the default widths. 491
   squares with a list of 91,000 words took 18 seconds by default, and 104 silent seconds with
   `--min-width 10`. Searches that long are also cut short, so some of that puzzle's 113 starters may
   not be needed.
