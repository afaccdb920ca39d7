# Notes

## Open questions
- **What makes one width better than another?** The spec only says that giving away whole words is
  worse. After that, we prefer fewer free letters, then fewer competing readings, then a grid of
  about four rows.
- **What gives a word away?** We count a word whose letters are all free, and a word of three or
  more letters that can be read straight across the pools. A letter is free if it's a starter, or if
  its pool offers no other letter.
- **What if the word list lacks a word of the saying?** Names and family words often won't be in it.
  We treat them as words, and say which they were, in case one is a typo.

## Rules that must always hold
1. Each column's pool holds exactly the letters missing from that column, including repeats.
2. Each pool is in alphabetical order, so its order says nothing about the rows.
3. The answer has the saying's words and punctuation, and so does the solved grid.
4. A reader who fills the grid with words from the list can only arrive at the saying.
5. A starter letter is only filled in where the puzzle needs it.
6. A width that gives away whole words is never chosen over one that gives away fewer.
