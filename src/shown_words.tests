import ./helpers { Apostrophe }

// Returns the position of each shown word's first square.
fn starts(said: Str, typed: Str) -> List<Size> {
  find(Saying.parse(said), [typed]).map(word => word.start)
}

test "a word is shown wherever it's a whole word of the saying" {
  expect starts("Mary-Jane takes Mary's rosemary to Mary.", "mary") == [0, 35]
}

test "the words are split as the list's are" {
  expect starts("Zoë and Mary-Jane", each("JANE,zoe\u{308}", "\u{feff}zoë\r\njane-jane 7"))
    == [0, 13]
}

test "any apostrophe matches any other" {
  said = "I won" + each(Apostrophe.all).typed + "t"
  expect starts(said, "WON" + each(Apostrophe.all).typed + "T") == [2]
}

test "there has to be a word to show, and one left to solve" {
  expect starts("no, no, Zoë", each("", " ", "7 '?")) fails :no_words
  expect starts("no, no, Zoë", "zoë no") fails :every_word
}

test "each word that the saying lacks is named once" {
  expect starts("Zelda's Zoë", "zelda zoë zoe Zelda") fails :not_in_saying(["ZELDA", "ZOE"])
}
