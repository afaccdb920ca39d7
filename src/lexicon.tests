// Returns the letters of each word that could stand in for the saying's first.
fn stand_ins(typed: Str, word_list: Str) -> List<Text> {
  quote = Saying.parse(typed)
  lexicon = Lexicon(quote, word_list)
  alphabet = lexicon.alphabet.keys()
  lexicon.shaped_like(quote.words[0]).map(word => word.map(letter => alphabet[letter]).join(""))
}

test "a stand-in has the word's length, and only the saying's letters" {
  expect stand_ins("tea time", "eat\nate\ntea\ntee\nteam\nten\n") == ["EAT", "ATE", "TEA", "TEE"]
}

test "case, repeats, line endings and a byte-order mark make no difference" {
  expect stand_ins("tea", "\u{feff}Eat\r\n\r\nEAT eat,tea") == ["EAT", "TEA"]
}

test "a ligature or a capital ß doesn't hide a word from the list" {
  expect stand_ins("ﬁt sin", "fin") == ["FIN", "FIT", "SIN"]
  expect stand_ins("fit sin", "ﬁn") == ["FIN", "FIT", "SIN"]
  expect stand_ins("MAẞ FUẞ", "muß") == ["MUß", "MAß", "FUß"]
}

test "an apostrophe has to be in the same square" {
  expect stand_ins("we’ll sew", "well wells ewe's we's's se'll we'll") == ["SELL", "WELL"]
}

test "the saying's own words always count, and are reported once if the list lacks them" {
  expect stand_ins("Zelda", "lazed") == ["LAZED", "ZELDA"]
  expect Lexicon(Saying.parse("Zelda knows, Zelda does"), "knows").unlisted == ["ZELDA", "DOES"]
}

test "a list with no words is refused" {
  expect Lexicon(Saying.parse("tea"), each("", "1\n2\n")) fails EmptyWordList {}
}
