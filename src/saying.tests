import unicode
import ./helpers { Apostrophe, LetterI, ManyPieces, plain_words, solved_from, typed_from }

fn spellings(typed: Str) -> List<Text> { Saying.parse(typed).words.map(word => word.text()) }

test "letters become capitals, and everything else keeps its place" {
  expect Saying.parse("Go, 2 b!").squares
    == [:blank("G"), :blank("O"), :mark(","), :gap, :mark("2"), :gap, :blank("B"), :mark("!")]
}

test "any run of white space is one gap" {
  saying = Saying.parse("\u{feff} Be \t\r\n\u{a0}kind.\n")
  expect saying.text == "Be kind."
  expect saying.squares.size == 8
}

test "an apostrophe joins a word only between letters" {
  expect spellings("Don’t say 'tis the cats' o'clock")
    == ["DON'T", "SAY", "TIS", "THE", "CATS", "O'CLOCK"]
  expect spellings("well-done...so''so") == ["WELL", "DONE", "SO", "SO"]
  expect Saying.parse("I don't").words[1].places() == [2, 3, 4, 6]
}

test "a letter takes one square with its accents, however they were typed" {
  expect Saying.parse(each("né", "ne\u{301}", "n\u{ad}é")).squares == [:blank("N"), :blank("É")]
  expect Saying.parse("ß\u{1eb9}\u{301}").squares == [:blank("ß"), :blank("\u{1eb8}\u{301}")]
}

test "punctuation stays in place next to a letter that Unicode joins to it" {
  expect Saying.parse(".\u{e33}").squares == [:mark("."), :blank("\u{e33}")]
  expect Saying.parse("\u{d4e}!").squares == [:blank("\u{d4e}"), :mark("!")]
  expect Saying.parse("\u{d4e}ŉ").squares == [:blank("\u{d4e}"), :mark("ʼ"), :blank("N")]
  expect Saying.parse("a🏻").squares == [:blank("A"), :mark("🏻")]
}

test "a space keeps its dark square, whatever follows it" {
  expect Saying.parse(each("a \u{200d}b", "a \u{200c}b", "a \u{fe0f}b")).squares
    == [:blank("A"), :gap, :blank("B")]
  expect Saying.parse("a \u{301}b").squares == [:blank("A"), :gap, :mark("\u{301}"), :blank("B")]
  expect Saying.parse("a 🏻").squares == [:blank("A"), :gap, :mark("🏻")]
}

test "an apostrophe is still one with an invisible character after it" {
  expect spellings("don" + each(Apostrophe.all).typed + each("\u{200c}", "\u{fe0f}") + "t")
    == ["DON'T"]
}

test "a mark outside a word is printed as it was typed, with whatever styles it" {
  mark = each("‘", "´", "`", "!") + each("", "\u{fe01}")
  expect Saying.parse("{mark}a").squares == [:mark(mark), :blank("A")]
  expect spellings("{mark}a{mark} b{mark}{mark}c{mark}7") == ["A", "B", "C"]
}

test "a saying needs a letter, and has to be printable" {
  expect Saying.parse(each("", " \n", "1 + 1?")) fails :no_letters
  expect Saying.parse("ring\u{7}") fails :unprintable('\u{7}')
  expect Saying.parse("a\u{ffff}") fails :unprintable('\u{ffff}')
}

test "the limit counts squares, however they were typed" (pieces: ManyPieces) {
  filler = each("!", "e\u{301}")
  full = typed_from(pieces) + filler.repeat(500 - solved_from(pieces).size)
  expect Saying.parse(" \n{full}\u{ad} \n").squares.size == 500
  expect Saying.parse(full + filler) fails :too_long(501)
  expect Saying.parse("{full} \n ﬁ") fails :too_long(503)
}

test "text with no letters can be too long as well" {
  expect Saying.parse("7".repeat(501)) fails :too_long(501)
}

test "every letter of any text is in exactly one word" (typed: Text) {
  saying = Saying.parse(typed) catch _ { return }
  var letter_places = List<Size>()
  for at, square in saying.squares {
    if square is :blank(_) { letter_places.push(at) }
  }

  expect saying.words.flat_map(word => word.places()) == letter_places
}

test "the words are those that a reader sees in the solved grid" (pieces: ManyPieces) {
  expect spellings(typed_from(pieces)) == plain_words(solved_from(pieces))
}

// Characters that join, hide or change case in odd ways, which random text seldom puts side by
// side.
const odd_chars: List<Char> =
  "aeÉßẞﬁŉ İ'’ʼ‘´`.-7<\n\u{a0}\u{301}\u{323}\u{ad}\u{200d}\u{fe0f}👍🏻\u{e33}\u{d4e}".char_list()

fn odd_text(picks: [u8]) -> Text {
  "a" + picks.map(pick => "{odd_chars[pick % odd_chars.size]}").join("")
}

// Returns the characters that a reader sees, with any accents split off and put in one order.
fn seen_in(text: Str) -> List<Char> {
  seen = text.char_list().filter(c => not unicode.is_default_ignorable(c))
  unicode.nfd(seen.map(c => "{c}").join("")).char_list()
}

fn in_capitals(chars: [Char]) -> Text {
  chars.map(c => if c is 'ß' | 'ẞ' { "ß" } else { unicode.upper(unicode.lower("{c}")) }).join("")
}

// Returns the capitals without any dot that's above an I.
fn with_plain_i(capitals: Str) -> Text {
  chars = capitals.char_list()
  var plain = ""
  for at, c in chars {
    is_dot_on_i = c == '\u{307}'
      and chars[..at].last_where(base => not unicode.category(base).label.starts_with("M")) == 'I'
    if not is_dot_on_i { plain.push_char(c) }
  }

  plain
}

test "the answer and the grid keep all that can be seen of any text" (picks: List<u8>, more: Text) {
  typed = odd_text(picks) + each("", more)
  saying = Saying.parse(typed) catch :unprintable(_) | :too_long(_) { return }

  chunks = seen_in(typed).split_where(c => c.is_space()).filter(chunk => not chunk.is_empty())
  expect seen_in(saying.text) == chunks.join([' '])

  var solved = ""
  for square in saying.squares {
    match square {
      :blank(text) | :clue(text) | :shown(text) | :mark(text) => {
        expect not seen_in(text).is_empty() and not text.chars.any(c => c.is_space())
        solved.add(text)
      }
      :gap => solved.add(" ")
    }
  }

  expect in_capitals(seen_in(solved)) == with_plain_i(in_capitals(seen_in(saying.text)))
}

// Unicode calls one apostrophe a letter, and a few letters are invisible.
fn is_plainly_letter(c: Char) -> Bool {
  unicode.is_letter(c) and c != 'ʼ' and not unicode.is_default_ignorable(c)
}

fn expect_only_letters_pooled(typed: Str) {
  saying = Saying.parse(typed) catch :unprintable(_) | :too_long(_) { return }
  for square in saying.squares {
    if square is :mark(mark) { expect not mark.chars.any(c => is_plainly_letter(c)) }
    if square is :blank(letter) {
      bare = letter.char_list().filter(c => not unicode.category(c).label.starts_with("M"))
      expect not bare.is_empty() and bare.all(c => is_plainly_letter(c))
    }
  }
}

// These planes have every character but rare ideographs and invisible tags.
fn common_chars() -> List<Char> {
  List.filled_by(0x20000, code => code).filter_map(code => Char.of(u32(code)))
}

test "only letters and their accents are pooled, whatever is joined to them" {
  for c in common_chars() {
    for neighbor in ["a", ".", "7", "ʼ", "\u{3164}"] {
      for pair in ["{neighbor}{c}", "{c}{neighbor}"] {
        if unicode.grapheme_count(pair) == 1 { expect_only_letters_pooled("a {pair}") }
      }
    }
  }
}

test "only letters and their accents are pooled, in any text" (picks: List<u8>, more: Text) {
  expect_only_letters_pooled(odd_text(picks) + each("", more))
}

test "a letter takes the same squares in either case" {
  for c in common_chars().filter(c => is_plainly_letter(c) and c != 'ß') {
    squares = Saying.parse("{c}").squares
    singles = [unicode.upper_char(c), unicode.lower_char(c)].map(single => "{single}")
    for other in singles + [unicode.upper("{c}"), unicode.lower("{c}")] {
      if other != "{c}" { expect Saying.parse(other).squares == squares }
    }
  }
}

test "İ takes the squares that I would, whatever is around it" (before: List<u8>, after: List<u8>) {
  start = odd_text(before.first_items(100))
  end = odd_text(after.first_items(100)).trim_prefix("a")
  plain = Saying.parse("{start}I{end}").squares
  for letter in LetterI.all {
    expect Saying.parse("{start}{letter.typed}{end}").squares == plain
  }
}

test "other letters keep a dot, and I keeps other accents" {
  expect spellings("żi iż i ż ï İ\u{301} İ\u{323} ị\u{307}")
    == ["ŻI", "IŻ", "I", "Ż", "Ï", "Í", "Ị", "Ị"]
}
