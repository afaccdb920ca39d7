// The words of a word list that could stand in for the words of one saying.
import ./saying { Saying, Word }

// A letter's position in the saying's own alphabet.
pub type Letter = Size

// Where a word's letters are, counted from its first. DON'T has the shape [0, 1, 2, 4].
type Shape = List<Size>

pub type Lexicon {
  alphabet: Map<Text, Letter>,
  by_shape: Map<Shape, Set<List<Letter>>>,
  // The saying's words that the list lacks. They count as words all the same.
  pub readonly unlisted: List<Text>,
}
  // No two letters have the same number.
  claim every letter, number in @alphabet {
    number < @alphabet.size
      and every other, its_number in @alphabet { its_number != number or other == letter }
  }

pub type EmptyWordList {}

pub fn Lexicon.new(quote: Saying, word_list: Str) -> Lexicon {
  // No word of the list or the saying is lost.
  claim if succeeds { result.covers_list(word_list) }
  claim if succeeds {
    every word in quote.words { result.covers(word.spelling) }
  }

  var lexicon = Lexicon { alphabet: Map(), by_shape: Map(), unlisted: [] }
  for square in quote.squares {
    if square is :blank(letter) and not lexicon.alphabet.has(letter) {
      lexicon.alphabet[letter] = lexicon.alphabet.size
    }
  }

  var has_words = false
  for entry in word_list.words() {
    spec entries = word_list.word_list()

    invariant every earlier in entries[..entries.size - _rest.remaining().size] {
      lexicon.covers_entry(earlier)
    }

    invariant _rest.remaining() == entries[entries.size - _rest.remaining().size..]

    spec before = lexicon
    listed = saying.words_of(entry)
    for done, word in listed {
      invariant lexicon.extends(before)
      invariant every earlier in listed[..done] { lexicon.covers(earlier.spelling) }

      has_words = true
      _ = lexicon.add(word)
    }
  }

  if not has_words { fail EmptyWordList {} }
  for done, word in quote.words {
    invariant lexicon.covers_list(word_list)
    invariant every earlier in quote.words[..done] { lexicon.covers(earlier.spelling) }

    if lexicon.add(word) { lexicon.unlisted.push(word.text()) }
  }

  lexicon
}

pub fn Lexicon.alphabet_size(self) -> Size { @alphabet.size }

// Returns none if the word needs a letter that the saying doesn't have.
pub fn Lexicon.letters_of(self, word: Word) -> List<Letter>? {
  claim (result is not none) == @can_spell(word.spelling)
  claim if result is some(letters) { letters == @numbers_of(word.spelling) }

  var letters = List<Letter>()
  for done, piece in word.spelling {
    invariant letters
      == range_list(0, done)
        .filter(at => word.spelling.get(at) != saying.apostrophe)
        .map(at => @number_of(word.spelling.get(at) else ""))

    if piece != saying.apostrophe { letters.push(try @alphabet.get(piece)) }
  }

  letters
}

// Returns the words that fit the same squares as this word of the saying, which is one of them.
pub fn Lexicon.shaped_like(self, word: Word) -> read Set<List<Letter>> {
  claim every spelling: List<Text> {
    if @has(spelling) and letter_offsets(spelling) == letter_offsets(word.spelling) {
      any letters in result { letters == @numbers_of(spelling) }
    }
  }

  @by_shape.get(shape_of(word)) else panic("the word isn't from this lexicon's saying")
}

// Returns true if the word is new, and can be spelled with the saying's letters.
fn Lexicon.add(edit self, word: Word) -> Bool {
  claim @covers(word.spelling) and @extends(old self)

  letters = @letters_of(word) else return false
  @by_shape.get_or_insert(shape_of(word), Set()).add(letters)
}

fn shape_of(word: Word) -> Shape {
  claim result == letter_offsets(word.spelling)

  proof places_are_offsets(word, word.spelling.size)
  word.places().map(place => place - word.start)
}

// The rest is only for claims and proofs.

pub spec fn letter_offsets(spelling: [Text]) -> [Int] {
  range_list(0, spelling.size).filter(at => spelling.get(at) != saying.apostrophe)
}

pub spec fn Lexicon.has_letter(self, letter: Text) -> Bool { @alphabet.has(letter) }

pub spec fn Lexicon.number_of(self, letter: Text) -> Int { @alphabet.get(letter) else 0 }

pub spec fn Lexicon.numbers_of(self, spelling: [Text]) -> [Int] {
  letter_offsets(spelling).map(at => @number_of(spelling.get(at) else ""))
}

pub spec fn Lexicon.can_spell(self, spelling: [Text]) -> Bool {
  every piece in spelling { piece == saying.apostrophe or @has_letter(piece) }
}

pub spec fn Lexicon.has(self, spelling: [Text]) -> Bool {
  any shape, words in @by_shape {
    shape == letter_offsets(spelling) and any letters in words { letters == @numbers_of(spelling) }
  }
}

// True if the word was kept, or needs a letter that no pool could supply.
pub spec fn Lexicon.covers(self, spelling: [Text]) -> Bool {
  @has(spelling) or not @can_spell(spelling)
}

pub spec fn Lexicon.covers_list(self, word_list: Str) -> Bool {
  every entry in word_list.words() { @covers_entry(entry) }
}

spec fn Lexicon.covers_entry(self, entry: Str) -> Bool {
  if saying.words_of(entry) returns words {
    every word in words { @covers(word.spelling) }
  }
}

spec fn Lexicon.extends(self, earlier: Lexicon) -> Bool {
  identical(@alphabet, earlier.alphabet) and every spelling: List<Text> {
    if earlier.covers(spelling) { @covers(spelling) }
  }
}

pub proof fn places_are_offsets(word: Word, size: Int) {
  require 0 <= size
  decreases size

  claim range_list(word.start, word.start + size)
      .filter(at => word.spelling.get(at - word.start) != saying.apostrophe)
    == range_list(0, size)
      .filter(at => word.spelling.get(at) != saying.apostrophe)
      .map(at => word.start + at)

  if size > 0 { places_are_offsets(word, size - 1) }
}
