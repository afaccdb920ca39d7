// The words of a word list that could stand in for the words of one saying.
import ./saying { Saying, Word }

// A letter's position in the saying's own alphabet.
pub type Letter = Size

// Where a word's letters are, counted from its first. DON'T has the shape [0, 1, 2, 4].
type Shape = List<Size>

pub type Lexicon {
  alphabet: Map<Text, Letter>,
  by_shape: Map<Shape, Set<List<Letter>>>,
  // The saying's words that the list lacks. They count as words all the same.
  pub readonly unlisted: List<Text>,
}

pub type EmptyWordList {}

pub fn Lexicon.new(quote: Saying, word_list: Str) -> Lexicon {
  var lexicon = Lexicon { alphabet: Map(), by_shape: Map(), unlisted: [] }
  for square in quote.squares {
    if square is :blank(letter) and not lexicon.alphabet.has(letter) {
      lexicon.alphabet[letter] = lexicon.alphabet.size
    }
  }

  var has_words = false
  for entry in word_list.words() {
    for word in saying.words_of(entry) {
      has_words = true
      _ = lexicon.add(word)
    }
  }

  if not has_words { fail EmptyWordList {} }
  for word in quote.words {
    if lexicon.add(word) { lexicon.unlisted.push(word.text()) }
  }

  lexicon
}

pub fn Lexicon.alphabet_size(self) -> Size { @alphabet.size }

// Returns none if the word needs a letter that the saying doesn't have.
pub fn Lexicon.letters_of(self, word: Word) -> List<Letter>? {
  var letters = List<Letter>()
  for piece in word.spelling {
    if piece != saying.apostrophe { letters.push(try @alphabet.get(piece)) }
  }

  letters
}

// Returns the words that fit the same squares as this word of the saying, which is one of them.
pub fn Lexicon.shaped_like(self, word: Word) -> read Set<List<Letter>> {
  @by_shape.get(shape_of(word)) else panic("the word isn't from this lexicon's saying")
}

// Returns true if the word is new, and can be spelled with the saying's letters.
fn Lexicon.add(edit self, word: Word) -> Bool {
  letters = @letters_of(word) else return false
  @by_shape.get_or_insert(shape_of(word), Set()).add(letters)
}

fn shape_of(word: Word) -> Shape { word.places().map(place => place - word.start) }
