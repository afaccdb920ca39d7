// Splits text into the squares of a drop-quote grid, and finds the words among them.
import unicode

// A letter is a capital with any accents that belong to it, so it may be several characters.
pub type Square =
  | blank(Text)    // a letter for the reader to drop in
  | starter(Text)  // a letter that's already filled in
  | mark(Text)     // punctuation, a digit or a symbol, which is printed in place
  | gap            // a dark square between words

pub data Word {
  // Its letters, and any apostrophes between them, as in DON'T.
  spelling: List<Text>,
  // The position of its first square.
  start: Size,
}

pub type Saying {
  // What was typed, with one space between its words.
  pub readonly text: Text,
  pub readonly squares: List<Square>,
  pub readonly words: List<Word>,
}
  claim every square in @squares { square is not :starter(_) }

pub type SayingError = no_letters | unprintable(Char)

// Every kind of apostrophe is spelled this way in a Word.
pub const apostrophe = "'"

pub fn Saying.parse(typed: Str) -> Saying {
  for c in typed.chars {
    is_allowed = unicode.is_printable(c) or c.is_space() or unicode.is_default_ignorable(c)
    if not is_allowed { fail SayingError.unprintable(c) }
  }

  text = unicode.words(typed).filter(chunk => not is_invisible(chunk)).join(" ")
  squares = squares_of(text)
  words = words_among(squares)
  if words.is_empty() { fail SayingError.no_letters }
  Saying { text, squares, words }
}

// Returns the words of any text, as they'd be spelled in a saying.
pub fn words_of(text: Str) -> List<Word> { words_among(squares_of(text)) }

pub fn Word.text(self) -> Text { @spelling.join("") }

// Returns the positions of the word's letters among the saying's squares.
pub fn Word.places(self) -> List<Size> {
  var places = List<Size>()
  for offset, piece in @spelling {
    if piece != apostrophe { places.push(@start + offset) }
  }

  places
}

// Spaces are split off first, or one would share its square with a joiner or an accent after it.
fn squares_of(text: Str) -> List<Square> {
  var squares = List<Square>()
  for chunk in text.split(' ') {
    if not squares.is_empty() { squares.push(:gap) }
    for piece in unicode.graphemes(chunk) {
      if not is_invisible(piece) { squares.push(square_of(piece)) }
    }
  }

  squares
}

fn square_of(piece: Str) -> Square {
  capital = capital_of(piece)
  if is_apostrophe(capital) { return :mark(capital) }
  if piece.chars.any(c => unicode.is_letter(c)) { :blank(capital) } else { :mark(piece) }
}

// Leaves out invisible characters. Going a character at a time keeps ß in one square, where
// `unicode.upper` would make it SS.
fn capital_of(piece: Str) -> Text {
  var capital = ""
  for c in unicode.nfd(piece).chars {
    if not unicode.is_default_ignorable(c) { capital.push_char(unicode.upper_char(c)) }
  }

  unicode.nfc(capital)
}

// A word is a run of letters, which goes on past an apostrophe if another letter follows.
fn words_among(squares: [Square]) -> List<Word> {
  var words = List<Word>(), spelling = List<Text>()
  for at, square in squares {
    is_before_letter = squares.get(at + 1) is some(:blank(_))
    match square {
      :blank(letter) => spelling.push(letter)
      :mark(mark) if is_apostrophe(mark) and is_before_letter and not spelling.is_empty() => {
        spelling.push(apostrophe)
      }
      else => if not spelling.is_empty() {
        words.push(Word { start: at - spelling.size, spelling: replace(edit spelling, []) })
      }
    }
  }

  if not spelling.is_empty() {
    words.push(Word { start: squares.size - spelling.size, spelling })
  }

  words
}

fn is_apostrophe(piece: Str) -> Bool { piece is "'" | "’" | "ʼ" }

// A soft hyphen or a byte-order mark often comes along when text is pasted.
fn is_invisible(piece: Str) -> Bool { piece.chars.all(c => unicode.is_default_ignorable(c)) }
