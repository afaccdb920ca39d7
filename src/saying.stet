// Splits text into the squares of a drop-quote grid, and finds the words among them.
import unicode

// A letter is a capital with any accents that belong to it, so it may be several characters. It's
// "filled in" if it's a clue or is shown.
pub type Square =
  | blank(Text)  // a letter for the reader to drop in
  | clue(Text)   // a starter or a hint, which a reader can't tell apart
  | shown(Text)  // a letter of a word that --show asked for
  | mark(Text)   // punctuation, a digit or a symbol, which is printed in place
  | gap          // a dark square between words

pub data Word {
  // Its letters, and any apostrophes between them, as in DON'T.
  spelling: List<Text>,
  // The position of its first square.
  start: Size,
}

pub type Saying {
  // What was typed, with one space between its words.
  pub readonly text: Text,
  pub readonly squares: List<Square>,
  pub readonly words: List<Word>,
}
  // Every search starts from a Saying, so none is spent on text that no page could hold.
  claim @squares.size <= 500
  claim every square in @squares { is_bare(square) }
  // Each word is a whole word of the squares, and each letter is in exactly one of them.
  claim every word in @words { word.is_whole_in(@squares) }
  claim @words.flat_map(word => word.letter_places()) == letter_places(@squares)

pub type SayingError = no_letters | unprintable(Char) | too_long(square_count: Size)

pub const max_squares = 500

// Every kind of apostrophe is spelled this way in a Word.
pub const apostrophe = "'"

pub fn Saying.parse(typed: Str) -> Saying {
  if first_unprintable(typed) is some(c) { fail SayingError.unprintable(c) }

  text = unicode.words(typed).filter(chunk => not is_invisible(chunk)).join(" ")
  squares = squares_of(text)
  if squares.size > max_squares { fail SayingError.too_long(squares.size) }

  words = words_among(squares)
  if words.is_empty() { fail SayingError.no_letters }
  Saying { text, squares, words }
}

// White space and invisible characters are allowed, though they print as nothing.
pub fn first_unprintable(text: Str) -> Char? {
  text.char_list().first_where(c => {
    not (unicode.is_printable(c) or c.is_space() or unicode.is_default_ignorable(c))
  })
}

// Returns the words of any text, as they'd be spelled in a saying.
pub fn words_of(text: Str) -> List<Word> { words_among(squares_of(text)) }

pub fn Word.text(self) -> Text { @spelling.join("") }

// Returns the positions of the word's letters among the saying's squares.
pub fn Word.places(self) -> List<Size> {
  claim result == @letter_places()

  var places = List<Size>()
  for offset, piece in @spelling {
    invariant places
      == range_list(@start, @start + offset).filter(at => @spelling.get(at - @start) != apostrophe)

    if piece != apostrophe { places.push(@start + offset) }
  }

  places
}

// Spaces are split off first, or one would share its square with a joiner or an accent after it.
fn squares_of(text: Str) -> List<Square> {
  claim every square in result { is_bare(square) }

  var squares = List<Square>()
  for chunk in text.split(' ') {
    if not squares.is_empty() { squares.push(:gap) }

    // Capitals come first, because one letter can turn into several squares, as ﬁ and ŉ do.
    capitals = runs_of(chunk).map(run => capitals_of(run)).join("")
    for run in runs_of(capitals) {
      for piece in unicode.graphemes(run) {
        if not is_invisible(piece) { squares.push(square_of(piece)) }
      }
    }
  }

  squares
}

// Cuts the text wherever letters start or stop, because Unicode joins a few letters to any
// punctuation beside them. Accents and invisible characters stay with what they follow.
fn runs_of(text: Str) -> List<Str> {
  var runs = List<Str>(), start = 0, is_in_letters = false
  for (at, c) in unicode.char_indices(text) {
    if is_letter(c) == is_in_letters or is_accent(c) or unicode.is_default_ignorable(c) { continue }
    if at > start { runs.push(text[start..at]) }
    start = at
    is_in_letters = not is_in_letters
  }

  runs.push(text[start..])
  runs
}

// A mark keeps any invisible characters, since they can choose how an emoji or a quote is drawn. A
// true apostrophe has no use for them.
fn square_of(piece: Str) -> Square {
  seen = without_invisibles(piece)
  if seen is "'" | "’" | "ʼ" { return :mark(seen) }
  if seen.chars.any(c => is_letter(c)) { :blank(seen) } else { :mark(piece) }
}

// Folding gives a letter one capital where Unicode has two. ß keeps its one square, where
// `unicode.upper` would make it SS.
fn capitals_of(run: Str) -> Text {
  if not run.chars.any(c => is_letter(c)) { return run }

  folded = unicode.fold_simple(unicode.nfd(without_invisibles(run)))
  capitals = folded.split_text("ß").map(between => unicode.upper(between)).join("ß")
  unicode.nfc(without_dots_on_i(capitals))
}

// The language can't be known, so Turkish İ is the letter I. The capitals have their accents split
// off, and another accent may come before the dot.
fn without_dots_on_i(take capitals: Text) -> Text {
  if not capitals.contains("\u{307}") { return capitals }

  var kept = "", is_on_i = false
  for c in capitals.chars {
    if not is_accent(c) { is_on_i = c == 'I' }
    if not (is_on_i and c == '\u{307}') { kept.push_char(c) }
  }

  kept
}

fn without_invisibles(text: Str) -> Text {
  var seen = ""
  for c in text.chars {
    if not unicode.is_default_ignorable(c) { seen.push_char(c) }
  }

  seen
}

// A word is a run of letters, which goes on past an apostrophe if another letter follows.
fn words_among(squares: [Square]) -> List<Word> {
  proved require every square in squares { is_bare(square) }

  claim every word in result { word.is_whole_in(squares) }
  claim result.flat_map(word => word.letter_places()) == letter_places(squares)

  var words = List<Word>(), spelling = List<Text>()
  for at, square in squares {
    invariant spelling.size <= at and not is_in_word(squares, at - spelling.size - 1)
    invariant every place in at - spelling.size..at {
      is_in_word(squares, place)
        and spelling[place - (at - spelling.size)] == piece_of(squares[place])
    }

    invariant every word in words { word.is_whole_in(squares) }
    invariant words.flat_map(word => word.letter_places())
      == letters_between(squares, 0, at - spelling.size)

    is_before_letter = squares.get(at + 1) is some(:blank(_))
    match square {
      :blank(letter) => spelling.push(letter)
      :mark(mark) if is_before_letter and not spelling.is_empty() and can_be_apostrophe(mark) => {
        spelling.push(apostrophe)
      }
      else => if not spelling.is_empty() {
        proof extends_letters(squares, Word { start: at - spelling.size, spelling })
        words.push(Word { start: at - spelling.size, spelling: replace(edit spelling, []) })
      }
    }
  }

  if not spelling.is_empty() {
    proof extends_letters(squares, Word { start: squares.size - spelling.size, spelling })
    words.push(Word { start: squares.size - spelling.size, spelling })
  }

  words
}

// Unicode's letters include one of the apostrophes, and some fillers that can't be seen.
fn is_letter(c: Char) -> Bool {
  unicode.is_letter(c) and c != 'ʼ' and not unicode.is_default_ignorable(c)
}

fn is_accent(c: Char) -> Bool {
  unicode.category(c) is :nonspacing_mark | :spacing_mark | :enclosing_mark
}

// People also type an opening quote, an acute accent or a backtick for one.
fn can_be_apostrophe(mark: Str) -> Bool {
  without_invisibles(mark) is "'" | "’" | "ʼ" | "‘" | "´" | "`"
}

// A soft hyphen or a byte-order mark often comes along when text is pasted.
fn is_invisible(piece: Str) -> Bool { piece.chars.all(c => unicode.is_default_ignorable(c)) }

// The rest is only for claims and proofs.

// No letter is filled in yet, and none could be taken for an apostrophe.
pub spec fn is_bare(square: Square) -> Bool {
  square is not :clue(_) | :shown(_) and square != :blank(apostrophe)
}

pub spec fn has_letter(squares: [Square], at: Int) -> Bool {
  0 <= at < squares.size and squares[at] is :blank(_)
}

pub spec fn letter_places(squares: [Square]) -> [Int] { letters_between(squares, 0, squares.size) }

pub spec fn letters_between(squares: [Square], from: Int, to: Int) -> [Int] {
  range_list(from, to).filter(at => has_letter(squares, at))
}

// A square is part of a word if it has a letter, or an apostrophe between two letters.
pub spec fn is_in_word(squares: [Square], at: Int) -> Bool {
  has_letter(squares, at)
    or (has_letter(squares, at - 1)
      and has_letter(squares, at + 1)
      and squares[at] is :mark(mark)
      and without_invisibles(mark) is "'" | "’" | "ʼ" | "‘" | "´" | "`")
}

// How a square that's part of a word is spelled.
pub spec fn piece_of(square: Square) -> Text {
  match square {
    :blank(letter) | :clue(letter) | :shown(letter) => letter
    :mark(_) | :gap => apostrophe
  }
}

pub spec fn Word.end(self) -> Int { @start + @spelling.size }

pub spec fn Word.letter_places(self) -> [Int] {
  range_list(@start, @end()).filter(at => @spelling.get(at - @start) != apostrophe)
}

pub spec fn Word.is_part_of(self, squares: [Square]) -> Bool {
  @end() <= squares.size and every at in @start..@end() {
    is_in_word(squares, at) and @spelling[at - @start] == piece_of(squares[at])
  }
}

pub spec fn Word.is_whole_in(self, squares: [Square]) -> Bool {
  not @spelling.is_empty()
    and @is_part_of(squares)
    and not is_in_word(squares, @start - 1)
    and not is_in_word(squares, @end())
}

// A word's letters come next after those before it.
pub proof fn extends_letters(squares: [Square], word: Word) {
  require word.is_part_of(squares), every square in squares { is_bare(square) }

  claim word.letter_places() == letters_between(squares, word.start, word.end())
  claim letters_between(squares, 0, word.start) + word.letter_places()
    == letters_between(squares, 0, word.end())

  range_list_join(0, word.start, word.end())
  filter_same(
    range_list(word.start, word.end()),
    at => word.spelling.get(at - word.start) != apostrophe,
    at => has_letter(squares, at),
  )
}
