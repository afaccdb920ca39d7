// Finds the words of a saying that its maker asked to have filled in.
import ./saying { Saying, Word }

pub type ShowError = no_words | not_in_saying(List<Text>) | every_word

// Returns each word of the saying that's among those that were typed.
pub fn find(quote: Saying, typed: Str) -> List<Word> {
  wanted = typed.words().list().flat_map(entry => saying.words_of(entry))
  if wanted.is_empty() { fail ShowError.no_words }

  missing = wanted.filter(word => not is_among(word, quote.words))
  if not missing.is_empty() {
    fail ShowError.not_in_saying(Set.of(missing.map(word => word.text())).keys())
  }

  shown = quote.words.filter(word => is_among(word, wanted))
  if shown.size == quote.words.size { fail ShowError.every_word }
  shown
}

fn is_among(word: Word, words: [Word]) -> Bool {
  words.any(other => other.spelling == word.spelling)
}
