// Finds the words of a saying that its maker asked to have filled in.
import ./saying { Saying, Word }

pub type ShowError = no_words | not_in_saying(List<Text>) | every_word

// Returns each word of the saying that's among those that were typed. Each text has to have one.
pub fn find(quote: Saying, typed: [Text]) -> List<Word> {
  // Some words are left to solve.
  claim if succeeds {
    any word in quote.words { not result.has(word) }
  }

  // Just the words that were typed are shown, wherever they are, and the saying has them all.
  claim if succeeds {
    every word in result { quote.words.has(word) }
  }

  claim if succeeds {
    every word in quote.words {
      result.has(word)
        == typed.any(text => typed_words(text).any(asked => asked.spelling == word.spelling))
    }
  }

  claim if succeeds {
    every text in typed {
      every asked in typed_words(text) { result.any(word => word.spelling == asked.spelling) }
    }
  }

  if typed.any(text => typed_words(text).is_empty()) { fail ShowError.no_words }

  wanted = typed.flat_map(text => typed_words(text))
  prove every text in typed {
    every asked in typed_words(text) { wanted.has(asked) }
  }

  missing = wanted.filter(word => not is_among(word, quote.words))
  if not missing.is_empty() {
    fail ShowError.not_in_saying(Set.of(missing.map(word => word.text())).keys())
  }

  shown = quote.words.filter(word => is_among(word, wanted))
  if shown.size == quote.words.size { fail ShowError.every_word }
  shown
}

// The word list is split in the same way.
fn typed_words(typed: Str) -> List<Word> {
  typed.words().list().flat_map(entry => saying.words_of(entry))
}

fn is_among(word: Word, words: [Word]) -> Bool {
  words.any(other => other.spelling == word.spelling)
}
