// Chooses the final words that count, in three steps:
// 1. Find every known final word. If there's none, only a name can count.
// 2. Keep the longest, and their rivals.
// 3. Drop the rare ones, if any of those is ordinary.
import ./final_word { FinalWord, final_words, has_final_word, is_in }
import ./lexicon { Lexicon }
import ./names
import ./rivals { is_longest_or_rival, longest_and_rivals }
import ./word { Word }

pub fn words_that_count(words: Lexicon, sentence: Str) -> List<FinalWord> {
  claim every each: FinalWord { result.has(each) == counts(words, sentence, each) }
  claim result.is_empty() == not has_word_or_name(words, sentence)
  claim every each in result { is_in(sentence, each) }

  // With no word marked, the third step drops nothing.
  claim if (every entry: Word {
    if words.has(entry) { not entry.is_rare }
  }) {
    every each: FinalWord {
      if is_longest_or_rival(words, sentence, each) { result.has(each) }
    }
  }

  found = final_words(words, sentence)
  if found.is_empty() { return names.find(words, sentence) }
  var kept = longest_and_rivals(words, sentence, found)
  prove kept.any(is_ordinary) == has_ordinary_word(words, sentence)
  if kept.any(is_ordinary) { kept.retain(is_ordinary) }
  kept
}

fn is_ordinary(found: FinalWord) -> Bool { not found.reading.word.is_rare }

// The claims are written in these terms.

// A rare word counts only where no ordinary one does, and a name only where no known word is final.
pub spec fn counts(words: Lexicon, sentence: Str, found: FinalWord) -> Bool {
  require sentence.size <= Size.max_items()

  if has_final_word(words, sentence) {
    return is_longest_or_rival(words, sentence, found)
      and not (found.reading.word.is_rare and has_ordinary_word(words, sentence))
  }

  names.is_name(words, sentence, found)
}

pub spec fn has_ordinary_word(words: Lexicon, sentence: Str) -> Bool {
  require sentence.size <= Size.max_items()

  any found: FinalWord {
    is_longest_or_rival(words, sentence, found) and not found.reading.word.is_rare
  }
}

pub spec fn has_word_or_name(words: Lexicon, sentence: Str) -> Bool {
  has_final_word(words, sentence) or any found: FinalWord { counts(words, sentence, found) }
}
