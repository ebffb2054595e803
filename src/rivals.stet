// The longest final word is the likeliest, but a shorter one can be just as likely. That's a rival.
import ./final_word { FinalWord, is_final, is_in }
import ./grammar
import ./lexicon { Lexicon, Reading }
import ./particles { case_particles }
import ./short_words { is_lone_kana }
import ./text_end { ends_in, readings_at_end }
import ./word { Word }

// Keeps the final words that start first, so that 食べない isn't read as the ない of ある, and
// their rivals.
pub fn longest_and_rivals(words: Lexicon, sentence: Str, found: [FinalWord]) -> List<FinalWord> {
  proved require every each in found { is_in(sentence, each) }
  spec has_all = every each: FinalWord { found.has(each) == is_final(words, sentence, each) }
  claim if has_all {
    every each: FinalWord {
      result.has(each) == is_longest_or_rival(words, sentence, each)
    }
  }

  claim result.is_empty() == found.is_empty()
  claim every each in result { found.has(each) }

  first = found.map(each => each.start).min() else return []
  prove if has_all { starts_first(words, sentence, first) }
  prove every other: Size {
    if has_all and starts_first(words, sentence, other) { other == first }
  }

  kept = found.filter(each => each.start == first or rivals_longest(words, sentence, first, each))
  prove every each: FinalWord {
    kept.has(each)
      == (found.has(each) and (each.start == first or is_rival(words, sentence, first, each)))
  }

  kept
}

// Whether the word is as likely as the longest, which starts at `first`. It is if it:
// - starts just a particle later: 私はいる may be は and いる, or はいる
// - leaves a known noun its last hiragana: 誰かいた may be 誰か and いた, or 誰 and かいた
// - is a ん after a predicate: いたんだ may be いた and んだ, or the past of いたむ
fn rivals_longest(words: Lexicon, sentence: Str, first: Size, found: FinalWord) -> Bool {
  proved require is_in(sentence, found) and first <= found.start and sentence.is_boundary(first)
  claim result == is_rival(words, sentence, first, found)

  word = found.reading.word
  between = sentence[first..found.start]
  case_particles.has(between)
    or between == "しか"
    or ends_a_noun(words, sentence, first, found.start)
    or (word.class == :noun
      and word.base == "ん"
      and ends_in_predicate(words, sentence[..found.start]))
}

// Whether `sentence[first..end]` is the last hiragana of a longer noun that's known.
fn ends_a_noun(words: Lexicon, sentence: Str, first: Size, end: Size) -> Bool {
  proved require sentence.slice(first, end) is not none
  claim result == is_end_of_noun(words, sentence, first, end)

  if not is_lone_kana(sentence[first..end]) { return false }
  for start in max(0, end - words.longest_noun())..first {
    base = sentence.slice(start, end) else continue  // That's the middle of a character.
    if words.nouns(base).any(reading => reading.word.class == :noun) { return true }
  }

  false
}

// Whether the text ends in a known verb's or i-adjective's plain present or past.
fn ends_in_predicate(words: Lexicon, text: Str) -> Bool {
  claim result == has_last_predicate(words, text)

  readings_at_end(words, text).any(((_, reading)) => is_plain_predicate(reading))
}

// A present is a form that the past could attach to, as 行く, 行かない and 行っている are.
fn is_plain_predicate(reading: Reading) -> Bool {
  Reading { word, chain } = reading
  word.class is not :noun | :na_adjective
    and not chain.has(:polite)
    and (chain.last() == :past or grammar.class_after(word.root.class, chain + [:past]) is not none)
}

// The claims are written in these terms.

pub spec fn is_longest_or_rival(words: Lexicon, sentence: Str, found: FinalWord) -> Bool {
  require sentence.size <= Size.max_items()

  is_final(words, sentence, found) and any first: Size {
    starts_first(words, sentence, first)
      and (found.start == first or is_rival(words, sentence, first, found))
  }
}

spec fn starts_first(words: Lexicon, sentence: Str, start: Int) -> Bool {
  require sentence.size <= Size.max_items()

  (any found: FinalWord { is_final(words, sentence, found) and found.start == start })
    and every other: FinalWord {
      if is_final(words, sentence, other) { start <= other.start }
    }
}

// Whether it starts just a case particle or しか after `first`, or just after a known noun whose
// last hiragana is at `first`, or is the noun ん after a predicate.
spec fn is_rival(words: Lexicon, sentence: Str, first: Size, found: FinalWord) -> Bool {
  first <= found.start <= sentence.size
    and ((any particle in case_particles { sentence.bytes[first..found.start] == particle.bytes })
      or sentence.bytes[first..found.start] == "しか".bytes
      or is_end_of_noun(words, sentence, first, found.start)
      or (found.reading.word.class == :noun
        and found.reading.word.base == "ん"
        and has_last_predicate(words, sentence.bytes[..found.start])))
}

// Whether `sentence[first..end]` is one hiragana, and the end of a known noun that starts earlier.
spec fn is_end_of_noun(words: Lexicon, sentence: Str, first: Size, end: Size) -> Bool {
  sentence.slice(first, end) is some(kana) and is_lone_kana(kana) and any noun: Word {
    start = end - noun.base.size
    words.has(noun)
      and noun.class == :noun
      and 0 <= start < first
      and sentence.is_boundary(start)
      and sentence.bytes[start..end] == noun.base.bytes
  }
}

spec fn has_last_predicate(words: Lexicon, text: [u8]) -> Bool {
  any last: (Size, Reading) {
    ends_in(words, text, last.0, last.1) and is_plain_predicate(last.1)
  }
}
