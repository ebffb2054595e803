// No word list has every name and number, so a noun is made up for one that ends a sentence.
import unicode
import ./closing_marks { split_marks }
import ./final_word { FinalWord, final_words, is_final, is_in }
import ./grammar { Ending }
import ./lexicon { Lexicon, Reading }
import ./word { Word }

// What may come between a name and its endings.
const suffixes: List<Text> = ["", "さん", "から", "まで"]

// Only a name's endings change, so its last character can stand for all of it. These nouns are that
// character with each suffix, and it lies at `start`.
data StandIns { start: Size, nouns: Lexicon }

// The names and numbers that the sentence could end in, with a noun's endings.
pub fn find(words: Lexicon, sentence: Str) -> List<FinalWord> {
  claim every each: FinalWord { result.has(each) == is_name(words, sentence, each) }
  claim every each in result { is_in(sentence, each) }

  final_names(sentence).filter(name => not is_replaced(words, sentence, name))
}

// Every way to read the sentence's end as a name with endings, a particle and punctuation.
fn final_names(sentence: Str) -> List<FinalWord> {
  claim every each: FinalWord { result.has(each) == is_final_name(sentence, each) }
  claim every each in result { is_in(sentence, each) }

  StandIns { start, nouns } = stand_ins(split_marks(sentence).0) else return []
  candidates = final_words(nouns, sentence[start..])
  var found = List<FinalWord>()
  for at, name in candidates {
    invariant every each: FinalWord {
      found.has(each)
        == (start <= each.start <= each.end
          and each.reading.chain.size > 0
          and candidates[..at].has(moved_back(each, start)))
    }

    if name.reading.chain.is_empty() { continue }
    found.push(FinalWord { ..name, start: start + name.start, end: start + name.end })
  }

  found
}

// Endings and particles are all hiragana, so a final name ends just before the text's last run of
// those. Returns none if no name can end there.
fn stand_ins(text: Str) -> StandIns? {
  claim if result is some(found) { found.start < text.size and text.is_boundary(found.start) }
  claim if result is some(found) {
    every entry: Word {
      if found.nouns.has(entry) { entry.class == :noun and entry.listings.is_empty() }
    }
  }

  var front = unicode.split_suffix_where(text, c => unicode.script(c) == :hiragana).0
  last = try front.next_back()
  if not can_end_name(last) { return none }
  nouns = suffixes.map(suffix => {
    Word("{last}{suffix}", :noun) catch _ { panic("any text but the empty one can be a noun") }
  })

  StandIns { start: front.size, nouns: Lexicon(nouns) }
}

fn can_end_name(c: Char) -> Bool {
  match unicode.script(c) {
    :han | :katakana => true
    :latin => unicode.is_letter(c)
    // Half-width katakana are voiced by a character of their own, as in ｶｰﾄﾞ.
    else => unicode.is_digit(c)
      or c is 'ー' | 'ｰ' | 'ﾞ' | 'ﾟ' | '%' | '％' | '」' | '｣' | '』' | '）' | ')'
  }
}

// Whether a known noun ends where the name does, and has a listed form in place of the name's
// regular one. If 学生や is listed, 学生だ mustn't come back as a name.
fn is_replaced(words: Lexicon, sentence: Str, name: FinalWord) -> Bool {
  claim result == has_listed_form(words, sentence, name)

  Reading { word, chain } = name.reading
  end = name.start + word.base.size
  for start in max(0, end - words.longest_noun())..end {
    invariant every noun: Reading {
      if end - noun.word.base.size < start { not replaces(words, sentence, noun, name) }
    }

    base = sentence.slice(start, end) else continue  // That's the middle of a character.
    if words.nouns(base).any(noun => lists_a_start_of(noun.word, chain)) { return true }
  }

  false
}

fn lists_a_start_of(noun: Word, chain: [Ending]) -> Bool {
  claim result == any listing in noun.listings { listing.chain.is_prefix_of(chain) }

  noun.listings.any(listing => chain.starts_with(listing.chain))
}

// The claims are written in these terms.

pub spec fn is_name(words: Lexicon, sentence: Str, found: FinalWord) -> Bool {
  is_final_name(sentence, found) and not has_listed_form(words, sentence, found)
}

// Whether it has an ending, and would be a final word if the name's stand-ins were known.
spec fn is_final_name(sentence: Str, found: FinalWord) -> Bool {
  opaque
  sentence.size <= Size.max_items()
    and stand_ins(split_marks(sentence).0) is some(StandIns { start, nouns })
    and start <= found.start <= found.end
    and found.reading.chain.size > 0
    and is_final(nouns, sentence[start..], moved_back(found, start))
}

spec fn moved_back(found: FinalWord, by: Size) -> FinalWord {
  FinalWord { ..found, start: found.start - by, end: found.end - by }
}

spec fn has_listed_form(words: Lexicon, sentence: Str, name: FinalWord) -> Bool {
  opaque
  any noun: Reading { replaces(words, sentence, noun, name) }
}

// Whether it's a known noun that ends where the name does, with a listing on the name's chain.
spec fn replaces(words: Lexicon, sentence: Str, noun: Reading, name: FinalWord) -> Bool {
  end = name.start + name.reading.word.base.size
  words.has(noun.word)
    and noun.is_bare_noun()
    and noun.word.base.size > 0
    and sentence.slice(end - noun.word.base.size, end) is some(base)
    and base == noun.word.base
    and lists_a_start_of(noun.word, name.reading.chain)
}
