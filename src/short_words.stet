// Tells a word of one or two hiragana from the end of another word.
import unicode
import ./lexicon { Lexicon, Reading }
import ./particles { case_particles }
import ./text_end { ends_in, readings_at_end }

// What a word is likely to end in, besides a case particle: te forms, adverbs and longer particles.
const word_ends: List<Text> = [
  "て", "く", "う", "つ", "ん", "から", "しか", "まだ", "また", "あまり",
]

// A form of a two-kana word is often just the end of a word that the lexicon lacks: 飲まない ends
// in the ない of ある. So it counts only where the text before it looks finished.
pub fn stands_alone(words: Lexicon, before: Str, reading: Reading) -> Bool {
  claim result == is_alone(words, before, reading)

  if not is_short(reading) { return true }

  // でした is far more often the past of です than で and する.
  if before.ends_with("で") and reading.word.base == "する" and reading.chain.first() == :past {
    return false
  }

  ends_at_break(before)
    or readings_at_end(words, before).any(((start, _)) => can_trust(words, before, start))
}

// Whether the known form at `text[start..]` shows that a word ends there. A lone kana doesn't by
// itself, since the き of 起き is also a form of くる.
fn can_trust(words: Lexicon, text: Str, start: Size) -> Bool {
  claim result == is_credible(words, text, start)

  not is_lone_kana(text[start..])
    or ends_at_break(text[..start])
    or not readings_at_end(words, text[..start]).is_empty()
}

// Whether a word is likely to start after this text, whatever words are known.
fn ends_at_break(text: Str) -> Bool {
  claim result == is_at_break(text)

  not ends_in_hiragana_or_kanji(text)
    or (case_particles + word_ends).any(end => text.ends_with(end))
}

// Whether the form is built on one or two hiragana: the base, or a listed form like 有る's ない.
fn is_short(reading: Reading) -> Bool {
  Reading { word, chain } = reading
  on_the_way = word.listings.filter(listing => chain.starts_with(listing.chain))
  is_short_kana(word.base)
    or (on_the_way.max_by(listing => listing.chain.size) is some(last)
      and is_short_kana(last.stem.form()))
}

fn is_short_kana(text: Str) -> Bool { text.char_count() <= 2 and text.chars.all(is_hiragana) }

pub fn is_lone_kana(text: Str) -> Bool { text.char_count() == 1 and text.chars.all(is_hiragana) }

fn ends_in_hiragana_or_kanji(text: Str) -> Bool {
  (_, run) = unicode.split_suffix_where(text, c => is_hiragana(c) or unicode.script(c) == :han)
  not run.is_empty()
}

fn is_hiragana(c: Char) -> Bool { unicode.script(c) == :hiragana }

// The claims are written in these terms.

pub spec fn is_alone(words: Lexicon, before: Str, reading: Reading) -> Bool {
  if not is_short(reading) { return true }
  if before.ends_with("で") and reading.word.base == "する" and reading.chain.first() == :past {
    return false
  }

  is_at_break(before) or any other: (Size, Reading) {
    ends_in(words, before, other.0, other.1) and is_credible(words, before, other.0)
  }
}

// Whether a known form from `start` on is more than a kana, or follows a break or a known word.
spec fn is_credible(words: Lexicon, text: Str, start: Size) -> Bool {
  not is_lone_kana(text[start..])
    or is_at_break(text[..start])
    or any other: (Size, Reading) { ends_in(words, text[..start], other.0, other.1) }
}

spec fn is_at_break(text: Str) -> Bool {
  not ends_in_hiragana_or_kanji(text)
    or (any end in case_particles { text.ends_with(end) })
    or (any end in word_ends { text.ends_with(end) })
}
