// No word list has every name and number, so a noun is made up for one that ends a sentence.
import unicode
import ./lexicon { Lexicon }
import ./word { Word }

// What may come between a name and its endings.
const suffixes: List<Text> = ["", "さん", "から", "まで"]

// Only a name's endings change, so its last character can stand for all of it. These nouns are that
// character with each suffix, and it lies at `start`.
pub data StandIns { start: Size, nouns: Lexicon }

// Endings and particles are all hiragana, so a final name ends just before the text's last run of
// those. Returns none if no name can end there.
pub fn stand_ins(text: Str) -> StandIns? {
  claim if result is some(found) { found.start < text.size and text.is_boundary(found.start) }
  claim if result is some(found) {
    every entry: Word {
      if found.nouns.has(entry) { entry.class == :noun and entry.listings.is_empty() }
    }
  }

  var front = unicode.split_suffix_where(text, c => unicode.script(c) == :hiragana).0
  last = try front.next_back()
  if not can_end_name(last) { return none }
  nouns = suffixes.map(suffix => {
    Word("{last}{suffix}", :noun) catch _ { panic("any text but the empty one can be a noun") }
  })

  StandIns { start: front.size, nouns: Lexicon(nouns) }
}

fn can_end_name(c: Char) -> Bool {
  match unicode.script(c) {
    :han | :katakana => true
    :latin => unicode.is_letter(c)
    // Half-width katakana are voiced by a character of their own, as in ｶｰﾄﾞ.
    else => unicode.is_digit(c)
      or c is 'ー' | 'ｰ' | 'ﾞ' | 'ﾟ' | '%' | '％' | '」' | '｣' | '』' | '）' | ')'
  }
}
