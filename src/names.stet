// No word list has every name and number, so a noun is made up for one that ends a sentence.
import unicode
import ./lexicon { Lexicon }
import ./word { Word }

// What may come between a name and its endings.
const suffixes: List<Text> = ["", "さん", "から", "まで"]

// Returns the character before the text's last hiragana, and where it starts, if a name can end in
// it. Endings and particles are all hiragana, so a final name can't end anywhere else.
pub fn last_in(text: Str) -> (Size, Char)? {
  var front = unicode.split_suffix_where(text, c => unicode.script(c) == :hiragana).0
  last = try front.next_back()
  if can_end_name(last) { (front.size, last) } else { none }
}

// Only a name's endings change, so its last character can stand for all of it.
pub fn stand_ins(last: Char) -> Lexicon {
  Lexicon(suffixes.map(suffix => {
    Word("{last}{suffix}", :noun) catch _ { panic("any text but the empty one can be a noun") }
  }))
}

fn can_end_name(c: Char) -> Bool {
  match unicode.script(c) {
    :han | :katakana => true
    :latin => unicode.is_letter(c)
    // Half-width katakana are voiced by a character of their own, as in ｶｰﾄﾞ.
    else => unicode.is_digit(c)
      or c is 'ー' | 'ｰ' | 'ﾞ' | 'ﾟ' | '%' | '％' | '」' | '｣' | '』' | '）' | ')'
  }
}
