// ござる lives on only in its polite forms. Plain speech says ある in their place.
import ./grammar { Ending }
import ./word { Word }

const aru: Word = Word("ある", :godan) catch _ { panic("ある is a godan verb") }

// These are whole without their ございます.
const greetings: List<Text> = ["ありがとう", "有難う", "有り難う", "おはよう", "おめでとう"]

// What the word has before its ござる, as the で of でござる, or none if it doesn't end in one.
pub fn front_of(entry: Word) -> Str? {
  if entry.class != :godan { return none }
  entry.base.strip_suffix("ござる") else entry.base.strip_suffix("御座る")
}

// What plain speech has in place of a polite ござる, or none if it has nothing. `before` is all the
// text up to the ござる, `polite` ends in its polite form, and `chain` is its plain chain.
pub fn plain_form(before: Str, polite: Str, chain: [Ending]) -> Text? {
  if not before.ends_with("う") or before.ends_with("もう") {
    return aru.build(chain) catch _ { panic("ある accepts every chain that ござる does") }
  }

  // Any other う is taken to end an adjective, as in お高う, which ある can't follow.
  is_bare = chain.is_empty() and (polite.ends_with("ございます") or polite.ends_with("御座います"))
  if is_bare and greetings.any(greeting => before.ends_with(greeting)) { "" } else { none }
}

// The claims are written in these terms.

// Whether the word is ござる, or a longer one that ends in it.
pub spec fn is_end_of(entry: Word) -> Bool {
  entry.class == :godan and (entry.base.ends_with("ござる") or entry.base.ends_with("御座る"))
}

// Whether `form` is the word with its ござる replaced by the form of ある that `chain` builds. It
// may be left out instead only if there's no ending, and so no tense or negation, to lose.
pub spec fn is_replaced(entry: Word, chain: [Ending], form: [u8]) -> Bool {
  kept = entry.base.size - "ござる".size  // 御座る has as many bytes.
  0 <= kept <= form.size
    and form[..kept] == entry.base.bytes[..kept]
    and (aru.spells(chain, form[kept..]) or (chain.size == 0 and form.size == kept))
}
