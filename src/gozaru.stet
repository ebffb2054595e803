// ござる lives on only in its polite forms. Plain speech says ある in their place.
import ./grammar { Ending }
import ./word { Word }

const aru: Word = Word("ある", :godan) catch _ { panic("ある is a godan verb") }

// These are whole without their ございます.
const greetings: List<Text> = ["ありがとう", "有難う", "有り難う", "おはよう", "おめでとう"]

// What the word has before its ござる, as the で of でござる, or none if it doesn't end in one.
pub fn front_of(entry: Word) -> Str? {
  claim (result is not none) == is_end_of(entry)
  claim if result is some(front) {
    front.bytes == kept_of(entry) and entry.root.class == :godan_ru
  }

  if entry.class != :godan { return none }
  entry.base.strip_suffix("ござる") else entry.base.strip_suffix("御座る")
}

// What plain speech has in place of a polite ござる, or none if it has nothing. `before` is all the
// text up to the ござる, `polite` ends in its polite form, and `chain` is its plain chain.
pub fn plain_form(before: Str, polite: Str, chain: [Ending]) -> Text? {
  proved require grammar.class_reached(:godan_ru, chain) is not none
  claim never panics
  claim (result is not none) == has_plain_form(before, polite, chain)
  claim if result is some(form) { is_plain_form(before, chain, form) }

  if not before.ends_with("う") or before.ends_with("もう") {
    return aru.build(chain) catch _ { panic("ある accepts every chain that ござる does") }
  }

  // Any other う is taken to end an adjective, as in お高う, which ある can't follow.
  is_bare = chain.is_empty() and (polite.ends_with("ございます") or polite.ends_with("御座います"))
  if is_bare and greetings.any(greeting => before.ends_with(greeting)) { "" } else { none }
}

// The claims are written in these terms.

// Whether the word is ござる, or a longer one that ends in it.
pub spec fn is_end_of(entry: Word) -> Bool {
  entry.class == :godan and (entry.base.ends_with("ござる") or entry.base.ends_with("御座る"))
}

// The word without its ござる. 御座る has as many bytes.
pub spec fn kept_of(entry: Word) -> [u8] {
  entry.base.bytes[..max(0, entry.base.size - "ござる".size)]
}

// Straight after う, only a greeting's ございます has a plain form, and only if it has no ending,
// and so no tense or negation, to lose.
pub spec fn has_plain_form(before: [u8], polite: [u8], chain: [Ending]) -> Bool {
  is_bare = chain.size == 0 and (polite.ends_with("ございます") or polite.ends_with("御座います"))
  not is_after_u(before) or (is_after_greeting(before) and is_bare)
}

// Whether `form` is the form of ある that `chain` builds, or is left out after a greeting.
pub spec fn is_plain_form(before: [u8], chain: [Ending], form: [u8]) -> Bool {
  if is_after_greeting(before) {
    chain.size == 0 and form.size == 0
  } else {
    aru.spells(chain, form)
  }
}

spec fn is_after_u(before: [u8]) -> Bool { before.ends_with("う") and not before.ends_with("もう") }

// This doesn't read `greetings`, so that a slip in that list would break the proof.
spec fn is_after_greeting(before: [u8]) -> Bool {
  before.ends_with("ありがとう")
    or before.ends_with("有難う")
    or before.ends_with("有り難う")
    or before.ends_with("おはよう")
    or before.ends_with("おめでとう")
}
