// ござる lives on only in its polite forms. Plain speech says ある in their place.
import ./grammar { Ending }
import ./word { Word }

const aru: Word = Word("ある", :godan) catch _ { panic("ある is a godan verb") }

// The claims are written in these terms.

// Whether the word is ござる, or a longer one that ends in it.
pub spec fn is_end_of(entry: Word) -> Bool {
  entry.class == :godan and (entry.base.ends_with("ござる") or entry.base.ends_with("御座る"))
}

// Whether `form` is the word with its ござる replaced by the form of ある that `chain` builds. It
// may be left out instead only if there's no ending, and so no tense or negation, to lose.
pub spec fn is_replaced(entry: Word, chain: [Ending], form: [u8]) -> Bool {
  kept = entry.base.size - "ござる".size  // 御座る has as many bytes.
  0 <= kept <= form.size
    and form[..kept] == entry.base.bytes[..kept]
    and (aru.spells(chain, form[kept..]) or (chain.size == 0 and form.size == kept))
}
