// Laws about several calls. Users can't import this file, which is only here for its proofs.
import ./src/grammar { Class, Ending }
import ./src/lexicon { Lexicon, Reading }
import ./src/word { Word }

// Unwinding a built form includes the word and the chain that built it.
pub fn unwinding_finds_the_source(words: [Word], entry: Word, chain: [Ending]) -> Bool {
  require words.has(entry)
  claim result

  form = entry.build(chain) catch _ { return true }
  Lexicon(words).unwind(form).has(Reading { word: entry, chain })
}

// Every reading is of a word that was supplied, and builds the text that was unwound.
pub fn unwinding_invents_nothing(words: [Word], form: Str, reading: Reading) -> Bool {
  claim result

  if not Lexicon(words).unwind(form).has(reading) { return true }
  built = reading.word.build(reading.chain) catch _ { return false }
  words.has(reading.word) and built == form
}

// Once a form is listed, its chain builds it, and no other text unwinds to that chain.
pub fn a_listed_form_wins(take entry: Word, chain: [Ending], form: Str, other: Str) -> Bool {
  claim result

  entry.list_irregular(chain, form) catch _ { return true }
  built = entry.build(chain) catch _ { return false }
  is_read = Lexicon([entry]).unwind(other).has(Reading { word: entry, chain })
  built == form and is_read == (other == form)
}

// Only a verb has a voice or can be an order, and nothing negates or repeats a past tense.
pub proof fn the_table_refuses_nonsense(class: Class, ending: Ending) {
  claim if class is :i_adjective | :na_adjective | :noun | :verb_negative | :negative | :masu
      and ending is :causative | :passive | :potential | :imperative {
    grammar.joint(class, ending) is none
  }

  claim if grammar.joint(class, :past) is some(next)
      and ending is :past | :negative | :casual_negative {
    grammar.joint(next.class, ending) is none
  }
}
