// Laws about several calls. Users can't import this file, which is only here for its proofs.
import ./src/grammar { Class, Ending }
import ./src/lexicon { Lexicon, Reading }
import ./src/word { Word }

// Unwinding a built form includes the word and the chain that built it.
pub fn unwinding_finds_the_source(words: [Word], entry: Word, chain: [Ending]) -> Bool {
  require words.has(entry)
  claim result

  form = entry.build(chain) catch _ { return true }
  Lexicon(words).unwind(form).has(Reading { word: entry, chain })
}

// Every reading is of a word that was supplied, and builds the text that was unwound.
pub fn unwinding_invents_nothing(words: [Word], form: Str, reading: Reading) -> Bool {
  claim result

  if not Lexicon(words).unwind(form).has(reading) { return true }
  built = reading.word.build(reading.chain) catch _ { return false }
  words.has(reading.word) and built == form
}

// Once a form is listed, its chain builds it, and no other text unwinds to that chain.
pub fn a_listed_form_wins(take entry: Word, chain: [Ending], form: Str, other: Str) -> Bool {
  claim result

  entry.list_irregular(chain, form) catch _ { return true }
  built = entry.build(chain) catch _ { return false }
  is_read = Lexicon([entry]).unwind(other).has(Reading { word: entry, chain })
  built == form and is_read == (other == form)
}

// A word builds the same forms after it's marked, and refuses the same chains.
pub fn a_mark_changes_no_form(entry: Word, chain: [Ending]) -> Bool {
  claim result

  var rare = entry
  rare.mark_rare()
  form_of(rare, chain) == form_of(entry, chain)
}

fn form_of(entry: Word, chain: [Ending]) -> Text? {
  entry.build(chain) catch _ { return none }
}

// Only a verb has a voice or can be an order, and nothing negates or repeats a past tense.
pub proof fn the_table_refuses_nonsense(class: Class, ending: Ending) {
  claim if grammar.joint(class, ending) is not none
      and ending is :causative | :passive | :short_causative_passive | :potential
        | :casual_potential | :imperative {
    is_verb(class)
  }

  claim if grammar.joint(class, ending) is some(next) and (ending == :past or is_past(class)) {
    is_past(next.class)
  }

  claim if is_past(class) and ending is :past | :negative | :casual_negative {
    grammar.joint(class, ending) is none
  }
}

spec fn is_verb(class: Class) -> Bool {
  Int(class) < Int(Class.i_adjective)
    or class is :causative | :passive | :potential | :excessive | :progressive
    or class is :helper_u | :helper_ku | :helper_ru | :helper_potential
}

// Whether a form can be of this class anywhere after its past ending.
spec fn is_past(class: Class) -> Bool {
  class is :past | :adjective_past | :polite_past | :presumptive | :closed
}
