// Switches the politeness of a sentence's final word.
import ./choosing { counts, has_ordinary_word, has_word_or_name, words_that_count }
import ./final_word { FinalWord, is_in }
import ./lexicon { Lexicon }
import ./politeness { Politeness }
import ./rewrite { can_switch, could_be_request, is_choice, is_in_mashite, rewrites }
import ./rivals { is_longest_or_rival }

pub type CannotSwitch =
  | unknown_word           // The sentence doesn't end in a known word, or in a name with endings.
  | no_counterpart         // The final word's form has none with the other politeness.
  | ambiguous(List<Text>)  // Each of these sentences could be the right one.

pub CannotSwitch is Shown {
  fn text(self) -> Text {
    match self {
      :unknown_word => "the sentence doesn't end in a known word"
      :no_counterpart => "the sentence ends in a form that has no counterpart to switch to"
      :ambiguous(choices) => "the sentence could become {choices.join(" or ")}"
    }
  }
}

pub fn switched(words: Lexicon, sentence: Str, target: Politeness) -> Text fails CannotSwitch {
  claim if succeeds { is_only_switch(words, sentence, result, target) }
  claim if fails refusal { is_refusal(words, sentence, refusal, target) }
  claim if succeeds and target == :polite { makes_no_request(words, sentence, result) }

  // Where an ordinary word counts, no answer or choice comes from a rare one.
  claim if succeeds and has_ordinary_word(words, sentence) {
    is_ordinary_switch(words, sentence, result, target)
  }

  claim if fails :ambiguous(choices) and has_ordinary_word(words, sentence) {
    every choice in choices { is_ordinary_switch(words, sentence, choice, target) }
  }

  switched_at(sentence, words_that_count(words, sentence), target)
}

// The same for a sentence of a message, which returns none for a heading that would get です.
pub fn switched_unless_heading(words: Lexicon, sentence: Str, target: Politeness) -> Text?
    fails CannotSwitch {
  claim (succeeds and result is none) == is_heading(words, sentence, target)
  claim if succeeds and result is some(text) { is_only_switch(words, sentence, text, target) }
  claim if fails refusal { is_refusal(words, sentence, refusal, target) }
  claim if succeeds and target == :polite and result is some(text) {
    makes_no_request(words, sentence, text)
  }

  candidates = words_that_count(words, sentence)
  if target == :polite and candidates.any(found => makes_heading(sentence, found)) { return none }
  switched_at(sentence, candidates, target)
}

// Whether it's a bare noun with nothing but spaces after it.
fn makes_heading(sentence: Str, found: FinalWord) -> Bool {
  found.reading.word.class == :noun
    and found.reading.chain.is_empty()
    and sentence[found.end..].chars.all(c => c.is_space())
}

fn switched_at(sentence: Str, candidates: [FinalWord], target: Politeness) -> Text
    fails CannotSwitch {
  proved require every found in candidates { is_in(sentence, found) }
  claim if succeeds and target == :polite {
    every found in candidates {
      if could_be_request(found.reading) { is_in_mashite(sentence, result, found) }
    }
  }

  if candidates.is_empty() { fail :unknown_word }
  choices = rewrites(sentence, candidates, target)
  match choices {
    [] => fail :no_counterpart
    [only] => only
    else => fail :ambiguous(choices)
  }
}

// The claims are written in these terms.

// Whether the sentence can become `after` and nothing else. So an answer is never a guess between
// readings that disagree.
pub spec fn is_only_switch(words: Lexicon, before: Str, after: [u8], target: Politeness) -> Bool {
  is_switch(words, before, after, target) and every other: Text {
    if is_switch(words, before, other, target) { other == after }
  }
}

// Whether the refusal has its reason. So a sentence that can be switched in just one way is.
pub spec fn is_refusal(
  words: Lexicon,
  sentence: Str,
  refusal: CannotSwitch,
  target: Politeness,
) -> Bool {
  match refusal {
    :unknown_word => not has_word_or_name(words, sentence)
    :no_counterpart => has_word_or_name(words, sentence) and not has_switch(words, sentence, target)
    :ambiguous(choices) => choices.size >= 2 and are_switches(words, sentence, choices, target)
  }
}

// Whether `after` is `before` with a final word that counts replaced by one of its choices.
spec fn is_switch(words: Lexicon, before: Str, after: [u8], target: Politeness) -> Bool {
  any found: FinalWord {
    counts(words, before, found) and is_choice(before, after, found, target)
  }
}

spec fn has_switch(words: Lexicon, sentence: Str, target: Politeness) -> Bool {
  any found: FinalWord {
    counts(words, sentence, found) and can_switch(sentence, found, target)
  }
}

// Whether the list has each sentence that this one could become, once, and no other.
spec fn are_switches(words: Lexicon, sentence: Str, choices: [Text], target: Politeness) -> Bool {
  (every text: Text {
    choices.has(text) == is_switch(words, sentence, text, target)
  })
    and every j in 0..choices.size {
      every i in 0..j { choices[i] != choices[j] }
    }
}

spec fn is_ordinary_switch(words: Lexicon, before: Str, after: [u8], target: Politeness) -> Bool {
  any found: FinalWord {
    is_longest_or_rival(words, before, found)
      and not found.reading.word.is_rare
      and is_choice(before, after, found, target)
  }
}

// Whether each te form that counts, and could take ください, is in まして in `after`.
spec fn makes_no_request(words: Lexicon, before: Str, after: [u8]) -> Bool {
  every found: FinalWord {
    if counts(words, before, found) and could_be_request(found.reading) {
      is_in_mashite(before, after, found)
    }
  }
}

spec fn is_heading(words: Lexicon, sentence: Str, target: Politeness) -> Bool {
  target == :polite and any found: FinalWord {
    counts(words, sentence, found) and is_in(sentence, found) and makes_heading(sentence, found)
  }
}
