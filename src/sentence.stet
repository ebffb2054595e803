// Finds a sentence's final word, and switches its politeness.
import ./final_word { FinalWord, final_words, has_final_word, is_final, is_in }
import ./gozaru
import ./grammar { Ending }
import ./lexicon { Lexicon, Reading }
import ./names
import ./particles { case_particles }
import ./polite_close { is_in_polite_close }
import ./politeness { Politeness }
import ./short_words { is_lone_kana }
import ./text_end { ends_in, readings_at_end }
import ./word { Word }

pub type CannotSwitch =
  | unknown_word           // The sentence doesn't end in a known word, or in a name with endings.
  | no_counterpart         // The final word's form has none with the other politeness.
  | ambiguous(List<Text>)  // Each of these sentences could be the right one.

pub CannotSwitch is Shown {
  fn text(self) -> Text {
    match self {
      :unknown_word => "the sentence doesn't end in a known word"
      :no_counterpart => "the sentence ends in a form that has no counterpart to switch to"
      :ambiguous(choices) => "the sentence could become {choices.join(" or ")}"
    }
  }
}

pub fn switched(words: Lexicon, sentence: Str, target: Politeness) -> Text fails CannotSwitch {
  claim if succeeds { is_switch(words, sentence, result, target) }
  claim if succeeds {
    every text: Text {
      if is_switch(words, sentence, text, target) { text == result }
    }
  }

  claim (fails :unknown_word) == not has_word_or_name(words, sentence)
  claim if fails :no_counterpart { not has_switch(words, sentence, target) }
  claim if fails :ambiguous(choices) {
    choices.size >= 2 and are_switches(words, sentence, choices, target)
  }

  // Where an ordinary word counts, no answer or choice comes from a rare one.
  claim if succeeds and has_ordinary_word(words, sentence) {
    is_ordinary_switch(words, sentence, result, target)
  }

  claim if fails :ambiguous(choices) and has_ordinary_word(words, sentence) {
    every choice in choices { is_ordinary_switch(words, sentence, choice, target) }
  }

  claim if succeeds and target == :polite { asks_nothing(words, sentence, result) }

  switched_at(sentence, words_that_count(words, sentence), target)
}

// The same for a sentence of a message, which returns none for a heading that would get です.
pub fn switched_unless_heading(words: Lexicon, sentence: Str, target: Politeness) -> Text?
    fails CannotSwitch {
  claim (succeeds and result is none) == is_heading(words, sentence, target)
  claim if succeeds and result is some(text) { is_only_switch(words, sentence, text, target) }
  claim if fails refusal { is_refusal(words, sentence, refusal, target) }
  claim if succeeds and target == :polite and result is some(text) {
    asks_nothing(words, sentence, text)
  }

  candidates = words_that_count(words, sentence)
  if target == :polite and candidates.any(found => makes_heading(sentence, found)) { return none }
  switched_at(sentence, candidates, target)
}

// Whether it's a bare noun with nothing but spaces after it.
fn makes_heading(sentence: Str, found: FinalWord) -> Bool {
  found.reading.word.class == :noun
    and found.reading.chain.is_empty()
    and sentence[found.end..].chars.all(c => c.is_space())
}

fn switched_at(sentence: Str, candidates: [FinalWord], target: Politeness) -> Text
    fails CannotSwitch {
  proved require every found in candidates { is_in(sentence, found) }
  claim if succeeds and target == :polite {
    every found in candidates {
      if could_ask(found.reading) { is_in_mashite(sentence, result, found) }
    }
  }

  if candidates.is_empty() { fail :unknown_word }
  choices = rewrites(sentence, candidates, target)
  match choices {
    [] => fail :no_counterpart
    [only] => only
    else => fail :ambiguous(choices)
  }
}

// The likeliest of the known final words, without the rare ones if any is ordinary. Or else any
// name or number that has a noun's endings.
fn words_that_count(words: Lexicon, sentence: Str) -> List<FinalWord> {
  claim every each: FinalWord { result.has(each) == counts(words, sentence, each) }
  claim result.is_empty() == not has_word_or_name(words, sentence)
  claim every each in result { is_in(sentence, each) }

  // With no word marked, none of the likeliest is left out.
  claim if (every entry: Word {
    if words.has(entry) { not entry.is_rare }
  }) {
    every each: FinalWord {
      if is_likeliest(words, sentence, each) { result.has(each) }
    }
  }

  var known = likeliest_words(words, sentence)
  prove known.any(is_ordinary) == has_ordinary_word(words, sentence)
  if known.any(is_ordinary) { known.retain(is_ordinary) }
  prove known.is_empty() == not has_final_word(words, sentence)
  prove every each: FinalWord {
    known.has(each)
      == (is_likeliest(words, sentence, each)
        and not (each.reading.word.is_rare and has_ordinary_word(words, sentence)))
  }

  if not known.is_empty() { return known }
  names.find(words, sentence)
}

fn is_ordinary(found: FinalWord) -> Bool { not found.reading.word.is_rare }

// The different sentences that come of switching each candidate.
fn rewrites(sentence: Str, candidates: [FinalWord], target: Politeness) -> List<Text> {
  proved require every found in candidates { is_in(sentence, found) }
  claim every text: Text {
    result.has(text) == any found in candidates { is_choice(sentence, text, found, target) }
  }

  claim every found in candidates {
    if can_switch(sentence, found, target) { result.size > 0 }
  }

  claim every found in candidates {
    if target == :polite and could_ask(found.reading) {
      any text in result { is_in_mashite(sentence, text, found) }
    }
  }

  claim every j in 0..result.size {
    every i in 0..j { result[i] != result[j] }
  }

  var choices = List<Text>()
  for candidate in candidates {
    if rewritten(sentence, candidate, target) is some(choice) {
      prove every text: Text {
        if is_rewrite(sentence, text, candidate, target) { text == choice }
      }

      choices.push_unique(choice)
    }

    if target == :polite and in_mashite(sentence, candidate) is some(choice) {
      prove every text: Text {
        if is_in_mashite(sentence, text, candidate) { text == choice }
      }

      choices.push_unique(choice)
    }
  }

  choices
}

// Spelling can't tell the request 待って from the apology 遅れて, so a verb's te form may also
// become まして. Returns none for any other form.
fn in_mashite(sentence: Str, found: FinalWord) -> Text? {
  proved require is_in(sentence, found)
  claim (result is not none) == could_ask(found.reading)
  claim if result is some(text) { is_in_mashite(sentence, text, found) }

  Reading { word, chain } = found.reading
  if chain.last() != :te { return none }
  form = word.build(chain[..chain.size - 1] + [:polite, :te]) catch _ { return none }
  sentence[..found.start] + form + sentence[found.end..]
}

fn rewritten(sentence: Str, found: FinalWord, target: Politeness) -> Text? {
  proved require is_in(sentence, found)
  claim (result is not none) == can_switch(sentence, found, target)
  claim if result is some(text) { is_rewrite(sentence, text, found, target) }

  Reading { word, chain } = found.reading
  if politeness.of(chain) == target { return sentence }
  var new_chain = try politeness.switched(word.root.class, chain, target)

  // A plain question has no だ: 学生ですか becomes 学生か.
  if found.role == :question and chain == [:polite] {
    new_chain.retain(ending => ending != :copula)
  }

  var form = if target == :plain and gozaru.front_of(word) is some(front) {
    before = sentence[..found.start] + front
    front + try gozaru.plain_form(before, sentence[found.start..found.end], new_chain)
  } else {
    word.build(new_chain) catch _ { panic("a switched chain is accepted") }
  }

  if found.role == :na_conjunction
      and new_chain == [:copula]
      and form.strip_suffix("だ") is some(noun) {
    form = noun + "な"
  }

  sentence[..found.start] + form + sentence[found.end..]
}

// Keeps the readings that start first, so that 食べない isn't read as the ない of ある, and any
// that are as likely as those.
fn likeliest_words(words: Lexicon, sentence: Str) -> List<FinalWord> {
  claim every each: FinalWord { result.has(each) == is_likeliest(words, sentence, each) }
  claim result.is_empty() == not has_final_word(words, sentence)
  claim every each in result { is_in(sentence, each) }
  claim every each in result { not is_in_polite_close(sentence, each.start) }

  found = final_words(words, sentence)
  prove every each in found { is_final(words, sentence, each) }
  prove every each in found { is_in(sentence, each) }
  first = found.map(each => each.start).min() else return []
  prove starts_first(words, sentence, first)
  prove every other: Size {
    if starts_first(words, sentence, other) { other == first }
  }

  likeliest = found.filter(each => is_as_likely(words, sentence, first, each))
  prove every each: FinalWord {
    likeliest.has(each) == (found.has(each) and counts_beside(words, sentence, first, each))
  }

  likeliest
}

// Whether the word is as likely as those that start at `first`. It is if it:
// - starts just a particle later: 私はいる may be は and いる, or はいる
// - leaves a known noun its last hiragana: 誰かいた may be 誰か and いた, or 誰 and かいた
// - is a ん after a predicate: いたんだ may be いた and んだ, or the past of いたむ
fn is_as_likely(words: Lexicon, sentence: Str, first: Size, found: FinalWord) -> Bool {
  proved require is_in(sentence, found) and first <= found.start and sentence.is_boundary(first)
  claim result == counts_beside(words, sentence, first, found)

  word = found.reading.word
  between = sentence[first..found.start]
  between.is_empty()
    or case_particles.has(between)
    or between == "しか"
    or ends_a_noun(words, sentence, first, found.start)
    or (word.class == :noun
      and word.base == "ん"
      and ends_in_predicate(words, sentence[..found.start]))
}

// Whether the text ends in a known verb's or i-adjective's plain present or past.
fn ends_in_predicate(words: Lexicon, text: Str) -> Bool {
  claim result == has_last_predicate(words, text)

  readings_at_end(words, text).any(((_, reading)) => is_plain_predicate(reading))
}

// A present is a form that the past could attach to, as 行く, 行かない and 行っている are.
fn is_plain_predicate(reading: Reading) -> Bool {
  Reading { word, chain } = reading
  word.class is not :noun | :na_adjective
    and not chain.has(:polite)
    and (chain.last() == :past or grammar.class_after(word.root.class, chain + [:past]) is not none)
}

// Whether `sentence[first..end]` is the last hiragana of a longer noun that's known.
fn ends_a_noun(words: Lexicon, sentence: Str, first: Size, end: Size) -> Bool {
  proved require sentence.slice(first, end) is not none
  claim result == is_end_of_noun(words, sentence, first, end)

  if not is_lone_kana(sentence[first..end]) { return false }
  for start in max(0, end - words.longest_noun())..first {
    base = sentence.slice(start, end) else continue  // That's the middle of a character.
    if words.nouns(base).any(reading => reading.word.class == :noun) { return true }
  }

  false
}

// The claims are written in these terms. Some require a size that every real text has, which saves
// the prover from looking inside them at each use.

// Whether `after` is `before` with a final word replaced by its counterpart.
pub spec fn is_switch(words: Lexicon, before: Str, after: [u8], target: Politeness) -> Bool {
  any found: FinalWord {
    counts(words, before, found) and is_choice(before, after, found, target)
  }
}

spec fn is_ordinary_switch(words: Lexicon, before: Str, after: [u8], target: Politeness) -> Bool {
  any found: FinalWord {
    is_likeliest(words, before, found)
      and not found.reading.word.is_rare
      and is_choice(before, after, found, target)
  }
}

spec fn is_only_switch(words: Lexicon, before: Str, after: [u8], target: Politeness) -> Bool {
  is_switch(words, before, after, target) and every other: Text {
    if is_switch(words, before, other, target) { other == after }
  }
}

// Whether each te form that counts, and could take ください, is in まして in `after`.
spec fn asks_nothing(words: Lexicon, before: Str, after: [u8]) -> Bool {
  every found: FinalWord {
    if counts(words, before, found) and could_ask(found.reading) {
      is_in_mashite(before, after, found)
    }
  }
}

spec fn could_ask(reading: Reading) -> Bool {
  reading.chain.last() == :te and reading.word.class_after(reading.chain + [:polite]) is not none
}

// Whether `after` is `before` with the found te form in まして.
spec fn is_in_mashite(before: [u8], after: [u8], found: FinalWord) -> Bool {
  Reading { word, chain } = found.reading
  end = after.size - (before.size - found.end)
  is_in(before, found)
    and chain.last() == :te
    and found.start <= end
    and after[..found.start] == before[..found.start]
    and after[end..] == before[found.end..]
    and word.spells(chain[..chain.size - 1] + [:polite, :te], after[found.start..end])
}

spec fn is_refusal(
  words: Lexicon,
  sentence: Str,
  refusal: CannotSwitch,
  target: Politeness,
) -> Bool {
  match refusal {
    :unknown_word => not has_word_or_name(words, sentence)
    :no_counterpart => has_word_or_name(words, sentence) and not has_switch(words, sentence, target)
    :ambiguous(choices) => choices.size >= 2 and are_switches(words, sentence, choices, target)
  }
}

spec fn is_heading(words: Lexicon, sentence: Str, target: Politeness) -> Bool {
  target == :polite and any found: FinalWord {
    counts(words, sentence, found) and is_in(sentence, found) and makes_heading(sentence, found)
  }
}

// Whether the list has each sentence that this one could become, once, and no other.
pub spec fn are_switches(
  words: Lexicon,
  sentence: Str,
  choices: [Text],
  target: Politeness,
) -> Bool {
  (every text: Text {
    choices.has(text) == is_switch(words, sentence, text, target)
  })
    and every j in 0..choices.size {
      every i in 0..j { choices[i] != choices[j] }
    }
}

pub spec fn has_switch(words: Lexicon, sentence: Str, target: Politeness) -> Bool {
  any found: FinalWord {
    counts(words, sentence, found) and can_switch(sentence, found, target)
  }
}

// Whether the word's chain has a counterpart, and so does any ござる that it would lose.
spec fn can_switch(sentence: [u8], found: FinalWord, target: Politeness) -> Bool {
  Reading { word, chain } = found.reading
  is_in(sentence, found)
    and politeness.has_counterpart(word.root.class, chain, target)
    and (not loses_gozaru(found.reading, target)
      or gozaru.has_plain_form(
        sentence[..found.start] + gozaru.kept_of(word),
        sentence[found.start..found.end],
        switched_chain(found, target),
      ))
}

spec fn is_choice(before: [u8], after: [u8], found: FinalWord, target: Politeness) -> Bool {
  is_rewrite(before, after, found, target)
    or (target == :polite and could_ask(found.reading) and is_in_mashite(before, after, found))
}

spec fn is_rewrite(before: [u8], after: [u8], found: FinalWord, target: Politeness) -> Bool {
  end = after.size - (before.size - found.end)
  can_switch(before, found, target)
    and found.start <= end
    and after[..found.start] == before[..found.start]
    and after[end..] == before[found.end..]
    and is_said_as(before, found, after[found.start..end], target)
    and politeness.is_counterpart(found.reading.chain, switched_chain(found, target), target)
}

// The found word's switched chain, except that a question's です leaves no だ.
spec fn switched_chain(found: FinalWord, target: Politeness) -> [Ending] {
  Reading { word, chain } = found.reading
  if found.role == :question and chain == [:polite] and target == :plain { return [] }
  politeness.counterpart(word.root.class, chain, target)
}

// Whether `form` is how the found word is said with the politeness `target`. It stays as written if
// it has that already. Otherwise it's the word's own form with the new chain, unless that's a だ
// before ので or のに, or a polite ござる is being made plain.
spec fn is_said_as(sentence: [u8], found: FinalWord, form: [u8], target: Politeness) -> Bool {
  chain = switched_chain(found, target)
  if found.reading.chain.has(:polite) == (target == :polite) {
    return found.start <= found.end <= sentence.size and form == sentence[found.start..found.end]
  }

  if found.role == :na_conjunction and chain == [:copula] {
    return found.reading.word.class_after(chain) is some(class)
      and form == with_na(found.reading.word.stem_text(chain) + class.tail.bytes)
  }

  if not loses_gozaru(found.reading, target) { return found.reading.word.spells(chain, form) }
  kept = gozaru.kept_of(found.reading.word)
  found.start <= sentence.size
    and form.starts_with(kept)
    and gozaru.is_plain_form(sentence[..found.start] + kept, chain, form[kept.size..])
}

// A listed form that doesn't end in だ has none to change.
spec fn with_na(form: [u8]) -> [u8] {
  if form.ends_with("だ") { form[..form.size - "だ".size] + "な".bytes } else { form }
}

spec fn loses_gozaru(reading: Reading, target: Politeness) -> Bool {
  target == :plain and reading.chain.has(:polite) and gozaru.is_end_of(reading.word)
}

pub spec fn has_word_or_name(words: Lexicon, sentence: Str) -> Bool {
  has_final_word(words, sentence) or any found: FinalWord { counts(words, sentence, found) }
}

// A rare word counts only where no ordinary one does, and a name only where no known word is final.
spec fn counts(words: Lexicon, sentence: Str, found: FinalWord) -> Bool {
  require sentence.size <= Size.max_items()

  if has_final_word(words, sentence) {
    return is_likeliest(words, sentence, found)
      and not (found.reading.word.is_rare and has_ordinary_word(words, sentence))
  }

  names.is_name(words, sentence, found)
}

spec fn has_ordinary_word(words: Lexicon, sentence: Str) -> Bool {
  require sentence.size <= Size.max_items()

  any found: FinalWord {
    is_likeliest(words, sentence, found) and not found.reading.word.is_rare
  }
}

spec fn is_likeliest(words: Lexicon, sentence: Str, found: FinalWord) -> Bool {
  require sentence.size <= Size.max_items()

  is_final(words, sentence, found) and any first: Size {
    starts_first(words, sentence, first) and counts_beside(words, sentence, first, found)
  }
}

// Whether it starts at `first`, or just a case particle or しか later, or just after a known noun
// whose last hiragana is at `first`, or is the noun ん after a predicate.
spec fn counts_beside(words: Lexicon, sentence: Str, first: Size, found: FinalWord) -> Bool {
  first <= found.start <= sentence.size
    and (first == found.start
      or (any particle in case_particles { sentence.bytes[first..found.start] == particle.bytes })
      or sentence.bytes[first..found.start] == "しか".bytes
      or is_end_of_noun(words, sentence, first, found.start)
      or (found.reading.word.class == :noun
        and found.reading.word.base == "ん"
        and has_last_predicate(words, sentence.bytes[..found.start])))
}

spec fn has_last_predicate(words: Lexicon, text: [u8]) -> Bool {
  any last: (Size, Reading) {
    ends_in(words, text, last.0, last.1) and is_plain_predicate(last.1)
  }
}

// Whether `sentence[first..end]` is one hiragana, and the end of a known noun that starts earlier.
spec fn is_end_of_noun(words: Lexicon, sentence: Str, first: Size, end: Size) -> Bool {
  sentence.slice(first, end) is some(kana) and is_lone_kana(kana) and any noun: Word {
    start = end - noun.base.size
    words.has(noun)
      and noun.class == :noun
      and 0 <= start < first
      and sentence.is_boundary(start)
      and sentence.bytes[start..end] == noun.base.bytes
  }
}

spec fn starts_first(words: Lexicon, sentence: Str, start: Int) -> Bool {
  require sentence.size <= Size.max_items()

  (any found: FinalWord { is_final(words, sentence, found) and found.start == start })
    and every other: FinalWord {
      if is_final(words, sentence, other) { start <= other.start }
    }
}
