// Writes a sentence again with its final word switched.
import ./final_word { FinalWord, is_in }
import ./gozaru
import ./grammar { Ending }
import ./lexicon { Reading }
import ./politeness { Politeness }

// The different sentences that come of switching each candidate.
pub fn rewrites(sentence: Str, candidates: [FinalWord], target: Politeness) -> List<Text> {
  proved require every found in candidates { is_in(sentence, found) }
  claim every text: Text {
    result.has(text) == any found in candidates { is_choice(sentence, text, found, target) }
  }

  claim every found in candidates {
    if can_switch(sentence, found, target) { result.size > 0 }
  }

  claim every found in candidates {
    if target == :polite and could_be_request(found.reading) {
      any text in result { is_in_mashite(sentence, text, found) }
    }
  }

  claim every j in 0..result.size {
    every i in 0..j { result[i] != result[j] }
  }

  var choices = List<Text>()
  for found in candidates {
    for choice in choices_for(sentence, found, target) { choices.push_unique(choice) }
  }

  choices
}

// Spelling can't tell the request 待って from the apology 遅れて, so a te form has まして as a
// second choice, beside its counterpart in ください.
fn choices_for(sentence: Str, found: FinalWord, target: Politeness) -> List<Text> {
  proved require is_in(sentence, found)
  claim every text: Text { result.has(text) == is_choice(sentence, text, found, target) }
  claim if can_switch(sentence, found, target) { result.size > 0 }
  claim if target == :polite and could_be_request(found.reading) {
    any text in result { is_in_mashite(sentence, text, found) }
  }

  var forms = List<Text>()
  if counterpart(sentence, found, target) is some(form) { forms.push(form) }
  if target == :polite and mashite(found.reading) is some(form) { forms.push(form) }
  forms.map(form => with_form(sentence, found, form))
}

fn with_form(sentence: Str, found: FinalWord, form: Str) -> Text {
  proved require is_in(sentence, found)
  claim every text: Text {
    (text == result) == (form_in(sentence, text, found) == form.bytes)
  }

  sentence[..found.start] + form + sentence[found.end..]
}

// The form that the word's switched chain has in this sentence.
fn counterpart(sentence: Str, found: FinalWord, target: Politeness) -> Text? {
  proved require is_in(sentence, found)
  claim (result is not none) == can_switch(sentence, found, target)
  claim if result is some(form) { is_counterpart(sentence, found, form, target) }

  Reading { word, chain } = found.reading
  if politeness.of(chain) == target { return sentence[found.start..found.end] }
  var new_chain = try politeness.switched(word.root.class, chain, target)

  // A plain question has no だ: 学生ですか becomes 学生か.
  if found.role == :question and chain == [:polite] {
    new_chain.retain(ending => ending != :copula)
  }

  form = if target == :plain and gozaru.front_of(word) is some(front) {
    before = sentence[..found.start] + front
    front + try gozaru.plain_form(before, sentence[found.start..found.end], new_chain)
  } else {
    word.build(new_chain) catch _ { panic("a switched chain is accepted") }
  }

  if found.role == :na_conjunction
      and new_chain == [:copula]
      and form.strip_suffix("だ") is some(noun) {
    return noun + "な"
  }

  form
}

// Returns none for anything but a verb's te form.
fn mashite(reading: Reading) -> Text? {
  proved require reading.word.class_after(reading.chain) is not none
  claim (result is not none) == could_be_request(reading)
  claim if result is some(form) { is_mashite(reading, form) }

  Reading { word, chain } = reading
  if chain.last() != :te { return none }
  word.build(chain[..chain.size - 1] + [:polite, :te]) catch _ { return none }
}

// The claims are written in these terms.

// Whether `after` is `before` with the found word in its counterpart, or in a te form's まして.
pub spec fn is_choice(before: [u8], after: [u8], found: FinalWord, target: Politeness) -> Bool {
  form = form_in(before, after, found) else return false
  is_counterpart(before, found, form, target)
    or (target == :polite and could_be_request(found.reading) and is_mashite(found.reading, form))
}

// Whether `after` is `before` with the found te form in まして.
pub spec fn is_in_mashite(before: [u8], after: [u8], found: FinalWord) -> Bool {
  form_in(before, after, found) is some(form) and is_mashite(found.reading, form)
}

// What `after` has in the found word's place, or none if it differs from `before` anywhere else.
spec fn form_in(before: [u8], after: [u8], found: FinalWord) -> [u8]? {
  end = after.size - (before.size - found.end)
  is_rest_kept = is_in(before, found)
    and found.start <= end
    and after[..found.start] == before[..found.start]
    and after[end..] == before[found.end..]
  if is_rest_kept { after[found.start..end] } else { none }
}

// Whether it's a te form that can take ください.
pub spec fn could_be_request(reading: Reading) -> Bool {
  reading.chain.last() == :te and reading.word.class_after(reading.chain + [:polite]) is not none
}

spec fn is_mashite(reading: Reading, form: [u8]) -> Bool {
  Reading { word, chain } = reading
  chain.last() == :te and word.spells(chain[..chain.size - 1] + [:polite, :te], form)
}

spec fn is_counterpart(sentence: [u8], found: FinalWord, form: [u8], target: Politeness) -> Bool {
  can_switch(sentence, found, target)
    and is_said_as(sentence, found, form, target)
    and politeness.is_counterpart(found.reading.chain, switched_chain(found, target), target)
}

// Whether the word's chain has a counterpart, and so does any ござる that it would lose.
pub spec fn can_switch(sentence: [u8], found: FinalWord, target: Politeness) -> Bool {
  Reading { word, chain } = found.reading
  is_in(sentence, found)
    and politeness.has_counterpart(word.root.class, chain, target)
    and (not loses_gozaru(found.reading, target)
      or gozaru.has_plain_form(
        sentence[..found.start] + gozaru.kept_of(word),
        sentence[found.start..found.end],
        switched_chain(found, target),
      ))
}

// The found word's switched chain, except that a question's です leaves no だ.
spec fn switched_chain(found: FinalWord, target: Politeness) -> [Ending] {
  Reading { word, chain } = found.reading
  if found.role == :question and chain == [:polite] and target == :plain { return [] }
  politeness.counterpart(word.root.class, chain, target)
}

// Whether `form` is how the found word is said with the politeness `target`. It stays as written if
// it has that already. Otherwise it's the word's own form with the new chain, unless that's a だ
// before ので or のに, or a polite ござる is being made plain.
spec fn is_said_as(sentence: [u8], found: FinalWord, form: [u8], target: Politeness) -> Bool {
  chain = switched_chain(found, target)
  if found.reading.chain.has(:polite) == (target == :polite) {
    return found.start <= found.end <= sentence.size and form == sentence[found.start..found.end]
  }

  if found.role == :na_conjunction and chain == [:copula] {
    return found.reading.word.class_after(chain) is some(class)
      and form == with_na(found.reading.word.stem_text(chain) + class.tail.bytes)
  }

  if not loses_gozaru(found.reading, target) { return found.reading.word.spells(chain, form) }
  kept = gozaru.kept_of(found.reading.word)
  found.start <= sentence.size
    and form.starts_with(kept)
    and gozaru.is_plain_form(sentence[..found.start] + kept, chain, form[kept.size..])
}

// A listed form that doesn't end in だ has none to change.
spec fn with_na(form: [u8]) -> [u8] {
  if form.ends_with("だ") { form[..form.size - "だ".size] + "な".bytes } else { form }
}

spec fn loses_gozaru(reading: Reading, target: Politeness) -> Bool {
  target == :plain and reading.chain.has(:polite) and gozaru.is_end_of(reading.word)
}
