// What several test files do. The words and lists that they share are in samples.tests.
import katsuyo { Ending, Lexicon, Politeness, WhyLeft, Word, WordClass }

pub fn words_of(class: WordClass, bases: Str) -> List<Word> {
  bases.words().map(base => Word(base, class))
}

pub fn marked(take word: Word) -> Word {
  word.mark_rare()
  word
}

pub fn rare(base: Str, class: WordClass) -> Word { marked(Word(base, class)) }

// Follows the picks through the endings that each form accepts.
pub fn chain_of(word: Word, picks: [u8]) -> List<Ending> {
  var chain = List<Ending>()
  for pick in picks {
    accepted = Ending.all.filter(ending => builds(word, chain + [ending]))
    if accepted.is_empty() { break }
    chain.push(accepted[Int(pick) % accepted.size])
  }

  chain
}

pub fn builds(word: Word, chain: [Ending]) -> Bool {
  _ = word.build(chain) catch _ { return false }
  true
}

pub fn unwound(lexicon: Lexicon, form: Str) -> List<Text> {
  lexicon.unwind(form).map(reading => "{reading.word.base} {reading.chain}")
}

// The switched sentence, or the text of its refusal.
pub fn answer(lexicon: Lexicon, sentence: Str, target: Politeness) -> Text {
  lexicon.with_politeness(sentence, target) catch refusal { "{refusal}" }
}

// The new message, and the text of each sentence that was left, with why.
pub fn switched(
  lexicon: Lexicon,
  message: Str,
  target: Politeness,
) -> (Text, List<(Text, WhyLeft)>) {
  answer = lexicon.switch_message(message, target)
  (answer.text, answer.left.map(left => (copy message[left.start..left.end], left.reason)))
}
