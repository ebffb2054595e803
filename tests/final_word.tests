// The claims on a sentence take the lists of particles and the kinds of characters as given, so
// these tests try each of them.
import katsuyo { CannotSwitch, Lexicon, Politeness, Word }
import unicode
import ./helpers { answer, chain_of }
import ./samples { Spelling, particles, polite, polite_endings, statements }

test "spaces, punctuation, symbols and invisible characters may close a sentence" {
  close = each(" ", "\n", "\u{3000}", "…」", "♪", "❤️", "\u{200b}")
  expect polite("食べる{close}") == "食べます{close}"
}

test "a letter or a digit after the word isn't a closing mark" {
  expect polite("食べる{each("w", "1", "ー", "。あ")}。") fails CannotSwitch.unknown_word
}

type Picks = List<u8> where it.size <= 50

test "a noun is found unless it's spelled as a polite close, and however the sentence closes" (
  front: Spelling,
  last: Char,
  is_noun: Bool,
  marks: Picks,
  own_count: u8,
) {
  symbols = marks.map(pick => ["+", "％", "!", "？", "。", " ", "☆", "🙇"][Int(pick) % 8])
  own = Int(own_count) % (symbols.size + 1)
  base = "{front}{last}{symbols[..own].join("")}"
  close = symbols[own..].join("")
  lexicon = Lexicon([Word(base, if is_noun { :noun } else { :na_adjective })])
  expect answer(lexicon, base + close, :polite)
    == if is_polite_close(base) { "{CannotSwitch.unknown_word}" } else { "{base}です{close}" }
}

// Whether the text is just a polite ending and what may follow one.
fn is_polite_close(text: Str) -> Bool {
  (body, _) = unicode.split_suffix_where(text, c => {
    c.is_space() or unicode.is_punctuation_or_symbol(c) or unicode.is_default_ignorable(c)
  })

  polite_endings.any(ending => {
    body.strip_prefix(ending) is some(rest)
      and ["", "の", "もの"].any(no => particles.any(particle => rest == no + particle))
  })
}

test "a noun that's spelled as a polite close is found only if it starts before that" {
  noun = each("です:", "ますの", "でしたね")
  expect is_polite_close(noun) and not is_polite_close("あ{noun}")
  expect Lexicon([Word(noun, :noun)]).with_politeness(noun, :polite) fails CannotSwitch.unknown_word
  expect Lexicon([Word("あ{noun}", :noun)]).with_politeness("あ{noun}", :polite) == "あ{noun}です"
}

test "a long noun that ends in a symbol is found on a padded line" {
  base = "長".repeat(100) + "#"
  padding = " ".repeat(10_000)
  expect Lexicon([Word(base, :noun)]).with_politeness(base + padding, :polite)
    == "{base}です{padding}"
}

test "a symbol that's a word is found only if it's the first of the closing marks" {
  lexicon = Lexicon([Word("％", :noun)])
  expect lexicon.with_politeness("五十％？", :polite) == "五十％です？"
  expect lexicon.with_politeness("行く。％", :polite) fails CannotSwitch.unknown_word
}

const words: List<Word> = samples.words()

test "a sentence that ends in a form with a counterpart gets it, or has it among the choices" (
  front: Text,
  word_pick: u8,
  picks: List<u8>,
  particle_pick: u8,
  target: Politeness,
) {
  word = words[Int(word_pick) % words.size]
  chain = chain_of(word, picks)
  other = word.with_politeness(chain, target) else return
  close = statements[Int(particle_pick) % statements.size] + "。"
  sentence = "{front}、{word.build(chain)}{close}"
  expected = "{front}、{word.build(other)}{close}"
  switched = Lexicon(words).with_politeness(sentence, target) catch CannotSwitch(refusal) {
    expect refusal is :ambiguous(choices) and choices.has(expected)
    return
  }

  expect switched == expected
}
