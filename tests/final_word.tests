// The claims on a sentence take the lists of particles and the kinds of characters as given, so
// these tests try each of them.
import katsuyo { CannotSwitch, Ending, Lexicon, NotAccepted, Politeness, Word, WordClass }
import unicode
import ./helpers { answer, chain_of }
import ./samples {
  Spelling, conjunctions, few_words, na_conjunctions, particles, plain, polite, polite_endings,
  questions, statements,
}

test "each final particle may follow the word" {
  particle = each(particles)
  expect polite("パンを食べた{particle}。") == "パンを食べました{particle}。"
  expect plain("パンを食べました{particle}。") == "パンを食べた{particle}。"
}

test "no other particle may, and nor may two" {
  particle = each("ぞ", "な", "のでよ", "かよ", "よ、ね")
  expect plain("パンを食べました{particle}。") fails CannotSwitch.unknown_word
}

test "だ is dropped just in a question" {
  for particle in statements + conjunctions {
    expect plain("学生です{particle}。") == "学生だ{particle}。"
  }

  for close in questions + ["?", "？", "！？」"] {
    expect plain("学生です{close}") == "学生{close}"
  }

  expect plain("学生ですよね？") == "学生だよね？"
  expect plain("学生でしたか。") == "学生だったか。"
  expect plain("学生だか。") == "学生だか。"
  expect plain("誰？学生です。") == "誰？学生だ。"
}

// Unicode says which characters are ways to write ?, apart from the emoji and the interrobang.
test "a mark asks just if it's a kind of question mark" {
  lexicon = Lexicon([Word("学生", :noun)])
  for code in 0..0x20000 {
    mark = Char.of(u32(code)) else continue
    if not unicode.is_punctuation_or_symbol(mark) { continue }
    asks = unicode.nfkc("{mark}").contains("?") or mark is '❓' | '❔' | '‽'
    expect lexicon.with_politeness("学生です{mark}", :plain)
      == if asks { "学生{mark}" } else { "学生だ{mark}" }
  }
}

test "a conjunction doesn't follow a bare noun or a request" {
  (before, after) = each(
    ("学生", "学生です"),
    ("静か", "静かです"),
    ("食べて", "食べてください"),
    ("食べないで", "食べないでください"),
  )

  for particle in statements + questions {
    if before == "食べて" {
      expect polite(before + particle) fails CannotSwitch.ambiguous([
        after + particle,
        "食べまして{particle}",
      ])
    } else {
      expect polite(before + particle) == after + particle
    }
  }

  for particle in conjunctions.filter(other => other != "し") + na_conjunctions {
    expect polite(before + particle) fails CannotSwitch.unknown_word
  }

  // Here し is also a form of する, so this lexicon leaves that out.
  lexicon = Lexicon([Word("食べる", :ichidan), Word("学生", :noun), Word("静か", :na_adjective)])
  expect lexicon.with_politeness("{before}し", :polite) fails CannotSwitch.unknown_word
}

test "な stands for だ just before ので and のに, and only in a sentence" {
  for particle in statements + questions + conjunctions {
    expect polite("学生な{particle}。") fails CannotSwitch.unknown_word
  }

  expect polite("静かなから。") fails CannotSwitch.no_counterpart
  expect few_words().unwind("学生な") == []
  expect few_words().unwind("静かな").map(reading => reading.chain) == [[:attributive]]
  expect Word("学生", :noun).build([:attributive]) fails NotAccepted { .. }
}

test "no other だ is written な, or is read from one" {
  lexicon = Lexicon([Word("読む", :godan), Word("ただ", :noun)])
  expect lexicon.with_politeness("読んなので", :polite) fails CannotSwitch.unknown_word
  expect lexicon.with_politeness("たなので", :polite) fails CannotSwitch.unknown_word
  expect lexicon.with_politeness("ただですので", :plain) == "ただなので"
}

test "the old-fashioned だのに is read too, and is left as it is if it's to be plain" {
  expect polite("学生だのに") == "学生ですのに"
  expect plain("学生だのに") == "学生だのに"
}

test "a listed copula is used before ので, with な for any だ that it ends in" {
  (listed, written) = each(("学生や", "学生やので"), ("學生だ", "學生なので"))
  var word = Word("学生", :noun)
  word.list_irregular([:copula], listed)
  lexicon = Lexicon([word])
  expect lexicon.with_politeness("学生ですので", :plain) == written
  expect lexicon.with_politeness(written, :polite) == "学生ですので"
  expect lexicon.with_politeness("学生なので", :polite) fails CannotSwitch.unknown_word
}

test "spaces, punctuation, symbols and invisible characters may close a sentence" {
  close = each(" ", "\n", "\u{3000}", "…」", "♪", "❤️", "\u{200b}")
  expect polite("食べる{close}") == "食べます{close}"
}

test "a letter or a digit after the word isn't a closing mark" {
  expect polite("食べる{each("w", "1", "ー", "。あ")}。") fails CannotSwitch.unknown_word
}

type Picks = List<u8> where it.size <= 50

test "a noun is found unless it's spelled as a polite close, and however the sentence closes" (
  front: Spelling,
  last: Char,
  is_noun: Bool,
  marks: Picks,
  own_count: u8,
) {
  symbols = marks.map(pick => ["+", "％", "!", "？", "。", " ", "☆", "🙇"][Int(pick) % 8])
  own = Int(own_count) % (symbols.size + 1)
  base = "{front}{last}{symbols[..own].join("")}"
  close = symbols[own..].join("")
  lexicon = Lexicon([Word(base, if is_noun { :noun } else { :na_adjective })])
  expect answer(lexicon, base + close, :polite)
    == if is_polite_close(base) { "{CannotSwitch.unknown_word}" } else { "{base}です{close}" }
}

// Whether the text is just a polite ending and what may follow one.
fn is_polite_close(text: Str) -> Bool {
  (body, _) = unicode.split_suffix_where(text, c => {
    c.is_space() or unicode.is_punctuation_or_symbol(c) or unicode.is_default_ignorable(c)
  })

  polite_endings.any(ending => {
    body.strip_prefix(ending) is some(rest)
      and ["", "の", "もの"].any(no => particles.any(particle => rest == no + particle))
  })
}

test "a noun that's spelled as a polite close is found only if it starts before that" {
  noun = each("です:", "ますの", "でしたね")
  expect is_polite_close(noun) and not is_polite_close("あ{noun}")
  expect Lexicon([Word(noun, :noun)]).with_politeness(noun, :polite) fails CannotSwitch.unknown_word
  expect Lexicon([Word("あ{noun}", :noun)]).with_politeness("あ{noun}", :polite) == "あ{noun}です"
}

test "a long noun that ends in a symbol is found on a padded line" {
  base = "長".repeat(100) + "#"
  padding = " ".repeat(10_000)
  expect Lexicon([Word(base, :noun)]).with_politeness(base + padding, :polite)
    == "{base}です{padding}"
}

test "a symbol that's a word is found only if it's the first of the closing marks" {
  lexicon = Lexicon([Word("％", :noun)])
  expect lexicon.with_politeness("五十％？", :polite) == "五十％です？"
  expect lexicon.with_politeness("行く。％", :polite) fails CannotSwitch.unknown_word
}

const words: List<Word> = samples.words()

test "a sentence that ends in a form with a counterpart gets it, or has it among the choices" (
  front: Text,
  word_pick: u8,
  picks: List<u8>,
  particle_pick: u8,
  target: Politeness,
) {
  word = words[Int(word_pick) % words.size]
  chain = chain_of(word, picks)
  other = word.with_politeness(chain, target) else return
  close = statements[Int(particle_pick) % statements.size] + "。"
  sentence = "{front}、{word.build(chain)}{close}"
  expected = "{front}、{word.build(other)}{close}"
  switched = Lexicon(words).with_politeness(sentence, target) catch CannotSwitch(refusal) {
    expect refusal is :ambiguous(choices) and choices.has(expected)
    return
  }

  expect switched == expected
}

// A word of the class that's spelled as the particle, and as each start of it.
fn spelled_as_starts_of(particle: Str, class: WordClass) -> List<Word> {
  kana = particle.char_list().map(c => "{c}")
  List.filled_by(kana.size, last => Word(kana[..=last].join(""), class))
}

test "a polite word is made plain before each particle, whatever is spelled like that particle" {
  particle = each(particles)
  lexicon =
    Lexicon(words + spelled_as_starts_of(particle, each(WordClass.noun, WordClass.na_adjective)))
  for word in words {
    past = word.with_politeness([:past], :polite) else panic("a past has a polite form")
    expect lexicon.with_politeness("、{word.build(past)}{particle}。", :plain)
      == "、{word.build([:past])}{particle}。"
  }
}

// How the form is written straight before ので or のに.
fn before_no(word: Word, chain: [Ending]) -> Text {
  if chain == [:copula] { "{word.base}な" } else { word.build(chain) }
}

test "every predicate switches before ので and のに, where only a noun's own だ is な" (
  front: Text,
  word_pick: u8,
  picks: List<u8>,
  knows_no: Bool,
  target: Politeness,
) {
  word = words[Int(word_pick) % words.size]
  lexicon = Lexicon(if knows_no { words + [Word("の", :noun)] } else { [word] })

  // Drawn chains are mostly long, so each start of one is tried too.
  drawn = chain_of(word, picks)
  for size in 0..=drawn.size {
    chain = drawn[..size]
    is_bare = chain.is_empty() and word.class is :noun | :na_adjective
    if is_bare or chain.last() is some(:te | :without) { continue }
    other = word.with_politeness(chain, target) else continue
    for close in ["ので、", "のに？", "のでね。", "のにね"] {
      sentence = "{front}、{before_no(word, chain)}{close}"
      expected = "{front}、{before_no(word, other)}{close}"
      switched = lexicon.with_politeness(sentence, target) catch CannotSwitch(refusal) {
        expect refusal is :ambiguous(choices) and choices.has(expected)
        continue
      }

      expect switched == expected
    }
  }
}
