// Before ので and のに, a noun's or na-adjective's だ is written な.
import katsuyo { CannotSwitch, Ending, Lexicon, NotAccepted, Politeness, Word }
import ./helpers { chain_of, words_of }
import ./samples { conjunctions, few_words, plain, polite, questions, statements }

test "a word before ので or のに switches, though the noun の is known" {
  (plain, polite) = each(
    ("明日行くので。", "明日行きますので。"),
    ("行かなかったのに…", "行きませんでしたのに…"),
    ("読んだので。", "読みましたので。"),
    ("学生なので、", "学生ですので、"),
    ("静かなのに。", "静かですのに。"),
    ("雨だったので。", "雨でしたので。"),
    ("学生ではないので。", "学生ではありませんので。"),
    ("行くのでね。", "行きますのでね。"),
    ("学生なのにね。", "学生ですのにね。"),
    ("行くのだ。", "行くのです。"),
    ("学生だから。", "学生ですから。"),
  )

  lexicon = Lexicon(
    words_of(:godan, "行く 読む") + words_of(:noun, "学生 雨 の") + words_of(:na_adjective, "静か")
  )
  for sentence in [polite, plain] {
    expect lexicon.with_politeness(sentence, :plain) == plain
    expect lexicon.with_politeness(sentence, :polite) == polite
  }
}

test "な stands for だ just before ので and のに, and only in a sentence" {
  for particle in statements + questions + conjunctions {
    expect polite("学生な{particle}。") fails CannotSwitch.unknown_word
  }

  expect polite("静かなから。") fails CannotSwitch.no_counterpart
  expect few_words().unwind("学生な") == []
  expect few_words().unwind("静かな").map(reading => reading.chain) == [[:attributive]]
  expect Word("学生", :noun).build([:attributive]) fails NotAccepted { .. }
}

test "no other だ is written な, or is read from one" {
  lexicon = Lexicon([Word("読む", :godan), Word("ただ", :noun)])
  expect lexicon.with_politeness("読んなので", :polite) fails CannotSwitch.unknown_word
  expect lexicon.with_politeness("たなので", :polite) fails CannotSwitch.unknown_word
  expect lexicon.with_politeness("ただですので", :plain) == "ただなので"
}

test "the old-fashioned だのに is read too, and is left as it is if it's to be plain" {
  expect polite("学生だのに") == "学生ですのに"
  expect plain("学生だのに") == "学生だのに"
}

test "a listed copula is used before ので, with な for any だ that it ends in" {
  (listed, written) = each(("学生や", "学生やので"), ("學生だ", "學生なので"))
  var word = Word("学生", :noun)
  word.list_irregular([:copula], listed)
  lexicon = Lexicon([word])
  expect lexicon.with_politeness("学生ですので", :plain) == written
  expect lexicon.with_politeness(written, :polite) == "学生ですので"
  expect lexicon.with_politeness("学生なので", :polite) fails CannotSwitch.unknown_word
}

const words: List<Word> = samples.words()

// How the form is written straight before ので or のに.
fn before_no(word: Word, chain: [Ending]) -> Text {
  if chain == [:copula] { "{word.base}な" } else { word.build(chain) }
}

test "every predicate switches before ので and のに, where only a noun's own だ is な" (
  front: Text,
  word_pick: u8,
  picks: List<u8>,
  knows_no: Bool,
  target: Politeness,
) {
  word = words[Int(word_pick) % words.size]
  lexicon = Lexicon(if knows_no { words + [Word("の", :noun)] } else { [word] })

  // Drawn chains are mostly long, so each start of one is tried too.
  drawn = chain_of(word, picks)
  for size in 0..=drawn.size {
    chain = drawn[..size]
    is_bare = chain.is_empty() and word.class is :noun | :na_adjective
    if is_bare or chain.last() is some(:te | :without) { continue }
    other = word.with_politeness(chain, target) else continue
    for close in ["ので、", "のに？", "のでね。", "のにね"] {
      sentence = "{front}、{before_no(word, chain)}{close}"
      expected = "{front}、{before_no(word, other)}{close}"
      switched = lexicon.with_politeness(sentence, target) catch CannotSwitch(refusal) {
        expect refusal is :ambiguous(choices) and choices.has(expected)
        continue
      }

      expect switched == expected
    }
  }
}
