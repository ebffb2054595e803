// The longest final word counts, and so do its rivals: a word that starts a particle later or after
// a known noun, and a ん after a predicate.
import katsuyo { CannotSwitch, Ending, Lexicon, Word }
import ./helpers { answer, chain_of, marked, rare, switched, words_of }
import ./samples { Spelling, everyday, particles }

test "a particle's kana may start the final word, or come before it" {
  expect everyday().with_politeness("私はいる", :polite) fails CannotSwitch.ambiguous([
    "私はいります", "私はいます",
  ])
}

test "a word that starts just a case particle later is as likely, and no other is" {
  for particle in "は が を に で と も へ の".words() {
    lexicon = Lexicon([Word("{particle}いる", :godan), Word("いる", :ichidan)])
    expect lexicon.with_politeness("{particle}いる", :polite) fails CannotSwitch.ambiguous([
      "{particle}いります",
      "{particle}います",
    ])
  }

  lexicon = Lexicon([Word("ている", :godan), Word("いる", :ichidan)])
  expect lexicon.with_politeness("ている", :polite) == "ていります"
}

test "a verb that takes the last kana of a known noun isn't the only reading" {
  verbs = words_of(:ichidan, "いる") + words_of(:godan, "かく")
  lexicon = Lexicon(verbs + words_of(:noun, "誰 誰か"))
  expect lexicon.with_politeness("誰かいた。", :polite) fails CannotSwitch.ambiguous([
    "誰かきました。", "誰かいました。",
  ])
  expect lexicon.with_politeness("絵をかいた。", :polite) == "絵をかきました。"
  expect lexicon.with_politeness("誰かいる？", :polite) == "誰かいます？"
}

test "a verb that takes the last kanji of a known noun is the only reading" {
  lexicon = Lexicon(words_of(:noun, "部分") + words_of(:godan, "分かる かう"))
  expect lexicon.with_politeness("全部分かった。", :polite) == "全部分かりました。"
}

// The overlap both ends the other word and starts a godan verb. After it comes the ichidan 見る.
test "a word after a known noun is as likely as one that takes that noun's last hiragana" (
  front: Spelling,
  own: Spelling,
  pick: u8,
  is_noun: Bool,
) {
  kana = "かきしつなゆりんぁゔ".char_list()
  (overlap, is_one_hiragana) = each(
    ("{kana[Int(pick) % kana.size]}", true),
    ("\u{1b002}", true),  // A hiragana of four bytes.
    ("かき", false),
    ("カ", false),
    ("分", false),
    ("ー", false),
  )

  other = Word(own + overlap, if is_noun { :noun } else { :na_adjective })
  lexicon = Lexicon([other, Word("{overlap}見る", :godan), Word("見る", :ichidan)])
  before = front + other.base
  if is_noun and is_one_hiragana and not own.is_empty() {
    expect lexicon.with_politeness("{before}見る。", :polite) fails CannotSwitch.ambiguous([
      "{before}見ります。",
      "{before}見ます。",
    ])
  } else {
    expect lexicon.with_politeness("{before}見る。", :polite) == "{before}見ります。"
  }
}

test "the noun has to end on the longest word's first kana, and the other word has to follow it" {
  verbs = [Word("かき見る", :godan), Word("見る", :ichidan)]
  lexicon = Lexicon(verbs + [Word(each("誰", "誰か", "誰かき", "誰かき見", "何か"), :noun)])
  expect lexicon.with_politeness("誰かき見る", :polite) == "誰かき見ります"
}

test "a word after a noun counts before each particle, and when switching to plain" {
  nouns = [Word("誰", :noun), Word("誰か", :noun)]
  lexicon = Lexicon(nouns + [Word("かく", :godan), Word("くる", :kuru)])
  particle = each(particles)
  expect lexicon.with_politeness("誰かきました{particle}", :plain) fails CannotSwitch.ambiguous([
    "誰かいた{particle}",
    "誰かきた{particle}",
  ])
  expect lexicon.with_politeness("誰かきました{particle}", :polite) == "誰かきました{particle}"
}

// A verb in kana can be spelled like んだ or しかない, with or without the word before those.
test "んだ and しかない aren't taken for a rare verb" {
  lexicon = Lexicon(
    words_of(:godan, "行く ある")
      + [Word("いる", :ichidan), Word("ん", :noun), rare("行", :noun)]
      + words_of(:godan, "くむ いたむ しく").map(word => marked(word))
  )

  expect lexicon.with_politeness("学校に行くんだ。", :polite) == "学校に行くんです。"
  expect lexicon.with_politeness("ここにいたんだ。", :polite) == "ここにいたんです。"
  expect lexicon.with_politeness("行くしかない。", :polite) == "行くしかありません。"
}

test "んだ and しかない switch both ways in a message" {
  lexicon = Lexicon(
    words_of(:godan, "行く ある")
      + [Word("ん", :noun), rare("くむ", :godan), rare("しく", :godan), rare("行", :noun)]
  )

  casual = "学校に行くんだ（笑）\n行くしかないよ！"
  formal = "学校に行くんです（笑）\n行くしかありませんよ！"
  expect switched(lexicon, casual, :polite) == (formal, [])
  expect switched(lexicon, formal, :plain) == (casual, [])
}

test "an ordinary verb makes んだ ambiguous, just where a plain form comes before it" {
  lexicon = Lexicon(
    words_of(:godan, "いたむ 楽しむ 読む")
      + [Word("いる", :ichidan), Word("する", :suru), Word("ん", :noun)]
  )

  expect lexicon.with_politeness("ここにいたんだ。", :polite) fails CannotSwitch.ambiguous([
    "ここにいたみました。", "ここにいたんです。",
  ])
  expect lexicon.with_politeness("本を読んだ。", :polite) == "本を読みました。"
  expect lexicon.with_politeness("楽しんだ。", :polite) == "楽しみました。"
}

test "ん has to be known, and to be a noun" {
  verbs = [Word("いる", :ichidan), rare("いたむ", :godan)]
  others: List<Word> = each([], [Word("ん", :na_adjective)])
  expect Lexicon(verbs + others).with_politeness("ここにいたんだ。", :polite)
    == "ここにいたみました。"
}

test "ん counts after a stacked form too" {
  lexicon =
    Lexicon([Word("行く", :godan), Word("くる", :kuru), Word("ん", :noun), rare("いむ", :godan)])
  expect lexicon.with_politeness("行きたいんだ。", :polite) == "行きたいんです。"
}

const words: List<Word> = samples.words()

fn is_plain_predicate(word: Word, chain: [Ending]) -> Bool {
  word.class is not :noun | :na_adjective
    and not chain.has(:polite)
    and chain.last() is not some(
      :te | :without | :volitional | :imperative | :provisional | :continuative | :conditional
        | :representative | :presumptive
    )
}

// Whether some end of the text is a plain present or past of the word.
fn ends_in_predicate(word: Word, text: Str) -> Bool {
  lexicon = Lexicon([word])
  ends_of(text).any(end => lexicon.unwind(end).any(each => is_plain_predicate(word, each.chain)))
}

fn ends_of(text: Str) -> List<Text> {
  chars = text.char_list().map(c => "{c}")
  List.filled_by(chars.size, start => chars[start..].join(""))
}

test "ん counts just after a plain present or past, however much of that another verb takes" (
  word_pick: u8,
  picks: List<u8>,
  overlap_pick: u8,
  is_rare: Bool,
) {
  word = words[Int(word_pick) % words.size]
  known = [if is_rare { marked(word) } else { word }, Word("ん", :noun)]

  // Drawn chains are mostly long, so each start of one is tried too.
  drawn = chain_of(word, picks)
  for size in 0..=drawn.size {
    front = "、{word.build(drawn[..size])}"

    // The other verb's past takes two or more of those characters, so it's found after any text.
    overlaps = ends_of(front).filter(end => end.char_count() >= 2)
    other = Word(overlaps[Int(overlap_pick) % overlaps.size] + "む", :godan)
    (with_rare, with_ordinary) = (Lexicon(known + [marked(other)]), Lexicon(known + [other]))
    (sentence, as_verb, as_noun) = ("{front}んだ。", "{front}みました。", "{front}んです。")
    if ends_in_predicate(word, front) {
      expect with_rare.with_politeness(sentence, :polite) == as_noun
      expect with_ordinary.with_politeness(sentence, :polite) fails CannotSwitch.ambiguous([
        as_verb,
        as_noun,
      ])
    } else {
      expect with_rare.with_politeness(sentence, :polite) == as_verb
    }
  }
}

test "any word counts after しか, though another takes that しか too" (
  word_pick: u8,
  picks: List<u8>,
) {
  word = words[Int(word_pick) % words.size]
  chain = chain_of(word, picks)
  for size in 0..=chain.size {
    sentence = "猫、しか{word.build(chain[..size])}。"
    other = rare("しか{word.build(chain[..size])}", :noun)
    expect answer(Lexicon([word, other]), sentence, :polite)
      == answer(Lexicon([word]), sentence, :polite)
  }
}
