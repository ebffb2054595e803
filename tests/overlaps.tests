// A verb in kana can be spelled like んだ or しかない, with or without the word before those.
import katsuyo { CannotSwitch, Ending, Lexicon, Word }
import ./helpers { answer, chain_of, marked, rare, words_of }
import ./samples

test "んだ and しかない aren't taken for a rare verb" {
  lexicon = Lexicon(
    words_of(:godan, "行く ある")
      + [Word("いる", :ichidan), Word("ん", :noun), rare("行", :noun)]
      + words_of(:godan, "くむ いたむ しく").map(word => marked(word))
  )

  expect lexicon.with_politeness("学校に行くんだ。", :polite) == "学校に行くんです。"
  expect lexicon.with_politeness("ここにいたんだ。", :polite) == "ここにいたんです。"
  expect lexicon.with_politeness("行くしかない。", :polite) == "行くしかありません。"
}

test "an ordinary verb makes んだ ambiguous, just where a plain form comes before it" {
  lexicon = Lexicon(
    words_of(:godan, "いたむ 楽しむ 読む")
      + [Word("いる", :ichidan), Word("する", :suru), Word("ん", :noun)]
  )

  expect lexicon.with_politeness("ここにいたんだ。", :polite) fails CannotSwitch.ambiguous([
    "ここにいたみました。", "ここにいたんです。",
  ])
  expect lexicon.with_politeness("本を読んだ。", :polite) == "本を読みました。"
  expect lexicon.with_politeness("楽しんだ。", :polite) == "楽しみました。"
}

test "ん has to be known, and to be a noun" {
  verbs = [Word("いる", :ichidan), rare("いたむ", :godan)]
  others: List<Word> = each([], [Word("ん", :na_adjective)])
  expect Lexicon(verbs + others).with_politeness("ここにいたんだ。", :polite)
    == "ここにいたみました。"
}

test "ん counts after a stacked form too" {
  lexicon =
    Lexicon([Word("行く", :godan), Word("くる", :kuru), Word("ん", :noun), rare("いむ", :godan)])
  expect lexicon.with_politeness("行きたいんだ。", :polite) == "行きたいんです。"
}

const words: List<Word> = samples.words()

fn is_plain_predicate(word: Word, chain: [Ending]) -> Bool {
  word.class is not :noun | :na_adjective
    and not chain.has(:polite)
    and chain.last() is not some(
      :te | :without | :volitional | :imperative | :provisional | :continuative | :conditional
        | :representative | :presumptive
    )
}

// Whether some end of the text is a plain present or past of the word.
fn ends_in_predicate(word: Word, text: Str) -> Bool {
  lexicon = Lexicon([word])
  ends_of(text).any(end => lexicon.unwind(end).any(each => is_plain_predicate(word, each.chain)))
}

fn ends_of(text: Str) -> List<Text> {
  chars = text.char_list().map(c => "{c}")
  List.filled_by(chars.size, start => chars[start..].join(""))
}

test "ん counts just after a plain present or past, however much of that another verb takes" (
  word_pick: u8,
  picks: List<u8>,
  overlap_pick: u8,
  is_rare: Bool,
) {
  word = words[Int(word_pick) % words.size]
  known = [if is_rare { marked(word) } else { word }, Word("ん", :noun)]

  // Drawn chains are mostly long, so each start of one is tried too.
  drawn = chain_of(word, picks)
  for size in 0..=drawn.size {
    front = "、{word.build(drawn[..size])}"

    // The other verb's past takes two or more of those characters, so it's found after any text.
    overlaps = ends_of(front).filter(end => end.char_count() >= 2)
    other = Word(overlaps[Int(overlap_pick) % overlaps.size] + "む", :godan)
    (with_rare, with_ordinary) = (Lexicon(known + [marked(other)]), Lexicon(known + [other]))
    (sentence, as_verb, as_noun) = ("{front}んだ。", "{front}みました。", "{front}んです。")
    if ends_in_predicate(word, front) {
      expect with_rare.with_politeness(sentence, :polite) == as_noun
      expect with_ordinary.with_politeness(sentence, :polite) fails CannotSwitch.ambiguous([
        as_verb,
        as_noun,
      ])
    } else {
      expect with_rare.with_politeness(sentence, :polite) == as_verb
    }
  }
}

test "any word counts after しか, though another takes that しか too" (
  word_pick: u8,
  picks: List<u8>,
) {
  word = words[Int(word_pick) % words.size]
  chain = chain_of(word, picks)
  for size in 0..=chain.size {
    sentence = "猫、しか{word.build(chain[..size])}。"
    other = rare("しか{word.build(chain[..size])}", :noun)
    expect answer(Lexicon([word, other]), sentence, :polite)
      == answer(Lexicon([word]), sentence, :polite)
  }
}
