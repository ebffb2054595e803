// A verb in kana can be spelled like んだ or しかない, with or without the word before those.
import katsuyo { CannotSwitch, Lexicon, Word }
import ./samples { marked, rare, words_of }

test "んだ and しかない aren't taken for a rare verb" {
  lexicon = Lexicon(
    words_of(:godan, "行く ある")
      + [Word("いる", :ichidan), Word("ん", :noun), rare("行", :noun)]
      + words_of(:godan, "くむ いたむ しく").map(word => marked(word))
  )

  expect lexicon.with_politeness("学校に行くんだ。", :polite) == "学校に行くんです。"
  expect lexicon.with_politeness("ここにいたんだ。", :polite) == "ここにいたんです。"
  expect lexicon.with_politeness("行くしかない。", :polite) == "行くしかありません。"
}

test "an ordinary verb makes んだ ambiguous, just where a plain form comes before it" {
  lexicon = Lexicon(
    words_of(:godan, "いたむ 楽しむ 読む")
      + [Word("いる", :ichidan), Word("する", :suru), Word("ん", :noun)]
  )

  expect lexicon.with_politeness("ここにいたんだ。", :polite) fails CannotSwitch.ambiguous([
    "ここにいたみました。", "ここにいたんです。",
  ])
  expect lexicon.with_politeness("本を読んだ。", :polite) == "本を読みました。"
  expect lexicon.with_politeness("楽しんだ。", :polite) == "楽しみました。"
}
