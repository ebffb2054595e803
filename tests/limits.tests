// README.md gives these under "Limits". If one is mended, take it out there too.
import katsuyo { CannotSwitch, Lexicon, NotAccepted, Politeness, Word }
import ./helpers { rare, switched, unwound, words_of }

test "the README's examples of a misread final word are still wrong" {
  lexicon = Lexicon(
    words_of(:godan, "ある ござる")
      + [Word("する", :suru), Word("いる", :ichidan), Word("からだ", :noun)]
  )

  expect lexicon.with_politeness("会議は10時からだ。", :polite) == "会議は10時からだです。"
  expect lexicon.with_politeness("全然してない。", :polite) == "全然してありません。"
  expect lexicon.with_politeness("泳がない", :polite) == "泳がありません"
  expect lexicon.with_politeness("おもいます", :plain) == "おもいる"
  expect lexicon.with_politeness("おもうございます", :plain) == "おもうある"
}

test "a word has no rival after a noun that isn't known" {
  lexicon = Lexicon([Word("いる", :ichidan), Word("かく", :godan), Word("誰", :noun)])
  expect lexicon.with_politeness("誰かいた。", :polite) == "誰かきました。"
}

test "a plain sentence that only looks polite is refused" {
  lexicon = Lexicon([Word("する", :suru), Word("自分", :noun)])
  expect lexicon.with_politeness(
    "自分でして。",
    each(Politeness.all),
  ) fails CannotSwitch.unknown_word
}

test "the ね of a plain sentence is taken for a form of ねる" {
  lexicon = Lexicon([Word("ねる", :ichidan)])
  expect lexicon.with_politeness("田中だろうね。", :polite) fails CannotSwitch.no_counterpart
}

test "an ordinary word wins even where the rare one was meant" {
  words = [Word("行く", :godan), rare("行う", :godan)]
  lexicon = Lexicon(each(copy words, words.reversed()))
  expect switched(lexicon, "会議を行った", :polite) == ("会議を行きました", [])
}

test "the rule for names goes by one character" {
  expect Lexicon().with_politeness("未だ。", :polite) == "未です。"
  expect Lexicon().with_politeness("高い（笑）です", :plain) == "高い（笑）だ"
  sentence = each("さくらです", "3つです", "C++です", "30℃です")
  expect Lexicon().with_politeness(sentence, :plain) fails CannotSwitch.unknown_word
}

test "words that follow a link with no space are part of it" {
  message = "https://example.com/aを見た。"
  expect switched(Lexicon([Word("見る", :ichidan)]), message, each(Politeness.all))
    == (message, [(message, :quoted)])
}

test "a folder's path is no link" {
  start = each("/共有/", "\\\\server\\")
  noun = each("資料", "猫")
  expect switched(Lexicon([Word(noun, :noun)]), "{start}{noun}/", :polite)
    == ("{start}{noun}です/", [])
}

test "half-width corner brackets don't pair, and nor do brackets of different widths" {
  lexicon = Lexicon([Word("行く", :godan)])
  expect switched(lexicon, "｢行きます｣", :plain) == ("｢行く｣", [])
  expect switched(lexicon, "行きます（笑)", :plain)
    == ("行きます（笑)", [("行きます（笑)", :refused(:unknown_word))])
}

test "a stack that the table lacks needs a word of its own, and kana don't stand for kanji" {
  (eat, overeat) = (Word("食べる", :ichidan), Word("食べすぎる", :ichidan))
  lexicon = Lexicon([eat, overeat])
  expect eat.build([:excessive, :causative]) fails NotAccepted { .. }
  expect unwound(lexicon, "食べすぎさせる") == ["食べすぎる [causative]"]
  expect unwound(lexicon, "たべる") == []
}
