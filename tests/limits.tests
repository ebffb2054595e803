// README.md gives these under "Limits". If one is mended, take it out there too.
import katsuyo { CannotSwitch, Lexicon, NotAccepted, Politeness, Word }
import ./helpers { marked, rare, switched, unwound, words_of }
import ./samples { plain, polite }

test "the README's examples of a misread final word are still wrong" {
  lexicon = Lexicon(
    words_of(:godan, "ある ござる")
      + [Word("する", :suru), Word("いる", :ichidan), Word("からだ", :noun)]
  )

  expect lexicon.with_politeness("会議は10時からだ。", :polite) == "会議は10時からだです。"
  expect lexicon.with_politeness("全然してない。", :polite) == "全然してありません。"
  expect lexicon.with_politeness("泳がない", :polite) == "泳がありません"
  expect lexicon.with_politeness("おもいます", :plain) == "おもいる"
  expect lexicon.with_politeness("おもうございます", :plain) == "おもうある"
}

test "a rare word, or a word that's spelled like a particle or an ending, can be misread" {
  lexicon = Lexicon(
    words_of(:noun, "かな しろ 自分")
      + [Word("する", :suru), Word("みる", :ichidan), Word("いる", :ichidan)]
      + words_of(:godan, "のむ もうす いたむ").map(word => marked(word))
  )

  expect lexicon.with_politeness("行くかな", :polite) == "行くかなです"
  expect lexicon.with_politeness("早くしろ", :polite) == "早くしろです"
  expect lexicon.with_politeness("ここにいたんだ", :polite) == "ここにいたみました"
  expect lexicon.with_politeness("宿題は自分でした", :plain) == "宿題は自分だった"
  expect lexicon.with_politeness("水をのみます", :plain) == "水をのみる"
  expect lexicon.with_politeness("もうしません", :plain) == "もうさない"
}

test "an adverb that's added as a noun shows where a short verb starts" {
  lexicon = Lexicon([Word("する", :suru), Word("ある", :godan), Word("全然", :noun)])
  expect lexicon.with_politeness("全然してない", :polite) == "全然してません"
}

test "a symbol, a radical or a variation selector is taken for a closing mark" {
  (noun, end) = each(("会議室", "Ⓐ"), ("日本", "\u{2f08}"), ("渡邉", "\u{e0102}"))
  expect Lexicon([Word(noun, :noun)]).with_politeness(noun + end, :polite) == "{noun}です{end}"
}

test "a word has no rival after a noun that isn't known" {
  lexicon = Lexicon([Word("いる", :ichidan), Word("かく", :godan), Word("誰", :noun)])
  expect lexicon.with_politeness("誰かいた。", :polite) == "誰かきました。"
}

test "a plain sentence that only looks polite is refused" {
  lexicon = Lexicon([Word("する", :suru), Word("自分", :noun)])
  expect lexicon.with_politeness(
    "自分でして。",
    each(Politeness.all),
  ) fails CannotSwitch.unknown_word
}

test "the ね of a plain sentence is taken for a form of ねる" {
  lexicon = Lexicon([Word("ねる", :ichidan)])
  expect lexicon.with_politeness("田中だろうね。", :polite) fails CannotSwitch.no_counterpart
}

test "an ordinary word wins even where the rare one was meant" {
  words = [Word("行く", :godan), rare("行う", :godan)]
  lexicon = Lexicon(each(copy words, words.reversed()))
  expect switched(lexicon, "会議を行った", :polite) == ("会議を行きました", [])
}

test "the rule for names goes by one character" {
  expect Lexicon().with_politeness("未だ。", :polite) == "未です。"
  expect Lexicon().with_politeness("高い（笑）です", :plain) == "高い（笑）だ"
  sentence = each("さくらです", "3つです", "C++です", "30℃です")
  expect Lexicon().with_politeness(sentence, :plain) fails CannotSwitch.unknown_word
}

test "a switch doesn't know what a sentence means" {
  lexicon = Lexicon(words_of(:godan, "くださる 下さる ござる") + [Word("はじめる", :ichidan)])
  (polite, plain) = each(
    ("何ですか？", "何か？"),
    ("ご確認ください", "ご確認ください"),
    ("確認して下さい", "確認して下さい"),
    ("はじめまして", "はじめて"),
    ("ありがとうございますが、", "ありがとうが、"),
    ("ありがとーございます", "ありがとーある"),
    ("ありがとう ございます", "ありがとう ある"),
  )

  expect lexicon.with_politeness(polite, :plain) == plain
}

test "ござる is refused after any う that isn't a listed greeting's" {
  sentence = each("お早うございます", "ひつようございません")
  lexicon = Lexicon([Word("ござる", :godan)])
  expect lexicon.with_politeness(sentence, :plain) fails CannotSwitch.no_counterpart
}

test "other stops end no sentence, other quotation marks protect none, and stray brackets pair" {
  (message, plain) = each(
    ("行きます😊帰ります😊", "行きます😊帰る😊"),
    ("行きます．行きます｡帰ります", "行きます．行きます｡帰る"),
    ("“行きます。”", "“行く。”"),
    ("> 行きます。", "> 行く。"),
    (":(\n行きます。\n1)帰ります。", ":(\n行きます。\n1)帰る。"),
  )

  expect switched(Lexicon(words_of(:godan, "行く 帰る")), message, :plain) == (plain, [])
}

test "a wrapped line, a title with a mark and a date before its weekday are made polite" {
  lexicon =
    Lexicon(words_of(:noun, "予定 先生 日") + [Word("行く", :godan), Word("静か", :na_adjective)])
  (message, polite) = each(
    ("明日行く\n予定です", "明日行きます\n予定です"),
    ("【予定】", "【予定です】"),
    ("予定：", "予定です："),
    ("田中先生、\n\n", "田中先生です、\n\n"),
    ("静か", "静かです"),
    ("1月9日（土）。", "1月9日です（土）。"),
  )

  expect switched(lexicon, message, :polite) == (polite, [])
}

test "words that follow a link with no space are part of it" {
  message = "https://example.com/aを見た。"
  expect switched(Lexicon([Word("見る", :ichidan)]), message, each(Politeness.all))
    == (message, [(message, :quoted)])
}

test "a folder's path is no link" {
  start = each("/共有/", "\\\\server\\")
  noun = each("資料", "猫")
  expect switched(Lexicon([Word(noun, :noun)]), "{start}{noun}/", :polite)
    == ("{start}{noun}です/", [])
}

test "half-width corner brackets don't pair, and nor do brackets of different widths" {
  lexicon = Lexicon([Word("行く", :godan)])
  expect switched(lexicon, "｢行きます｣", :plain) == ("｢行く｣", [])
  expect switched(lexicon, "行きます（笑)", :plain)
    == ("行きます（笑)", [("行きます（笑)", :refused(:unknown_word))])
}

test "a stack that the table lacks needs a word of its own, and kana don't stand for kanji" {
  (eat, overeat) = (Word("食べる", :ichidan), Word("食べすぎる", :ichidan))
  lexicon = Lexicon([eat, overeat])
  expect eat.build([:excessive, :causative]) fails NotAccepted { .. }
  expect unwound(lexicon, "食べすぎさせる") == ["食べすぎる [causative]"]
  expect unwound(lexicon, "たべる") == []
}

test "built-in forms go by spelling" {
  expect Word("かあいい", :i_adjective).build([:past]) == "かあよかった"
  expect Word("とう", :godan).build([:past]) == "とった"
}
