import katsuyo { CannotSwitch, Lexicon, Politeness, Word, WordClass }
import ./helpers { answer }

fn plain(sentence: Str) -> Text { Lexicon().with_politeness(sentence, :plain) }

fn polite(sentence: Str) -> Text { Lexicon().with_politeness(sentence, :polite) }

test "a name or a number switches both ways, with no words" {
  (formal, casual) = each(
    ("田中です。", "田中だ。"),
    ("500円でした。", "500円だった。"),
    ("カレーじゃありません。", "カレーじゃない。"),
    ("10時からですので、", "10時からなので、"),
    ("鈴木さんでしょう。", "鈴木さんだろう。"),
    ("題は「こころ」です。", "題は「こころ」だ。"),
    ("受付は5時までではありませんでしたよ。", "受付は5時までではなかったよ。"),
  )

  for sentence in [formal, casual] {
    expect plain(sentence) == casual
    expect polite(sentence) == formal
  }
}

test "a question about a name drops its だ" {
  expect plain("田中ですか？") == "田中か？"
  expect plain("田中です？") == "田中？"
}

test "a name's で and なら are plain already, and have no polite form" {
  sentence = each("田中で。", "田中なら。")
  expect plain(sentence) == sentence
  expect polite(sentence) fails CannotSwitch.no_counterpart
}

test "a name needs an ending, and nothing else may come between them" {
  no_ending = "田中。 田中か？ 田中さん。 10時から。 10時まで。 田中ですぞ 綺麗な 綺麗に"
  no_name = "高いです。 泳いだ。 はさんだ。 です 本をはさんだ 田中くんです 田中さんからです"
  sentence = each("{no_ending} {no_name}".words().map(text => copy text))
  expect Lexicon().with_politeness(sentence, each(Politeness.all)) fails CannotSwitch.unknown_word
}

test "unwinding knows no names" { expect Lexicon().unwind("田中です") == [] }

test "a name ends in one of the listed kinds of character, in either width" {
  suffix = each("", "さん", "から", "まで")
  for last in "中々𠮷アヶﾝーｰﾞﾟazAZｚＡé09０９%％」｣』）)".chars {
    expect plain("あ{last}{suffix}です") == "あ{last}{suffix}だ"
  }

  for last in "あゝ、。 　\n・〜+℃$「『（(】]>яαⅣ①😀\u{301}".chars {
    expect plain("中{last}{suffix}です") fails CannotSwitch.unknown_word
  }
}

test "a name switches just as a known noun does, with each ending and each particle" {
  name = each("田中", "100%", "田中さん", "10時から", "10時まで")
  noun = Word(name, :noun)
  known = Lexicon([noun])
  forms = noun.chains().filter(chain => not chain.is_empty()).map(chain => noun.build(chain))
  for form in forms {
    for close in ["", "よね。", "か", "？", "から、", "し", "ので", "のにね"] {
      for target in Politeness.all {
        sentence = "それは{form}{close}"
        expect answer(Lexicon(), sentence, target) == answer(known, sentence, target)
      }
    }
  }
}

test "a known final word comes before a name, even if it can't be switched" {
  lexicon =
    Lexicon([Word("撫でる", :ichidan), Word("ない", :i_adjective), Word("未だる", :ichidan)])
  expect lexicon.with_politeness("頭を撫でない。", :polite) == "頭を撫でません。"
  expect lexicon.with_politeness("田中ではない。", :polite) == "田中ではないです。"
  expect lexicon.with_politeness("未だ。", :polite) fails CannotSwitch.no_counterpart
}

test "a form that a listing has replaced isn't read as a name" {
  var word = Word("学生", each(WordClass.noun, WordClass.na_adjective))
  word.list_irregular([:past], "学生やった")
  word.list_irregular([:polite, :past], "学生どした")
  lexicon = Lexicon([word])
  for sentence in ["学生でした。", "学生だった。", "大学生だったら"] {
    expect lexicon.with_politeness(sentence, :plain) fails CannotSwitch.unknown_word
  }

  expect lexicon.with_politeness("学生どした。", :plain) == "学生やった。"
  expect lexicon.with_politeness("先生でした。", :plain) == "先生だった。"
  expect lexicon.with_politeness("学生さんでした。", :plain) == "学生さんだった。"
}
