// A word of one or two hiragana is often just the end of another. The claims take the lists of word
// ends and the kinds of characters as given, so these tests try each of them.
import katsuyo { CannotSwitch, Ending, Lexicon, Politeness, Word }
import ./helpers { chain_of, words_of }
import ./samples { everyday, plain, polite }

test "a word of two hiragana is found after text that looks finished" {
  before = each(
    "は が を に で と も へ の て く う つ ん から しか まだ また あまり".words()
        .map(end => "猫{end}")
      + ["", "ネコ", "cat", "猫、", "学生"]
  )

  expect polite("{before}いた。") == "{before}いました。"
}

test "after other kanji or hiragana, only a longer word is found" {
  before = each("猫", "猫さ", "ねこ")
  expect polite("{before}いた。") fails CannotSwitch.unknown_word
  expect polite("{before}わかった。") == "{before}わかりました。"
  expect Lexicon([Word("見る", :ichidan)]).with_politeness("{before}見た。", :polite)
    == "{before}見ました。"
}

test "the end of an unknown word isn't taken for a known one" {
  sentence = each(
    "",
    "。",
    "よ",
    "hello",
    "水を飲まない。",
    "手紙を書いた。",
    "彼と話します。",
    "飲みませんでした。",
  )
  expect everyday().with_politeness(sentence, each(Politeness.all)) fails CannotSwitch.unknown_word
}

const lone_kana_words: List<Word> = words_of(:ichidan, "いる みる ねる")
  + [Word("する", :suru), Word("くる", :kuru), Word("き", :noun)]

fn lone_kana(word: Word) -> Text {
  word.build(if word.class == :noun { [] } else { [:continuative] })
}

test "a lone kana makes the text look finished where it would be found itself" {
  word = each(lone_kana_words + words_of(:ichidan, "でる にる"))
  lexicon = Lexicon([word, Word("ある", :godan), Word("学生", :noun)])
  kana = lone_kana(word)
  for front in ["", "ネコ", "猫が", "猫から", "学生"] {
    expect lexicon.with_politeness("{front}{kana}あった", :polite) == "{front}{kana}ありました"
  }
}

// The で of でる and the に of にる aren't here, since they're particles too.
test "after other kanji or hiragana, a lone kana isn't found and finishes nothing" {
  word = each(lone_kana_words)
  lexicon = Lexicon([word, Word("ある", :godan), Word("学生", :noun)])
  kana = lone_kana(word)
  for front in ["猫", "猫さ", "ねこ"] {
    expect lexicon.with_politeness("{front}{kana}", :plain) fails CannotSwitch.unknown_word
    expect lexicon.with_politeness("{front}{kana}あった", :polite) fails CannotSwitch.unknown_word
  }
}

test "an unknown verb's last kana isn't taken for a known word before the final one" {
  lexicon = Lexicon(
    words_of(:godan, "ある")
      + words_of(:ichidan, "いる みる")
      + words_of(:suru, "する")
      + words_of(:kuru, "くる")
  )
  sentence =
    each("まだ起きない。", "用いなかった。", "試みない。", "楽しみません。", "悲しみます。")
  expect lexicon.with_politeness(sentence, each(Politeness.all)) fails CannotSwitch.unknown_word
}

test "a longer form of a short word makes the text look finished anywhere" {
  lexicon = Lexicon([Word("する", :suru), Word("ん", :noun)])
  expect lexicon.with_politeness("勉強するんです。", :plain) == "勉強するんだ。"
}

test "the ない of 有る isn't found at the end of an unknown verb" {
  lexicon = Lexicon([Word("有る", :godan)])
  expect lexicon.with_politeness("お金がない。", :polite) == "お金が有りません。"
  expect lexicon.with_politeness("水を飲まない。", :polite) fails CannotSwitch.unknown_word
}

const kanji_words: List<Word> = [
  Word("書く", :godan),
  Word("見る", :ichidan),
  Word("愛する", :suru),
  Word("来る", :kuru),
  Word("高い", :i_adjective),
  Word("静か", :na_adjective),
  Word("学生", :noun),
]

// Any word can have a form that leaves out its kanji, as 有る has ない.
test "a listed form of one or two hiragana is only found after text that looks finished" (
  word_pick: u8,
  picks: List<u8>,
  later_pick: u8,
) {
  var word = kanji_words[Int(word_pick) % kanji_words.size]
  chain = chain_of(word, picks)
  short = ["ぬ", "ぬい", "ぬる", "ぬて", "ぬす"].first_where(form => can_list(word, chain, form))
    else return
  word.list_irregular(chain, short)
  lexicon = Lexicon([word])
  longer = chain + [Ending.all[Int(later_pick) % Ending.all.size]]
  form = word.build(longer) catch _ { word.build(chain) }
  expect lexicon.with_politeness("猫{form}", :plain) fails CannotSwitch.unknown_word
  expect lexicon.with_politeness("猫が{form}", :plain).starts_with("猫が")
}

fn can_list(take word: Word, chain: [Ending], form: Str) -> Bool {
  word.list_irregular(chain, form) catch _ { return false }
  true
}

test "a longer listed form is found, though a short one comes before it in the chain" {
  var word = Word("有る", :godan)
  word.list_irregular([:negative, :past], "無かった")
  expect Lexicon([word]).with_politeness("金無かった", :polite) == "金有りませんでした"
}

test "でした isn't read as で and する, though other forms of する may follow で" {
  expect plain("こうえんでした。") fails CannotSwitch.unknown_word
  expect polite("こうえんでしたら") fails CannotSwitch.unknown_word
  expect plain("公園でした。") == "公園だった。"
  expect polite("公園でしたら") == "公園でしたら"
  expect polite("公園でする。") == "公園でします。"
  expect polite("公園でいた。") == "公園でいました。"
  expect polite("宿題をした。") == "宿題をしました。"
}
