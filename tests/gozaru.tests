import katsuyo { CannotSwitch, Ending, Lexicon, Word }
import ./helpers { switched, words_of }

fn verbs(bases: Str) -> Lexicon { Lexicon(words_of(:godan, bases)) }

fn plain(sentence: Str, bases: Str = "ござる") -> Text {
  verbs(bases).with_politeness(sentence, :plain)
}

test "a polite form of ござる becomes the matching form of ある" {
  expect plain("質問がございます。") == "質問がある。"
  expect plain("質問がございました。") == "質問があった。"
  expect plain("質問はございますか。") == "質問はあるか。"
  expect plain("質問がございますので、") == "質問があるので、"
  expect plain("申し訳ございません。") == "申し訳ない。"
  expect plain("問題はございませんでした。") == "問題はなかった。"
  expect plain("もうございません。") == "もうない。"
  expect plain("質問が御座います。", "ござる 御座る") == "質問がある。"
}

test "a longer word keeps what comes before its ござる" {
  bases = each("ござる", "ござる でござる ある")
  expect plain("こちらが会議室でございます。", bases) == "こちらが会議室である。"
  expect plain("会議室ではございません。", bases) == "会議室ではない。"
  expect plain("会議室でございません。", bases) == "会議室でない。"
  expect plain("そうでございます。", bases) == "そうである。"
}

test "a greeting drops its ございます" {
  expect plain("ありがとうございます。") == "ありがとう。"
  expect plain("ありがとうございます！") == "ありがとう！"
  expect plain("「おはようございます」") == "「おはよう」"
  expect plain("有難う御座います。", "ござる 御座る") == "有難う。"
}

test "any other ござる straight after う is refused" {
  expect plain("ありがとうございました。") fails CannotSwitch.no_counterpart
  expect plain("お高うございます。") fails CannotSwitch.no_counterpart
}

test "a message's ござる becomes the built-in ある, whatever is listed for the user's own" {
  var aru = Word("ある", :godan)
  aru.list_irregular([:negative], "あらない")
  message = "ありがとうございます（笑）\nありがとうございました。質問がございません。"
  expect switched(Lexicon([Word("ござる", :godan), aru]), message, :plain)
    == (
      "ありがとう（笑）\nありがとうございました。質問がない。",
      [("ありがとうございました。", :refused(:no_counterpart))],
    )
}

test "a greeting drops no other form that's listed for ござる" {
  var word = Word("ござる", :godan)
  word.list_irregular([:polite], "ござんす")
  word.list_irregular([:polite, :past], "ございます")
  lexicon = Lexicon([word])
  expect lexicon.with_politeness("質問がござんす。", :plain) == "質問がある。"
  sentence = each("ありがとうござんす。", "ありがとうございます。")
  expect lexicon.with_politeness(sentence, :plain) fails CannotSwitch.no_counterpart
}

test "the refusal's message suits both directions" {
  expect "{CannotSwitch.no_counterpart}"
    == "the sentence ends in a form that has no counterpart to switch to"
}

test "ござる stays unless it's polite and is switched to plain" {
  lexicon = verbs("ござる")
  expect plain("質問がござる。") == "質問がござる。"
  expect lexicon.with_politeness("質問がござる。", :polite) == "質問がございます。"
  expect lexicon.with_politeness("ありがとうございました。", :polite) == "ありがとうございました。"
}

test "ある and other honorific words aren't swapped" {
  lexicon = verbs("ござる ある いらっしゃる")
  expect lexicon.with_politeness("質問がある。", :polite) == "質問があります。"
  expect lexicon.with_politeness("先生がいらっしゃいます。", :plain) == "先生がいらっしゃる。"
}

test "ござる has to be in the lexicon to be found" {
  expect plain("質問がございます。", "ある") fails CannotSwitch.unknown_word
}

test "ござる builds, unwinds and switches its chains like any other word" {
  word = Word("ござる", :godan)
  expect word.build([:polite, :past]) == "ございました"
  expect word.with_politeness([:polite, :past], :plain) == [:past]
  [reading] = verbs("ござる").unwind("ございません") else panic("it has one reading")
  expect reading.word == word and reading.chain == [:polite, :negative]
}

test "every polite form of ござる becomes the form of ある that has its other endings" {
  set_time_limit(120s)
  word = Word("ござる", :godan)
  aru = Word("ある", :godan)
  lexicon = Lexicon([word])
  for chain in word.chains().filter(chain => chain.has(:polite)) {
    expect lexicon.with_politeness("質問が{word.build(chain)}。", :plain)
      == "質問が{aru.build(without_polite(chain))}。"
  }
}

// What a text before ござる does to it: it becomes ある, ございます alone goes, or it's refused.
type Front = ordinary | greeting | other_u

const fronts: List<(Text, Front)> = [
  ("", :ordinary),
  ("質問が", :ordinary),
  ("そうで", :ordinary),
  ("もう", :ordinary),
  ("ありがとうで", :ordinary),
  ("ありがとう", :greeting),
  ("有難う", :greeting),
  ("どうも有り難う", :greeting),
  ("おはよう", :greeting),
  ("ご結婚おめでとう", :greeting),
  ("う", :other_u),
  ("お高う", :other_u),
  ("お早う", :other_u),
]

const everyday_chains: List<List<Ending>> = [
  [:polite],
  [:polite, :past],
  [:polite, :negative],
  [:polite, :negative, :past],
  [:polite, :volitional],
  [:polite, :te],
  [:polite, :past, :conditional],
  [:presumptive, :polite],
  [:negative, :polite],
]

test "the answer depends on the text before ござる, however much of it is in the word" {
  (front, kind) = each(fronts)
  spelling = each("ござる", "御座る")
  lexicon = verbs(each(spelling, front + spelling, "{spelling} {front}{spelling} ある いる"))
  for chain in everyday_chains {
    form = Word(spelling, :godan).build(chain)
    aru = Word("ある", :godan).build(without_polite(chain))
    for close in ["", "。", "ね！", "か？"] {
      sentence = front + form + close
      if kind == :ordinary {
        expect lexicon.with_politeness(sentence, :plain) == front + aru + close
      } else if kind == :greeting and chain == [:polite] {
        expect lexicon.with_politeness(sentence, :plain) == front + close
      } else {
        expect lexicon.with_politeness(sentence, :plain) fails CannotSwitch.no_counterpart
      }

      expect lexicon.with_politeness(sentence, :polite) == sentence
    }
  }
}

fn without_polite(chain: [Ending]) -> List<Ending> { chain.filter(ending => ending != :polite) }
