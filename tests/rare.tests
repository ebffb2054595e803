import katsuyo { CannotSwitch, Lexicon, Politeness, Reading, SwitchedMessage, Word }
import ./helpers { marked, rare, unwound, words_of }
import ./samples

fn in_either_order(words: [Word]) -> Lexicon { Lexicon(each(copy words, words.reversed())) }

test "a word is ordinary until it's marked, and stays rare when a form is listed" {
  var first = Word("愛する", :suru), second = Word("愛する", :suru)
  expect not first.is_rare
  first.mark_rare()
  first.list_irregular([:negative], "愛さない")
  second.list_irregular([:negative], "愛さない")
  expect first.is_rare and first != second
  expect first == marked(second) and first == marked(first)
}

test "the mark changes none of a word's forms" {
  word = Word("いい", :i_adjective)
  expect marked(word).chains() == word.chains()
  for chain in word.chains() { expect marked(word).build(chain) == word.build(chain) }
}

test "a rare word's form builds, and unwinds to just that word and chain" {
  word = rare("行う", :godan)
  expect word.build([:negative, :past]) == "行わなかった"
  expect in_either_order([Word("行く", :godan), word]).unwind("行わなかった")
    == [Reading { word, chain: [:negative, :past] }]
}

test "an ordinary word is read first, however long its chain, and the rare one is still read" {
  lexicon = in_either_order([
    Word("する", :suru),
    rare("した", :noun),
    Word("行く", :godan),
    rare("行う", :godan),
  ])

  expect unwound(lexicon, "した") == ["する [past]", "した []"]
  expect unwound(lexicon, "行った") == ["行く [past]", "行う [past]"]
}

test "a word that's added both marked and unmarked is read as each" {
  (word, twin) = (Word("行う", :godan), rare("行う", :godan))
  expect in_either_order([word, twin]).unwind("行った").map(reading => reading.word) == [word, twin]
  expect not Lexicon([word]).has(twin) and not Lexicon([twin]).has(word)
}

test "a rare word gives way where an ordinary one fits, and is switched where none does" {
  lexicon = in_either_order([Word("行く", :godan), rare("行う", :godan)])
  expect lexicon.with_politeness("学校に行った。", :polite) == "学校に行きました。"
  expect lexicon.with_politeness("会議を行う。", :polite) == "会議を行います。"
  expect lexicon.with_politeness("会議を行いました。", :plain) == "会議を行った。"
}

fn unreported(text: Str) -> SwitchedMessage { SwitchedMessage { text, left: [] } }

test "words that are both ordinary or both rare are still ambiguous" {
  (go, hold) = (Word("行く", :godan), Word("行う", :godan))
  words: List<Word> = each([go, hold], [marked(go), marked(hold)], [go, hold, marked(hold)])
  expect in_either_order(words)
    .with_politeness("学校に行った。", :polite) fails CannotSwitch.ambiguous([
      "学校に行きました。", "学校に行いました。",
    ])
}

test "a rare word gives no choice among ordinary ones that disagree" {
  lexicon = Lexicon([Word("いう", :godan), Word("いく", :godan), rare("いる", :godan)])
  expect lexicon.with_politeness("そういった。", :polite) fails CannotSwitch.ambiguous([
    "そういきました。", "そういいました。",
  ])
}

test "a rare word gives way in each sentence of a message" {
  lexicon = in_either_order([
    Word("いる", :ichidan),
    Word("ある", :godan),
    rare("いる", :godan),
    rare("ない", :i_adjective),
  ])

  expect lexicon.switch_message("猫がいる。時間がない！\nお金はいらない。", :polite)
    == unreported("猫がいます。時間がありません！\nお金はいりません。")
}

test "a longer rare word gives way only to an ordinary one that counts" {
  lexicon = in_either_order([
    Word("いる", :ichidan),
    Word("ある", :godan),
    rare("はいる", :godan),
    rare("仕方がない", :i_adjective),
  ])

  expect lexicon.with_politeness("私はいる。", :polite) == "私はいます。"
  expect lexicon.with_politeness("仕方がない。", :polite) == "仕方がないです。"
}

test "a rare noun gives way to a word that can't be switched, and makes no heading" {
  nouns = [rare("しろ", :noun), rare("した", :noun)]
  lexicon = in_either_order([Word("する", :suru)] + nouns)
  expect lexicon.with_politeness("早くしろ。", :polite) fails CannotSwitch.no_counterpart
  expect lexicon.switch_message("早くした", :polite) == unreported("早くしました")

  // With no ordinary word to give way to, it's a heading as any noun is.
  expect Lexicon(nouns).switch_message("早くした", :polite).left.map(left => left.reason)
    == [:heading]
}

test "a rare word still comes before a name" {
  expect Lexicon([rare("ない", :i_adjective)]).with_politeness("田中ではない。", :polite)
    == "田中ではないです。"
}

test "a rare word still shows where an ordinary one starts" {
  lexicon = Lexicon([
    rare("勉強", :noun),
    rare("誰か", :noun),
    rare("かく", :godan),
    Word("する", :suru),
    Word("いる", :ichidan),
  ])

  expect lexicon.with_politeness("勉強した。", :polite) == "勉強しました。"
  expect lexicon.with_politeness("誰かいた。", :polite) == "誰かいました。"
}

test "a form that a rare noun has replaced still isn't read as a name" {
  var word = rare("学生", :noun)
  word.list_irregular([:copula], "学生や")
  expect Lexicon([word]).with_politeness("学生だ。", :polite) fails CannotSwitch.unknown_word
}

test "a rare ござる still becomes ある" {
  expect Lexicon([rare("ござる", :godan)]).with_politeness("質問がございます。", :plain)
    == "質問がある。"
}

// The forms of these collide with each other's, and with those of the samples.
const colliding: List<Word> = samples.words()
  + words_of(:noun, "かった かけた いた した ない")
  + words_of(:godan, "いる いう かける")

const forms: List<Text> =
  "かった かけた かけない かける いた いった いる した ない なかった".words().map(form => copy form)

// Each bit of `marks` says whether one of the words is rare.
fn with_mark(word: Word, marks: u32) -> Word {
  at = colliding.find(word) else panic("it's one of the words")
  if ((marks >> at) & 1) == 1 { marked(word) } else { word }
}

test "marks move the rare readings to the end, and change nothing else" (marks: u32) {
  (unmarked, lexicon) = (Lexicon(colliding), Lexicon(colliding.map(word => with_mark(word, marks))))
  for form in forms {
    readings =
      unmarked.unwind(form).map(each => Reading { ..each, word: with_mark(each.word, marks) })
    expect readings.size >= 2
    expect lexicon.unwind(form)
      == readings.filter(each => not each.word.is_rare) + readings.filter(each => each.word.is_rare)
  }
}

// A sentence's choices: one if it's switched, and none if it's refused without any.
fn choices(lexicon: Lexicon, sentence: Str, target: Politeness) -> List<Text> {
  only = lexicon.with_politeness(sentence, target) catch refusal {
    return if refusal is :ambiguous(texts) { texts } else { [] }
  }

  [only]
}

// Each word that reads the whole form starts first, and no other starts a particle later. So the
// model needs only to leave words out of an unmarked lexicon.
test "a form alone switches as its ordinary words do, or else as its rare ones do" (
  marks: u32,
  target: Politeness,
) {
  (unmarked, lexicon) = (Lexicon(colliding), Lexicon(colliding.map(word => with_mark(word, marks))))
  for form in forms {
    readers = unmarked.unwind(form).map(reading => reading.word)
    ordinary = readers.filter(word => not with_mark(word, marks).is_rare)
    model = Lexicon(if ordinary.is_empty() { readers } else { ordinary })
    expect choices(lexicon, "{form}。", target) == choices(model, "{form}。", target)
  }
}

const tokens: List<Text> = forms
  + "かけました いりません 田中 学生 です だ は が か ので 。 ？ （笑）".words()
    .map(text => copy text)
  + ["\n"]

type Picks = List<u8> where it.size <= 20

test "marking every word, or adding marked copies of some, changes no message" (
  picks: Picks,
  marks: u32,
  target: Politeness,
) {
  message = picks.map(pick => tokens[Int(pick) % tokens.size]).join("")
  expected = Lexicon(colliding).switch_message(message, target)
  copies = colliding.map(word => with_mark(word, marks)).filter(word => word.is_rare)
  for words in [colliding.map(word => marked(word)), copies + colliding, colliding + copies] {
    expect Lexicon(words).switch_message(message, target) == expected
  }
}
