// Spelling can't tell a te form that makes a request from one that gives a reason.
import katsuyo { CannotSwitch, LeftSentence, Lexicon, SwitchedMessage, Word }
import ./helpers { marked, words_of }
import ./samples { polite }

fn verbs() -> Lexicon {
  Lexicon(words_of(:ichidan, "遅れる 疲れる 寝る") + words_of(:godan, "待つ 行く"))
}

test "a final te form is a choice between a request and まして" {
  expect verbs().with_politeness("電車が遅れて。", :polite) fails CannotSwitch.ambiguous([
    "電車が遅れてください。", "電車が遅れまして。",
  ])
  expect verbs().with_politeness("待ってね。", :polite) fails CannotSwitch.ambiguous([
    "待ってくださいね。", "待ちましてね。",
  ])
}

test "each te form of a verb gives both choices, whatever follows it" {
  (te, mashite) = each(
    ("読んで", "読みまして"),
    ("読まれて", "読まれまして"),
    ("読んじゃって", "読んじゃいまして"),
    ("読んでいて", "読んでいまして"),
    ("行って", "行きまして"),
    ("いらっしゃって", "いらっしゃいまして"),
  )

  close = each("", "、", "？", "か", "よね…", "🙇‍♀️")
  lexicon = Lexicon(words_of(:godan, "読む 行く いらっしゃる"))
  expect lexicon.with_politeness(te + close, :polite) fails CannotSwitch.ambiguous([
    "{te}ください{close}",
    mashite + close,
  ])

  for polite in ["{te}ください{close}", mashite + close] {
    expect lexicon.with_politeness(polite, :polite) == polite
    expect lexicon.with_politeness(polite, :plain) == te + close
  }
}

test "a te form that can't be a request still has no counterpart" {
  lexicon = Lexicon([Word("待つ", :godan), Word("高い", :i_adjective), Word("雨", :noun)])
  sentence = each("待たなくて。", "待ちたくて。", "高くて。", "雨で。")
  expect lexicon.with_politeness(sentence, :polite) fails CannotSwitch.no_counterpart
}

test "a message leaves a te form as written, and reports both choices" {
  reason = CannotSwitch.ambiguous(["疲れてください", "疲れまして"])
  expect verbs().switch_message("疲れて\n寝た。", :polite) == SwitchedMessage {
    text: "疲れて\n寝ました。",
    left: [LeftSentence { start: 0, end: "疲れて".size, reason: :refused(reason) }],
  }
}

test "ないで, a switch to plain and the switch of a chain need no choice" {
  expect verbs().with_politeness("行かないで。", :polite) == "行かないでください。"
  expect verbs().with_politeness(each("待ってください。", "待って。"), :plain) == "待って。"
  expect Word("待つ", :godan).with_politeness([:te], :polite) == [:te, :polite]
}

test "each verb's form in まして is a choice, unless that verb is rare" {
  (go, hold) = (Word("行く", :godan), Word("行う", :godan))
  expect Lexicon([go, hold]).with_politeness("行って。", :polite) fails CannotSwitch.ambiguous([
    "行ってください。", "行きまして。", "行いまして。",
  ])
  expect Lexicon([go, marked(hold)])
    .with_politeness("行って。", :polite) fails CannotSwitch.ambiguous([
      "行ってください。", "行きまして。",
    ])
}

test "the two choices are one answer if the same form is listed for both" {
  var word = Word("待つ", :godan)
  word.list_irregular([:te, :polite], "待ちまして")
  expect Lexicon([word]).with_politeness("待って。", :polite) == "待ちまして。"
}
