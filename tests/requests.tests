// Spelling can't tell a te form that asks from one that gives a reason.
import katsuyo { CannotSwitch, LeftSentence, Lexicon, SwitchedMessage, Word }

fn verbs() -> Lexicon {
  Lexicon(
    "遅れる 疲れる 寝る".words().map(base => Word(base, :ichidan))
      + "待つ 行く".words().map(base => Word(base, :godan))
  )
}

test "a final te form is a choice between a request and まして" {
  expect verbs().with_politeness("電車が遅れて。", :polite) fails CannotSwitch.ambiguous([
    "電車が遅れてください。", "電車が遅れまして。",
  ])
  expect verbs().with_politeness("待ってね。", :polite) fails CannotSwitch.ambiguous([
    "待ってくださいね。", "待ちましてね。",
  ])
}

test "a message leaves a te form as written, and reports both choices" {
  reason = CannotSwitch.ambiguous(["疲れてください", "疲れまして"])
  expect verbs().switch_message("疲れて\n寝た。", :polite) == SwitchedMessage {
    text: "疲れて\n寝ました。",
    left: [LeftSentence { start: 0, end: "疲れて".size, reason: :refused(reason) }],
  }
}

test "ないで, a switch to plain and the switch of a chain need no choice" {
  expect verbs().with_politeness("行かないで。", :polite) == "行かないでください。"
  expect verbs().with_politeness(each("待ってください。", "待って。"), :plain) == "待って。"
  expect Word("待つ", :godan).with_politeness([:te], :polite) == [:te, :polite]
}
