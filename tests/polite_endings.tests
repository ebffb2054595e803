// Many short words are spelled like a piece of a polite ending, or of what follows one.
import katsuyo { CannotSwitch, LeftSentence, Lexicon, Politeness, SwitchedMessage, Word }
import ./samples { rare, words_of }

test "a polite sentence is read as the name or word that comes before its ending" {
  lexicon = Lexicon(
    words_of(:godan, "ある 励ます")
      + words_of(:ichidan, "ねる みる")
      + [Word("する", :suru), Word("の", :noun), rare("した", :noun)]
  )

  (polite, plain) = each(
    ("500円でした。", "500円だった。"),
    ("500円でしたし。", "500円だったし。"),
    ("会議は10時でしたので。", "会議は10時だったので。"),
    ("田中でしょうね。", "田中だろうね。"),
    ("友達を励ましました。", "友達を励ました。"),
    ("早くしました。", "早くした。"),
  )

  for sentence in [polite, plain] { expect lexicon.with_politeness(sentence, :polite) == polite }
  expect lexicon.with_politeness(polite, :plain) == plain
}

test "with no such name or word, it's refused and reported" {
  lexicon = Lexicon(
    words_of(:godan, "ある 行く")
      + words_of(:noun, "の もの 不在")
      + [Word("する", :suru), rare("した", :noun)]
  )

  sentence = each(
    "歩きませんでした。",
    "在庫ありますので。",
    "担当は不在でして。",
    "行きますの？",
    "行きますものね。",
  )

  target = each(Politeness.all)
  expect lexicon.with_politeness(sentence, target) fails CannotSwitch.unknown_word
  expect lexicon.switch_message(sentence, target) == SwitchedMessage {
    text: sentence,
    left: [LeftSentence { start: 0, end: sentence.size, reason: :refused(:unknown_word) }],
  }
}

// Each run of the text's characters as a noun, and the verbs that have such a run as a form.
fn lookalikes(text: Str) -> List<Word> {
  chars = text.char_list().map(c => "{c}")
  var found = words_of(:godan, "ます かす") + words_of(:ichidan, "でる ねる にる")
  found.push(Word("する", :suru))
  for start in 0..chars.size {
    for end in start + 1..=chars.size { found.push(Word(chars[start..end].join(""), :noun)) }
  }

  found
}

fn answer(words: [Word], sentence: Str, target: Politeness) -> Text {
  Lexicon(words).with_politeness(sentence, target) catch refusal { "{refusal}" }
}

const particles: List<Text> = [""]
  + "よ ね ねえ よね わ わよ わね か かね が し から からね けど けどね けれど けれども ので のでね のに のにね".words()
    .map(text => copy text)

test "no word that's spelled like a piece of a polite close changes an answer" (
  particle_pick: u8,
  marks_pick: u8,
  target: Politeness,
) {
  known = [Word("行く", :godan), Word("雨", :noun)]
  particle = particles[Int(particle_pick) % particles.size]
  marks = ["", "。", "？", "％…"][Int(marks_pick) % 4]
  for ending in "です でした でして でしょう ます ました まして ましょう ません ませんでした".words() {
    for no in ["", "の", "もの"] {
      close = ending + no + particle + marks
      words = known + lookalikes(close)
      for front in ["", "500円", "雨", "行き", "歩き"] {
        expect answer(words, front + close, target) == answer(known, front + close, target)
      }
    }
  }
}
