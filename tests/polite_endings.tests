// Many short words are spelled like a piece of a polite ending, or of what follows one.
import katsuyo { CannotSwitch, LeftSentence, Lexicon, Politeness, SwitchedMessage, Word }
import ./helpers { answer, rare, words_of }
import ./samples { is_polite_close, particles, plain, polite, polite_endings }

fn short_words() -> Lexicon {
  Lexicon(
    words_of(:godan, "ある 励ます")
      + words_of(:ichidan, "ねる みる")
      + [Word("する", :suru), Word("の", :noun), rare("した", :noun)]
  )
}

test "a polite sentence is read as the name that comes before its ending" {
  (polite, plain) = each(
    ("500円でした。", "500円だった。"),
    ("500円でしたし。", "500円だったし。"),
    ("会議は10時でしたので。", "会議は10時だったので。"),
    ("田中でしょうね。", "田中だろうね。"),
  )

  expect short_words().with_politeness(polite, :polite) == polite
  expect short_words().with_politeness(polite, :plain) == plain
}

test "a plain sentence gets its polite ending, among the same words" {
  (plain, polite) = each(
    ("500円だった。", "500円でした。"),
    ("500円だったし。", "500円でしたし。"),
    ("会議は10時だったので。", "会議は10時でしたので。"),
    ("友達を励ました。", "友達を励ましました。"),
    ("早くした。", "早くしました。"),
  )

  expect short_words().with_politeness(plain, :polite) == polite
}

test "with no name or word before its ending, it's refused and reported" {
  lexicon = Lexicon(
    words_of(:godan, "ある 行く")
      + words_of(:noun, "の もの 不在")
      + [Word("する", :suru), rare("した", :noun)]
  )

  sentence = each(
    "歩きませんでした。",
    "在庫ありますので。",
    "担当は不在でして。",
    "行きますの？",
    "行きますものね。",
  )

  target = each(Politeness.all)
  expect lexicon.with_politeness(sentence, target) fails CannotSwitch.unknown_word
  expect lexicon.switch_message(sentence, target) == SwitchedMessage {
    text: sentence,
    left: [LeftSentence { start: 0, end: sentence.size, reason: :refused(:unknown_word) }],
  }
}

test "after anything but a polite ending, or further from one, such a word is still final" {
  before = each("行く", "行きますの", "行きますと", "行きます、")
  lexicon = Lexicon(words_of(:noun, "の もの"))
  noun = each("の", "もの")
  expect lexicon.with_politeness("{before}{noun}？", :polite) == "{before}{noun}です？"
}

test "a noun that's spelled as a polite close is found only if it starts before that" {
  noun = each("です:", "ますの", "でしたね")
  expect is_polite_close(noun) and not is_polite_close("あ{noun}")
  expect Lexicon([Word(noun, :noun)]).with_politeness(noun, :polite) fails CannotSwitch.unknown_word
  expect Lexicon([Word("あ{noun}", :noun)]).with_politeness("あ{noun}", :polite) == "あ{noun}です"
}

// Each run of the text's characters as a noun, and the verbs that have such a run as a form.
fn spelled_as_pieces_of(text: Str) -> List<Word> {
  chars = text.char_list().map(c => "{c}")
  var found = words_of(:godan, "ます かす") + words_of(:ichidan, "でる ねる にる")
  found.push(Word("する", :suru))
  for start in 0..chars.size {
    for end in start + 1..=chars.size { found.push(Word(chars[start..end].join(""), :noun)) }
  }

  found
}

test "no word that's spelled like a piece of a polite close changes an answer" {
  set_time_limit(120s)
  known = [Word("行く", :godan), Word("雨", :noun)]
  for ending in polite_endings {
    for close in particles.flat_map(particle => [copy particle, "の{particle}", "もの{particle}"]) {
      (few, many) = (Lexicon(known), Lexicon(known + spelled_as_pieces_of("{ending}{close}％。")))
      for front in ["", "500円", "雨", "行き", "歩き"] {
        for marks in ["", "％。"] {
          sentence = front + ending + close + marks
          for target in Politeness.all {
            expect answer(many, sentence, target) == answer(few, sentence, target)
          }
        }
      }
    }
  }
}
