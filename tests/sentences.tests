// Everyday sentences, and what holds for any sentence.
import katsuyo { CannotSwitch, Lexicon, Politeness, Word }
import ./helpers { chain_of, words_of }
import ./samples { everyday, statements }

const pairs: List<(Text, Text)> = [
  ("パンを食べる。", "パンを食べます。"),
  ("昨日は何も食べなかった。", "昨日は何も食べませんでした。"),
  ("野菜を食べさせられた", "野菜を食べさせられました"),
  ("まだ待っているよ！", "まだ待っていますよ！"),
  ("「行こうか？」", "「行きましょうか？」"),
  ("明日は来ないだろうね……\n", "明日は来ないでしょうね……\n"),
  ("もう待たないで🙇‍♀️", "もう待たないでください🙇‍♀️"),
  ("行かないでね。　", "行かないでくださいね。　"),
  ("待ってくれた。", "待ってくれました。"),
  ("よくわかった。", "よくわかりました。"),
  ("お金がなかった。", "お金がありませんでした。"),
  ("もうない。", "もうありません。"),
  ("毎日勉強した。", "毎日勉強しました。"),
  ("コピーする。", "コピーします。"),
  ("人が少ない。", "人が少ないです。"),
  ("高くないけど、", "高くありませんけど、"),
  ("天気がよかった。", "天気がよかったです。"),
  ("ここは静かだね。", "ここは静かですね。"),
  ("学生ではなかった。", "学生ではありませんでした。"),
  ("学生だから。", "学生ですから。"),
  ("学生か。", "学生ですか。"),
  ("静か？", "静かです？"),
  ("コーヒーだ。", "コーヒーです。"),
  ("明日行くんだ。", "明日行くんです。"),
  ("食べた。行く。", "食べた。行きます。"),
]

test "a sentence switches both ways, and stays as it is if it's already there" {
  lexicon = everyday()
  for (plain, polite) in pairs {
    for sentence in [plain, polite] {
      expect lexicon.with_politeness(sentence, :polite) == polite
      expect lexicon.with_politeness(sentence, :plain) == plain
    }
  }
}

test "the negative of である keeps its は" {
  alone = Lexicon(words_of(:godan, "である"))
  expect alone.with_politeness("本ではない。", :polite) == "本ではありません。"
  expect alone.with_politeness("本ではありません。", :plain) == "本ではない。"
  expect alone.with_politeness("本である。", :polite) == "本であります。"

  with_aru = Lexicon(words_of(:godan, "である ある"))
  expect with_aru.with_politeness("本でありません。", :plain) == "本でない。"
  expect with_aru.with_politeness("本ではありませんでした。", :plain) == "本ではなかった。"
}

test "readings that would give different sentences are all reported" {
  expect everyday().with_politeness("行った。", :polite) fails CannotSwitch.ambiguous([
    "行きました。", "行いました。",
  ])
}

test "a form with no polite counterpart is refused, unless it has another reading" {
  expect everyday().with_politeness("早く行け！", :polite) fails CannotSwitch.no_counterpart
  expect everyday().with_politeness("今日は休み。", :polite) == "今日は休みです。"
}

test "the longest polite form is found at the end of a long text" {
  word = Word("食べる", :ichidan)
  chains = word.chains().filter(chain => chain.has(:polite))
  polite =
    chains.map(chain => word.build(chain)).max_by(form => form.size) else panic("it has some")
  front = "それから".repeat(10_000)
  lexicon = Lexicon([word])
  plain = lexicon.with_politeness(front + polite, :plain)
  expect plain.starts_with("{front}食べさせ")
  expect lexicon.with_politeness(plain, :polite) == front + polite
}

test "whatever comes before the final word is kept" (front: Text) {
  expect everyday().with_politeness("{front}食べない。", :polite) == "{front}食べません。"
}

const words: List<Word> = samples.words()

test "a sentence that ends in a form with a counterpart gets it, or has it among the choices" (
  front: Text,
  word_pick: u8,
  picks: List<u8>,
  particle_pick: u8,
  target: Politeness,
) {
  word = words[Int(word_pick) % words.size]
  chain = chain_of(word, picks)
  other = word.with_politeness(chain, target) else return
  close = statements[Int(particle_pick) % statements.size] + "。"
  sentence = "{front}、{word.build(chain)}{close}"
  expected = "{front}、{word.build(other)}{close}"
  switched = Lexicon(words).with_politeness(sentence, target) catch CannotSwitch(refusal) {
    expect refusal is :ambiguous(choices) and choices.has(expected)
    return
  }

  expect switched == expected
}
