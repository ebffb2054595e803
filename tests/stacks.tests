import katsuyo { Ending, NotAccepted, Word, WordClass }
import ./helpers { builds }

const voice_endings: List<Ending> = [:causative, :passive, :potential]

fn voices(base: Str, class: WordClass) -> Text {
  word = Word(base, class)
  voice_endings.map(ending => word.build([ending])).join(" ")
}

expect voices("買う", :godan) == "買わせる 買われる 買える"
expect voices("帰る", :godan) == "帰らせる 帰られる 帰れる"
expect voices("見る", :ichidan) == "見させる 見られる 見られる"
expect voices("勉強する", :suru) == "勉強させる 勉強される 勉強できる"
expect voices("くる", :kuru) == "こさせる こられる こられる"
expect voices("来る", :kuru) == "来させる 来られる 来られる"

test "long stacks" {
  word = Word("食べる", :ichidan)
  expect word.build([:causative, :passive, :negative, :past]) == "食べさせられなかった"
  expect word.build([:causative, :passive, :desiderative, :negative]) == "食べさせられたくない"
  expect word.build([:excessive, :te, :completive, :te, :progressive, :past])
    == "食べすぎてしまっていた"
  expect word.build([:te, :attemptive, :desiderative, :past, :polite]) == "食べてみたかったです"
  expect word.build([:te, :preparatory, :polite, :volitional]) == "食べておきましょう"
  expect word.build([:te, :preparatory, :potential]) == "食べておける"
  expect word.build([:te, :progressive, :potential, :negative]) == "食べていられない"
  expect Word("高い", :i_adjective).build([:excessive, :polite, :past]) == "高すぎました"
  expect Word("静か", :na_adjective).build([:excessive]) == "静かすぎる"
  expect Word("言う", :godan).build([:potential, :volitional]) == "言えよう"
}

test "contractions" {
  expect Word("飲む", :godan).build([:short_causative_passive, :past]) == "飲まされた"
  expect Word("飲む", :godan).build([:te, :casual_progressive]) == "飲んでる"
  expect Word("飲む", :godan).build([:te, :casual_completive, :past]) == "飲んじゃった"
  expect Word("見る", :ichidan).build([:te, :casual_completive]) == "見ちゃう"
  expect Word("見る", :ichidan).build([:casual_potential, :negative]) == "見れない"
}

test "requests" {
  expect Word("飲む", :godan).build([:te, :polite]) == "飲んでください"
  expect Word("飲む", :godan).build([:negative, :without, :polite]) == "飲まないでください"
}

test "stacks that the classes don't accept are refused" {
  word = Word("話す", :godan)
  expect word.build([:short_causative_passive]) fails NotAccepted { .. }
  expect word.build([:progressive]) fails NotAccepted { .. }
  expect word.build([each(:causative, :passive, :negative), :causative]) fails NotAccepted { .. }
  expect word.build([:potential, each(:passive, :imperative, :desiderative)]) fails NotAccepted {
    ..,
  }

  expect Word("高い", :i_adjective).build([:passive]) fails NotAccepted { .. }
  expect Word("高い", :i_adjective).build([:negative, :without]) fails NotAccepted { .. }
}

test "a word lists just the chains that it builds" {
  word = Word("高い", :i_adjective)
  chains = Set.of(word.chains())
  expect chains.has([])
  for chain in chains {
    for ending in Ending.all {
      longer = chain + [ending]
      expect chains.has(longer) == builds(word, longer)
    }
  }
}
