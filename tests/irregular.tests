import katsuyo { Ending, InvalidIrregular, Lexicon, NotAccepted, Reading, Word }

test "well-known irregular verbs" {
  expect Word("行く", :godan).build([:past, :conditional]) == "行ったら"
  expect Word("持っていく", :godan).build([:te, :casual_completive]) == "持っていっちゃう"
  expect Word("ゆく", :godan).build([:past]) == "いった"
  expect Word("問う", :godan).build([:past]) == "問うた"
  expect Word("ある", :godan).build([:negative, :past]) == "なかった"
  expect Word("ある", :godan).build([:polite, :negative]) == "ありません"
  expect Word("である", :godan).build([:negative]) == "ではない"
  expect Word("なさる", :godan).build([:polite, :past]) == "なさいました"
  expect Word("くださる", :godan).build([:imperative]) == "ください"
  expect Word("くれる", :ichidan).build([:imperative]) == "くれ"
}

test "the polite negative of である is ではありません" {
  word = Word("である", :godan)
  chain: List<Ending> = [:polite, :negative, :past]
  expect word.build(chain) == "ではありませんでした"
  expect Lexicon([word]).unwind("ではありませんでした") == [Reading { word, chain }]
  expect Lexicon([word]).unwind("でありません") == []
}

test "well-known irregular adjectives" {
  expect Word("いい", :i_adjective).build([:polite]) == "いいです"
  expect Word("いい", :i_adjective).build([:past, :polite]) == "よかったです"
  expect Word("いい", :i_adjective).build([:polite, :negative]) == "よくありません"
  expect Word("かっこいい", :i_adjective).build([:negative, :past]) == "かっこよくなかった"
  expect Word("ない", :i_adjective).build([:excessive]) == "なさすぎる"
}

test "each spelling of a well-known verb is irregular, in its compounds too" {
  front = each("", "持って")
  for stem in ["行", "逝", "往", "い"] {
    word = Word("{front}{stem}く", :godan)
    expect word.build([:te]) == "{front}{stem}って" and word.build([:past]) == "{front}{stem}った"
  }

  expect Word("{front}ゆく", :godan).build([:te]) == "{front}いって"
  for base in ["問う", "請う", "乞う", "恋う"] {
    word = Word(front + base, :godan)
    expect word.build([:te]) == "{front}{base}て" and word.build([:past]) == "{front}{base}た"
  }

  for base in ["ある", "有る", "在る"] {
    expect Word(front + base, :godan).build([:negative]) == "{front}ない"
  }

  for stem in "なさ 為さ くださ 下さ いらっしゃ おっしゃ 仰 仰有 ござ 御座".words() {
    word = Word("{front}{stem}る", :godan)
    expect word.build([:polite]) == "{front}{stem}います"
    expect word.build([:imperative]) == "{front}{stem}い"
  }
}

test "each spelling of くれる has a short imperative" {
  stem = each("呉れ", "待ってくれ", "読んでくれ")
  expect Word("{stem}る", :ichidan).build([:imperative]) == stem
}

test "every form of いい that drops its last い starts from よ" {
  front = each("", "かっこ")
  word = Word("{front}いい", :i_adjective)
  expect word.build([:te]) == "{front}よくて"
  expect word.build([:provisional]) == "{front}よければ"
  expect word.build([:continuative]) == "{front}よく"
  expect word.build([:excessive]) == "{front}よすぎる"
  for chain in word.chains() {
    keeps_base = chain.is_empty() or chain == [:polite] or chain[0] == :presumptive
    expect word.build(chain).starts_with(if keeps_base { word.base } else { "{front}よ" })
  }
}

expect Word("無い", :i_adjective).build([:excessive]) == "無さすぎる"

test "words that only look like irregular ones" {
  expect Word("かわいい", :i_adjective).build([:negative]) == "かわいくない"
  expect Word("ぶさかわいい", :i_adjective).build([:past]) == "ぶさかわいかった"
  expect Word("少ない", :i_adjective).build([:excessive]) == "少なすぎる"
  expect Word("読んである", :godan).build([:negative]) == "読んでない"
  expect Word("読んである", :godan).build([:polite, :negative]) == "読んでありません"
  expect Word("かくれる", :ichidan).build([:imperative]) == "かくれろ"
  expect Word("仰有る", :godan).build([:negative]) == "仰有らない"
  expect Word("つくる", :godan).build([:negative]) == "つくらない"
  expect Word("こする", :godan).build([:past]) == "こすった"
}

test "later endings attach to a listed form, and other forms stay regular" {
  var word = Word("愛する", :suru)
  word.list_irregular([:negative], "愛さない")
  expect word.build([:negative]) == "愛さない"
  expect word.build([:negative, :past]) == "愛さなかった"
  expect word.build([:passive, :negative]) == "愛されない"
}

test "a user's listing beats a well-known one" {
  var word = Word("くれる", :ichidan)  // 暮れる
  word.list_irregular([:imperative], "くれろ")
  expect word.build([:imperative]) == "くれろ"
}

test "a longer listing stands when a shorter one is added" {
  var word = Word("買う", :godan)
  word.list_irregular([:past, :conditional], "買ったらば")
  word.list_irregular([:past], "買うた")
  expect word.build([:past, :conditional]) == "買ったらば"
  expect word.build([:past, :representative]) == "買うたり"
}

test "a longer built-in form stands when a shorter one is listed" {
  var word = Word("いい", :i_adjective)
  word.list_irregular([:polite], "よろしいです")
  expect word.build([:polite, :negative]) == "よくありません"
}

test "a refused listing changes nothing" {
  var word = Word("ある", :godan)
  expect word.list_irregular([], "あり") fails InvalidIrregular.empty_chain
  expect word.list_irregular([:past], "") fails InvalidIrregular.empty_form
  expect word.list_irregular([:negative], "あらぬ") fails InvalidIrregular.needs_tail("い")
  expect word.list_irregular([:copula], "あるだ") fails NotAccepted { .. }
  expect word == Word("ある", :godan)
}
